import macros { Macros, Step }
import ./helpers {
  Calls, call, commands, drain, macros_with, one_macro, play, prompt, refusal, take_up, type_in,
}

test "a macro can't be played while it's being recorded again" {
  var macros = one_macro(commands("uv"))
  macros.start_recording("m")
  expect refusal(() => macros.play("m")) == `that would call "m", which is being recorded`
  expect not macros.is_playing() and macros.recording?.steps.is_empty() == true
  type_in(edit macros, "w")
  macros.stop_recording()
  expect macros.steps_of("m") == commands("w")
}

test "nor can a macro that leads to it, though one that only calls itself can" {
  var macros = one_macro(commands("u"))
  macros.define("a", call("b"))
  macros.define("b", call("a") + call("m", :times(0)))
  macros.define("c", call("c") + call("gone"))
  macros.start_recording("m")
  expect refusal(() => macros.play("a")) == `that would call "m", which is being recorded`
  expect refusal(() => macros.play("gone")) == `there's no macro named "gone"`
  expect play(edit macros, "c", step_budget: 10).starts_with("[] used up its step budget of 10 ")
  expect macros.recording?.steps == call("c")
}

test "an empty macro can be played in its own recording, and ends up calling itself" {
  var macros = one_macro([])
  macros.start_recording("m")
  type_in(edit macros, "u")
  expect play(edit macros, "m") == "[] finished"
  macros.stop_recording()
  expect macros.steps_of("m") == commands("u") + call("m")
  expect play(edit macros, "m", step_budget: 10)
    .starts_with("[uuuuu] used up its step budget of 10 ")
}

test "a run that's playing is the first reason to refuse" {
  var macros = one_macro(commands("u"))
  macros.define("other", commands("v"))
  macros.start_recording("m")
  macros.play("other")
  expect macros.play("m") fails :already_playing
}

test "what counts is whether the macro has steps now, and not when its recording began" {
  var macros = Macros<Char>.new()
  macros.define("a", call("m"))
  macros.start_recording("m")
  expect macros.play("m") fails :no_such_macro("m")
  expect play(edit macros, "a") == `[] found no macro named "m" at "a" step 1`
  macros.define("m", commands("u"))
  expect macros.play("a") fails :would_call_recording("m")
  _ = macros.remove("m")
  expect macros.play("a") succeeds
}

test "calls are followed to any depth, and each macro only once" {
  var macros = one_macro(commands("u"))
  for depth in 0..20_000 {
    macros.define("{depth}", call("{depth + 1}") + call("{depth + 1}"))
  }

  macros.start_recording("m")
  _ = play(edit macros, "0")
  macros.define("20000", call("m", :until_failure))
  expect macros.play("0") fails :would_call_recording("m")
}

test "stopping an empty recording leaves a macro its steps, and isn't an edit" {
  var macros = one_macro(commands("uv"))
  _ = play(edit macros, "m", step_budget: 1)
  macros.start_recording("m")
  expect macros.play("m") fails :would_call_recording("m")
  macros.stop_recording()
  expect macros.recording is none and macros.steps_of("m") == commands("uv")

  macros.start_recording("m")
  type_in(edit macros, "w")
  expect macros.take_back()
  macros.stop_recording()
  expect macros.steps_of("m") == commands("uv")
  expect take_up(edit macros) == "[v] finished"
}

test "an empty recording is saved if there are no steps to lose" {
  var macros = one_macro([])
  _ = play(edit macros, "m", step_budget: 0)
  for name in ["n", "m"] {
    macros.start_recording(name)
    macros.stop_recording()
    expect macros.steps_of(name) == commands("")
  }

  expect macros.take_up() fails :edited_since_run("m")
}

test "a recording that's only a prompt isn't empty" {
  var macros = one_macro(commands("uv"))
  macros.start_recording("m")
  macros.record_prompt("q")
  macros.stop_recording()
  expect macros.steps_of("m") == prompt("q")
}

test "nor is one that only changes a counter" {
  var macros = one_macro(commands("uv"))
  macros.start_recording("m")
  macros.add_to_counter("n", 1)
  macros.stop_recording()
  expect macros.steps_of("m") is some([:add_to_counter("n", 1)])
}

test "saving is refused if a rename has made the recording lead to its macro" {
  var macros = one_macro(commands("uv"))
  macros.define("tmp", call("m"))
  macros.define("a", call("later"))
  macros.start_recording("m")
  _ = play(edit macros, "a")
  macros.rename("tmp", "later")
  expect refusal(() => macros.stop_recording()) == `that would call "m", which is being recorded`
  expect macros.steps_of("m") == commands("uv") and macros.recording?.steps == call("a")

  expect macros.take_back()
  type_in(edit macros, "w")
  macros.stop_recording()
  expect macros.steps_of("m") == commands("w")
}

test "a recording that can't be saved keeps all of its steps" {
  var macros = one_macro(commands("uv"))
  macros.define("b", commands("w"))
  macros.start_recording("m")
  _ = play(edit macros, "b")
  type_in(edit macros, "xyz")
  macros.define("b", call("m"))
  expect refusal(() => macros.stop_recording()) == `that would call "m", which is being recorded`
  expect macros.steps_of("m") == commands("uv")
  expect macros.recording?.steps == call("b") + commands("xyz")
}

test "a save that's refused at a prompt doesn't disturb the run" {
  var macros = one_macro(commands("uv"))
  macros.define("b", prompt("q"))
  macros.start_recording("m")
  expect play(edit macros, "b") == "[<q>"
  macros.define("b", call("m"))
  expect refusal(() => macros.stop_recording()) == `that would call "m", which is being recorded`
  expect macros.is_paused()
  macros.resume()
  expect drain(edit macros) == "] finished"
  expect macros.steps_of("m") == commands("uv") and macros.recording?.steps == call("b")
}

test "saving goes by the macros as they are then, whatever the repeats" {
  var macros = one_macro(commands("uv"))
  macros.define("b", commands("w"))
  macros.start_recording("m")
  _ = play(edit macros, "b")
  type_in(edit macros, "x")
  macros.define("b", call("m", :times(0)))
  expect refusal(() => macros.stop_recording()) == `that would call "m", which is being recorded`
  macros.define("b", commands("y"))
  macros.stop_recording()
  expect macros.steps_of("m") == call("b") + commands("x")

  macros.define("c", call("n"))
  macros.start_recording("n")
  _ = play(edit macros, "c")
  macros.stop_recording()
  expect macros.steps_of("n") == call("c")
}

test "saving is refused if a macro that the recording played while it was empty now has steps" {
  var macros = one_macro([])
  macros.start_recording("m")
  _ = play(edit macros, "m")
  macros.define("m", commands("u"))
  expect macros.stop_recording() fails :would_call_recording("m")
}

// This would run out of time if each of the recording's calls had a search of its own.
test "saving follows all of a recording's calls in one search" {
  var macros = one_macro(commands("u"))
  macros.define("first", [])
  macros.define("last", [])
  macros.start_recording("m")
  for _ in 0..20_000 { _ = play(edit macros, "first") }
  _ = play(edit macros, "last")
  macros.define("first", List.filled_by(20_000, number => Step<Char>.call("{number}", :times(1))))
  macros.define("last", call("m"))
  expect macros.stop_recording() fails :would_call_recording("m")
  macros.define("last", [])
  expect macros.stop_recording() succeeds
}

// The commands in a log from `drain`.
fn issued(log: Str) -> Text { log.cut(']').0 }

test "whatever I play while recording a macro again, the saved macro does what I saw" (
  calls: [Calls; 4],
) {
  names: [Str; 5] = ["m", "a", "b", "c", "gone"]
  var macros = macros_with(names, calls)
  macros.start_recording("m")
  played = each(names)
  if refusal(() => macros.play(played, step_budget: 100)) is not none { return }
  seen = drain(edit macros)
  macros.stop_recording()

  // The call takes one more step.
  expect issued(play(edit macros, "m", step_budget: 101)) == issued(seen)
}
