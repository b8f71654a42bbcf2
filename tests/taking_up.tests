import macros { Macros }
import ./helpers {
  call, cancel_during, commands, drain, one_macro, play, prompt, stop_text, take_up,
}

test "a run that's out of steps goes on, as a run of its own each time" {
  var macros = one_macro(commands("uv"))
  expect play(edit macros, "m", :times(3), step_budget: 3).starts_with("[uvu]")
  expect stop_text(macros) == `"m" step 2 (pass 2 of 3)`
  expect take_up(edit macros, step_budget: 2)
    == `[vu] used up its step budget of 2 at "m" step 2 (pass 3 of 3)`
  expect take_up(edit macros) == "[v] finished"
  expect macros.take_up() fails :no_stop
}

test "a long run is finished on the default budget" {
  var macros = one_macro(commands("abcde"))
  macros.play("m", :times(25_000))
  _ = drain(edit macros)
  expect stop_text(macros) == `"m" step 1 (pass 20001 of 25000)`
  macros.take_up()
  expect drain(edit macros) == "[{"abcde".repeat(5_000)}] finished"
}

test "a take-up that's given no budget gets the default one" {
  var macros = one_macro([])
  _ = play(edit macros, "m", :until_failure, step_budget: 0)
  macros.take_up()
  expect drain(edit macros) == `[] used up its step budget of 100000 at "m" step 1 (pass 100001)`
}

test "a failure reaches as far as in an unbroken run" {
  var macros = one_macro(call("b", :until_failure) + commands("w"))
  macros.define("b", commands("uV"))
  expect play(edit macros, "m", step_budget: 2).starts_with("[u]")
  expect take_up(edit macros, step_budget: 2) == "[Vw] finished"
}

test "a command that was under way at a cancellation is only issued again if it failed" {
  (succeeded, rest) = each((true, "[v] finished"), (false, "[uv] finished"))
  var macros = one_macro(commands("uv"))
  macros.play("m")
  _ = cancel_during(edit macros, 0, succeeded)
  expect take_up(edit macros) == rest
}

test "a prompt asks afresh, and the counters are as they are now" {
  var macros = one_macro([:add_to_counter("n", 1), :prompt("q"), :command('u')])
  _ = play(edit macros, "m")
  macros.cancel()
  _ = drain(edit macros)
  expect macros.counter("n") == 1
  macros.set_counter("n", 10)
  expect take_up(edit macros) == "[<q>"
  macros.resume('w')
  expect drain(edit macros) == "wu] finished" and macros.counter("n") == 10
}

fn calls_gone() -> Macros<Char> {
  var macros = Macros<Char>.new()
  macros.define("a", commands("u") + call("gone") + commands("v"))
  macros
}

test "a macro that was missing can be supplied" {
  var macros = calls_gone()
  expect play(edit macros, "a") == `[u] found no macro named "gone" at "a" step 2`
  expect take_up(edit macros) == `[] found no macro named "gone" at "a" step 2`
  macros.define("gone", commands("w"))
  expect take_up(edit macros) == "[wv] finished"
}

fn change(edit macros: Macros<Char>, name: Str, how: Int) {
  match how {
    0 => macros.define(name, copy (macros.steps_of(name) else []))
    1 => macros.replace_steps(name, 0, 0, [])
    else => _ = macros.remove(name)
  }
}

test "a macro that has changed since the run was played isn't taken up, even with the same steps" {
  var macros = calls_gone()
  (how, when) = (each(0..3), each("played", "opened", "closed"))
  macros.play("a")
  if when == "played" { change(edit macros, "a", how) }
  _ = macros.next()
  if when == "opened" { change(edit macros, "a", how) }
  _ = drain(edit macros)
  if when == "closed" { change(edit macros, "a", how) }
  expect macros.take_up() fails :edited_since_run("a")
  expect stop_text(macros) == `"a" step 2` and not macros.is_playing()
}

test "the refusal names the outermost macro that has changed, and saving over one counts" {
  var macros = one_macro(call("inner"))
  macros.define("inner", commands("U"))
  _ = play(edit macros, "m")
  macros.define("inner", commands("u"))
  expect macros.take_up() fails :edited_since_run("inner")
  macros.start_recording("m")
  macros.record('u')
  macros.stop_recording()
  expect macros.take_up() fails :edited_since_run("m")
}

test "an edit that was refused, discarded or made before the last take-up doesn't count" {
  var macros = one_macro(commands("u") + call("inner"))
  macros.play("m", step_budget: 0)
  macros.define("inner", commands("xy"))
  _ = drain(edit macros)
  expect take_up(edit macros, step_budget: 3).starts_with("[ux]")
  expect macros.replace_steps("m", 5, 5, []) fails :no_such_steps(..)
  macros.start_recording("inner")
  macros.discard_recording()
  expect take_up(edit macros) == "[y] finished"
}

test "an edit counts if it's made during another run, or a take-up that never begins" {
  var macros = one_macro(commands("U"))
  macros.define("other", [])
  _ = play(edit macros, "m")
  is_taken_up = each(true, false)
  if is_taken_up { macros.take_up() } else { macros.play("other") }
  macros.define("m", commands("u"))
  if is_taken_up { macros.cancel() }
  _ = drain(edit macros)
  expect macros.take_up() fails :edited_since_run("m")
}

test "a run comes before a recording in the refusals, and that before the stop" {
  var macros = one_macro(commands("U"))
  macros.start_recording("m2")
  macros.play("m")
  expect macros.take_up() fails :already_playing
  if each(true, false) { macros.cancel() }
  _ = drain(edit macros)
  _ = macros.remove("m")
  expect macros.take_up() fails :already_recording
}

test "the stop is used up at the opening marker" {
  var macros = one_macro(commands("uv"))
  _ = play(edit macros, "m", step_budget: 1)
  macros.take_up()
  expect stop_text(macros) == `"m" step 2`
  expect macros.next() == :begin_undo_group and stop_text(macros) == "no stop"
}

test "forgetting the stop doesn't affect a run that has taken it up" {
  var macros = one_macro(commands("uv"))
  _ = play(edit macros, "m", step_budget: 1)
  macros.take_up()
  macros.forget_stop()
  expect drain(edit macros) == "[v] finished" and stop_text(macros) == "no stop"
}
