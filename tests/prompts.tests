import macros { Macros, position_text }
import ./helpers { call, commands, drain, one_macro, play, prompt, type_in }

fn asks_once() -> Macros<Char> { one_macro(commands("a") + prompt("name") + commands("z")) }

test "a run waits at a prompt, in every pass, and the input costs no extra step" {
  var macros = asks_once()
  expect play(edit macros, "m", :times(2), step_budget: 6) == "[a<name>"
  expect macros.is_paused() and macros.next() is none
  expect position_text(macros.position()) == `"m" step 2 (pass 1 of 2)`

  macros.resume('x')
  expect drain(edit macros) == "xza<name>"
  macros.resume()
  expect drain(edit macros) == "z] finished"
}

test "input that fails is a failure of its prompt" {
  var macros = asks_once()
  _ = play(edit macros, "m")
  macros.resume('X')
  expect drain(edit macros) == `X] failed at "m" step 2`
}

test "a cancellation at a prompt drops any input that hasn't been issued" {
  var macros = asks_once()
  _ = play(edit macros, "m")
  if each(true, false) { macros.resume('x') }
  macros.cancel()
  expect macros.resume('y') fails :not_paused
  expect drain(edit macros) == `] canceled at "m" step 2`
}

test "only a paused run can be resumed, and a report doesn't resume it" {
  var macros = asks_once()
  expect macros.resume() fails :not_paused
  _ = play(edit macros, "m")
  expect macros.report(true) fails :no_report_due
  macros.resume('x')
  expect macros.resume('y') fails :not_paused
  expect drain(edit macros) == "xz] finished"
}

test "a recording gets its own prompts, and nothing from the pauses of a macro that it plays" {
  var macros = asks_once()
  macros.start_recording("new")
  macros.record_prompt("title")
  _ = play(edit macros, "m")
  type_in(edit macros, "b")
  macros.resume('x')
  _ = drain(edit macros)
  macros.stop_recording()
  expect macros.steps_of("new") == prompt("title") + call("m")
}

test "prompts that are recorded in a row are all kept, even if they're alike" {
  var macros = Macros<Char>.new()
  macros.start_recording("m")
  for label in ["first", "last", "last"] { macros.record_prompt(label) }
  macros.stop_recording()
  expect macros.steps_of("m") == prompt("first") + prompt("last") + prompt("last")
}

test "a prompt in a called macro has its own label, and its caller goes on afterward" {
  var macros = asks_once()
  macros.define("outer", call("m") + prompt("title"))
  expect play(edit macros, "outer") == "[a<name>"
  expect position_text(macros.position()) == `"outer" step 1 > "m" step 2`
  macros.resume('x')
  expect drain(edit macros) == "xz<title>"
}
