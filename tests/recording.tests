import macros { Macros, Recording }
import ./helpers { call, commands, drain, one_macro, play, type_in }

test "a recording has what was done between its start and its stop" {
  var macros = Macros<Char>.new()
  type_in(edit macros, "a")
  macros.start_recording("new")
  type_in(edit macros, "bc")
  expect macros.recording?.name == "new" and macros.steps_of("new") is none
  macros.stop_recording()
  type_in(edit macros, "d")
  expect macros.recording is none
  expect play(edit macros, "new") == "[bc] finished"
}

test "a recording is plain data, which a caller can build and compare" {
  var macros = Macros<Char>.new()
  macros.start_recording("new")
  type_in(edit macros, "ab")
  expect macros.recording == Recording { name: "new", steps: commands("ab") }
}

test "playing while recording stores one call, however the run ends" {
  var macros = one_macro(commands(each("xy", "xY", "")) + call("inner"))
  macros.define("inner", commands("i"))
  macros.start_recording("new")
  type_in(edit macros, "a")
  _ = play(edit macros, "m", :times(2), step_budget: each(1, 100))
  type_in(edit macros, "b")
  macros.stop_recording()
  expect macros.steps_of("new") == commands("a") + call("m", :times(2)) + commands("b")
}

test "a recorded call follows later edits of the macro that it calls" {
  var macros = one_macro(commands("x"))
  macros.start_recording("new")
  _ = play(edit macros, "m")
  macros.stop_recording()
  macros.replace_steps("m", 1, 1, commands("y"))
  expect play(edit macros, "new") == "[xy] finished"
}

test "a discarded recording leaves the old macro" {
  var macros = one_macro(commands("x"))
  macros.start_recording("m")
  type_in(edit macros, "a")
  macros.discard_recording()
  expect macros.stop_recording() fails :not_recording
  expect macros.steps_of("m") == commands("x")
}

test "a call that's refused leaves the recording as it was" {
  var macros = one_macro(commands("x"))
  macros.play("m")
  expect macros.start_recording("new") fails :already_playing
  _ = drain(edit macros)

  macros.start_recording("new")
  type_in(edit macros, "a")
  expect macros.start_recording("other") fails :already_recording
  expect macros.play("typo") fails :no_such_macro("typo")
  macros.play("m")
  expect macros.play("m") fails :already_playing
  macros.stop_recording()
  expect macros.steps_of("new") == commands("a") + call("m")
}
