import macros { Macros }
import ./helpers { call, commands, one_macro, play, type_in }

// Tries to play a macro, and returns the wording of the refusal, if there is one.
fn refusal(edit macros: Macros<Char>, name: Str) -> Text? {
  macros.play(name) catch problem { return "{problem}" }
  none
}

test "a macro can't be played while it's being recorded again" {
  var macros = one_macro(commands("uv"))
  macros.start_recording("m")
  expect refusal(edit macros, "m") == `that would call "m", which is being recorded`
  expect not macros.is_playing() and macros.recording?.steps.is_empty() == true
  type_in(edit macros, "w")
  macros.stop_recording()
  expect macros.steps_of("m") == commands("w")
}

test "nor can a macro that leads to it, though one that only calls itself can" {
  var macros = one_macro(commands("u"))
  macros.define("a", call("b"))
  macros.define("b", call("a") + call("m", :times(0)))
  macros.define("c", call("c") + call("gone"))
  macros.start_recording("m")
  expect refusal(edit macros, "a") == `that would call "m", which is being recorded`
  expect refusal(edit macros, "gone") == `there's no macro named "gone"`
  expect play(edit macros, "c", step_budget: 10).starts_with("[] used up its step budget of 10 ")
  expect macros.recording?.steps == call("c")
}

test "an empty macro can be played in its own recording, and ends up calling itself" {
  var macros = one_macro([])
  macros.start_recording("m")
  type_in(edit macros, "u")
  expect play(edit macros, "m") == "[] finished"
  macros.stop_recording()
  expect macros.steps_of("m") == commands("u") + call("m")
  expect play(edit macros, "m", step_budget: 10)
    .starts_with("[uuuuu] used up its step budget of 10 ")
}
