import macros { Macros, Repeat, Way }
import ./helpers { call, commands, drain, one_macro, play, reach_command, stop_text, take_up }

// Has this many commands work, and the next one fail.
fn fail_after(edit macros: Macros<Char>, earlier: Size) {
  reach_command(edit macros, earlier)
  macros.report(succeeded: false)
  _ = drain(edit macros)
}

fn failed_in_second_pass() -> Macros<Char> {
  var macros = one_macro(commands("uvw"))
  macros.play("m", :until_failure)
  fail_after(edit macros, 4)
  macros
}

fn two_more_steps(way: Way) -> Text {
  var macros = failed_in_second_pass()
  expect stop_text(macros) == `"m" step 2 (pass 2)`
  take_up(edit macros, way, step_budget: 2)
}

test two_more_steps {
  :again     => `[vw] used up its step budget of 2 at "m" step 1 (pass 3)`
  :skip_step => `[wu] used up its step budget of 2 at "m" step 2 (pass 3)`
  :skip_pass => `[uv] used up its step budget of 2 at "m" step 3 (pass 3)`
}

fn after_skipped_pass(name: Str, earlier: Size) -> Text {
  var macros = Macros<Char>.new()
  macros.define("a", call("b", :times(2)) + commands("w"))
  macros.define("b", call("c") + commands("v"))
  macros.define("c", commands("ux"))
  macros.play(name)
  fail_after(edit macros, earlier)
  take_up(edit macros, :skip_pass)
}

test after_skipped_pass {
  "a", 0 => "[uxvw] finished"
  "a", 3 => "[w] finished"
  "b", 0 => "[] finished"
  "c", 0 => "[] finished"
}

test "skipping a call skips all that it plays, and costs nothing" {
  var macros = one_macro(call("inner", each(Repeat.times(3), :until_failure)) + commands("z"))
  macros.define("inner", commands("ab"))
  _ = play(edit macros, "m", step_budget: 0)
  expect take_up(edit macros, :skip_step, step_budget: 1) == "[z] finished"
}

test "a pass through an empty macro can be skipped, and the last one needs no budget" {
  var macros = one_macro([])
  way = each(Way.skip_step, :skip_pass)
  _ = play(edit macros, "m", :times(2), step_budget: 0)
  expect take_up(edit macros, way, step_budget: 0)
    == `[] used up its step budget of 0 at "m" step 1 (pass 2 of 2)`
  expect take_up(edit macros, way, step_budget: 0) == "[] finished"
  expect stop_text(macros) == "no stop"
}

test "the stop outlasts another macro, a skip that never begins and a refusal" {
  var macros = failed_in_second_pass()
  macros.define("other", commands("x"))
  expect play(edit macros, "other") == "[x] finished"
  macros.take_up(:skip_step)
  macros.cancel()
  macros.start_recording("new")
  expect macros.take_up() fails :already_recording
  macros.discard_recording()
  expect stop_text(macros) == `"m" step 2 (pass 2)`
  macros.forget_stop()
  expect macros.take_up() fails :no_stop
}
