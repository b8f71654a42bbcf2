import macros { Repeat, position_text }
import ./helpers { call, commands, one_macro, play }

// Plays a macro that does "a", calls another, and then does "z".
fn around(inner: Str, repeat: Repeat) -> Text {
  var macros = one_macro(commands("a") + call("inner", repeat) + commands("z"))
  macros.define("inner", commands(inner))
  play(edit macros, "m", step_budget: 7)
}

test around {
  "bc", :times(2)       => "[abcbcz] finished"
  "bc", :times(0)       => "[az] finished"
  "", :times(2)         => "[az] finished"
  "bCd", :until_failure => "[abCz] finished"
  "bCd", :times(2)      => `[abC] failed at "m" step 2 > "inner" step 2 (pass 1 of 2)`
  "b", :until_failure   => `[abbbbb] used up its step budget of 7 at "m" step 2 > "inner" step 1 (pass 6)`
  "", :until_failure    => `[a] used up its step budget of 7 at "m" step 2 > "inner" step 1 (pass 6)`
}

test "a failure ends only the innermost repetition that waits for one" {
  var macros = one_macro(call("line", :until_failure) + commands("Z"))
  macros.define("line", commands("l") + call("word", :times(2)) + commands("n"))
  macros.define("word", commands("wX"))
  expect play(edit macros, "m", :until_failure)
    == `[lwXZ] repeated until a failure at "m" step 2 (pass 1)`
}

test "a missing macro stops the run, even one that waits for a failure" {
  var macros = one_macro(commands("a") + call("typo", :until_failure) + commands("z"))
  expect play(edit macros, "m", :until_failure)
    == `[a] found no macro named "typo" at "m" step 2 (pass 1)`
}

test "macros that call each other stop at the budget, and say where" {
  var macros = one_macro(commands("a") + call("n"))
  macros.define("n", call("m"))
  expect play(edit macros, "m", step_budget: 4)
    == `[aa] used up its step budget of 4 at "m" step 2 > "n" step 1 > "m" step 2`
}

test "a macro that only calls itself doesn't run out of stack, and its position is shortened" {
  var macros = one_macro(call("m"))
  ends = `"m" step 1 > "m" step 1`
  expect play(edit macros, "m", step_budget: 100_000)
    == "[] used up its step budget of 100000 at {ends} > (99997 more calls) > {ends}"
}

test "the position goes through each call" {
  var macros = one_macro(call("inner", :times(3)))
  macros.define("inner", commands("a"))
  macros.play("m")
  expect macros.next() == :begin_undo_group and macros.next() == :command('a')
  macros.report(succeeded: true)
  expect position_text(macros.position()) == `"m" step 1 > "inner" step 1 (pass 2 of 3)`
}
