import macros { Repeat }
import ./helpers { commands, drain, one_macro, play }

fn repeated(letters: Str, repeat: Repeat, step_budget: Size) -> Text {
  var macros = one_macro(commands(letters))
  play(edit macros, "m", repeat, step_budget)
}

test repeated {
  "ab", :times(0), 0      => "[] finished"
  "ab", :times(3), 6      => "[ababab] finished"
  "aB", :times(3), 9      => `[aB] failed at "m" step 2 (pass 1 of 3)`
  "aB", :until_failure, 2 => `[aB] repeated until a failure at "m" step 2 (pass 1)`
  "ab", :times(1), 0      => `[] used up its step budget of 0 at "m" step 1`
  "ab", :times(3), 5      => `[ababa] used up its step budget of 5 at "m" step 2 (pass 3 of 3)`
  "ab", :until_failure, 4 => `[abab] used up its step budget of 4 at "m" step 1 (pass 3)`
  "", :until_failure, 4   => `[] used up its step budget of 4 at "m" step 1 (pass 5)`
}

test "a failure in a later pass ends the repetition there" {
  var macros = one_macro(commands("ab"))
  macros.play("m", :until_failure)
  expect macros.next() == :begin_undo_group
  for letter in "abab".chars {
    expect macros.next() == :command(letter)
    macros.report(succeeded: true)
  }

  expect macros.next() == :command('a')
  macros.report(succeeded: false)
  expect drain(edit macros) == `] repeated until a failure at "m" step 1 (pass 3)`
}

test "a run that's given no budget gets the default one" {
  var macros = one_macro([])
  macros.play("m", :until_failure)
  expect drain(edit macros) == `[] used up its step budget of 100000 at "m" step 1 (pass 100001)`
}
