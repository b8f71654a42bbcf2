import macros { Place }
import ./helpers { commands, drain, one_macro, play }

test "a run is one undo group, and stops at the first command that fails" {
  (letters, expected) = each(
    ("abc", "[abc] finished"),
    ("", "[] finished"),
    ("aBC", `[aB] failed at "m" step 2`),
    ("abC", `[abC] failed at "m" step 3`),
  )

  var macros = one_macro(commands(letters))
  expect play(edit macros, "m") == expected
  expect not macros.is_playing() and macros.position().is_empty()
  expect play(edit macros, "m") == expected
}

test "the position stays on a command until it's reported" {
  var macros = one_macro(commands("ab"))
  macros.play("m")
  expect macros.next() == :begin_undo_group
  expect macros.next() == :command('a')
  expect macros.position() is [Place { macro_name: "m", step: 0, .. }]
  macros.report(succeeded: true)
  expect macros.position() is [Place { macro_name: "m", step: 1, .. }]
}

test "calls that are out of turn are refused, and don't disturb the run" {
  var macros = one_macro(commands("ab"))
  expect macros.next() is none
  expect macros.report(true) fails :no_report_due
  expect macros.play("other") fails :no_such_macro("other")

  macros.play("m")
  expect macros.next() == :begin_undo_group
  expect macros.report(false) fails :no_report_due
  expect macros.next() == :command('a')
  expect macros.next() fails :report_due
  expect macros.play("m") fails :already_playing
  macros.report(true)
  expect drain(edit macros) == "b] finished"
}

test "an edit during a run takes effect in the next run" {
  var macros = one_macro(commands("abc"))
  macros.play("m")
  macros.replace_steps("m", 0, 3, commands("x"))
  expect drain(edit macros) == "[abc] finished"

  macros.play("m")
  _ = macros.remove("m")
  expect drain(edit macros) == "[x] finished"
}
