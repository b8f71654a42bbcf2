import ./helpers { call, commands, drain, one_macro, play }

test "after a cancellation, all that's left is to close the undo group" {
  var macros = one_macro(commands("abc"))
  macros.play("m", :times(2))
  expect macros.next() == :begin_undo_group and macros.next() == :command('a')
  macros.report(succeeded: true)
  macros.cancel()
  macros.cancel()
  expect drain(edit macros) == `] canceled at "m" step 2 (pass 1 of 2)`
  expect play(edit macros, "m") == "[abc] finished"
}

test "a command that's under way stays in the undo group, and its report restarts nothing" {
  var macros = one_macro(call("inner", :until_failure) + commands("z"))
  macros.define("inner", commands("ab"))
  macros.play("m")
  expect macros.next() == :begin_undo_group and macros.next() == :command('a')
  macros.cancel()
  expect macros.next() fails :report_due
  (succeeded, step) = each((true, 2), (false, 1))
  macros.report(succeeded)
  expect drain(edit macros) == "] canceled at \"m\" step 1 > \"inner\" step {step} (pass 1)"
}

test "a run that's canceled before it begins has no events" {
  var macros = one_macro(commands("a"))
  macros.play("m")
  macros.cancel()
  expect macros.next() is none and not macros.is_playing() and macros.position().is_empty()
}

test "a cancellation doesn't hide a failure that came first" {
  var macros = one_macro(commands("ab"))
  macros.play("m")
  expect macros.next() == :begin_undo_group and macros.next() == :command('a')
  macros.report(succeeded: false)
  macros.cancel()
  expect drain(edit macros) == `] failed at "m" step 1`
}

test "canceling when nothing is playing doesn't affect the next run" {
  var macros = one_macro(commands("a"))
  macros.cancel()
  expect play(edit macros, "m") == "[a] finished"
}
