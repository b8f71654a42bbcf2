import macros { Macros, Repeat, position_text }
import ./helpers {
  call, cancel_during, commands, drain, one_macro, play, prompt, stop_text, take_up,
}

fn stop_after(letters: Str, repeat: Repeat, step_budget: Size) -> Text {
  var macros = one_macro(commands(letters))
  _ = play(edit macros, "m", repeat, step_budget)
  expect macros.last_run_left_stop == (macros.stop_position() is not none)
  stop_text(macros)
}

test stop_after {
  "uv", :times(3), 6      => "no stop"
  "uv", :times(0), 0      => "no stop"
  "uv", :times(3), 3      => `"m" step 2 (pass 2 of 3)`
  "uv", :times(1), 0      => `"m" step 1`
  "uV", :times(1), 9      => `"m" step 2`
  "uV", :until_failure, 9 => `"m" step 2 (pass 1)`
}

test "a missing macro or a counter's overflow leaves a stop at that step" {
  var macros = one_macro(commands("u") + each(call("gone"), [:add_to_counter("n", 1)]))
  macros.set_counter("n", Int.max_value())
  _ = play(edit macros, "m")
  expect stop_text(macros) == `"m" step 2`
}

fn canceled_during(earlier: Size, succeeded: Bool, times: Size) -> Text {
  var macros = one_macro(commands("uv"))
  macros.play("m", :times(times))
  ending = cancel_during(edit macros, earlier, succeeded)
  "{ending}, {stop_text(macros)}"
}

test canceled_during {
  0, true, 1  => `] canceled at "m" step 2, "m" step 2`
  0, false, 1 => `] canceled at "m" step 1, "m" step 1`
  1, true, 1  => `] canceled at "m" step 2, no stop`
  1, true, 2  => `] canceled at "m" step 1 (pass 2 of 2), "m" step 1 (pass 2 of 2)`
}

test "a prompt's answer moves the stop on only once it has been issued and has worked" {
  var macros = one_macro(prompt("q") + commands("u"))
  _ = play(edit macros, "m")
  macros.resume('w')
  is_issued = each(false, true)
  if is_issued { _ = macros.next() }
  macros.cancel()
  if is_issued { macros.report(succeeded: true) }
  place = if is_issued { `"m" step 2` } else { `"m" step 1` }
  expect drain(edit macros) == "] canceled at {place}" and stop_text(macros) == place
}

test "a stop replaces the earlier one at its closing marker, and can be forgotten" {
  var macros = one_macro(commands("uv"))
  _ = play(edit macros, "m", step_budget: 1)
  macros.play("m")
  _ = macros.next()
  macros.cancel()
  expect stop_text(macros) == `"m" step 2`
  _ = drain(edit macros)
  expect stop_text(macros) == `"m" step 1`
  macros.forget_stop()
  expect stop_text(macros) == "no stop"
}

test "a run that leaves no stop keeps the earlier one" {
  var macros = one_macro(commands("uV"))
  macros.define("other", commands("x"))
  _ = play(edit macros, "m")

  macros.play("other")
  macros.cancel()
  expect stop_text(macros) == `"m" step 2`

  expect play(edit macros, "other") == "[x] finished"
  expect stop_text(macros) == `"m" step 2` and not macros.last_run_left_stop
}

test "a run that's canceled during its last command, which then works, leaves an earlier stop alone" {
  var macros = one_macro(commands("uV"))
  macros.define("k", commands("w"))
  _ = play(edit macros, "m", step_budget: each(1, 100))
  macros.play("k")
  expect cancel_during(edit macros, 0, succeeded: true) == `] canceled at "k" step 1`
  expect stop_text(macros) == `"m" step 2` and not macros.last_run_left_stop
}

test "after a cancellation, the outcome names the place that a take-up goes on from" {
  (succeeded, place, rest) =
    each((true, "step 1 (pass 2 of 3)", "uvwuvw"), (false, "step 3 (pass 1 of 3)", "wuvwuvw"))

  var macros = one_macro(commands("uvw"))
  macros.play("m", :times(3))
  expect cancel_during(edit macros, 2, succeeded) == "] canceled at \"m\" {place}"
  expect stop_text(macros) == "\"m\" {place}"
  expect take_up(edit macros) == "[{rest}] finished"
}

test "that outcome names a caller's next step, or the run's last command if none is left" {
  var macros = Macros<Char>.new()
  macros.define("b", commands("uv"))
  macros.define("a", call("b", :times(2)) + commands("wx"))
  macros.play("a")
  expect cancel_during(edit macros, 3, succeeded: true) == `] canceled at "a" step 2`
  expect stop_text(macros) == `"a" step 2`

  macros.take_up(:skip_step)
  expect macros.next() == :begin_undo_group and macros.next() == :command('x')
  macros.cancel()
  macros.report(succeeded: true)
  expect drain(edit macros) == `] canceled at "a" step 3` and stop_text(macros) == "no stop"
}

test "the position moves on at the report, unless that was the run's last command" {
  (times, later) = each((2, `"m" step 1 (pass 2 of 2)`), (1, `"m" step 1`))
  var macros = one_macro(commands("u"))
  macros.play("m", :times(times))
  expect macros.next() == :begin_undo_group and macros.next() == :command('u')
  under_way = copy macros.position()
  macros.cancel()
  expect macros.position() == under_way
  macros.report(succeeded: true)
  expect position_text(macros.position()) == later
}
