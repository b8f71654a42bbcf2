import macros { Macros }
import ./helpers { commands, drain, one_macro, play, type_in }

// Plays "m", and returns the counter's value as each command is carried out.
fn values_seen(edit macros: Macros<Char>, times: Size) -> List<Int> {
  var seen = List<Int>()
  macros.play("m", :times(times))
  while macros.next() is some(event) {
    if event is :command(_) {
      seen.push(macros.counter("n"))
      macros.report(succeeded: true)
    }
  }

  seen
}

test "a counter goes on from the recording, and from one run to the next" {
  var macros = Macros<Char>.new()
  macros.set_counter("n", 10)
  macros.start_recording("m")
  type_in(edit macros, "a")
  macros.add_to_counter("n", 5)
  macros.stop_recording()
  expect values_seen(edit macros, 2) == [15, 20]
  expect values_seen(edit macros, 1) == [25]
  expect macros.counter("n") == 30 and macros.counter("other") == 0
}

test "a counter that's set while recording is set in each pass" {
  var macros = Macros<Char>.new()
  macros.start_recording("m")
  macros.set_counter("n", 3)
  type_in(edit macros, "a")
  macros.add_to_counter("n", -1)
  type_in(edit macros, "b")
  macros.stop_recording()
  expect values_seen(edit macros, 2) == [3, 2, 3, 2]
}

test "a counter never wraps around" {
  (limit, amount) = each((Int.max_value(), 1), (Int.min_value(), -1))
  var macros = one_macro([:add_to_counter("n", amount), :command('a')])
  macros.set_counter("n", limit - amount)
  expect play(edit macros, "m", :until_failure)
    == `[a] would have overflowed the counter "n" at "m" step 1 (pass 2)`

  macros.start_recording("new")
  expect macros.add_to_counter("n", amount) fails :counter_overflow("n")
  macros.stop_recording()
  expect macros.counter("n") == limit and macros.steps_of("new") == commands("")
}

test "a macro that only counts stops at the budget" {
  var macros = one_macro([:add_to_counter("n", 1)])
  expect play(edit macros, "m", :until_failure, step_budget: 7)
    == `[] used up its step budget of 7 at "m" step 1 (pass 8)`
  expect macros.counter("n") == 7
}

test "no counter changes after a cancellation" {
  var macros = one_macro([:add_to_counter("n", 1)])
  macros.play("m")
  expect macros.next() == :begin_undo_group
  macros.cancel()
  expect drain(edit macros) == `] canceled at "m" step 1` and macros.counter("n") == 0
}
