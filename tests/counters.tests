import macros { Macros }
import ./helpers { commands, drain, one_macro, play, type_in }

// Plays "m", and returns the counter's value as each command is carried out.
fn values_seen(edit macros: Macros<Char>, times: Size) -> List<Int> {
  var seen = List<Int>()
  macros.play("m", :times(times))
  while macros.next() is some(event) {
    if event is :command(_) {
      seen.push(macros.counter("n"))
      macros.report(succeeded: true)
    }
  }

  seen
}

test "a counter goes on from the recording, and from one run to the next" {
  var macros = Macros<Char>.new()
  macros.set_counter("n", 10)
  macros.start_recording("m")
  type_in(edit macros, "a")
  macros.add_to_counter("n", 5)
  macros.stop_recording()
  expect values_seen(edit macros, 2) == [15, 20]
  expect values_seen(edit macros, 1) == [25]
  expect macros.counter("n") == 30 and macros.counter("other") == 0
}

test "a counter that's set while recording is set in each pass" {
  var macros = Macros<Char>.new()
  macros.start_recording("m")
  macros.set_counter("n", 3)
  type_in(edit macros, "a")
  macros.add_to_counter("n", -1)
  type_in(edit macros, "b")
  macros.stop_recording()
  expect values_seen(edit macros, 2) == [3, 2, 3, 2]
}

test "a counter never wraps around" {
  (limit, amount) = each((Int.max_value(), 1), (Int.min_value(), -1))
  var macros = one_macro([:add_to_counter("n", amount), :command('a')])
  macros.set_counter("n", limit - amount)
  expect play(edit macros, "m", :until_failure)
    == `[a] would have overflowed the counter "n" at "m" step 1 (pass 2)`

  macros.start_recording("new")
  expect macros.add_to_counter("n", amount) fails :counter_overflow("n")
  macros.stop_recording()
  expect macros.counter("n") == limit and macros.steps_of("new") == commands("")
}

test "a macro that only counts stops at the budget" {
  var macros = one_macro([:add_to_counter("n", 1)])
  expect play(edit macros, "m", :until_failure, step_budget: 7)
    == `[] used up its step budget of 7 at "m" step 1 (pass 8)`
  expect macros.counter("n") == 7
}

test "no counter changes after a cancellation" {
  var macros = one_macro([:add_to_counter("n", 1)])
  macros.play("m")
  expect macros.next() == :begin_undo_group
  macros.cancel()
  expect drain(edit macros) == `] canceled at "m" step 1` and macros.counter("n") == 0
}

test "each step changes the counter that it names, and no other" {
  var macros = one_macro([
    :set_counter("row", 7),
    :set_counter("column", 20),
    :add_to_counter("row", 1),
    :add_to_counter("page", -3),
  ])
  macros.set_counter("n", 100)
  expect play(edit macros, "m", :times(2)) == "[] finished"
  expect ["row", "column", "page", "n"].map(name => macros.counter(name)) == [8, 20, -6, 100]
}

test "counters outlast recordings and edits, even during a run" {
  var macros = one_macro(commands("a"))
  macros.set_counter("n", 5)
  macros.start_recording("new")
  if each(true, false) { macros.play("m") }
  macros.define("other", [])
  macros.replace_steps("other", 0, 0, commands("b"))
  _ = macros.remove("other")
  _ = macros.remove("missing")
  if each(true, false) { macros.stop_recording() } else { macros.discard_recording() }
  macros.cancel()
  expect macros.counter("n") == 5
}

test "a counter can be changed while a command is under way, or at a prompt" {
  var macros = one_macro([:command('a'), :add_to_counter("n", 1), :prompt("?"), :command('b')])
  macros.play("m")
  expect macros.next() == :begin_undo_group and macros.next() == :command('a')
  macros.set_counter("n", 10)
  macros.add_to_counter("n", 100)
  macros.report(succeeded: true)
  expect drain(edit macros) == "<?>" and macros.counter("n") == 111

  macros.set_counter("n", 20)
  macros.add_to_counter("n", 200)
  macros.resume()
  expect drain(edit macros) == "b] finished" and macros.counter("n") == 220
}
