import macros { Macros, Step }
import ./helpers { call, commands, one_macro, play, type_in }

test "a macro keeps its steps under the new name, and the old one is free" {
  var macros = Macros<Char>.new()
  macros.start_recording("tmp")
  type_in(edit macros, "uv")
  macros.stop_recording()
  macros.rename("tmp", "tick")
  expect macros.names() == ["tick"]
  expect play(edit macros, "tick", :times(2)) == "[uvuv] finished"
  expect macros.play("tmp") fails :no_such_macro("tmp")
}

fn calls_to(name: Str) -> List<Step<Char>> {
  call(name, :times(2)) + commands("w") + call(name, :times(0)) + call(name, :until_failure)
}

test "calls use the new name, in the same place and with the same repeat" {
  var macros = Macros<Char>.new()
  macros.define("b", commands("u"))
  macros.define("a", calls_to("b"))
  macros.rename("b", "z")
  expect macros.steps_of("a") == calls_to("z")
  expect play(edit macros, "a", step_budget: 2)
    == `[u] used up its step budget of 2 at "a" step 1 > "z" step 1 (pass 2 of 2)`
}

test "a macro's calls to itself use the new name" {
  var macros = Macros<Char>.new()
  macros.define("r", commands("u") + call("r"))
  macros.rename("r", "s")
  expect play(edit macros, "s", step_budget: 3)
    == `[uu] used up its step budget of 3 at "s" step 2 > "s" step 2`
}

test "a counter, a label or a command that's spelled the same is left alone" {
  steps: List<Step<Text>> = [:add_to_counter("n", 1), :prompt("n"), :command("n")]
  var macros = Macros<Text>.new()
  macros.define("n", steps)
  macros.set_counter("n", 5)
  macros.rename("n", "m")
  expect macros.steps_of("m") == steps
  expect macros.counter("n") == 5 and macros.counter("m") == 0
}

test "a missing macro is refused before a name that's taken, and names are compared exactly" {
  var macros = Macros<Char>.new()
  macros.define("a", commands("u"))
  macros.define("e", [])
  expect macros.rename("a", "e") fails :name_taken("e")
  expect macros.rename("gone", "e") fails :no_such_macro("gone")
  expect macros.rename("gone", "gone") fails :no_such_macro("gone")
  macros.rename("a", "a")
  expect macros.names() == ["a", "e"]
  expect macros.steps_of("a") == commands("u") and macros.steps_of("e") == commands("")
  macros.rename("a", "E")
  expect macros.names() == ["E", "e"]
}

test "two macros swap names by way of a third" {
  var macros = Macros<Char>.new()
  macros.define("a", call("b") + commands("u"))
  macros.define("b", commands("v"))
  macros.rename("a", "t")
  macros.rename("b", "a")
  macros.rename("t", "b")
  expect macros.steps_of("a") == commands("v")
  expect macros.steps_of("b") == call("a") + commands("u")
  expect play(edit macros, "b") == "[vu] finished"
}

test "a call that already had the new name now finds the macro" {
  var macros = Macros<Char>.new()
  macros.define("a", call("later"))
  macros.define("tmp", commands("u"))
  macros.rename("tmp", "later")
  expect play(edit macros, "a") == "[u] finished"
}

// This would run out of time if each caller's edit copied the macros, which the run shares.
test "a macro that 100,000 others call is renamed during a run" {
  var macros = one_macro(commands("u"))
  for number in 0..100_000 { macros.define("{number}", commands("v") + call("m")) }
  macros.play("m")
  macros.rename("m", "z")
  for number in 0..100_000 {
    expect macros.steps_of("{number}") == commands("v") + call("z")
  }
}
