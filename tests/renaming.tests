import macros { Macros, Step }
import tasks
import ./helpers {
  Calls, call, commands, drain, macros_with, one_macro, play, refusal, stop_text, take_up, type_in,
}

test "a macro keeps its steps under the new name, and the old one is free" {
  var macros = Macros<Char>.new()
  macros.start_recording("tmp")
  type_in(edit macros, "uv")
  macros.stop_recording()
  macros.rename("tmp", "tick")
  expect macros.names() == ["tick"]
  expect play(edit macros, "tick", :times(2)) == "[uvuv] finished"
  expect macros.play("tmp") fails :no_such_macro("tmp")
}

fn calls_to(name: Str) -> List<Step<Char>> {
  call(name, :times(2)) + commands("w") + call(name, :times(0)) + call(name, :until_failure)
}

test "calls use the new name, in the same place and with the same repeat" {
  var macros = Macros<Char>.new()
  macros.define("b", commands("u"))
  macros.define("a", calls_to("b"))
  macros.rename("b", "z")
  expect macros.steps_of("a") == calls_to("z")
  expect play(edit macros, "a", step_budget: 2)
    == `[u] used up its step budget of 2 at "a" step 1 > "z" step 1 (pass 2 of 2)`
}

test "a macro's calls to itself use the new name" {
  var macros = Macros<Char>.new()
  macros.define("r", commands("u") + call("r"))
  macros.rename("r", "s")
  expect play(edit macros, "s", step_budget: 3)
    == `[uu] used up its step budget of 3 at "s" step 2 > "s" step 2`
}

test "a counter, a label or a command that's spelled the same is left alone" {
  steps: List<Step<Text>> = [:add_to_counter("n", 1), :prompt("n"), :command("n")]
  var macros = Macros<Text>.new()
  macros.define("n", steps)
  macros.set_counter("n", 5)
  macros.rename("n", "m")
  expect macros.steps_of("m") == steps
  expect macros.counter("n") == 5 and macros.counter("m") == 0
}

test "a missing macro is refused before a name that's taken, and names are compared exactly" {
  var macros = Macros<Char>.new()
  macros.define("a", commands("u"))
  macros.define("e", [])
  expect macros.rename("a", "e") fails :name_taken("e")
  expect macros.rename("gone", "e") fails :no_such_macro("gone")
  expect macros.rename("gone", "gone") fails :no_such_macro("gone")
  macros.rename("a", "a")
  expect macros.names() == ["a", "e"]
  expect macros.steps_of("a") == commands("u") and macros.steps_of("e") == commands("")
  macros.rename("a", "E")
  expect macros.names() == ["E", "e"]
}

test "two macros swap names by way of a third" {
  var macros = Macros<Char>.new()
  macros.define("a", call("b") + commands("u"))
  macros.define("b", commands("v"))
  macros.rename("a", "t")
  macros.rename("b", "a")
  macros.rename("t", "b")
  expect macros.steps_of("a") == commands("v")
  expect macros.steps_of("b") == call("a") + commands("u")
  expect play(edit macros, "b") == "[vu] finished"
}

test "a call that already had the new name now finds the macro" {
  var macros = Macros<Char>.new()
  macros.define("a", call("later"))
  macros.define("tmp", commands("u"))
  macros.rename("tmp", "later")
  expect play(edit macros, "a") == "[u] finished"
}

// This would run out of time if each caller's edit copied the macros, which the run shares.
test "a macro that 100,000 others call is renamed during a run" {
  var macros = one_macro(commands("u"))
  for number in 0..100_000 { macros.define("{number}", commands("v") + call("m")) }
  macros.play("m")
  macros.rename("m", "z")
  for number in 0..100_000 {
    expect macros.steps_of("{number}") == commands("v") + call("z")
  }
}

// There, every edit of a Frozen value copies it, so this would run out of time with one for each
// caller.
test "a macro that 100,000 others call is renamed in an isolated task" {
  var macros = one_macro(commands("u"))
  for number in 0..100_000 { macros.define("{number}", commands("v") + call("m")) }
  renamed = tasks.isolated(() => {
    var draft = copy macros
    draft.rename("m", "z")
    draft
  })

  for number in 0..100_000 {
    expect renamed.steps_of("{number}") == commands("v") + call("z")
  }
}

// "m" calls "inner", which does u and then calls "last".
fn three_deep() -> Macros<Char> {
  var macros = one_macro(call("inner") + commands("w"))
  macros.define("inner", commands("u") + call("last"))
  macros.define("last", commands("v"))
  macros
}

test "a run that has been played goes on with the names that it began with" {
  var macros = three_deep()
  macros.play("m", step_budget: 3)
  macros.rename("last", "z")
  expect drain(edit macros)
    == `[u] used up its step budget of 3 at "m" step 1 > "inner" step 2 > "last" step 1`
}

// Stops a run of "m" after this budget, with a rename during it or after it, and takes it up.
fn taken_up_after_rename(step_budget: Size, name: Str, new_name: Str) -> Text {
  var macros = three_deep()
  is_during_run = each(true, false)
  macros.play("m", step_budget: step_budget)
  if is_during_run {
    macros.rename(name, new_name) catch _ {}
  }

  _ = drain(edit macros)
  if not is_during_run {
    macros.rename(name, new_name) catch _ {}
  }

  take_up(edit macros) catch problem { "{problem}" }
}

test taken_up_after_rename {
  0, "m", "z"         => `"m" has been edited since that run began`
  0, "inner", "z"     => `"m" has been edited since that run began`
  1, "last", "z"      => `"inner" has been edited since that run began`
  0, "last", "z"      => "[uvw] finished"
  1, "inner", "inner" => "[uvw] finished"
  1, "inner", "last"  => "[uvw] finished"
  1, "gone", "inner"  => "[uvw] finished"
}

test "a stop isn't taken up in another macro that has been given its name" {
  var macros = one_macro(commands("uv"))
  macros.define("other", commands("xy"))
  _ = play(edit macros, "m", step_budget: 1)
  macros.rename("m", "t")
  macros.rename("other", "m")
  expect macros.take_up() fails :edited_since_run("m")
  expect stop_text(macros) == `"m" step 2`
}

test "a macro that was missing can be supplied by a rename" {
  var macros = one_macro(call("later") + commands("v"))
  macros.define("tmp", commands("u"))
  expect play(edit macros, "m") == `[] found no macro named "later" at "m" step 1`
  macros.rename("tmp", "later")
  expect take_up(edit macros) == "[uv] finished"
}

test "a recording's calls use the new name, even if the rename comes during their run" {
  var macros = one_macro(commands("u"))
  is_during_run = each(true, false)
  macros.start_recording("new")
  macros.play("m", :times(2))
  if is_during_run { macros.rename("m", "z") }
  expect drain(edit macros) == "[uu] finished"
  if not is_during_run { macros.rename("m", "z") }
  macros.stop_recording()
  expect macros.steps_of("new") == call("z", :times(2))
  expect play(edit macros, "new") == "[uu] finished"
}

test "a call that was renamed is still taken back, or removed by an early cancellation" {
  var macros = one_macro(commands("u"))
  macros.start_recording("new")
  _ = play(edit macros, "m")
  macros.play("m")
  macros.rename("m", "z")
  macros.cancel()
  expect macros.recording?.steps == call("z")
  expect macros.take_back() and macros.recording?.steps == commands("")
}

test "a macro can't be given the name that's being recorded" {
  var macros = one_macro(commands("u"))
  macros.start_recording("new")
  if each(true, false) { _ = play(edit macros, "m") }
  expect macros.rename("m", "new") fails :name_being_recorded("new")
  macros.stop_recording()
  expect macros.steps_of("m") == commands("u")
}

test "nor can it in the middle of a run, which goes on" {
  var macros = one_macro(commands("u"))
  macros.start_recording("new")
  macros.play("m")
  expect macros.next() == :begin_undo_group
  expect refusal(() => macros.rename("m", "new")) == `a macro named "new" is being recorded`
  expect drain(edit macros) == "u] finished"
  macros.stop_recording()
  expect macros.steps_of("m") == commands("u") and macros.steps_of("new") == call("m")
}

test "that refusal comes last, and doesn't stop a rename to a macro's own name" {
  var macros = one_macro(commands("u"))
  macros.define("a", [])
  macros.start_recording("m")
  expect macros.rename("gone", "m") fails :no_such_macro("gone")
  expect macros.rename("a", "m") fails :name_taken("m")
  expect macros.rename("m", "m") succeeds
}

test "a recording that hasn't been saved is nothing to rename" {
  var macros = Macros<Char>.new()
  macros.start_recording("tmp")
  expect macros.rename("tmp", "tick") fails :no_such_macro("tmp")
}

test "renaming a macro while its name is being recorded again keeps both" {
  var macros = one_macro(commands("u"))
  macros.start_recording("m")
  type_in(edit macros, "v")
  macros.rename("m", "kept")
  macros.stop_recording()
  expect macros.steps_of("kept") == commands("u") and macros.steps_of("m") == commands("v")
}

type Name = a | b | c | d | e

test "after any renames, the macros are as if they had been written with those names" (
  calls: [Calls; 3],
  renames: List<(Name, Name)>,
) {
  var names: [Str; 5] = ["a", "b", "c", "gone", "lost"]
  var macros = macros_with(names, calls)
  for (from, to) in renames {
    if names.find(from.name) is some(at) and (from == to or not names.has(to.name)) {
      macros.rename(from.name, to.name)
      names[at] = to.name
    } else {
      expect macros.rename(from.name, to.name) fails :no_such_macro(_) | :name_taken(_)
    }

    wanted = macros_with(names, calls)
    expect macros.names() == wanted.names()
    for name in names { expect macros.steps_of(name) == wanted.steps_of(name) }
  }
}
