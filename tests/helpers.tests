// In these tests a command is a letter, and a capital is one that fails.
import macros { Macros, Problem, Repeat, Step, Way, position_text }

pub fn commands(letters: Str) -> List<Step<Char>> {
  letters.char_list().map(letter => :command(letter))
}

pub fn call(name: Str, repeat: Repeat = :times(1)) -> List<Step<Char>> { [:call(name, repeat)] }

pub fn prompt(label: Str) -> List<Step<Char>> { [:prompt(label)] }

// As in a real editor, typed and replayed commands take the same path, which records them.
fn carry_out(edit macros: Macros<Char>, letter: Char) -> Bool {
  if letter is 'A'..='Z' { return false }
  macros.record(letter)
  true
}

pub fn type_in(edit macros: Macros<Char>, letters: Str) {
  for letter in letters.chars { _ = carry_out(edit macros, letter) }
}

// Plays on until there's no event, and returns what happened, as in "[ab] finished".
pub fn drain(edit macros: Macros<Char>) -> Text {
  var log = ""
  while macros.next() is some(event) {
    match event {
      :begin_undo_group => log.add("[")
      :command(letter) => {
        log.push_char(letter)
        macros.report(succeeded: carry_out(edit macros, letter))
      }
      :prompt(label) => log.add("<{label}>")
      :end_undo_group(outcome) => log.add("] {outcome}")
    }
  }

  log
}

pub fn play(
  edit macros: Macros<Char>,
  name: Str,
  repeat: Repeat = :times(1),
  step_budget: Size = 100,
) -> Text {
  macros.play(name, repeat, step_budget)
  drain(edit macros)
}

pub fn take_up(edit macros: Macros<Char>, way: Way = :again, step_budget: Size = 100) -> Text {
  macros.take_up(way, step_budget)
  drain(edit macros)
}

// Returns macros that have just one, named "m".
pub fn one_macro(steps: List<Step<Char>>) -> Macros<Char> {
  var macros = Macros<Char>.new()
  macros.define("m", steps)
  macros
}

pub type NameIndex = Int where 0 <= it <= 4
pub type Few = Int where 0 <= it <= 2
pub type Calls = List<(NameIndex, Few)> where it.size <= 3

// Returns a macro for each list of calls, so any names that are left over are missing. The first
// macro types a, sets the counter "a" and makes its calls, the second uses b, and so on.
pub fn macros_with(names: [Str; 5], calls: [Calls]) -> Macros<Char> {
  var macros = Macros<Char>.new()
  for index, own in calls {
    letter = "abcd"[index..=index]
    var steps = commands(letter) + [Step<Char>.set_counter(letter, 1)]
    for (called, count) in own { steps += call(names[called], :times(count)) }
    macros.define(names[index], steps)
  }

  macros
}

pub fn stop_text(macros: Macros<Char>) -> Text {
  if macros.stop_position() is some(position) { position_text(position) } else { "no stop" }
}

// Takes a run's opening marker and this many commands that work, and leaves the next under way.
pub fn reach_command(edit macros: Macros<Char>, earlier: Size) {
  _ = macros.next()
  for _ in 0..earlier {
    _ = macros.next()
    macros.report(succeeded: true)
  }

  _ = macros.next()
}

// Cancels while that command is under way, and then reports it.
pub fn cancel_during(edit macros: Macros<Char>, earlier: Size, succeeded: Bool) -> Text {
  reach_command(edit macros, earlier)
  macros.cancel()
  macros.report(succeeded)
  drain(edit macros)
}

// Tries a call, and returns the wording of the refusal, if there is one.
pub fn refusal(attempt: fn() fails Problem) -> Text? {
  attempt() catch problem { return "{problem}" }
  none
}
