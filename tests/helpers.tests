// In these tests a command is a letter, and a capital is one that fails.
import macros { Macros, Repeat, Step, Way, position_text }

pub fn commands(letters: Str) -> List<Step<Char>> {
  letters.char_list().map(letter => :command(letter))
}

pub fn call(name: Str, repeat: Repeat = :times(1)) -> List<Step<Char>> { [:call(name, repeat)] }

pub fn prompt(label: Str) -> List<Step<Char>> { [:prompt(label)] }

// As in a real editor, typed and replayed commands take the same path, which records them.
fn carry_out(edit macros: Macros<Char>, letter: Char) -> Bool {
  if letter is 'A'..='Z' { return false }
  macros.record(letter)
  true
}

pub fn type_in(edit macros: Macros<Char>, letters: Str) {
  for letter in letters.chars { _ = carry_out(edit macros, letter) }
}

// Plays on until there's no event, and returns what happened, as in "[ab] finished".
pub fn drain(edit macros: Macros<Char>) -> Text {
  var log = ""
  while macros.next() is some(event) {
    match event {
      :begin_undo_group => log.add("[")
      :command(letter) => {
        log.push_char(letter)
        macros.report(succeeded: carry_out(edit macros, letter))
      }
      :prompt(label) => log.add("<{label}>")
      :end_undo_group(outcome) => log.add("] {outcome}")
    }
  }

  log
}

pub fn play(
  edit macros: Macros<Char>,
  name: Str,
  repeat: Repeat = :times(1),
  step_budget: Size = 100,
) -> Text {
  macros.play(name, repeat, step_budget)
  drain(edit macros)
}

pub fn take_up(edit macros: Macros<Char>, way: Way = :again, step_budget: Size = 100) -> Text {
  macros.take_up(way, step_budget)
  drain(edit macros)
}

// Returns macros that have just one, named "m".
pub fn one_macro(steps: List<Step<Char>>) -> Macros<Char> {
  var macros = Macros<Char>.new()
  macros.define("m", steps)
  macros
}

pub fn stop_text(macros: Macros<Char>) -> Text {
  if macros.stop_position() is some(position) { position_text(position) } else { "no stop" }
}

// Takes this many commands that work, and then cancels while the next is under way.
pub fn cancel_during(edit macros: Macros<Char>, earlier: Size, succeeded: Bool) -> Text {
  _ = macros.next()
  for _ in 0..earlier {
    _ = macros.next()
    macros.report(succeeded: true)
  }

  _ = macros.next()
  macros.cancel()
  macros.report(succeeded)
  drain(edit macros)
}
