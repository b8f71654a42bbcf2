// What a macro is made of. A Command is the caller's own type, which the package never looks into.

pub type Step<Command: Owned> =
  | command(Command)
  | call(name: Text, repeat: Repeat)
  | prompt(label: Text)
  | set_counter(name: Text, value: Int)
  | add_to_counter(name: Text, amount: Int)

// Each macro's steps, by its name.
pub type Library<Command: Owned> = Map<Text, List<Step<Command>>>

pub type Repeat = times(Size) | until_failure
