import macros { Macros, Step }

type Command = typed(Text) | u | v

fn join(earlier: Command, later: Command) -> Command? {
  if earlier is :typed(first) and later is :typed(second) { :typed(first + second) } else { none }
}

fn typed(text: Str) -> Step<Command> { :command(:typed(text)) }

// Returns macros in which "m" is u, v, and "new" is being recorded and has been given these texts.
fn recording_of(texts: [Str]) -> Macros<Command> {
  var macros = Macros<Command>.new(join)
  macros.define("m", [:command(:u), :command(:v)])
  macros.start_recording("new")
  for text in texts { macros.record(:typed(text)) }
  macros
}

fn recorded(macros: Macros<Command>) -> List<Step<Command>> {
  macros.recording?.steps else panic("nothing is being recorded")
}

test "a merged step is taken back one command at a time, and merges again" {
  var macros = recording_of(["o", "x"])
  expect macros.take_back()
  macros.record(:typed("k"))
  expect recorded(macros) == [typed("ok")]
  expect macros.take_back() and recorded(macros) == [typed("o")]
  expect macros.take_back() and recorded(macros).is_empty()
  expect not macros.take_back() and recorded(macros).is_empty()
}

test "prompts and changes to counters aren't taken back" {
  var macros = recording_of(["a", "b"])
  macros.add_to_counter("n", 1)
  macros.record_prompt("q")
  expect macros.take_back()
  expect recorded(macros) == [typed("a"), :add_to_counter("n", 1), :prompt("q")]
  expect macros.counter("n") == 1
  expect macros.take_back() and recorded(macros) == [:add_to_counter("n", 1), :prompt("q")]
  expect not macros.take_back()
}

test "a run that was canceled partway is one call, which can be taken back once it's over" {
  var macros = recording_of(["a"])
  macros.play("m")
  expect macros.next() == :begin_undo_group and macros.next() == :command(:u)
  macros.report(succeeded: true)
  macros.cancel()
  expect not macros.take_back()
  expect macros.next() is some(:end_undo_group(_))
  expect recorded(macros) == [typed("a"), :call("m", :times(1))]
  expect macros.take_back()
  macros.record(:typed("b"))
  expect recorded(macros) == [typed("ab")]
}

test "nothing is taken back from a recording that has ended" {
  var macros = recording_of(["a", "b"])
  macros.stop_recording()
  expect not macros.take_back()
  macros.start_recording("new")
  expect not macros.take_back()
  expect macros.steps_of("new") == [typed("ab")]
}
