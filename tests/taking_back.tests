import macros { Macros, Step }

type Command = typed(Text) | u | v

fn join(earlier: Command, later: Command) -> Command? {
  if earlier is :typed(first) and later is :typed(second) { :typed(first + second) } else { none }
}

fn typed(text: Str) -> Step<Command> { :command(:typed(text)) }

// Returns macros in which "m" is u, v, and "new" is being recorded and has been given these texts.
fn recording_of(texts: [Str]) -> Macros<Command> {
  var macros = Macros<Command>.new(join)
  macros.define("m", [:command(:u), :command(:v)])
  macros.start_recording("new")
  for text in texts { macros.record(:typed(text)) }
  macros
}

fn recorded(macros: Macros<Command>) -> List<Step<Command>> {
  macros.recording?.steps else panic("nothing is being recorded")
}

test "a merged step is taken back one command at a time, and merges again" {
  var macros = recording_of(["o", "x"])
  expect macros.take_back()
  macros.record(:typed("k"))
  expect recorded(macros) == [typed("ok")]
  expect macros.take_back() and recorded(macros) == [typed("o")]
  expect macros.take_back() and recorded(macros).is_empty()
  expect not macros.take_back() and recorded(macros).is_empty()
}

test "prompts and changes to counters aren't taken back" {
  var macros = recording_of(["a", "b"])
  macros.add_to_counter("n", 1)
  macros.record_prompt("q")
  expect macros.take_back()
  expect recorded(macros) == [typed("a"), :add_to_counter("n", 1), :prompt("q")]
  expect macros.counter("n") == 1
  expect macros.take_back() and recorded(macros) == [:add_to_counter("n", 1), :prompt("q")]
  expect not macros.take_back()
}

test "a run that's taken back keeps its changes to counters" {
  var macros = recording_of([])
  macros.define("k", [:add_to_counter("n", 1)])
  give(edit macros, [:set_counter("n", 0), :call("k", :times(1))])
  expect macros.take_back()
  expect recorded(macros) == [:set_counter("n", 0)] and macros.counter("n") == 1
}

test "a run that was canceled partway is one call, which can be taken back once it's over" {
  var macros = recording_of(["a"])
  macros.play("m")
  expect macros.next() == :begin_undo_group and macros.next() == :command(:u)
  macros.report(succeeded: true)
  macros.cancel()
  expect not macros.take_back()
  expect macros.next() is some(:end_undo_group(_))
  expect recorded(macros) == [typed("a"), :call("m", :times(1))]
  expect macros.take_back()
  macros.record(:typed("b"))
  expect recorded(macros) == [typed("ab")]
}

test "nothing is taken back from a recording that has ended" {
  var macros = recording_of(["a", "b"])
  macros.stop_recording()
  expect not macros.take_back()
  macros.start_recording("new")
  expect not macros.take_back()
  expect macros.steps_of("new") == [typed("ab")]
}

test "a run that's canceled before it begins isn't recorded" {
  var macros = recording_of(["a"])
  macros.play("m")
  macros.cancel()
  macros.record(:typed("b"))
  expect recorded(macros) == [typed("ab")]
  expect macros.take_back() and recorded(macros) == [typed("a")]
}

test "nor is a key that came between `play` and that cancellation" {
  var macros = recording_of(["a"])
  macros.define("m", [:command(:u)])
  macros.play("m")
  macros.record(:typed("b"))
  macros.cancel()
  expect recorded(macros) == [typed("a")]
}

test "a macro that was saved before that cancellation is left alone" {
  var macros = recording_of(["a"])
  macros.play("m")
  macros.stop_recording()
  macros.cancel()
  expect macros.steps_of("new") == [typed("a"), :call("m", :times(1))]
}

// This would run out of time if each call went through the whole recording.
test "a long recording can be taken back to its start" {
  var macros = recording_of([])
  for _ in 0..50_000 {
    for command in [Command.typed("a"), :typed("b"), :u] { macros.record(command) }
  }

  var count = 0
  while macros.take_back() { count += 1 }
  expect count == 150_000 and recorded(macros).is_empty()
}

fn give(edit macros: Macros<Command>, steps: [Step<Command>]) {
  for step in steps {
    match step {
      :command(command) => macros.record(command)
      :call(name, repeat) => {
        macros.play(name, repeat)
        while macros.next() is some(event) {
          if event is :command(_) { macros.report(succeeded: true) }
        }
      }
      :prompt(label) => macros.record_prompt(label)
      :set_counter(name, value) => macros.set_counter(name, value)
      :add_to_counter(name, amount) => macros.add_to_counter(name, amount)
    }
  }
}

test "several are taken back at once, and it says how many went" {
  var macros = recording_of(["a", "b"])
  macros.add_to_counter("n", 1)
  give(edit macros, [typed("c"), :call("m", :times(1)), typed("d")])
  before = recorded(macros)
  expect macros.take_back_several(0) == 0 and recorded(macros) == before
  expect macros.take_back_several(4) == 4
  expect recorded(macros) == [typed("a"), :add_to_counter("n", 1)]
  expect macros.take_back_several(each(5, Size.largest())) == 1
  expect recorded(macros) == [:add_to_counter("n", 1)] and macros.counter("n") == 1
}

test "none go during a run, or outside a recording" {
  var macros = recording_of(["a"])
  macros.play("m")
  expect macros.take_back_several(2) == 0
  macros.cancel()
  macros.stop_recording()
  expect macros.take_back_several(2) == 0 and macros.steps_of("new") == [typed("a")]
}

// This would run out of time if the rest of the step were merged again for each letter.
test "one undo takes back a long paste" {
  var macros = recording_of(List.filled(100_000, "a"))
  expect macros.take_back_several(99_999) == 99_999
  expect recorded(macros) == [typed("a")]
}

test "one undo of any size is quick, whatever was recorded and whatever stays" {
  work = each(typed("a"), :command(:u), :call("m", :times(0)))
  staying: List<Step<Command>> = each([], [:add_to_counter("n", 1)], [:prompt("q")])
  kept = each(0, 50_000, 99_999)

  var macros = recording_of([]), wanted = recording_of([])
  for done in 0..100_000 {
    give(edit macros, [work] + staying)
    give(edit wanted, if done < kept { [work] + staying } else { staying })
  }

  expect macros.take_back_several(100_000 - kept) == 100_000 - kept
  expect recorded(macros) == recorded(wanted)
}

type Letter = a | b | c
type Few = Int where 0 <= it <= 3
type Several = Int where 0 <= it <= 6

type Act =
  | type_in(Letter)
  | other_command
  | prompt
  | count
  | play(cancel_after: Few, passes: Few)
  | take_back
  | take_back_several(Several)
  | start_again
  | rename

// Whether two texts join depends on all that's been joined so far, so steps break at odd places.
fn join_short(earlier: Command, later: Command) -> Command? {
  if join(earlier, later) is some(:typed(text)) and text.size <= 3 and not text.ends_with("ca") {
    :typed(text)
  } else {
    none
  }
}

// The steps that these merge into, worked out from the start.
fn merged(done: [Step<Command>]) -> List<Step<Command>> {
  var steps = List<Step<Command>>()
  for step in done {
    if (steps.last(), step) is (some(:command(earlier)), :command(later))
        and join_short(earlier, later) is some(both) {
      steps[steps.size - 1] = :command(both)
    } else {
      steps.push(step)
    }
  }

  steps
}

// Takes a run's events, cancels it after this many, and returns whether it opened an undo group.
fn run_opens_group(edit macros: Macros<Command>, cancel_after: Few) -> Bool {
  var events = 0, has_opened = false
  while macros.is_playing() {
    expect not macros.take_back() and macros.take_back_several(2) == 0
    if events == cancel_after { macros.cancel() }
    if macros.is_paused() { macros.resume() }
    if macros.next() == :begin_undo_group { has_opened = true }
    events += 1
  }

  has_opened
}

test "a recording holds just what I did and didn't take back, in order" (acts: List<Act>) {
  var macros = Macros<Command>.new(join_short), done = List<Step<Command>>(), count = 0
  var played = "m"
  macros.define(played, [:prompt("?")])
  macros.start_recording("new")

  // At the end, everything that's left is taken back too.
  for act in acts + List.filled(acts.size, Act.take_back) {
    match act {
      :type_in(letter) => {
        macros.record(:typed(letter.name))
        done.push(typed(letter.name))
      }
      :other_command => {
        macros.record(:u)
        done.push(:command(:u))
      }
      :prompt => {
        macros.record_prompt("q")
        done.push(:prompt("q"))
      }
      :count => {
        macros.add_to_counter("n", 1)
        done.push(:add_to_counter("n", 1))
        count += 1
      }
      :play(cancel_after, passes) => {
        macros.play(played, :times(passes))
        if run_opens_group(edit macros, cancel_after) { done.push(:call(played, :times(passes))) }
      }
      :take_back => {
        latest = done.find_last_where(step => step is :command(_) | :call(_, _))
        expect macros.take_back() == (latest is not none)
        if latest is some(at) { _ = done.remove(at) }
      }
      :take_back_several(wanted) => {
        size = done.size
        for _ in 0..wanted {
          at = done.find_last_where(step => step is :command(_) | :call(_, _)) else break
          _ = done.remove(at)
        }

        expect macros.take_back_several(wanted) == size - done.size
      }
      :start_again => {
        macros.discard_recording()
        macros.start_recording("new")
        done.clear()
      }
      :rename => {
        macros.rename(played, played + "m")
        played.add("m")
        done = done.map(step => if step is :call(_, repeat) { :call(played, repeat) } else { step })
      }
    }

    expect recorded(macros) == merged(done) and macros.counter("n") == count
  }
}

test "any typing is taken back a letter at a time" (letters: List<Letter>) {
  var macros = Macros<Command>.new(join_short)
  macros.start_recording("new")
  for letter in letters { macros.record(:typed(letter.name)) }
  for left in reverse 0..letters.size {
    expect macros.take_back()
    expect recorded(macros) == merged(letters[..left].map(letter => typed(letter.name)))
  }
}
