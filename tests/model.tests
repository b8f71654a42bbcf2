// Compares playback with a recursive interpreter, which is written from SPEC.md and NOTES.md.
import macros { Ending, Macros, Outcome, Place, Repeat, Step }

type Name = a | b | c | undefined
type Few = Int where 0 <= it <= 3
type Budget = Int where 0 <= it <= 60
type Times = exactly(Few) | until_failure
type Counter = row | column
type Label = who | why

type Line =
  | command(u8)
  | call(Name, Times)
  | prompt(Label)
  | set(Counter, Few)
  | add(Counter, Few)
  | add_too_much(Counter)

// What the person does about each command or prompt. Once their replies run out, all goes well.
type Reply =
  | go_on
  | give_input(u8)
  | fail_it
  | cancel
  | set_counter(Counter, Few)
  | edit_macro(Name)

// All that a caller can see. A command comes with its position and the counters' values.
type Seen =
  | begin
  | command(u8, List<Place>, [Int; 2])
  | prompt(Text, List<Place>)
  | end(Outcome, [Int; 2])

fn repeat_of(times: Times) -> Repeat {
  if times is :exactly(count) { :times(count) } else { :until_failure }
}

fn step_of(line: Line) -> Step<u8> {
  match line {
    :command(number) => :command(number)
    :call(name, times) => :call(name.name, repeat_of(times))
    :prompt(label) => :prompt(label.name)
    :set(counter, value) => :set_counter(counter.name, value)
    :add(counter, amount) => :add_to_counter(counter.name, amount)
    :add_too_much(counter) => :add_to_counter(counter.name, Int.max_value())
  }
}

type Model {
  bodies: [List<Line>; 3],
  budget: Size,
  replies: List<Reply>,
  spent: Int = 0,
  counters: [Int; 2] = [0, 0],
  seen: List<Seen> = [:begin],
}

data Stop { ending: Ending, position: List<Place> }

fn Model.run(edit self, name: Name, times: Times, callers: [Place]) fails Stop {
  body = copy @bodies[Int(name)]
  var pass = 0
  while times is not :exactly(count) or pass < count {
    for step in 0..max(body.size, 1) {
      position = callers + [Place { macro_name: name.name, step, pass, repeat: repeat_of(times) }]
      if @spent == @budget { fail Stop { ending: :out_of_steps(@budget), position } }
      @spent += 1
      if body.get(step) is some(line) { @take_step(line, position) }
    }

    pass += 1
  }
}

fn Model.take_step(edit self, line: Line, position: [Place]) fails Stop {
  match line {
    :command(number) => @issue(number, position)
    :call(:undefined, _) => fail Stop { ending: :missing_macro("undefined"), position }
    :call(name, times) => @run(name, times, position) catch stop {
      if not (stop.ending == :failed and times == :until_failure) { fail stop }
    }
    :prompt(label) => {
      @seen.push(:prompt(label.name, position))
      reply = @next_reply()
      if reply == :cancel { fail Stop { ending: :canceled, position } }
      if reply is some(:give_input(number)) { @issue(number, position) }
    }
    :set(counter, value) => @counters[Int(counter)] = value
    :add(counter, amount) => @add(counter, amount, position)
    :add_too_much(counter) => @add(counter, Int.max_value(), position)
  }
}

// A counter changes at once, but an edit of a macro makes no difference to this run.
fn Model.next_reply(edit self) -> Reply? {
  reply = @replies.pop()
  if reply is some(:set_counter(counter, value)) { @counters[Int(counter)] = value }
  reply
}

fn Model.issue(edit self, number: u8, position: [Place]) fails Stop {
  @seen.push(:command(number, position, @counters))
  reply = @next_reply()
  if reply == :cancel { fail Stop { ending: :canceled, position } }
  if reply == :fail_it { fail Stop { ending: :failed, position } }
}

fn Model.add(edit self, counter: Counter, amount: Int, position: [Place]) fails Stop {
  if i128(@counters[Int(counter)]) + amount > Int.max_value() {
    fail Stop { ending: :counter_overflow(counter.name), position }
  }

  @counters[Int(counter)] += amount
}

fn expected(take model: Model, times: Times) -> List<Seen> {
  var outcome = Outcome { ending: :finished, position: [] }
  model.run(:a, times, []) catch stop {
    was_wanted = stop.ending == :failed and times == :until_failure
    outcome.ending = if was_wanted { :repeated_until_failure } else { stop.ending }
    outcome.position = stop.position
  }

  model.seen + [Seen.end(outcome, model.counters)]
}

fn counters_of(macros: Macros<u8>) -> [Int; 2] { [macros.counter("row"), macros.counter("column")] }

// Does the part of a reply that isn't about the step that's under way.
fn meddle(edit macros: Macros<u8>, reply: Reply?) {
  if reply is some(:set_counter(counter, value)) { macros.set_counter(counter.name, value) }
  if reply is some(:edit_macro(name)) {
    if macros.remove(name.name) is none { macros.define(name.name, [:command(99)]) }
  }
}

fn actual(
  bodies: [List<Line>; 3],
  times: Times,
  budget: Size,
  take replies: List<Reply>,
) -> List<Seen> {
  var macros = Macros<u8>.new(), seen = List<Seen>()
  for index, body in bodies { macros.define(Name.all[index].name, body.map(step_of)) }
  macros.play("a", repeat_of(times), budget)
  while macros.next() is some(event) {
    match event {
      :begin_undo_group => seen.push(:begin)
      :command(number) => {
        seen.push(:command(number, macros.position(), counters_of(macros)))
        reply = replies.pop()
        meddle(edit macros, reply)
        if reply == :cancel { macros.cancel() }
        macros.report(succeeded: reply != :fail_it)
      }
      :prompt(label) => {
        seen.push(:prompt(label, macros.position()))
        reply = replies.pop()
        meddle(edit macros, reply)
        match reply {
          some(:cancel) => macros.cancel()
          some(:give_input(number)) => macros.resume(number)
          else => macros.resume()
        }
      }
      :end_undo_group(outcome) => seen.push(:end(outcome, counters_of(macros)))
    }
  }

  seen
}

test "any macros play as the interpreter does" (
  bodies: [List<Line>; 3],
  times: Times,
  budget: Budget,
  replies: List<Reply>,
) {
  expect actual(bodies, times, budget, replies)
    == expected(Model { bodies, budget, replies }, times)
}

// Generated macros seldom fail three calls deep, so this tries that with every kind of repetition.
test "a failure or a cancellation at any point of nested repetitions plays as the interpreter does" {
  kinds: [Times; 4] = [:exactly(0), :exactly(1), :exactly(2), :until_failure]
  (outer, middle, inner) = (each(kinds), each(kinds), each(kinds))
  bodies: [List<Line>; 3] = [
    [:command(1), :call(:b, middle), :command(2)],
    [:add(:row, 1), :call(:c, inner)],
    [:command(3), :command(4)],
  ]

  for first in 0..8 {
    for gap in 0..4 {
      for second in [Reply.fail_it, :cancel] {
        // Replies are taken from the end.
        replies = [second]
          + List.filled(gap, Reply.go_on)
          + [Reply.fail_it]
          + List.filled(first, Reply.go_on)
        expect actual(bodies, outer, 30, replies)
          == expected(Model { bodies, budget: 30, replies }, outer)
      }
    }
  }
}
