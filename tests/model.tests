// Compares playback with a recursive interpreter, which is written from SPEC.md and NOTES.md.
import macros { Ending, Macros, Outcome, Place, Repeat, Step }

type Name = a | b | c | undefined
type Few = Int where 0 <= it <= 3
type Budget = Int where 0 <= it <= 60
type Times = exactly(Few) | until_failure
type Line = command(u8) | call(Name, Times) | prompt | set(Few) | add(Few) | add_too_much

// What the person does about each command or prompt. Once their replies run out, all goes well.
type Reply = go_on | give_input(u8) | fail_it | cancel

// All that a caller can see. A command comes with its position and the counter's value.
type Seen = begin | command(u8, List<Place>, Int) | prompt(List<Place>) | end(Outcome, Int)

fn repeat_of(times: Times) -> Repeat {
  if times is :exactly(count) { :times(count) } else { :until_failure }
}

fn step_of(line: Line) -> Step<u8> {
  match line {
    :command(number) => :command(number)
    :call(name, times) => :call(name.name, repeat_of(times))
    :prompt => :prompt("?")
    :set(value) => :set_counter("n", value)
    :add(amount) => :add_to_counter("n", amount)
    :add_too_much => :add_to_counter("n", Int.max_value())
  }
}

type Model {
  bodies: [List<Line>; 3],
  budget: Size,
  replies: List<Reply>,
  spent: Int = 0,
  counter: Int = 0,
  seen: List<Seen> = [:begin],
}

data Stop { ending: Ending, position: List<Place> }

fn Model.run(edit self, name: Name, times: Times, callers: [Place]) fails Stop {
  body = copy @bodies[Int(name)]
  var pass = 0
  while times is not :exactly(count) or pass < count {
    for step in 0..max(body.size, 1) {
      position = callers + [Place { macro_name: name.name, step, pass, repeat: repeat_of(times) }]
      if @spent == @budget { fail Stop { ending: :out_of_steps(@budget), position } }
      @spent += 1
      if body.get(step) is some(line) { @take_step(line, position) }
    }

    pass += 1
  }
}

fn Model.take_step(edit self, line: Line, position: [Place]) fails Stop {
  match line {
    :command(number) => @issue(number, position)
    :call(:undefined, _) => fail Stop { ending: :missing_macro("undefined"), position }
    :call(name, times) => @run(name, times, position) catch stop {
      if not (stop.ending == :failed and times == :until_failure) { fail stop }
    }
    :prompt => {
      @seen.push(:prompt(position))
      reply = @replies.pop()
      if reply == :cancel { fail Stop { ending: :canceled, position } }
      if reply is some(:give_input(number)) { @issue(number, position) }
    }
    :set(value) => @counter = value
    :add(amount) => @add(amount, position)
    :add_too_much => @add(Int.max_value(), position)
  }
}

fn Model.issue(edit self, number: u8, position: [Place]) fails Stop {
  @seen.push(:command(number, position, @counter))
  reply = @replies.pop()
  if reply == :cancel { fail Stop { ending: :canceled, position } }
  if reply == :fail_it { fail Stop { ending: :failed, position } }
}

fn Model.add(edit self, amount: Int, position: [Place]) fails Stop {
  if i128(@counter) + amount > Int.max_value() {
    fail Stop { ending: :counter_overflow("n"), position }
  }

  @counter += amount
}

fn expected(take model: Model, times: Times) -> List<Seen> {
  var outcome = Outcome { ending: :finished, position: [] }
  model.run(:a, times, []) catch stop {
    was_wanted = stop.ending == :failed and times == :until_failure
    outcome.ending = if was_wanted { :repeated_until_failure } else { stop.ending }
    outcome.position = stop.position
  }

  model.seen + [Seen.end(outcome, model.counter)]
}

fn actual(
  bodies: [List<Line>; 3],
  times: Times,
  budget: Size,
  take replies: List<Reply>,
) -> List<Seen> {
  var macros = Macros<u8>.new(), seen = List<Seen>()
  for index, body in bodies { macros.define(Name.all[index].name, body.map(step_of)) }
  macros.play("a", repeat_of(times), budget)
  while macros.next() is some(event) {
    match event {
      :begin_undo_group => seen.push(:begin)
      :command(number) => {
        seen.push(:command(number, macros.position(), macros.counter("n")))
        reply = replies.pop()
        if reply == :cancel { macros.cancel() }
        macros.report(succeeded: reply != :fail_it)
      }
      :prompt(_) => {
        seen.push(:prompt(macros.position()))
        match replies.pop() {
          some(:cancel) => macros.cancel()
          some(:give_input(number)) => macros.resume(number)
          else => macros.resume()
        }
      }
      :end_undo_group(outcome) => seen.push(:end(outcome, macros.counter("n")))
    }
  }

  seen
}

test "any macros play as the interpreter does" (
  bodies: [List<Line>; 3],
  times: Times,
  budget: Budget,
  replies: List<Reply>,
) {
  expect actual(bodies, times, budget, replies)
    == expected(Model { bodies, budget, replies }, times)
}

// Generated macros seldom fail three calls deep, so this tries that with every kind of repetition.
test "a failure or a cancellation at any point of nested repetitions plays as the interpreter does" {
  kinds: [Times; 4] = [:exactly(0), :exactly(1), :exactly(2), :until_failure]
  (outer, middle, inner) = (each(kinds), each(kinds), each(kinds))
  bodies: [List<Line>; 3] = [
    [:command(1), :call(:b, middle), :command(2)],
    [:add(1), :call(:c, inner)],
    [:command(3), :command(4)],
  ]

  for first in 0..8 {
    for gap in 0..4 {
      for second in [Reply.fail_it, :cancel] {
        // Replies are taken from the end.
        replies = [second]
          + List.filled(gap, Reply.go_on)
          + [Reply.fail_it]
          + List.filled(first, Reply.go_on)
        expect actual(bodies, outer, 30, replies)
          == expected(Model { bodies, budget: 30, replies }, outer)
      }
    }
  }
}
