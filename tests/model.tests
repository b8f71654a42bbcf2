// Compares playback with a recursive interpreter, which is written from SPEC.md, README.md and
// NOTES.md. It never saves a position. When a run stops, it waits at that step to be taken up.
import macros { Ending, Macros, Outcome, Place, Repeat, Step, Way }

type Name = a | b | c | undefined
type Few = Int where 0 <= it <= 3
type Budget = Int where 0 <= it <= 60
type Times = exactly(Few) | until_failure
type Counter = row | column
type Label = who | why

type Line =
  | command(u8)
  | call(Name, Times)
  | prompt(Label)
  | set(Counter, Few)
  | add(Counter, Few)
  | add_too_much(Counter)

// What the person does about each command or prompt. Once their replies run out, all goes well.
type Reply =
  | go_on
  | give_input(u8)
  | fail_it
  | cancel
  | cancel_and_fail
  | set_counter(Counter, Few)
  | edit_macro(Name)

// What the person does about each stop. Once these run out, they leave it.
data TakeUp { way: Way, budget: Budget }
type TakeUps = List<TakeUp> where it.size <= 12

// All that a caller can see. A command comes with its position and the counters' values.
type Seen =
  | begin
  | command(u8, List<Place>, [Int; 2])
  | prompt(Text, List<Place>)
  | end(Outcome, [Int; 2])
  | stop(List<Place>)
  | refused(Text)

fn repeat_of(times: Times) -> Repeat {
  if times is :exactly(count) { :times(count) } else { :until_failure }
}

fn step_of(line: Line) -> Step<u8> {
  match line {
    :command(number) => :command(number)
    :call(name, times) => :call(name.name, repeat_of(times))
    :prompt(label) => :prompt(label.name)
    :set(counter, value) => :set_counter(counter.name, value)
    :add(counter, amount) => :add_to_counter(counter.name, amount)
    :add_too_much(counter) => :add_to_counter(counter.name, Int.max_value())
  }
}

type Model {
  bodies: [List<Line>; 3],
  budget: Size,
  replies: List<Reply>,
  take_ups: List<TakeUp> = [],
  // The position of a command that worked after a cancellation, until the run reaches another step.
  canceled_during: List<Place>? = none,
  edits: List<Name> = [],
  edits_before_run: Size = 0,
  spent: Int = 0,
  counters: [Int; 2] = [0, 0],
  seen: List<Seen> = [:begin],
}

data Ended { ending: Ending }
type Leaving = failure | skipped_pass | given_up

// Each edit removes a macro that's there, or defines one that isn't.
fn Model.body_of(self, name: Name) -> List<Line>? {
  var body: List<Line>? = @bodies.get(Int(name))
  for edited in @edits[..@edits_before_run] {
    if edited == name {
      body = if body is none { [Line.command(99)] } else { none }
    }
  }

  body
}

fn Model.run(edit self, name: Name, times: Times, callers: [Place]) fails Leaving {
  body = @body_of(name) else panic("the caller has found it")
  var pass = 0
  while times is not :exactly(count) or pass < count {
    for step in 0..max(body.size, 1) {
      position = callers + [Place { macro_name: name.name, step, pass, repeat: repeat_of(times) }]
      @get_past(body.get(step), position) catch why {
        if why == :failure and times == :until_failure { return }
        if why == :skipped_pass and (times != :exactly(1) or callers.is_empty()) { break }
        fail why
      }
    }

    pass += 1
  }
}

// Takes a step, as many times as the run stops at it and is taken up again.
fn Model.get_past(edit self, line: Line?, position: [Place]) fails Leaving {
  loop {
    @take_step(line, position) catch Ended(ended) {
      var ending = copy ended.ending
      if ending == :failed {
        if position[1..].any(place => place.repeat == :until_failure) { fail Leaving.failure }
        if position[0].repeat == :until_failure { ending = :repeated_until_failure }
      }

      @seen.push(:end(Outcome { ending, position }, @counters))
      match @take_up(position) {
        :again => continue
        :skip_step => return
        :skip_pass => fail Leaving.skipped_pass
      }
    }

    return
  }
}

fn Model.take_up(edit self, position: [Place]) -> Way fails Leaving {
  @seen.push(:stop(position))
  TakeUp { way, budget } = @take_ups.pop() else fail :given_up
  for place in position {
    if @edits[@edits_before_run..].any(name => name.name == place.macro_name) {
      @seen.push(:refused(place.macro_name))
      fail :given_up
    }
  }

  @seen.push(:begin)
  @edits_before_run = @edits.size
  @budget = budget
  @spent = 0
  way
}

fn Model.take_step(edit self, line: Line?, position: [Place]) fails Ended | Leaving {
  if @canceled_during.take() is not none { fail Ended { ending: :canceled } }
  if @spent == @budget { fail Ended { ending: :out_of_steps(@budget) } }
  @spent += 1
  step = line else return
  match step {
    :command(number) => @issue(number, position)
    :call(name, times) => {
      if @body_of(name) is none { fail Ended { ending: :missing_macro(name.name) } }
      @run(name, times, position)
    }
    :prompt(label) => {
      @seen.push(:prompt(label.name, position))
      reply = @next_reply()
      if reply is some(:cancel | :cancel_and_fail) { fail Ended { ending: :canceled } }
      if reply is some(:give_input(number)) { @issue(number, position) }
    }
    :set(counter, value) => @counters[Int(counter)] = value
    :add(counter, amount) => @add(counter, amount)
    :add_too_much(counter) => @add(counter, Int.max_value())
  }
}

// A counter changes at once, but an edit of a macro makes no difference to this run.
fn Model.next_reply(edit self) -> Reply? {
  reply = @replies.pop()
  if reply is some(:set_counter(counter, value)) { @counters[Int(counter)] = value }
  if reply is some(:edit_macro(name)) { @edits.push(name) }
  reply
}

fn Model.issue(edit self, number: u8, position: [Place]) fails Ended {
  @seen.push(:command(number, position, @counters))
  reply = @next_reply()
  if reply == :cancel { @canceled_during = position }
  if reply == :cancel_and_fail { fail Ended { ending: :canceled } }
  if reply == :fail_it { fail Ended { ending: :failed } }
}

fn Model.add(edit self, counter: Counter, amount: Int) fails Ended {
  if i128(@counters[Int(counter)]) + amount > Int.max_value() {
    fail Ended { ending: :counter_overflow(counter.name) }
  }

  @counters[Int(counter)] += amount
}

fn expected(take model: Model, times: Times) -> List<Seen> {
  model.run(:a, times, []) catch :given_up { return model.seen }
  outcome = match model.canceled_during {
    some(position) => Outcome { ending: :canceled, position }
    none => Outcome { ending: :finished, position: [] }
  }

  model.seen + [Seen.end(outcome, model.counters)]
}

fn counters_of(macros: Macros<u8>) -> [Int; 2] { [macros.counter("row"), macros.counter("column")] }

// Does the part of a reply that isn't about the step that's under way.
fn meddle(edit macros: Macros<u8>, reply: Reply?) {
  if reply is some(:set_counter(counter, value)) { macros.set_counter(counter.name, value) }
  if reply is some(:edit_macro(name)) {
    if macros.remove(name.name) is none { macros.define(name.name, [:command(99)]) }
  }
}

fn actual(
  bodies: [List<Line>; 3],
  times: Times,
  budget: Size,
  take replies: List<Reply>,
  take take_ups: List<TakeUp> = [],
) -> List<Seen> {
  var macros = Macros<u8>.new(), seen = List<Seen>()
  for index, body in bodies { macros.define(Name.all[index].name, body.map(step_of)) }
  macros.play("a", repeat_of(times), budget)
  while macros.next() is some(event) {
    match event {
      :begin_undo_group => seen.push(:begin)
      :command(number) => {
        seen.push(:command(number, macros.position(), counters_of(macros)))
        reply = replies.pop()
        meddle(edit macros, reply)
        if reply is some(:cancel | :cancel_and_fail) { macros.cancel() }
        macros.report(succeeded: reply is not some(:fail_it | :cancel_and_fail))
      }
      :prompt(label) => {
        seen.push(:prompt(label, macros.position()))
        reply = replies.pop()
        meddle(edit macros, reply)
        match reply {
          some(:cancel | :cancel_and_fail) => macros.cancel()
          some(:give_input(number)) => macros.resume(number)
          else => macros.resume()
        }
      }
      :end_undo_group(outcome) => {
        seen.push(:end(outcome, counters_of(macros)))
        seen.push(:stop(macros.stop_position() else break))
        take_up = take_ups.pop() else break
        macros.take_up(take_up.way, take_up.budget) catch :edited_since_run(name) {
          seen.push(:refused(name))
        }
      }
    }
  }

  seen
}

test "any macros play as the interpreter does" (
  bodies: [List<Line>; 3],
  times: Times,
  budget: Budget,
  replies: List<Reply>,
) {
  expect actual(bodies, times, budget, replies)
    == expected(Model { bodies, budget, replies }, times)
}

// Generated macros seldom fail three calls deep, so this tries that with every kind of repetition.
test "a failure or a cancellation at any point of nested repetitions plays as the interpreter does" {
  kinds: [Times; 4] = [:exactly(0), :exactly(1), :exactly(2), :until_failure]
  (outer, middle, inner) = (each(kinds), each(kinds), each(kinds))
  bodies: [List<Line>; 3] = [
    [:command(1), :call(:b, middle), :command(2)],
    [:add(:row, 1), :call(:c, inner)],
    [:command(3), :command(4)],
  ]

  for first in 0..8 {
    for gap in 0..4 {
      for second in [Reply.fail_it, :cancel] {
        // Replies are taken from the end.
        replies = [second]
          + List.filled(gap, Reply.go_on)
          + [Reply.fail_it]
          + List.filled(first, Reply.go_on)
        expect actual(bodies, outer, 30, replies)
          == expected(Model { bodies, budget: 30, replies }, outer)
      }
    }
  }
}

test "any runs are taken up as the interpreter does" (
  bodies: [List<Line>; 3],
  times: Times,
  budget: Few,
  replies: List<Reply>,
  take_ups: TakeUps,
) {
  expect actual(bodies, times, budget, replies, take_ups)
    == expected(Model { bodies, budget, replies, take_ups }, times)
}

test "a stop at any point of nested repetitions is taken up as the interpreter does" {
  kinds: [Times; 3] = [:exactly(1), :exactly(2), :until_failure]
  (outer, middle, inner) = (each(kinds), each(kinds), each(kinds))
  bodies: [List<Line>; 3] = [
    [:call(:b, middle), :command(1)],
    [:add(:row, 1), :call(:c, inner), :prompt(:who)],
    [:command(2), :command(3)],
  ]

  for way in Way.all {
    take_ups = [TakeUp { way: :again, budget: 5 }, TakeUp { way, budget: 5 }]
    for budget in 0..12 {
      for reply in [Reply.fail_it, :cancel, :cancel_and_fail, :edit_macro(:c)] {
        replies = [reply, :go_on, :go_on]
        expect actual(bodies, outer, budget, replies, take_ups)
          == expected(Model { bodies, budget, replies, take_ups }, outer)
      }
    }
  }
}
