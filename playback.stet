// One run of a macro, as a state machine that hands out one event at a time.

import ./counters { Counters }
import ./edits { Edits }
import ./outcome { Ending, Outcome, Place }
import ./problem { Problem }
import ./script { Progress, Script }
import ./steps { Library, Repeat }
import ./stop { Stop, Way }

// What the caller should do next.
pub type Event<Command: Owned> =
  | begin_undo_group
  | command(Command)         // Carry it out, and report whether it worked.
  | prompt(label: Text)      // Ask the person, and then resume.
  | end_undo_group(Outcome)  // This is the run's last event.

type Phase<Command: Owned> =
  | starting
  | ready
  | paused
  | answered(Command)
  | awaiting_report
  | canceling          // The run was canceled, but a command is still under way.
  | closing(Ending)    // Only the closing marker is left.
  | canceled_too_late  // As `closing`, but that command worked and no step follows it.

pub type Playback<Command: Owned + Copy> {
  // The macros as they were when the run began, so that an edit can't move a step from under it.
  library: Frozen<Library<Command>>,
  // What has been edited since, for the stop that it may leave.
  pub readonly edits: Edits<Command>,
  // The current step. It's empty if the run has none to take, or has finished.
  pub readonly position: List<Place>,
  phase: Phase<Command>,
  pub readonly step_budget: Size,
  steps_taken: Size = 0,
  pub readonly is_taken_up: Bool = false,
}
  claim @steps_taken <= @step_budget
  claim every place in @position { @library.has(place.macro_name) }
  claim identical(@edits.original, @library)

  // A run that's under way is always at some step, and one that stops early says which.
  claim match @phase {
    :starting => true
    :closing(:finished) => @position.is_empty()
    else => not @position.is_empty()
  }

  claim if @phase is :canceled_too_late { @script().after(@position).is_empty() }

  // A run only waits for the caller at a command or a prompt.
  claim if @phase is :paused | :answered(_) | :awaiting_report {
    @script().step_at(@position) is some(:command(_) | :prompt(_))
  }

  claim if @phase is :paused { @script().step_at(@position) is some(:prompt(_)) }

pub fn Playback.new(
  take library: Frozen<Library<Command>>,
  name: Str,
  repeat: Repeat,
  step_budget: Size,
) -> Playback<Command> {
  require library.has(name)

  claim result.ahead() == result.script().passes([], name, repeat, 0)

  first = Place { macro_name: name, step: 0, pass: 0, repeat }
  position: List<Place> = if repeat is :times(0) { [] } else { [first] }
  edits = Edits.since(library)
  Playback { library, edits, position, phase: :starting, step_budget }
}

pub fn Playback.take_up(
  take library: Frozen<Library<Command>>,
  position: [Place],
  way: Way,
  step_budget: Size,
) -> Playback<Command> {
  proved require not position.is_empty()
  proved require every place in position { library.has(place.macro_name) }

  claim result.ahead() == result.script().taken_up(position, way)

  edits = Edits.since(library)
  var run = Playback { library, edits, position, phase: :starting, step_budget, is_taken_up: true }
  match way {
    :again => {}
    :skip_step => run.advance()
    :skip_pass => run.skip_pass()
  }

  // A skip moves the run on, but its opening marker still comes first.
  run.phase = :starting
  run
}

pub fn Playback.has_begun(self) -> Bool { @phase is not :starting }

pub fn Playback.is_paused(self) -> Bool { @phase is :paused }

pub fn Playback.note_edit(edit self, name: Str) { @edits.add(name) }

// Where a run that has ended can be taken up, or none if it has nothing left to do.
pub fn Playback.into_stop(take self) -> Stop<Command>? {
  proved require @has_ended()

  if @phase is :closing(:finished) | :canceled_too_late { return none }
  Stop.new(@position, @edits)
}

// The closing marker is the last event, so the run should be dropped once it has given that.
pub fn Playback.next(edit self, edit counters: Counters) -> Event<Command>? fails Problem {
  spec reached = @script().run_unattended(@progress(counters))

  loop {
    decreases (@step_budget - @steps_taken, if @phase is :ready { 1 } else { 0 })
    invariant if old @phase is :ready {
      @phase is :ready | :closing(_) and @commands_left() <= (old self).commands_left()
    } else {
      identical(self, old self) and identical(counters, old counters)
    }

    invariant if old @phase is :ready { @is_bound_for(reached, counters) }

    match @phase {
      :starting => {
        @phase = if @position.is_empty() { :closing(:finished) } else { :ready }
        return :begin_undo_group
      }
      :ready => if @take_step(edit counters) is some(event) { return event }
      :answered(input) => {
        event = Event.command(input)
        @phase = :awaiting_report
        return event
      }
      :awaiting_report | :canceling => fail :report_due
      :closing(ending) => return :end_undo_group(Outcome { ending, position: @position })
      :canceled_too_late =>
        return :end_undo_group(Outcome { ending: :canceled, position: @position })
      :paused => return none
    }
  }
}

// Takes the current step, and returns an event if that needs the caller.
fn Playback.take_step(edit self, edit counters: Counters) -> Event<Command>? {
  proved require @phase is :ready

  spec before = (old self).progress(old counters)
  spec after = (old self).script().take_unattended(before)

  claim identical(@script(), (old self).script())

  // It takes the step by itself if it can.
  claim if after is some(later) { result is none and identical(@progress(counters), later) }
  claim if after is some(later) {
    if later.ahead.is_empty() { @phase is :closing(:finished) } else { @phase is :ready }
  }

  // Otherwise the run stays at that step, and either ends or needs the caller.
  claim if after is none {
    @position == old @position and identical(counters, old counters)
  }

  claim if after is none {
    match @script().ending_at(before) {
      some(ending) => result is none and @phase is :closing(actual) and actual == ending
      none => result is not none
    }
  }

  if @steps_taken >= @step_budget {
    @phase = :closing(:out_of_steps(@step_budget))
    return none
  }

  prove @ahead()[0] == @position
  @steps_taken += 1
  place = @position[@position.size - 1]
  match @library[place.macro_name].get(place.step) {
    some(:command(command)) => {
      @phase = :awaiting_report
      return :command(command)
    }
    some(:prompt(label)) => {
      @phase = :paused
      return :prompt(label)
    }
    some(:call(name, repeat)) => @call(name, repeat)
    some(:set_counter(name, value)) => {
      counters.set(name, value)
      @advance()
    }
    some(:add_to_counter(name, amount)) => {
      counters.add(name, amount) catch _ {
        @phase = :closing(:counter_overflow(name))
        return none
      }

      @advance()
    }
    // A pass through an empty macro costs a step too, or it could repeat forever.
    none => @advance()
  }

  none
}

fn Playback.call(edit self, name: Str, repeat: Repeat) {
  proved require @phase is :ready
  proved require @script().step_at(@position) is some(:call(called, how))
    and called == name
    and how == repeat

  claim if @library.has(name) { @ahead() == (old self).ahead()[1..] }
  claim if @library.has(name) {
    if @ahead().is_empty() { @phase is :closing(:finished) } else { @phase is :ready }
  }

  if not @library.has(name) {
    @phase = :closing(:missing_macro(name))
  } else if repeat is :times(0) {
    @advance()
  } else {
    @position.push(Place { macro_name: name, step: 0, pass: 0, repeat })
  }
}

pub fn Playback.report(edit self, succeeded: Bool) fails Problem {
  match @phase {
    :awaiting_report => if succeeded { @advance() } else { @end_repetition() }
    :canceling => if succeeded { @cancel_after_step() } else { @phase = :closing(:canceled) }
    else => fail :no_report_due
  }
}

// Ends the run at the next step, as if it had been canceled a moment later. If there's none, it
// stays at this one, for the outcome to name.
fn Playback.cancel_after_step(edit self) {
  proved require @phase is :canceling

  if @has_next_step() {
    @advance()
    @phase = :closing(:canceled)
  } else {
    @phase = :canceled_too_late
  }
}

fn Playback.has_next_step(self) -> Bool {
  claim result == not @script().after(@position).is_empty()

  for depth, place in reverse @position {
    invariant @script().after(@position[..depth]) == @script().after(@position)

    if place.step + 1 < @library[place.macro_name].size or has_another_pass(place) { return true }
  }

  false
}

pub fn Playback.resume(edit self, take input: Command?) fails Problem {
  if not @is_paused() { fail :not_paused }
  if input is some(command) { @phase = :answered(command) } else { @advance() }
}

// A run that hasn't begun has no undo group to close, so it should just be dropped.
pub fn Playback.cancel(edit self) {
  proved require @has_begun()

  match @phase {
    :ready | :paused | :answered(_) => @phase = :closing(:canceled)
    // The group stays open until the report, so that what the command does is inside it.
    :awaiting_report => @phase = :canceling
    :starting | :canceling | :closing(_) | :canceled_too_late => {}
  }
}

// A failure ends the innermost repetition that's waiting for one, or else the whole run.
fn Playback.end_repetition(edit self) {
  proved require @phase is :awaiting_report

  match @position.find_last_where(place => place.repeat is :until_failure) {
    none => @phase = :closing(:failed)
    some(0) => @phase = :closing(:repeated_until_failure)
    some(depth) => {
      @phase = :ready
      @position.truncate(depth)
      @advance()
    }
  }
}

// Moves on as if the last step of the current pass were done.
fn Playback.skip_pass(edit self) {
  proved require not @position.is_empty() and @phase is :starting

  claim @ahead() == (old self).script().taken_up(old @position, :skip_pass)

  depth = @position.find_last_where(place => place.repeat is not :times(1)) else 0
  @position.truncate(depth + 1)
  edit place = @position[depth]
  place.step = max(@library[place.macro_name].size - 1, 0)
  @advance()
}

// Moves on from the current step, which is done, and leaves each macro that has nothing left.
fn Playback.advance(edit self) {
  proved require not @position.is_empty()

  claim @ahead() == (old self).script().after(old @position)
  claim if @position.is_empty() { @phase is :closing(:finished) } else { @phase is :ready }

  @phase = :ready
  while not @position.is_empty() {
    decreases @position.size
    invariant @script().after(@position) == @script().after(old @position)

    edit place = @position[@position.size - 1]
    if place.step + 1 < @library[place.macro_name].size {
      place.step += 1
      return
    }

    if has_another_pass(place) {
      place.step = 0
      place.pass += 1
      return
    }

    _ = @position.pop()
  }

  @phase = :closing(:finished)
}

fn has_another_pass(place: Place) -> Bool {
  match place.repeat {
    :times(count) => place.pass + 1 < count
    :until_failure => place.pass < Size.largest()  // No single run's budget reaches this.
  }
}

// Whether nothing but its edits has changed.
pub spec fn Playback.is_unmoved(self, since: Playback<Command>) -> Bool {
  identical(self, Playback { ..since, edits: @edits })
}

pub spec fn Playback.has_ended(self) -> Bool {
  @phase is :canceling | :closing(_) | :canceled_too_late
}

pub spec fn Playback.is_report_due(self) -> Bool { @phase is :awaiting_report | :canceling }

pub spec fn Playback.is_canceled_too_late(self) -> Bool { @phase is :canceled_too_late }

// A prompt's input was paid for with the prompt.
pub spec fn Playback.commands_left(self) -> Int {
  claim result >= 0

  @step_budget - @steps_taken + if @phase is :paused | :answered(_) { 1 } else { 0 }
}

pub spec fn Playback.script(self) -> Script<Command> { Script { library: @library } }

// The current step, and all those that follow it.
pub spec fn Playback.ahead(self) -> [[Place]] { @script().starting_at(@position) }

pub spec fn Playback.steps_left(self) -> Int { @step_budget - @steps_taken }

pub spec fn Playback.input(self) -> Command? {
  if @phase is :answered(input) { input } else { none }
}

pub spec fn Playback.ending(self) -> Ending? {
  match @phase {
    :canceling | :canceled_too_late => :canceled
    :closing(ending) => ending
    else => none
  }
}

pub spec fn Playback.progress(self, counters: Counters) -> Progress {
  Progress {
    ahead: @ahead(),
    step_budget: @step_budget,
    steps_left: @steps_left(),
    counters: counters.all(),
  }
}

// Whether the run will get this far by itself, or has already ended there.
spec fn Playback.is_bound_for(self, reached: Progress, counters: Counters) -> Bool {
  if @phase is :closing(ending) {
    identical(counters.all(), reached.counters)
      and @ahead() == reached.ahead
      and @script().ending_at(reached) == ending
  } else {
    identical(@script().run_unattended(@progress(counters)), reached)
  }
}
