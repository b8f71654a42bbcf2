// Playing a macro: starting a run, taking its events and answering them.
part of macros

// Enough for a short macro on each line of a long file, and soon reached by an endless one.
pub const default_step_budget = 100_000

// The rule for every method that doesn't drive a run. One that edits a macro only tells it of that.
pub spec fn Macros.has_left_run_alone(self, since: Macros<Command>) -> Bool {
  before = since.run else return @run is none
  @run is some(run) and run.is_unmoved(before)
}

// The rule for every method but `play` and `take_up`: a run that has ended stays ended, and one
// that goes on keeps to the macros and the budget that it began with.
pub spec fn Macros.has_started_no_run(self, since: Macros<Command>) -> Bool {
  (if since.has_ended() { @has_ended() })
    and @commands_left() <= since.commands_left()
    and if since.is_playing() and @is_playing() {
      identical(@script(), since.script())
        and @step_budget() == since.step_budget()
        and @is_taken_up() == since.is_taken_up()
    }
}

// Starts a run, whose events then come from `next`. It takes at most `step_budget` steps. If a
// macro is being recorded, it gets one call to this one. That's refused if the call leads to steps
// that saving the recording would replace.
pub fn Macros.play(
  edit self,
  name: Str,
  repeat: Repeat = :times(1),
  step_budget: Size = default_step_budget,
) fails Problem {
  claim if (old self).is_playing() {
    fails :already_playing
  } else if (old self).steps_of(name) is none {
    fails :no_such_macro(missing) and missing == name
  } else if (old self).leads_to_replaced_steps([:call(name, repeat)]) {
    fails :would_call_recording(called) and old @recording?.name == called
  } else {
    succeeds
  }

  claim if fails {
    identical(self, old self)
  } else {
    @is_playing() and @commands_left() == step_budget
  }

  claim if succeeds { @has_recorded(:call(name, repeat), since: old self) }

  // All of its passes are ahead of it.
  claim if succeeds {
    @is_new_run(step_budget)
      and @ahead() == @script().passes([], name, repeat, 0)
      and not @is_taken_up()
  }

  if @is_playing() { fail :already_playing }
  if not @library.has(name) { fail :no_such_macro(name) }
  if @recording is some(recording) {
    @protect_replaced_steps(recording.name, [:call(name, repeat)])
  }

  @record_step(:call(name, repeat))
  @run = Playback.new(@library, name, repeat, step_budget)
}

// Whether a run is about to begin, with the macros as they are now and all of this budget.
pub spec fn Macros.is_new_run(self, step_budget: Size) -> Bool {
  @is_starting()
    and identical(@script(), @current_script())
    and @step_budget() == step_budget
    and @steps_left() == step_budget
    and @run is some(run)
    and run.edits.names.is_empty()
}

// True from `play` or `take_up` until `next` has returned the run's last event.
pub fn Macros.is_playing(self) -> Bool { @run is not none }

// True from a prompt until `resume` or `cancel`.
pub fn Macros.is_paused(self) -> Bool { @run is some(run) and run.is_paused() }

// Returns what to do next, or none if the run is paused or there isn't one. Fails if the last
// command hasn't been reported.
pub fn Macros.next(edit self) -> Event<Command>? fails Problem {
  claim fails == (old self).is_report_due()
  claim if fails { fails :report_due and identical(self, old self) }
  claim if succeeds { @is_in_turn(result, since: old self) }
  claim if succeeds { @follows_script(result, since: old self) }
  claim if succeeds { @has_tended_stop(result, since: old self) }

  // A run that has ended does nothing more, and says how and where.
  claim if succeeds and (old self).ending() is some(ending) {
    result is some(:end_undo_group(outcome))
      and outcome.ending == ending
      and outcome.position == (old self).position()
      and identical(@counters, old @counters)
  }

  // The person is told of just the place that they'd go on from, or skip. `has_tended_stop` covers
  // this, but only by way of script.stet.
  claim if succeeds and result is some(:end_undo_group(outcome)) and @last_run_left_stop {
    @stop_position() == outcome.position
  }

  edit run = try @run
  event = run.next(edit @counters)
  if event is some(:begin_undo_group) and run.is_taken_up { @stop = none }
  if event is some(:end_undo_group(_)) {
    stop = @run.take()?.into_stop()
    @last_run_left_stop = stop is not none
    if stop is not none { @stop = stop }
  }

  event
}

// Whether this event could come next in a run of any macro, so none of this rests on script.stet.
// Each run is one undo group, which holds all of its commands and prompts. Each command comes out
// of the budget, and a run that ends early says where.
pub spec fn Macros.is_in_turn(self, event: Event<Command>?, since: Macros<Command>) -> Bool {
  was_open = since.is_undo_group_open()
  stays_open = was_open and @is_undo_group_open()
  (event is none) == (since.is_paused() or not since.is_playing()) and match event {
    none => identical(self, since)
    some(:begin_undo_group) => not was_open and @is_undo_group_open()
    some(:command(_)) =>
      stays_open and @is_report_due() and 0 <= @commands_left() < since.commands_left()
    some(:prompt(_)) => stays_open and @is_paused()
    some(:end_undo_group(outcome)) => was_open
      and not @is_playing()
      and outcome.position.is_empty() == (outcome.ending is :finished)
  }
}

// Whether this is just the event that the run's script calls for.
pub spec fn Macros.follows_script(self, event: Event<Command>?, since: Macros<Command>) -> Bool {
  if since.is_starting() {
    // The opening marker takes no step.
    event is some(:begin_undo_group)
      and identical(@progress(), since.progress())
      and @goes_on_with(since.ahead())
  } else if since.input() is some(input) {
    // A prompt's answer is issued as part of the same step.
    event is some(:command(command))
      and identical(command, input)
      and identical(@progress(), since.progress())
      and not @has_ended()
  } else if since.is_ready() {
    // Calls and counter steps are taken in order, up to the first step that needs the caller. That
    // one is issued just as it was stored, unless the run has to end first.
    reached = since.script().run_unattended(since.progress())
    identical(@progress().counters, reached.counters) and match event {
      some(:command(command)) => @has_issued(:command(command), reached)
      some(:prompt(label)) => @has_issued(:prompt(label), reached)
      some(:end_undo_group(outcome)) => since.script().ending_at(reached) == outcome.ending
        and outcome.position == (reached.ahead.first() else [])
        and since.script().starting_at(outcome.position) == reached.ahead
      else => false
    }
  } else {
    true  // No step can be taken, so `next`'s other claims say what comes.
  }
}

// Whether this is the step at the top of `reached`, and it's now under way and has been paid for.
pub spec fn Macros.has_issued(self, step: Step<Command>, reached: Progress) -> Bool {
  @ahead() == reached.ahead
    and identical(@script().step_at(@position()), some(step))
    and @steps_left() == reached.steps_left - 1
    and not @has_ended()
}

// Says whether the command that `next` last returned worked. Each command needs one report.
pub fn Macros.report(edit self, succeeded: Bool) fails Problem {
  spec before = (old self).position()
  spec innermost = before.find_last_where(place => place.repeat is :until_failure)
  spec rest = (old self).script().after(before)

  claim succeeds == (old self).is_report_due()
  claim if fails { fails :no_report_due and identical(self, old self) }

  // A success crosses off that one step.
  claim if succeeds and (old self).ending() is none and succeeded {
    @goes_on_with((old self).ahead()[1..])
  }

  // A failure ends the run right where it is, unless a call was waiting for one. Then the run goes
  // on as if that call had finished.
  claim if succeeds and (old self).ending() is none and not succeeded {
    match innermost {
      none => @ends_as(:failed, before)
      some(0) => @ends_as(:repeated_until_failure, before)
      some(depth) => @goes_on_with(@script().after(before[..depth]))
    }
  }

  // So it has left that repetition. The claim above covers this, but only by way of script.stet.
  claim if succeeds and not succeeded and not @has_ended() and innermost is some(depth) {
    @position().size <= depth
  }

  // A report doesn't undo a cancellation, but a success still moves on to the next step, if any.
  claim if succeeds and (old self).ending() is some(ending) {
    if succeeded and not rest.is_empty() {
      @ends_as(ending, rest[0]) and @ahead() == rest
    } else {
      @ends_as(ending, before)
    }
  }

  claim if succeeds {
    @is_canceled_too_late() == (succeeded and (old self).ending() is not none and rest.is_empty())
  }

  edit run = @run else fail :no_report_due
  run.report(succeeded)
}

// Goes on from a prompt. If there's input, `next` returns it as the command for that step.
pub fn Macros.resume(edit self, take input: Command? = none) fails Problem {
  claim succeeds == (old self).is_paused()
  claim if fails { fails :not_paused }
  claim if fails { identical(self, old self) }
  claim if succeeds and old input is none { @goes_on_with((old self).ahead()[1..]) }
  claim if succeeds and old input is not none {
    identical(@input(), old input) and @position() == (old self).position()
  }

  edit run = @run else fail :not_paused
  run.resume(input)
}

// Stops the run, if there is one. A command that's under way still needs its report, and `next`
// then gives only the marker that closes the undo group, if one was opened. If none was, the run's
// call is removed from the recording.
pub fn Macros.cancel(edit self) {
  claim @has_ended()
  claim @is_report_due() == (old self).is_report_due()
  claim if (old self).has_ended() {
    identical(self, old self)
  } else if (old self).is_starting() {
    not @is_playing()
  } else {
    @ending() == :canceled and @position() == (old self).position()
  }

  // A run stays in the recording only if it has opened its undo group.
  claim if (old self).is_starting() and old @recording is some(before) {
    @recording?.name == before.name
      and identical(@given(), (old self).given()[..(old self).given().size - 1])
  } else {
    identical(@recording, old @recording) and identical(@given(), (old self).given())
  }

  edit run = @run else return
  if run.has_begun() {
    run.cancel()
  } else {
    @run = none

    // No recording can start or grow during a run, so if there is one, it ends with this call.
    _ = @take_back()
  }
}

// The step that's being carried out, or else the one that comes next. Once a run has stopped early
// and no report is due, it's the outcome's position, until the closing marker is taken. Otherwise
// it's empty.
pub fn Macros.position(self) -> [Place] {
  if @run is some(run) { run.position } else { [] }
}

// Words a position for a status line.
pub fn position_text(position: [Place]) -> Text { outcome.position_text(position) }

// The rest is only for the claims.

// Whether the run, if there is one, has no steps left to take. Its closing marker may still be due.
pub spec fn Macros.has_ended(self) -> Bool { @run is not some(run) or run.has_ended() }

pub spec fn Macros.is_report_due(self) -> Bool { @run is some(run) and run.is_report_due() }

pub spec fn Macros.is_undo_group_open(self) -> Bool {
  claim if result { @is_playing() }

  @run is some(run) and run.has_begun()
}

// The most commands that the run can still issue.
pub spec fn Macros.commands_left(self) -> Int {
  if @run is some(run) { run.commands_left() } else { 0 }
}

pub spec fn Macros.script(self) -> Script<Command> {
  if @run is some(run) { run.script() } else { @current_script() }
}

// The script that a run would get if it began now.
pub spec fn Macros.current_script(self) -> Script<Command> { Script { library: @library } }

// The current step and all those that would follow it if nothing failed, as script.stet writes them
// out.
pub spec fn Macros.ahead(self) -> [[Place]] {
  claim @position() == (result.first() else [])

  if @run is some(run) { run.ahead() } else { [] }
}

pub spec fn Macros.step_budget(self) -> Size { @run?.step_budget else 0 }

pub spec fn Macros.steps_left(self) -> Int {
  if @run is some(run) { run.steps_left() } else { 0 }
}

// The answer to a prompt, until it's been issued.
pub spec fn Macros.input(self) -> Command? { (try @run).input() }

// How the run ended, until its closing marker has been taken.
pub spec fn Macros.ending(self) -> Ending? { (try @run).ending() }

pub spec fn Macros.is_starting(self) -> Bool { @is_playing() and not @is_undo_group_open() }

// Whether the run is free to take its current step.
pub spec fn Macros.is_ready(self) -> Bool {
  @is_undo_group_open()
    and not (@has_ended() or @is_paused() or @is_report_due())
    and @input() is none
}

// Whether just these steps are left. If there are none, the run has to have finished.
pub spec fn Macros.goes_on_with(self, rest: [[Place]]) -> Bool {
  @ahead() == rest and if rest.is_empty() { @ends_as(:finished, []) } else { @is_ready() }
}

// Whether all that's left is the closing marker, with this outcome.
pub spec fn Macros.ends_as(self, ending: Ending, position: [Place]) -> Bool {
  @ending() == ending and @position() == position and not @is_report_due()
}

pub spec fn Macros.progress(self) -> Progress {
  claim every name: Text { @counter(name) == (result.counters.get(name) else 0) }

  Progress {
    ahead: @ahead(),
    step_budget: @step_budget(),
    steps_left: @steps_left(),
    counters: @counters.all(),
  }
}

// Whether the run was canceled during its last command, which has since worked.
pub spec fn Macros.is_canceled_too_late(self) -> Bool {
  @run is some(run) and run.is_canceled_too_late()
}
