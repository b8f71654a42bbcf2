// The stop that a run leaves, the edits that spoil it, and taking it up.
part of macros

// No change to a macro ever goes unnoticed by the stop, or by a run that may leave one.
pub spec fn Macros.has_missed_no_edit(self) -> Bool {
  (if @stop is some(stop) { stop.edits.account_for(@library) })
    and if @run is some(run) { run.edits.account_for(@library) }
}

// The rule for every method that changes no macro: the run and the stop note no edit. The stop may
// have gone, or have been replaced at a closing marker.
pub spec fn Macros.counts_nothing_as_edited(self, since: Macros<Command>) -> Bool {
  has_closed = since.is_undo_group_open() and not @is_undo_group_open()
  (@stop is none or has_closed or identical(@stop, since.stop))
    and if since.run is some(before) and @run is some(run) { identical(run.edits, before.edits) }
}

// The rule for every method but `next` and `forget_stop`: the stop stays where it is, in the macros
// that its run began with.
pub spec fn Macros.has_kept_stop(self, since: Macros<Command>) -> Bool {
  @stop_position() == since.stop_position()
    and identical(@stop?.edits.original, since.stop?.edits.original)
}

// Starts a run from the stop, with the macros and counters as they are now. It has its own undo
// group and budget, and uses up the stop at its opening marker.
pub fn Macros.take_up(edit self, way: Way = :again, step_budget: Size = default_step_budget)
    fails Problem {
  spec before = (old self).stop_position() else []

  claim if (old self).is_playing() {
    fails :already_playing
  } else if old @recording is not none {
    fails :already_recording
  } else if (old self).stop_position() is none {
    fails :no_stop
  } else if before.find_where(place => (old self).is_edited_since_stopped_run(place.macro_name))
      is some(depth) {
    fails :edited_since_run(name) and name == before[depth].macro_name
  } else {
    succeeds
  }

  claim if fails { identical(self, old self) }

  // Just what's left is ahead of it, and none of its budget has been spent.
  claim if succeeds {
    @is_new_run(step_budget) and @ahead() == @script().taken_up(before, way) and @is_taken_up()
  }

  // Nobody is taken into the middle of a macro that has changed since its run began.
  claim if succeeds and old @stop is some(stopped) {
    every place in before {
      identical(@library.get(place.macro_name), stopped.edits.original.get(place.macro_name))
    }
  }

  if @is_playing() { fail :already_playing }
  if @recording is not none { fail :already_recording }
  stop = @stop else fail :no_stop
  if stop.edited_macro() is some(name) { fail :edited_since_run(name) }
  @run = Playback.take_up(@library, stop.position, way, step_budget)
}

// Where a run that didn't finish can be taken up, or none if there's no such stop.
pub fn Macros.stop_position(self) -> [Place]? { (try @stop).position[..] }

// Call this when the person undoes the run that left the stop.
pub fn Macros.forget_stop(edit self) {
  claim @stop_position() is none

  @stop = none
}

fn Macros.note_edit(edit self, name: Str) {
  claim @counts_as_edited(each => each == name, since: old self)
  claim @has_left_run_alone(since: old self) and @has_kept_stop(since: old self)

  if edit @run is some(run) { run.note_edit(name) }
  if edit @stop is some(stop) { stop.note_edit(name) }
}

fn Macros.note_edit_of_callers(edit self, name: Str) {
  claim @counts_as_edited(each => calls(@library, each, name), since: old self)
  claim @has_left_run_alone(since: old self) and @has_kept_stop(since: old self)

  callers = callers_of(@library, name)
  for done, caller in callers {
    invariant @counts_as_edited(each => callers[..done].has(each), since: old self)

    @note_edit(caller)
  }
}

// The rest is only for the claims.

pub spec fn Macros.is_taken_up(self) -> Bool { @run is some(run) and run.is_taken_up }

pub spec fn Macros.is_edited_since_stopped_run(self, name: Str) -> Bool {
  @stop is some(stop) and stop.edits.names.has(name)
}

// Whether the run and the stop, if there are any, count just the macros that `is_edited` picks as
// newly edited.
pub spec fn Macros.counts_as_edited(
  self,
  is_edited: fn(Str) -> Bool,
  since: Macros<Command>,
) -> Bool {
  have_gained(@run?.edits, since.run?.edits, is_edited)
    and have_gained(@stop?.edits, since.stop?.edits, is_edited)
}

// Whether this event has done what it should to the stop. A closing marker leaves one, unless the
// run has nothing left to do, and the opening marker of a run that takes it up uses it up.
pub spec fn Macros.has_tended_stop(self, event: Event<Command>?, since: Macros<Command>) -> Bool {
  if event is some(:end_undo_group(outcome)) {
    if since.is_canceled_too_late() {
      since.script().after(outcome.position).is_empty() and @has_left([], since)
    } else {
      @has_left(since.script().starting_at(outcome.position), since)
    }
  } else {
    is_used_up = event is some(:begin_undo_group) and since.is_taken_up()
    @last_run_left_stop == since.last_run_left_stop
      and if is_used_up { @stop is none } else { identical(@stop, since.stop) }
  }
}

// Whether the run that has just closed left a stop with just these steps ahead of it. If there are
// none, it has to have left the earlier stop alone.
pub spec fn Macros.has_left(self, rest: [[Place]], since: Macros<Command>) -> Bool {
  @last_run_left_stop == not rest.is_empty()
    and if rest.is_empty() {
      identical(@stop, since.stop)
    } else {
      @stop is some(stop)
        and stop.position == rest[0]
        and since.script().starting_at(stop.position) == rest
        and identical(some(stop.edits), since.run?.edits)
    }
}
