// The stop that a run leaves, the edits that spoil it, and taking it up.
part of macros

// Starts a run from the stop, with the macros and counters as they are now. It has its own undo
// group and budget, and uses up the stop at its opening marker.
pub fn Macros.take_up(edit self, way: Way = :again, step_budget: Size = default_step_budget)
    fails Problem {
  spec before = (old self).stop_position() else []

  claim if (old self).is_playing() {
    fails :already_playing
  } else if old @recording is not none {
    fails :already_recording
  } else if (old self).stop_position() is none {
    fails :no_stop
  } else if before.find_where(place => (old self).is_edited_since_stopped_run(place.macro_name))
      is some(depth) {
    fails :edited_since_run(name) and name == before[depth].macro_name
  } else {
    succeeds
  }

  claim if fails { identical(self, old self) }

  // Just what's left is ahead of it, and none of its budget has been spent.
  claim if succeeds {
    @is_new_run(step_budget) and @ahead() == @script().taken_up(before, way) and @is_taken_up()
  }

  // Nobody is taken into the middle of a macro that has changed since its run began.
  claim if succeeds and old @stop is some(stopped) {
    every place in before {
      identical(@library.get(place.macro_name), stopped.library.get(place.macro_name))
    }
  }

  if @is_playing() { fail :already_playing }
  if @recording is not none { fail :already_recording }
  stop = @stop else fail :no_stop
  if stop.edited_macro() is some(name) { fail :edited_since_run(name) }
  @run = Playback.take_up(@library, stop.position, way, step_budget)
  @edited_during_run = Set()
}

// Where a run that didn't finish can be taken up, or none if there's no such stop.
pub fn Macros.stop_position(self) -> [Place]? { (try @stop).position[..] }

// Call this when the person undoes the run that left the stop.
pub fn Macros.forget_stop(edit self) {
  claim @stop_position() is none

  @stop = none
}

fn Macros.note_edit(edit self, name: Str) {
  if @is_playing() { @edited_during_run.add(name) }
  if edit @stop is some(stop) { stop.edited.add(name) }
}

fn Macros.note_edit_of_callers(edit self, name: Str) {
  claim every each: Text {
    @has_noted_edit_if(calls(@library, each, name), each, since: old self)
  }

  callers = callers_of(@library, name)
  for done, caller in callers {
    invariant every each: Text {
      @has_noted_edit_if(callers[..done].has(each), each, since: old self)
    }

    @note_edit(caller)
  }
}

// The rest is only for the claims.

pub spec fn Macros.is_taken_up(self) -> Bool { @run is some(run) and run.is_taken_up }

pub spec fn Macros.is_edited_since_stopped_run(self, name: Str) -> Bool {
  @stop is some(stop) and stop.edited.has(name)
}

// Whether the stop and the run, if there are any, count just this macro as newly edited.
pub spec fn Macros.has_noted_edit(self, name: Str, since: Macros<Command>) -> Bool {
  every other: Text {
    (@stop is none
        or @is_edited_since_stopped_run(other)
          == (other == name or since.is_edited_since_stopped_run(other)))
      and (not @is_playing()
        or @edited_during_run.has(other) == (other == name or since.edited_during_run.has(other)))
  }
}

// Whether they count this macro as edited just if it's been edited now, or they already did.
pub spec fn Macros.has_noted_edit_if(
  self,
  is_edited: Bool,
  name: Str,
  since: Macros<Command>,
) -> Bool {
  (@stop is none
      or @is_edited_since_stopped_run(name)
        == (is_edited or since.is_edited_since_stopped_run(name)))
    and (not @is_playing()
      or @edited_during_run.has(name) == (is_edited or since.edited_during_run.has(name)))
}

// Whether the run that has just closed left a stop with just these steps ahead of it. If there are
// none, it has to have left the earlier stop alone.
pub spec fn Macros.has_left(self, rest: [[Place]], since: Macros<Command>) -> Bool {
  @last_run_left_stop == not rest.is_empty()
    and if rest.is_empty() {
      identical(@stop, since.stop)
    } else {
      @stop is some(stop)
        and stop.position == rest[0]
        and since.script().starting_at(stop.position) == rest
        and identical(stop.edited, since.edited_during_run)
        and identical(stop.library, since.script().library)
    }
}

spec fn differ_only_in<Command: Owned>(
  names: Set<Text>,
  before: Library<Command>,
  after: Library<Command>,
) -> Bool {
  every name: Text {
    names.has(name) or identical(before.get(name), after.get(name))
  }
}
