// Recording a macro, taking things back from it, and saving it.
part of macros

// A macro that's still being recorded. Callers can build and compare one, which a private field
// would stop, so `Macros` keeps its history beside it.
pub data Recording<Command: Owned> { name: Text, steps: List<Step<Command>> }

// The history always has an entry for each of the recording's steps. Until a run begins, its call
// is the last thing that a recording was given.
pub spec fn Macros.has_history_in_step(self) -> Bool {
  @history.step_count() == (@recording?.steps.size else 0)
    and if @recording is not none and @run is some(run) and not run.has_begun() {
      @history.given.last() is some(:call(_, _))
    }
}

// After every method, a recording still holds just what it was given and wasn't taken back, in
// order, merged by the caller's own rule.
pub spec fn Macros.stays_faithful(self, since: Macros<Command>) -> Bool {
  identical(@merge, since.merge) and if since.is_faithful() { @is_faithful() }
}

// A macro that already has this name is kept until the recording is saved.
pub fn Macros.start_recording(edit self, name: Str) fails Problem {
  claim succeeds == (old @recording is none and not (old self).is_playing())
  claim if fails {
    identical(self, old self)
  } else {
    @recording is some(started)
      and started.name == name
      and started.steps.is_empty()
      and @given().is_empty()
  }

  claim if fails {
    if old @recording is none { fails :already_playing } else { fails :already_recording }
  }

  if @recording is not none { fail :already_recording }

  // The recording would look as if it had begun, but would leave out the rest of the run.
  if @is_playing() { fail :already_playing }
  @recording = Recording { name, steps: [] }
}

// Ends the recording, and saves it under its name. If that macro has steps to lose, an empty
// recording is just discarded, and one that leads to it is refused and goes on.
pub fn Macros.stop_recording(edit self) fails Problem {
  claim match old @recording {
    none => fails :not_recording
    some(done) => if (old self).leads_to_replaced_steps(done.steps) {
      fails :would_call_recording(called) and called == done.name
    } else {
      succeeds and @recording is none
    }
  }

  claim if fails { identical(self, old self) }
  claim if succeeds and old @recording is some(done) {
    if done.steps.is_empty() and (old self).steps_of(done.name) is some([_, ..]) {
      identical(self, Macros { ..old self, recording: none, history: @history })
    } else {
      identical(@steps_of(done.name), some(done.steps[..]))
        and @counts_as_edited(each => each == done.name, since: old self)
    }
  }

  claim if old @recording is some(done) {
    every other: Text {
      other == done.name or identical(@steps_of(other), (old self).steps_of(other))
    }
  }

  recording = @recording else fail :not_recording

  // An edit or a rename may have changed where its calls lead since they were played.
  @protect_replaced_steps(recording.name, recording.steps)
  name = copy recording.name
  steps = @end_recording()
  if steps.is_empty() and @has_steps(name) { return }
  @define(name, steps)
  proof own_steps_add_no_chain(old @library, @library, name)
}

// Saving a recording under this name would replace any steps that its macro has. So if there are
// some, this refuses new steps that lead to them.
fn Macros.protect_replaced_steps(self, name: Str, new_steps: [Step<Command>]) fails Problem {
  if @has_steps(name) and leads_to(@library, new_steps, name) { fail :would_call_recording(name) }
}

// Ends the recording, if there is one, without saving it.
pub fn Macros.discard_recording(edit self) {
  claim @recording is none

  _ = @end_recording()
}

// Every recording ends here, and its history with it. Returns its steps, without copying them.
fn Macros.end_recording(edit self) -> List<Step<Command>> {
  @history = History.new()
  Recording { steps, .. } = @recording.take() else return []
  steps
}

// Notes a command that has just worked. It's ignored if nothing is being recorded, or if a macro is
// playing, so every command can be passed here, wherever it came from.
pub fn Macros.record(edit self, take command: Command) {
  // It goes at the end, by itself unless the caller's rule merges it with the command before it.
  claim if not @is_playing()
      and old @recording is some(before)
      and before.steps.last() is some(:command(earlier))
      and @merge(earlier, old command) is some(merged) {
    @recording is some(after)
      and after.name == before.name
      and identical(after.steps, before.steps[..before.steps.size - 1] + [Step.command(merged)])
  } else {
    @has_recorded(:command(old command), since: old self)
  }

  claim @was_given(:command(old command), since: old self)

  @record_step(:command(command))
}

// Marks a place where playback will pause for input. Whatever is typed for it now shouldn't be
// passed to `record`, or it will be repeated as well.
pub fn Macros.record_prompt(edit self, label: Str) {
  claim @has_recorded(:prompt(label), since: old self)

  @record_step(:prompt(label))
}

fn Macros.record_step(edit self, take step: Step<Command>) {
  if @is_playing() { return }
  edit recording = @recording else return
  @history.add(edit recording.steps, step, @merge)
}

// Removes the latest command or call from the recording, as if it had never been given, and returns
// whether there was one. Prompts and changes to counters stay. Like `record`, it's ignored outside
// a recording and during a run, so it can be called for every undo of an edit or a run.
pub fn Macros.take_back(edit self) -> Bool {
  spec before = (old self).given()
  spec latest = before.find_last_where(step => step is :command(_) | :call(_, _))

  claim if latest is some(at) and not (old self).is_playing() {
    result and identical(@given(), before.without(at)) and @recording?.name == old @recording?.name
  } else {
    not result and identical(self, old self)
  }

  @take_back_several(1) == 1
}

// Leaves just what `count` calls of `take_back` would, and returns how many commands and calls
// went. Use it for an undo of many: it merges the rest again once, and not once for each.
pub fn Macros.take_back_several(edit self, count: Size) -> Size {
  spec before = (old self).given()

  claim identical(
    @given(),
    if (old self).is_playing() { before } else { taken_back(before, count) },
  )
  claim result == before.size - @given().size
  claim @recording?.name == old @recording?.name
  claim if result == 0 { identical(self, old self) }

  if @is_playing() { return 0 }
  edit recording = @recording else return 0
  @history.take_back_several(edit recording.steps, count, @merge)
}

// The rest is only for the claims.

// Whether the recording has gained just this step, at its end. If there was no recording, or a
// macro was playing, it has to have gained nothing.
pub spec fn Macros.has_recorded(self, step: Step<Command>, since: Macros<Command>) -> Bool {
  @was_given(step, since)
    and if since.recording is some(before) and not since.is_playing() {
      @recording is some(after)
        and after.name == before.name
        and identical(after.steps, before.steps + [step])
    } else {
      identical(@recording, since.recording)
    }
}

// The same, of what the recording was given.
pub spec fn Macros.was_given(self, step: Step<Command>, since: Macros<Command>) -> Bool {
  if since.recording is not none and not since.is_playing() {
    identical(@given(), since.given() + [step])
  } else {
    identical(@given(), since.given())
  }
}

// All that the recording was given and that wasn't taken back, in order, with nothing merged.
pub spec fn Macros.given(self) -> [Step<Command>] { @history.given }

// Whether the recording's steps are just what it was given, merged.
pub spec fn Macros.is_faithful(self) -> Bool {
  @history.explains(@recording?.steps else [], @merge)
}

// Whether these steps lead to steps that saving the recording would replace.
pub spec fn Macros.leads_to_replaced_steps(self, steps: [Step<Command>]) -> Bool {
  @recording is some(recording)
    and @steps_of(recording.name) is some([_, ..])
    and has_chain_from(@library, steps, recording.name)
}
