// What a run is meant to do, for the claims to compare playback with. None of this is built.
//
// A run is written out in full, as the position of each step that it would take if nothing failed.
// Playback has to work through that list from the top.

import ./outcome { Ending, Place }
import ./steps { Library, Repeat, Step }
import ./stop { Way }

// The macros as they were when a run began.
pub spec data Script<Command: Owned> { library: Library<Command> }

// Writes out a repetition from this pass on: each pass in turn.
pub spec fn Script.passes(
  self,
  callers: [Place],
  name: Str,
  repeat: Repeat,
  pass: Int,
) -> [[Place]] {
  decreases (@depth_left(callers), 2, @pass_count(repeat) - pass)

  if not (0 <= pass < @pass_count(repeat)) or @depth_left(callers) == 0 { return [] }
  @steps(callers, Place { macro_name: name, step: 0, pass, repeat }, 0)
    + @passes(callers, name, repeat, pass + 1)
}

// Writes out the pass that this place is in, from this step on: each step in turn.
pub spec fn Script.steps(self, callers: [Place], place: Place, step: Int) -> [[Place]] {
  decreases (@depth_left(callers), 1, @step_count(place.macro_name) - step)

  if not (0 <= step < @step_count(place.macro_name)) or @depth_left(callers) == 0 { return [] }
  @step(callers + [Place { ..place, step }]) + @steps(callers, place, step + 1)
}

// Writes out one step. A call is followed by all that it plays.
pub spec fn Script.step(self, position: [Place]) -> [[Place]] {
  decreases (@depth_left(position), 3, 0)

  if @step_at(position) is some(:call(name, repeat)) {
    [position] + @passes(position, name, repeat, 0)
  } else {
    [position]
  }
}

// Writes out all that follows a step: the rest of its pass, the other passes, and then all that
// follows the call that it's in.
pub spec fn Script.after(self, position: [Place]) -> [[Place]] {
  decreases position.size

  place = position.last() else return []
  callers = position[..position.size - 1]
  @steps(callers, place, place.step + 1)
    + @passes(callers, place.macro_name, place.repeat, place.pass + 1)
    + @after(callers)
}

// Writes out a step and all that follows it.
pub spec fn Script.starting_at(self, position: [Place]) -> [[Place]] {
  if position.is_empty() { [] } else { @step(position) + @after(position) }
}

// Writes out a run that's taken up from a stop at this position.
pub spec fn Script.taken_up(self, position: [Place], way: Way) -> [[Place]] {
  match way {
    :again => @starting_at(position)
    :skip_step => @after(position)
    :skip_pass => {
      depth = position.find_last_where(place => place.repeat is not :times(1)) else 0
      place = position.get(depth) else return []
      callers = position[..depth]
      @passes(callers, place.macro_name, place.repeat, place.pass + 1) + @after(callers)
    }
  }
}

pub spec fn Script.step_at(self, position: [Place]) -> Step<Command>? {
  place = try position.last()
  (try @library.get(place.macro_name)).get(place.step)
}

// A pass through an empty macro is one step that does nothing.
pub spec fn Script.step_count(self, name: Str) -> Int {
  if @library.get(name) is some(steps) { max(steps.size, 1) } else { 0 }
}

// Endless passes and endless calls are only written out until they're past any budget. So a run is
// written out in the same way whatever its budget is.
pub const horizon: Int = Size.largest() + 1

pub spec fn Script.pass_count(self, repeat: Repeat) -> Int {
  match repeat {
    :times(count) => count
    :until_failure => horizon
  }
}

pub spec fn Script.depth_left(self, callers: [Place]) -> Int { max(horizon - callers.size, 0) }

// How far a run has got.
pub spec data Progress {
  ahead: [[Place]],
  step_budget: Size,
  steps_left: Int,
  counters: SpecMap<Text, Int>,
}

// Takes steps from the top, for as long as they can be taken without the caller.
pub spec fn Script.run_unattended(self, now: Progress) -> Progress {
  opaque

  decreases now.ahead.size

  if @take_unattended(now) is some(later) { @run_unattended(later) } else { now }
}

// Takes the top step, or returns none if it needs the caller or can't be taken.
pub spec fn Script.take_unattended(self, now: Progress) -> Progress? {
  if now.ahead.is_empty() or now.steps_left <= 0 { return none }
  var counters = now.counters
  match @step_at(now.ahead[0]) {
    some(:command(_) | :prompt(_)) => return none
    some(:call(name, _)) => if not @library.has(name) { return none }
    some(:set_counter(name, value)) => counters = counters.with_entry(name, value)
    some(:add_to_counter(name, amount)) => {
      sum = (counters.get(name) else 0) + amount
      if not (Int.min_value() <= sum <= Int.max_value()) { return none }
      counters = counters.with_entry(name, sum)
    }
    none => {}
  }

  Progress { ..now, ahead: now.ahead[1..], steps_left: now.steps_left - 1, counters }
}

// How a run has to end when `run_unattended` can go no further, or none if it needs the caller.
pub spec fn Script.ending_at(self, reached: Progress) -> Ending? {
  position = reached.ahead.first() else return :finished
  if reached.steps_left <= 0 { return :out_of_steps(reached.step_budget) }
  match @step_at(position) {
    some(:call(name, _)) => :missing_macro(name)
    some(:add_to_counter(name, _)) => :counter_overflow(name)
    else => none
  }
}
