// What a recording was given, before any of it was merged, so that a part can be taken back.

import ./steps { Step }

// A merged step is worked out again from its commands. Keeping each of its earlier versions would
// take memory in proportion to the square of its length.
pub type History<Command: Owned + Copy> {
  given: List<Step<Command>> = [],
  starts: List<Size> = [],  // Where each of the recording's steps begins in `given`.
}

pub fn History.new() -> History<Command> { History {} }

// Adds a step to the recording's steps, or merges it into the last of them.
pub fn History.add(
  edit self,
  edit steps: List<Step<Command>>,
  take step: Step<Command>,
  merge: fn(Command, Command) -> Command?,
) {
  if steps.last() is some(:command(earlier))
      and step is :command(later)
      and merge(earlier, later) is some(merged) {
    steps[steps.size - 1] = :command(merged)
  } else {
    steps.push(step)
    @starts.push(@given.size)
  }

  @given.push(step)
}

// Goes back to before the step that has the latest command or call, and adds all the rest again.
pub fn History.take_back(
  edit self,
  edit steps: List<Step<Command>>,
  merge: fn(Command, Command) -> Command?,
) -> Bool {
  latest = @given.find_last_where(step => step is :command(_) | :call(_, _)) else return false
  _ = @given.remove(latest)
  kept = @starts.partition_point(start => start <= latest) - 1
  rest = @given.split_off(@starts[kept])
  @starts.truncate(kept)
  steps.truncate(kept)
  for step in take rest { @add(edit steps, step, merge) }
  true
}
