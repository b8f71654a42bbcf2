// What a recording was given, before any of it was merged, so that a part can be taken back.

import ./renaming { renamed }
import ./steps { Step }

// A merged step is worked out again from its commands. Keeping each of its earlier versions would
// take memory in proportion to the square of its length.
pub type History<Command: Owned + Copy> {
  pub readonly given: List<Step<Command>> = [],
  starts: List<Size> = [],  // Where each of the recording's steps begins in `given`.
}
  claim @starts.is_sorted() and every start in @starts { start <= @given.size }
  claim @given.is_empty() or @starts.first() == 0

pub fn History.new() -> History<Command> { History {} }

// Adds a step to the recording's steps, or merges it into the last of them.
pub fn History.add(
  edit self,
  edit steps: List<Step<Command>>,
  take step: Step<Command>,
  merge: fn(Command, Command) -> Command?,
) {
  proved require steps.size == @step_count()

  claim steps.size == @step_count()
  claim identical(@given, old @given + [old step])
  claim if (old self).explains(old steps, merge) { @explains(steps, merge) }

  if steps.last() is some(:command(earlier))
      and step is :command(later)
      and merge(earlier, later) is some(both) {
    steps[steps.size - 1] = :command(both)
  } else {
    steps.push(step)
    @starts.push(@given.size)
  }

  @given.push(step)
}

// Removes this many of the latest commands and calls, or all if there are fewer, and returns how
// many. It goes back to before the step that has the earliest of them, and adds all the rest again.
// That's the slow part, so it's done just once.
pub fn History.take_back_several(
  edit self,
  edit steps: List<Step<Command>>,
  count: Size,
  merge: fn(Command, Command) -> Command?,
) -> Size {
  proved require steps.size == @step_count()

  claim steps.size == @step_count()
  claim identical(@given, taken_back(old @given, count))
  claim result == (old @given).size - @given.size
  claim if result == 0 { identical(self, old self) and identical(steps, old steps) }
  claim if (old self).explains(old steps, merge) { @explains(steps, merge) }

  var from: Size = @given.size, taken: Size = 0
  while taken < count and @given[..from].find_last_where(is_command_or_call) is some(at) {
    decreases from
    invariant identical(
      taken_back(@given, taken),
      @given[..from] + @given[from..].filter(step => not is_command_or_call(step)),
    )
    invariant taken_back(@given, taken).size == @given.size - taken

    from = at
    taken += 1
  }

  proof if taken < count { nothing_more_goes(@given, taken, count) }
  if taken == 0 { return 0 }

  var staying = @given.split_off(from)
  staying.retain(step => not is_command_or_call(step))
  kept = @starts.partition_point(start => start <= from) - 1
  rest = @given.split_off(@starts[kept]) + staying
  @starts.truncate(kept)
  steps.truncate(kept)
  for step in take rest { @add(edit steps, step, merge) }

  taken
}

fn is_command_or_call<Command: Owned>(step: Step<Command>) -> Bool {
  step is :command(_) | :call(_, _)
}

// Renames the calls in the recording's steps, and in what they're worked out from. No command
// changes, so nothing has to be merged again, and only the claims use `merge`.
pub fn History.rename_calls(
  edit self,
  edit steps: List<Step<Command>>,
  name: Str,
  new_name: Str,
  merge: fn(Command, Command) -> Command?,
) {
  claim identical(steps, renamed(old steps, name, new_name))
  claim identical(@given, renamed(old @given, name, new_name))
  claim if (old self).explains(old steps, merge) { @explains(steps, merge) }

  proof renaming_keeps_merges(@given, name, new_name, merge)
  prove every start in @starts {
    identical(
      merged(renamed(@given, name, new_name)[..start], merge),
      renamed(merged(@given[..start], merge), name, new_name),
    )
  } by {
    renaming_keeps_merges(@given[..start], name, new_name, merge)
  }

  renaming.rename_calls(edit steps, name, new_name)
  renaming.rename_calls(edit @given, name, new_name)
}

pub spec fn History.step_count(self) -> Int { @starts.size }

// Whether these steps are what was given, merged, and each can be gone back to.
pub spec fn History.explains(
  self,
  steps: [Step<Command>],
  merge: fn(Command, Command) -> Command?,
) -> Bool {
  identical(steps, merged(@given, merge))
    and @starts.size == steps.size
    and every at, start in @starts { identical(steps[..at], merged(@given[..start], merge)) }
}

// What's left once the latest command or call has been removed this many times.
pub spec fn taken_back<Command: Owned>(given: [Step<Command>], count: Int) -> [Step<Command>] {
  decreases count

  if count <= 0 { return given }
  before = taken_back(given, count - 1)
  at = before.find_last_where(step => step is :command(_) | :call(_, _)) else return before
  before.without(at)
}

proof fn nothing_more_goes<Command: Owned>(given: [Step<Command>], taken: Int, count: Int) {
  decreases count
  require 0 <= taken <= count
  require every step in taken_back(given, taken) { step is not (:command(_) | :call(_, _)) }

  claim identical(taken_back(given, count), taken_back(given, taken))

  if count > taken { nothing_more_goes(given, taken, count - 1) }
}

// The steps that these come to, when each command is merged into the step before it if it can be.
spec fn merged<Command: Owned>(
  given: [Step<Command>],
  merge: fn(Command, Command) -> Command?,
) -> [Step<Command>] {
  decreases given.size

  last = given.last() else return []
  before = merged(given[..given.size - 1], merge)
  if before.last() is some(:command(earlier))
      and last is :command(later)
      and merge(earlier, later) is some(both) {
    before[..before.size - 1] + [Step.command(both)]
  } else {
    before + [last]
  }
}

// Merging only looks at commands, and renaming only at calls, so either can come first.
proof fn renaming_keeps_merges<Command: Owned>(
  given: [Step<Command>],
  name: Str,
  new_name: Str,
  merge: fn(Command, Command) -> Command?,
) {
  decreases given.size

  claim identical(
    merged(renamed(given, name, new_name), merge),
    renamed(merged(given, merge), name, new_name),
  )

  if not given.is_empty() {
    renaming_keeps_merges(given[..given.size - 1], name, new_name, merge)
  }
}
