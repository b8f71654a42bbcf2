// Records a person's commands as macros, and plays them back.

pub module

import ./outcome
import ./playback { Playback }
import ./problem
import ./steps { Library }

pub type Ending = outcome.Ending
pub type Event<Command: Owned> = playback.Event<Command>
pub type Outcome = outcome.Outcome
pub type Place = outcome.Place
pub type Problem = problem.Problem
pub type Repeat = steps.Repeat
pub type Step<Command: Owned> = steps.Step<Command>

// Enough for a short macro on each line of a long file, and soon reached by an endless one.
pub const default_step_budget = 100_000

// One person's macros.
pub type Macros<Command: Owned + Copy> {
  library: Frozen<Library<Command>>,
  run: Playback<Command>? = none,
}

pub fn Macros.new() -> Macros<Command> { Macros { library: Frozen.of(Map()) } }

// Returns the names of all the macros, sorted.
pub fn Macros.names(self) -> List<Text> { @library.keys().sorted() }

pub fn Macros.steps_of(self, name: Str) -> [Step<Command>]? { (try @library.get(name))[..] }

// Adds a macro, or replaces the one that has this name.
pub fn Macros.define(edit self, name: Str, take new_steps: List<Step<Command>>) {
  claim identical(@steps_of(name), some(old new_steps[..]))

  @library.edit_value(library => library[name] = new_steps)
}

// Puts new steps in place of those in from..to. An empty range inserts, and no new steps deletes.
pub fn Macros.replace_steps(edit self, name: Str, from: Int, to: Int, new_steps: [Step<Command>])
    fails Problem {
  current = @steps_of(name) else fail :no_such_macro(name)
  if not (0 <= from <= to <= current.size) { fail :no_such_steps(from, to, current.size) }
  @define(name, current[..from] + new_steps + current[to..])
}

// Removes a macro and returns its steps, or none if there's no such macro.
pub fn Macros.remove(edit self, name: Str) -> List<Step<Command>>? {
  @library.edit_value(library => library.swap_remove(name))
}

// Starts a run, whose events then come from `next`. It takes at most `step_budget` steps.
pub fn Macros.play(
  edit self,
  name: Str,
  repeat: Repeat = :times(1),
  step_budget: Size = default_step_budget,
) fails Problem {
  if @is_playing() { fail :already_playing }
  if not @library.has(name) { fail :no_such_macro(name) }
  @run = Playback.new(@library, name, repeat, step_budget)
}

// True from `play` until `next` has returned the run's last event.
pub fn Macros.is_playing(self) -> Bool { @run is some(run) and not run.is_over() }

// Returns what to do next, or none if nothing is playing. Fails if a command hasn't been reported.
pub fn Macros.next(edit self) -> Event<Command>? fails Problem {
  edit run = try @run
  run.next()
}

// Says whether the command that `next` last returned worked. Each command needs one report.
pub fn Macros.report(edit self, succeeded: Bool) fails Problem {
  edit run = @run else fail :no_report_due
  run.report(succeeded)
}

// The step that's being carried out, or else the one that comes next. It's empty if there's
// neither.
pub fn Macros.position(self) -> [Place] {
  if @run is some(run) { run.position } else { [] }
}

// Words a position for a status line.
pub fn position_text(position: [Place]) -> Text { outcome.position_text(position) }
