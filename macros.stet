// Records a person's commands as macros, and plays them back.

pub module

import ./problem
import ./steps { Library }

pub type Problem = problem.Problem
pub type Step<Command: Owned> = steps.Step<Command>

// One person's macros.
pub type Macros<Command: Owned + Copy> { library: Library<Command> }

pub fn Macros.new() -> Macros<Command> { Macros { library: Map() } }

// Returns the names of all the macros, sorted.
pub fn Macros.names(self) -> List<Text> { @library.keys().sorted() }

pub fn Macros.steps_of(self, name: Str) -> [Step<Command>]? { (try @library.get(name))[..] }

// Adds a macro, or replaces the one that has this name.
pub fn Macros.define(edit self, name: Str, take new_steps: List<Step<Command>>) {
  claim identical(@steps_of(name), some(old new_steps[..]))

  @library[name] = new_steps
}

// Puts new steps in place of those in from..to. An empty range inserts, and no new steps deletes.
pub fn Macros.replace_steps(edit self, name: Str, from: Int, to: Int, new_steps: [Step<Command>])
    fails Problem {
  current = @steps_of(name) else fail :no_such_macro(name)
  if not (0 <= from <= to <= current.size) { fail :no_such_steps(from, to, current.size) }
  @define(name, current[..from] + new_steps + current[to..])
}

// Removes a macro and returns its steps, or none if there's no such macro.
pub fn Macros.remove(edit self, name: Str) -> List<Step<Command>>? { @library.swap_remove(name) }
