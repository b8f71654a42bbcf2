// Which macros lead to which, through their calls.
part proofs/calls

import ./steps { Library, Step }

// Whether any of these steps calls `goal`, at any depth. A call counts whatever its repeat.
pub fn leads_to<Command: Owned>(
  library: Library<Command>,
  steps: [Step<Command>],
  goal: Str,
) -> Bool {
  claim result == has_chain_from(library, steps, goal)

  // Each macro is searched once, so that a cycle of calls ends.
  var searched = Set<Text>(), waiting = called_in(steps)
  spec starts = waiting
  prove every start in starts { has_chain(library, start, start) } by {
    prove Chain { names: [start] }.goes(library, start, start)
  }

  while waiting.pop() is some(name) {
    decreases (library.keys().count(each => not searched.has(each)), waiting.size)
    invariant every each in waiting { has_chain_from(library, steps, each) }
    invariant not searched.has(goal)
    invariant every start in starts { searched.has(start) or waiting.has(start) }
    invariant only_call_among(library, searched, waiting)

    if name == goal { return true }
    if searched.has(name) { continue }
    searched.add(name)
    proof chain_from_grows(library, steps, name)
    if library.get(name) is some(inner) { waiting.append(called_in(inner)) }
  }

  prove every start in starts { not has_chain(library, start, goal) } by {
    no_chain_leaves(library, searched, start, goal)
  }

  false
}

fn called_in<Command: Owned>(steps: [Step<Command>]) -> List<Text> {
  claim every called: Text {
    result.has(called) == any step in steps { step is :call(name, _) and name == called }
  }

  steps.filter_map(step => if step is :call(called, _) { called } else { none })
}

// Whether any of these steps is a call to `goal`, or to a macro that has a chain of calls to it.
pub spec fn has_chain_from<Command: Owned>(
  library: Library<Command>,
  steps: [Step<Command>],
  goal: Str,
) -> Bool {
  any step in steps {
    step is :call(called, _) and has_chain(library, called, goal)
  }
}

// Whether some chain of calls goes from `start` to `goal`. It may be just that one name.
spec fn has_chain<Command: Owned>(library: Library<Command>, start: Str, goal: Str) -> Bool {
  any chain: Chain { chain.goes(library, start, goal) }
}

spec data Chain { names: [Text] }

spec fn Chain.goes<Command: Owned>(self, library: Library<Command>, start: Str, goal: Str) -> Bool {
  @names.size > 0
    and @names[0] == start
    and @names[@names.size - 1] == goal
    and every at in 1..@names.size { calls(library, @names[at - 1], @names[at]) }
}

pub spec fn calls<Command: Owned>(library: Library<Command>, caller: Str, called: Str) -> Bool {
  library.get(caller) is some(steps)
    and any step in steps { step is :call(name, _) and name == called }
}
