// Why the search in calls.stet finds a chain just when there is one.
part of calls

// Whether all that the searched macros call has been searched too, or is waiting to be.
spec fn only_call_among<Command: Owned>(
  library: Library<Command>,
  searched: Set<Text>,
  waiting: [Text],
) -> Bool {
  every caller in searched {
    every called: Text {
      if calls(library, caller, called) { searched.has(called) or waiting.has(called) }
    }
  }
}

proof fn no_chain_leaves<Command: Owned>(
  library: Library<Command>,
  searched: Set<Text>,
  start: Str,
  goal: Str,
) {
  require only_call_among(library, searched, []) and searched.has(start) and not searched.has(goal)

  claim not has_chain(library, start, goal)

  prove every chain: Chain {
    if chain.goes(library, start, goal) { searched.has(goal) }
  } by {
    prove every at in 0..chain.names.size { searched.has(chain.names[at]) }
  }
}

proof fn chain_grows<Command: Owned>(library: Library<Command>, start: Str, caller: Str) {
  require has_chain(library, start, caller)

  claim every called: Text {
    if calls(library, caller, called) { has_chain(library, start, called) }
  } by {
    prove every chain: Chain {
      if chain.goes(library, start, caller) { has_chain(library, start, called) }
    } by {
      prove Chain { names: chain.names + [called] }.goes(library, start, called)
    }
  }
}

proof fn chain_from_grows<Command: Owned>(
  library: Library<Command>,
  steps: [Step<Command>],
  caller: Str,
) {
  require has_chain_from(library, steps, caller)

  claim every called: Text {
    if calls(library, caller, called) { has_chain_from(library, steps, called) }
  } by {
    if steps.first_where(step => step is :call(start, _) and has_chain(library, start, caller))
        is some(:call(first, _)) {
      chain_grows(library, first, caller)
    }
  }
}

// A chain gets to a macro before it follows any of that macro's calls, so they make no difference.
pub proof fn own_steps_add_no_chain<Command: Owned>(
  before: Library<Command>,
  after: Library<Command>,
  goal: Str,
) {
  require every name: Text { name == goal or identical(after.get(name), before.get(name)) }

  claim every start: Text {
    if not has_chain(before, start, goal) { not has_chain(after, start, goal) }
  } by {
    prove every chain: Chain {
      if chain.goes(after, start, goal) { has_chain(before, start, goal) }
    } by {
      chain_was_there(before, after, start, goal, chain, chain.names.size - 1)
    }
  }
}

proof fn chain_was_there<Command: Owned>(
  before: Library<Command>,
  after: Library<Command>,
  start: Str,
  goal: Str,
  chain: Chain,
  at: Int,
) {
  decreases at
  require every name: Text { name == goal or identical(after.get(name), before.get(name)) }
  require chain.goes(after, start, goal) and 0 <= at < chain.names.size
  require not has_chain(before, start, goal)

  claim has_chain(before, start, chain.names[at])

  if at == 0 {
    prove Chain { names: [start] }.goes(before, start, start)
  } else {
    chain_was_there(before, after, start, goal, chain, at - 1)
    chain_grows(before, start, chain.names[at - 1])
  }
}
