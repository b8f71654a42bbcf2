// Why the search in calls.stet finds a chain just when there is one.
part of calls

// Whether all that the searched macros call has been searched too, or is waiting to be.
spec fn only_call_among<Command: Owned>(
  library: Library<Command>,
  searched: Set<Text>,
  waiting: [Text],
) -> Bool {
  every caller in searched {
    every called: Text {
      if calls(library, caller, called) { searched.has(called) or waiting.has(called) }
    }
  }
}

proof fn no_chain_leaves<Command: Owned>(
  library: Library<Command>,
  searched: Set<Text>,
  start: Str,
  goal: Str,
) {
  require only_call_among(library, searched, []) and searched.has(start) and not searched.has(goal)

  claim not has_chain(library, start, goal)

  prove every chain: Chain {
    if chain.goes(library, start, goal) { searched.has(goal) }
  } by {
    prove every at in 0..chain.names.size { searched.has(chain.names[at]) }
  }
}

proof fn chain_grows<Command: Owned>(library: Library<Command>, start: Str, caller: Str) {
  require has_chain(library, start, caller)

  claim every called: Text {
    if calls(library, caller, called) { has_chain(library, start, called) }
  } by {
    prove every chain: Chain {
      if chain.goes(library, start, caller) { has_chain(library, start, called) }
    } by {
      prove Chain { names: chain.names + [called] }.goes(library, start, called)
    }
  }
}
