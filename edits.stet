// Which macros have been edited since a run began. The run keeps this, and hands it on to its stop.

import ./steps { Library }

// It keeps just their names. If a stop kept that run's macros to compare with, the next edit would
// have to copy them all.
pub type Edits<Command: Owned> {
  pub readonly names: Set<Text> = Set(),
  pub readonly original: ProofOnly<Library<Command>>,  // Those macros, for the claims alone.
}

pub fn Edits.since(library: Library<Command>) -> Edits<Command> {
  Edits { original: proof_only(library) }
}

pub fn Edits.add(edit self, name: Str) { @names.add(name) }

// Whether every macro that isn't named here is the same in this library as when the run began.
pub spec fn Edits.account_for(self, library: Library<Command>) -> Bool {
  every name: Text {
    @names.has(name) or identical(@original.get(name), library.get(name))
  }
}

// Whether just the macros that `is_edited` picks have been added, if edits are being noted at all.
pub spec fn have_gained<Command: Owned>(
  now: Edits<Command>?,
  earlier: Edits<Command>?,
  is_edited: fn(Str) -> Bool,
) -> Bool {
  before = earlier else return now is none
  now is some(after) and every name: Text {
    after.names.has(name) == (is_edited(name) or before.names.has(name))
  }
}
