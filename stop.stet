// Where a run stopped, so that it can be taken up.

import ./outcome { Place }
import ./steps { Library }

// How to go on from a stop.
pub type Way =
  | again      // Begin with the stop's step.
  | skip_step  // Go on as if that step had worked.
  | skip_pass  // Drop the rest of the innermost pass that's repeated, or else of the whole run.

// It keeps just the names of the macros that were edited since its run began. If it kept that run's
// macros to compare with, the next edit would have to copy them all.
pub data Stop<Command: Owned> {
  position: List<Place>,
  edited: Set<Text>,
  library: ProofOnly<Library<Command>>,  // Those macros, for the claims alone.
}

// The outermost macro in the position that has been edited, if there is one.
pub fn Stop.edited_macro(self) -> Text? {
  @position.first_where(place => @edited.has(place.macro_name))?.macro_name
}
