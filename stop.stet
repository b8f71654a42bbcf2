// Where a run stopped, so that it can be taken up.

import ./edits { Edits }
import ./outcome { Place }

// How to go on from a stop.
pub type Way =
  | again      // Begin with the stop's step.
  | skip_step  // Go on as if that step had worked.
  | skip_pass  // Drop the rest of the innermost pass that's repeated, or else of the whole run.

pub data Stop<Command: Owned> { position: List<Place>, edits: Edits<Command> }

// The outermost macro in the position that has been edited, if there is one.
pub fn Stop.edited_macro(self) -> Text? {
  @position.first_where(place => @edits.names.has(place.macro_name))?.macro_name
}
