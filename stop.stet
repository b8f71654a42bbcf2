// Where a run stopped, so that it can be taken up.

import ./edits { Edits }
import ./outcome { Place }

// How to go on from a stop.
pub type Way =
  | again      // Begin with the stop's step.
  | skip_step  // Go on as if that step had worked.
  | skip_pass  // Drop the rest of the innermost pass that's repeated, or else of the whole run.

pub type Stop<Command: Owned> {
  pub readonly position: List<Place>,
  pub readonly edits: Edits<Command>,
}
  // A stop is inside the macros that its run began with.
  claim not @position.is_empty()
    and every place in @position { @edits.original.has(place.macro_name) }

pub fn Stop.new(take position: List<Place>, take edits: Edits<Command>) -> Stop<Command> {
  proved require not position.is_empty()
  proved require every place in position { edits.original.has(place.macro_name) }

  Stop { position, edits }
}

pub fn Stop.note_edit(edit self, name: Str) { @edits.add(name) }

// The outermost macro in the position that has been edited, if there is one.
pub fn Stop.edited_macro(self) -> Text? {
  @position.first_where(place => @edits.names.has(place.macro_name))?.macro_name
}
