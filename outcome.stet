// Where a run is, and how it ended. A position is a list of places: first the macro that was
// played, then the one that it's calling, and so on.

import ./steps { Repeat }

const places_shown_at_each_end = 2

// A step in one pass through a macro. Both count from 0.
pub data Place { macro_name: Text, step: Size, pass: Size, repeat: Repeat }

// People count from 1.
pub Place is Shown {
  fn text(self) -> Text {
    step = "\"{@macro_name}\" step {@step + 1}"
    match @repeat {
      :times(1) => step
      :times(count) => "{step} (pass {@pass + 1} of {count})"
      :until_failure => "{step} (pass {@pass + 1})"
    }
  }
}

pub type Ending =
  | finished
  | repeated_until_failure  // The run was asked to end this way, so it's no error.
  | failed
  | canceled
  | out_of_steps(budget: Size)
  | missing_macro(name: Text)
  | counter_overflow(name: Text)

// The position is where the run stopped, and is empty if it finished.
pub data Outcome { ending: Ending, position: List<Place> }

pub Outcome is Shown {
  fn text(self) -> Text {
    at = position_text(@position)
    match @ending {
      :finished => "finished"
      :repeated_until_failure => "repeated until a failure at {at}"
      :failed => "failed at {at}"
      :canceled => "canceled at {at}"
      :out_of_steps(budget) => "used up its step budget of {budget} at {at}"
      :missing_macro(name) => "found no macro named \"{name}\" at {at}"
      :counter_overflow(name) => "would have overflowed the counter \"{name}\" at {at}"
    }
  }
}

// A macro that calls itself can be as deep as its budget, so a long position shows just its ends.
pub fn position_text(position: [Place]) -> Text {
  hidden = position.size - 2 * places_shown_at_each_end
  if hidden < 2 { return joined(position) }

  outer = joined(position.first_items(places_shown_at_each_end))
  inner = joined(position.last_items(places_shown_at_each_end))
  "{outer} > ({hidden} more calls) > {inner}"
}

fn joined(places: [Place]) -> Text { places.map(place => "{place}").join(" > ") }
