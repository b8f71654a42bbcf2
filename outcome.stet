// Where a run is, and how it ended.

import ./steps { Repeat }

// A step in one pass through a macro. Both count from 0.
pub data Place { macro_name: Text, step: Size, pass: Size, repeat: Repeat }

// People count from 1.
pub Place is Shown {
  fn text(self) -> Text {
    step = "\"{@macro_name}\" step {@step + 1}"
    match @repeat {
      :times(1) => step
      :times(count) => "{step} (pass {@pass + 1} of {count})"
      :until_failure => "{step} (pass {@pass + 1})"
    }
  }
}

pub type Ending =
  | finished
  | repeated_until_failure  // The run was asked to end this way, so it's no error.
  | failed
  | out_of_steps(budget: Size)

// The position is where the run stopped, and is empty if it finished.
pub data Outcome { ending: Ending, position: List<Place> }

pub Outcome is Shown {
  fn text(self) -> Text {
    at = position_text(@position)
    match @ending {
      :finished => "finished"
      :repeated_until_failure => "repeated until a failure at {at}"
      :failed => "failed at {at}"
      :out_of_steps(budget) => "used up its step budget of {budget} at {at}"
    }
  }
}

pub fn position_text(position: [Place]) -> Text { position.map(place => "{place}").join(" > ") }
