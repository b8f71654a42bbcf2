// Where a run is, and how it ended.

// A step of one macro. `step` is its index, from 0.
pub data Place { macro_name: Text, step: Size }

// People count steps from 1.
pub Place is Shown {
  fn text(self) -> Text { "\"{@macro_name}\" step {@step + 1}" }
}

pub type Ending = finished | failed

// The position is where the run stopped, and is empty if it finished.
pub data Outcome { ending: Ending, position: List<Place> }

pub Outcome is Shown {
  fn text(self) -> Text {
    at = position_text(@position)
    match @ending {
      :finished => "finished"
      :failed => "failed at {at}"
    }
  }
}

pub fn position_text(position: [Place]) -> Text { position.map(place => "{place}").join(" > ") }
