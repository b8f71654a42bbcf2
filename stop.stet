// Where a run stopped, so that it can be taken up.

import ./outcome { Place }

pub data Stop { position: List<Place> }
