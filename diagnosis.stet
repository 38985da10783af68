// What went wrong with one swipe, and where.

import ./layout { Direction, Slot }

pub table Fault | description: Str {
  no_signal     | "nothing was sensed"
  no_mark       | "the start of the data wasn't found"
  cut_short     | "the signal ended early"
  gap           | "reversals are missing"
  off_beat      | "a reversal is out of place"
  bad_character | "a character failed its check"
  final_check   | "the final check failed"
}

pub data Place { slot: Slot, direction: Direction }

// `place` is none if the swipe failed before it showed a mark. `interval` is how many intervals had
// been taken before the trouble showed.
pub data Diagnosis { fault: Fault, place: Place?, interval: Size }

pub Diagnosis is Shown {
  fn text(self) -> Text {
    place = @place else return "{@fault.description}, after {@interval.with_noun("interval")}"
    "{@fault.description} at slot {place.slot}, going {place.direction.name}"
  }
}
