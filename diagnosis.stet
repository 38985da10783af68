// What went wrong with one swipe, and where.

import ./layout { Direction, Slot }

// Some faults are plainly the hand's. From one swipe, the others could be the card's or bad luck.
pub table Fault | is_the_hands: Bool | description: Str {
  too_fast      | true               | "the swipe was too fast"
  too_slow      | true               | "the swipe was too slow"
  unsteady      | true               | "the swipe jerked or stopped"
  no_signal     | false              | "nothing was sensed"
  no_mark       | false              | "the start of the data wasn't found"
  cut_short     | false              | "the signal ended early"
  gap           | false              | "reversals are missing"
  off_beat      | false              | "a reversal is out of place"
  bad_character | false              | "a character failed its check"
  final_check   | false              | "the final check failed"
}

pub data Place { slot: Slot, direction: Direction }

// `place` is none if the swipe failed before it showed a mark. `interval` is how many intervals had
// been taken before the trouble showed.
pub data Diagnosis { fault: Fault, place: Place?, interval: Size }

pub Diagnosis is Shown {
  fn text(self) -> Text {
    place = @place else return "{@fault.description}, after {@interval.with_noun("interval")}"
    "{@fault.description} at slot {place.slot}, going {place.direction.name}"
  }
}
