// What went wrong with one swipe, and where.

import ./layout { Direction, Slot, last_slot }

// Some faults are plainly the hand's. From one swipe, the others could be the card's or bad luck.
pub table Fault | is_the_hands: Bool | description: Str {
  too_fast      | true               | "the swipe was too fast"
  too_slow      | true               | "the swipe was too slow"
  unsteady      | true               | "the swipe jerked or stopped"
  no_signal     | false              | "nothing was sensed"
  no_mark       | false              | "the start of the data wasn't found"
  cut_short     | false              | "the signal ended early"
  gap           | false              | "reversals are missing"
  off_beat      | false              | "a reversal is out of place"
  bad_character | false              | "a character failed its check"
  final_check   | false              | "the final check failed"
}

// What a Reader and a desk both tell staff, when there's no need for another swipe.
pub const good_card_advice = "The card is good."
pub const bad_card_advice = "Replace the card."

// What to tell the guest before the next swipe.
table advice_for(fault: Fault) -> Str {
  :too_fast  => "Swipe again, more slowly."
  :too_slow  => "Swipe again, a little faster."
  :unsteady  => "Swipe again, in one smooth movement."
  :no_signal => "Swipe briskly, with the stripe toward the head. If that fails too, the card is blank."
  :no_mark   => "Swipe from the other end. If neither end works, it isn't a usable room card."
  :cut_short => "Swipe from the other end, all the way through."
  :gap or :off_beat or :bad_character or :final_check => "Swipe again, the same way."
}

pub data Place { slot: Slot, direction: Direction }

// How many slots a swipe meets before it reaches a place.
pub fn slots_before(place: Place) -> Slot {
  if place.direction is :forward { place.slot } else { last_slot - place.slot }
}

// `place` is none if the swipe failed before it showed a mark. `interval` is how many intervals had
// been taken before the trouble showed. A swipe `has_stopped_short` unless it went through, which
// is to show the stripe's far end and not have ended early.
pub data Diagnosis { fault: Fault, place: Place?, interval: Size, has_stopped_short: Bool = false }

// A swipe that has a place and stopped short may only have been lifted out.
pub fn may_be_lift(failure: Diagnosis) -> Bool {
  failure.place is not none and failure.has_stopped_short
}

pub fn advice(failure: Diagnosis) -> Str {
  // The other end tells a card that was lifted out from one whose far end is wiped.
  needs_turn = may_be_lift(failure) and not failure.fault.is_the_hands
  advice_for(if needs_turn { :cut_short } else { failure.fault })
}

pub Diagnosis is Shown {
  fn text(self) -> Text {
    place = @place else return "{@fault.description}, after {@interval.with_noun("interval")}"
    "{@fault.description} at slot {place.slot}, going {place.direction.name}"
  }
}
