// Decides whether a card is worn, from the swipes of it that have failed.

import ./diagnosis { Diagnosis }
import ./layout { Slot, slot_count }

// Two summaries stand in for the list of failures, so none is ever forgotten for lack of room.
pub type Wear {
  // A bit for each slot.
  failed_slots: u64,
  has_shown_wiped_end: Bool,
  pub readonly failures: ProofOnly<List<Diagnosis>>,
}
  claim every slot in 0..slot_count {
    has_slot(@failed_slots, slot) == any failure in @failures { counts_against(failure, slot) }
  }
  claim @has_shown_wiped_end == any failure in @failures { shows_wiped_end(failure) }

pub fn Wear.new() -> Wear {
  claim result.failures.is_empty()

  Wear { failed_slots: 0, has_shown_wiped_end: false, failures: proof_only([]) }
}

// Notes a failed swipe, and returns whether it shows that the card is worn.
pub fn Wear.note(edit self, failure: Diagnosis) -> Bool {
  claim @failures == old @failures + [failure]
  claim result == shows_wear(old @failures, failure)

  @failures = proof_only(@failures + [failure])
  had_shown_wiped_end = @has_shown_wiped_end
  if failure.fault is :no_mark and not failure.has_stopped_short { @has_shown_wiped_end = true }
  if failure.fault.is_the_hands { return false }
  place = failure.place else return false
  is_repeat = has_slot(@failed_slots, place.slot)
  @failed_slots |= u64(1) << place.slot

  // A card that's lifted out early looks just like one whose far end is wiped, and a guest may lift
  // it at the same point each time. But only the wiped one goes through from its other end without
  // finding a mark.
  is_repeat and (not failure.has_stopped_short or had_shown_wiped_end)
}

fn has_slot(slots: u64, slot: Slot) -> Bool { (slots >> slot) & 1 == 1 }

pub spec fn shows_wear(earlier: [Diagnosis], latest: Diagnosis) -> Bool {
  place = latest.place else return false
  counts_against(latest, place.slot)
    and (any failure in earlier { counts_against(failure, place.slot) })
    and (not latest.has_stopped_short or any failure in earlier { shows_wiped_end(failure) })
}

// Whether a swipe failed in this slot, and not plainly because of the hand.
pub spec fn counts_against(failure: Diagnosis, slot: Int) -> Bool {
  failure.place is some(place)
    and place.slot == slot
    and failure.fault is not :too_fast | :too_slow | :unsteady
}

// Whether a swipe found no start, though it went through.
spec fn shows_wiped_end(failure: Diagnosis) -> Bool {
  failure.fault is :no_mark and not failure.has_stopped_short
}
