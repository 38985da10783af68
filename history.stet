// Says, for the claims, what a desk's rules make of all that has happened at it. This is written
// from README.md's words, and uses none of the ledger's code.

import ./answer { Answer }
import ./diagnosis { Diagnosis }
import ./keycard { Verdict }

// A desk that's made from a memo begins with `resumed`.
pub type Event = answered(Answer) | next_card | cleaned | resumed(Learned)

// What an earlier desk had learned. There's a bit for each read, with the latest lowest.
pub data Learned { rough_reads: u8, given_up_count: u8 }

// The answer to a swipe, given a Reader's verdict on it.
pub spec fn answer_to(events: [Event], verdict: Verdict) -> Answer {
  match verdict {
    :read(text) => :read(text)
    :bad_swipe(failure) => :bad_swipe(failure)
    :worn(failure) => if is_in_doubt(events) { :check_reader(failure) } else { :worn(failure) }
    :unsure(failure) => {
      if not is_strike(failure) { return :unsure(failure) }
      if is_in_doubt(events) { return :check_reader(failure) }
      if strike_count(events) + 1 >= 5 { :unreadable(failure) } else { :unsure(failure) }
    }
  }
}

pub spec fn is_in_doubt(events: [Event]) -> Bool {
  rough_count(events, 8) >= 3 or given_up_count(events) - Int(is_given_up(events)) >= 3
}

// How many strikes the card in hand has, that haven't been forgotten.
pub spec fn strike_count(events: [Event]) -> Int {
  claim result >= 0

  last = events.last() else return 0
  if forgets_strikes(last) { return 0 }
  strike_count(events[..events.size - 1]) + Int(strike_in(last) is not none)
}

// Whether one of those had a place.
pub spec fn has_placed_strike(events: [Event]) -> Bool {
  last = events.last() else return false
  if forgets_strikes(last) { return false }
  has_placed_strike(events[..events.size - 1]) or strike_in(last)?.place is not none
}

// How many of the last so many reads since the reader was cleaned were rough.
pub spec fn rough_count(events: [Event], reads: Int) -> Int {
  last = events.last() else return 0
  if reads <= 0 or last is :cleaned { return 0 }
  if last is :resumed(learned) { return ones_in_lowest(learned.rough_reads, reads) }
  earlier = events[..events.size - 1]
  if last is not :answered(:read(_)) { return rough_count(earlier, reads) }
  rough_count(earlier, reads - 1) + Int(has_placed_strike(earlier))
}

// Whether the card in hand has been given up since the last read.
pub spec fn is_given_up(events: [Event]) -> Bool {
  last = events.last() else return false
  if last is :next_card | :resumed(_) | :answered(:read(_)) { return false }
  gives_up(last) or is_given_up(events[..events.size - 1])
}

// How many cards have been given up since the last read, with the one in hand.
pub spec fn given_up_count(events: [Event]) -> Int {
  last = events.last() else return 0
  if last is :answered(:read(_)) { return 0 }
  if last is :resumed(learned) { return learned.given_up_count }
  earlier = events[..events.size - 1]
  given_up_count(earlier) + Int(gives_up(last) and not is_given_up(earlier))
}

pub spec fn ones_in_lowest(bits: u8, count: Int) -> Int {
  if count <= 0 { 0 } else { Int(bits & 1) + ones_in_lowest(bits >> 1, count - 1) }
}

spec fn gives_up(event: Event) -> Bool { event is :answered(:worn(_) | :unreadable(_)) }

spec fn forgets_strikes(event: Event) -> Bool {
  event is :answered(:read(_)) | :next_card | :cleaned | :resumed(_)
}

spec fn strike_in(event: Event) -> Diagnosis? {
  :answered(given) = event else return none
  match given {
    :read(_) => none
    :bad_swipe(failure)
      | :unsure(failure)
      | :worn(failure)
      | :unreadable(failure)
      | :check_reader(failure) => if is_strike(failure) { failure } else { none }
  }
}

spec fn is_strike(failure: Diagnosis) -> Bool {
  failure.fault is not :too_fast | :too_slow | :unsteady
    and not (failure.place is not none and failure.has_stopped_short)
}
