// A front desk, which serves card after card on one reader.

import ./answer { Answer }
import ./history { Event }
import ./keycard { Reader, Verdict }
import ./ledger { Ledger }

// Answers as a Reader would for the card in hand, but gives up on a card that keeps failing, and
// doubts the reader when too many do. Make one for each reader, and call `next_card` between cards.
pub type Desk { reader: Reader, ledger: Ledger }

pub fn Desk.new() -> Desk {
  claim never allocates
  claim identical(result.reader, Reader.new()) and result.events().is_empty()
  claim result.memo() == 0

  Desk { reader: Reader.new(), ledger: Ledger.new() }
}

// Makes a desk that goes on with what another had learned about the reader, and has no card in
// hand. Returns none if no desk could have given this memo, as for erased storage's 65,535.
pub fn Desk.from_memo(memo: u16) -> Desk? {
  claim never allocates
  claim if result is some(desk) { desk.memo() == memo and desk.has_no_card_in_hand() }
  claim if memo == 0 {
    result is some(desk) and desk.ledger.has_same_counts(Ledger.new())
  }

  claim if memo == 65_535 { result is none }

  Desk { reader: Reader.new(), ledger: try Ledger.from_memo(memo) }
}

// Returns what the desk has learned about the reader, for a device to keep while it's switched off.
// That takes in the card in hand, if it's been given up. A new desk's memo is 0.
pub fn Desk.memo(self) -> u16 {
  claim never allocates

  @ledger.memo()
}

// Takes the microseconds from one reversal to the next.
pub fn Desk.push(edit self, interval: u32) {
  claim never allocates
  claim terminates
  claim identical(pushed(old @reader, interval), @reader) and @events() == (old self).events()

  @reader.push(interval)
}

// Ends a swipe, once the card has left the reader. The next `push` begins another.
pub fn Desk.finish(edit self) -> Answer {
  claim never allocates
  claim terminates
  claim @has_answered(old self, finished(old @reader), result)
  claim @does_no_harm(old self, result)

  @ledger.note(@reader.finish())
}

// Pushes all of a swipe's intervals, and finishes it.
pub fn Desk.swipe(edit self, intervals: [u32]) -> Answer {
  claim never allocates
  claim terminates
  claim @has_answered(old self, swiped(old @reader, intervals), result)
  claim @does_no_harm(old self, result)

  @ledger.note(@reader.swipe(intervals))
}

// Tells the desk that the swipes from now on are of another card. It drops any that's under way.
pub fn Desk.next_card(edit self) {
  claim never allocates
  claim identical(@reader, Reader.new()) and @events() == (old self).events() + [:next_card]

  @reader = Reader.new()
  @ledger.next_card()
}

// Tells the desk that the reader has been cleaned. The card in hand starts afresh, and any swipe
// that's under way is dropped.
pub fn Desk.cleaned(edit self) {
  claim never allocates
  claim identical(@reader, Reader.new()) and @events() == (old self).events() + [:cleaned]

  @reader = Reader.new()
  @ledger.cleaned()
}

// Whether the reader may be dirty or dead. No card is given up while it's in doubt.
pub fn Desk.is_in_doubt(self) -> Bool {
  claim never allocates
  claim result == history.is_in_doubt(@events())

  @ledger.is_in_doubt()
}

// Any desk's memo is accepted, and passes on all that it had learned about the reader.
pub proof fn restart_keeps_what_was_learned(desk: Desk) {
  claim Desk.from_memo(desk.memo()) is some(restarted)
    and history.given_up_count(restarted.events()) == history.given_up_count(desk.events())
    and every reads in 0..=8 {
      history.rough_count(restarted.events(), reads) == history.rough_count(desk.events(), reads)
    }

  // The harm: switching off never lifts a doubt.
  claim if desk.is_in_doubt() { Desk.from_memo(desk.memo())?.is_in_doubt() == true }
}

// All that the desk has answered and been told.
spec fn Desk.events(self) -> [Event] { @ledger.events }

// Whether no swipe is under way, and no earlier one can count against the next card.
spec fn Desk.has_no_card_in_hand(self) -> Bool {
  identical(@reader, Reader.new())
    and history.strike_count(@events()) == 0
    and not history.has_placed_strike(@events())
    and not history.is_given_up(@events())
}

// Whether an answer follows from what a Reader makes of the swipe `alone`, and has been noted.
spec fn Desk.has_answered(self, before: Desk, alone: (Reader, Verdict), given: Answer) -> Bool {
  (reader, verdict) = alone
  identical(@reader, reader)
    and given == history.answer_to(before.events(), verdict)
    and @events() == before.events() + [:answered(given)]
    // Whatever the rules say, text and wear only ever come from the Reader.
    and (given is not :read(text) or verdict == :read(text))
    and (given is not :worn(failure) or verdict == :worn(failure))
}

// Nobody loses a card while the reader is in doubt, and a fumble counts against neither.
spec fn Desk.does_no_harm(self, before: Desk, given: Answer) -> Bool {
  match given {
    :read(_) => true
    :bad_swipe(_) => @ledger.has_same_counts(before.ledger)
    :unsure(failure) | :check_reader(failure) => not failure.fault.is_the_hands
    :worn(failure) | :unreadable(failure) =>
      not failure.fault.is_the_hands and not before.is_in_doubt() and not @is_in_doubt()
  }
}

// A claim can't call a method that edits, so it calls these.
fn pushed(reader: Reader, interval: u32) -> Reader {
  var next = reader
  next.push(interval)
  next
}

fn finished(reader: Reader) -> (Reader, Verdict) {
  var next = reader
  verdict = next.finish()
  (next, verdict)
}

fn swiped(reader: Reader, intervals: [u32]) -> (Reader, Verdict) {
  var next = reader
  verdict = next.swipe(intervals)
  (next, verdict)
}
