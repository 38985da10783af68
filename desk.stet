// A front desk, which serves card after card on one reader.

import ./answer { Answer }
import ./keycard { Reader }
import ./ledger { Ledger }

// Answers as a Reader would for the card in hand, but gives up on a card that keeps failing, and
// doubts the reader when too many do. Make one for each reader, and call `next_card` between cards.
pub type Desk { reader: Reader, ledger: Ledger }

pub fn Desk.new() -> Desk {
  claim never allocates

  Desk { reader: Reader.new(), ledger: Ledger.new() }
}

// Takes the microseconds from one reversal to the next.
pub fn Desk.push(edit self, interval: u32) {
  claim never allocates
  claim terminates

  @reader.push(interval)
}

// Ends a swipe, once the card has left the reader. The next `push` begins another.
pub fn Desk.finish(edit self) -> Answer {
  claim never allocates
  claim terminates

  @ledger.note(@reader.finish())
}

// Pushes all of a swipe's intervals, and finishes it.
pub fn Desk.swipe(edit self, intervals: [u32]) -> Answer {
  claim never allocates
  claim terminates

  @ledger.note(@reader.swipe(intervals))
}

// Tells the desk that the swipes from now on are of another card. It drops any that's under way.
pub fn Desk.next_card(edit self) {
  claim never allocates

  @reader = Reader.new()
  @ledger.next_card()
}

// Tells the desk that the reader has been cleaned. The card in hand starts afresh, and any swipe
// that's under way is dropped.
pub fn Desk.cleaned(edit self) {
  claim never allocates

  @reader = Reader.new()
  @ledger.cleaned()
}

// Whether the reader may be dirty or dead. No card is given up while it's in doubt.
pub fn Desk.is_in_doubt(self) -> Bool {
  claim never allocates

  @ledger.is_in_doubt()
}
