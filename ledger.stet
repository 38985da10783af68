// What a desk remembers between swipes, and how that turns a Reader's verdicts into its answers.

import ./answer { Answer }
import ./diagnosis { Diagnosis }
import ./history { Event, Learned }
import ./keycard { Verdict }

const strikes_to_give_up = 5
const rough_reads_to_doubt = 3
const given_up_cards_to_doubt = 3

type StrikeCount = u8 where it <= strikes_to_give_up

pub type Ledger {
  // Against the card in hand. This stops at its limit.
  strikes: StrikeCount = 0,
  has_placed_strike: Bool = false,
  // A bit for each of the last eight reads since the reader was cleaned, with the latest lowest.
  rough_reads: u8 = 0,
  // Whether the card in hand has been given up since the last read, and how many before it have.
  // Only a read clears these, since cleaning doesn't mend a dead reader.
  is_given_up: Bool = false,
  given_up_count: u8 = 0,
  // What the fields above stand in for.
  pub readonly events: ProofOnly<List<Event>> = proof_only([]),
}
  claim @strikes == min(history.strike_count(@events), strikes_to_give_up)
  claim @has_placed_strike == history.has_placed_strike(@events)
  claim every reads in 0..=8 {
    history.rough_count(@events, reads) == history.ones_in_lowest(@rough_reads, reads)
  }
  claim @is_given_up == history.is_given_up(@events)
  claim @given_up_count + Int(@is_given_up) == history.given_up_count(@events)
  // The harm: a dead reader can't go on costing cards.
  claim history.given_up_count(@events) <= 3
  // This is why `from_memo` can refuse the other numbers.
  claim history.given_up_count(@events) == 0 or history.rough_count(@events, 8) < 3

pub fn Ledger.new() -> Ledger {
  claim result.events.is_empty()

  Ledger {}
}

// Returns none if no ledger could have given this memo.
pub fn Ledger.from_memo(memo: u16) -> Ledger? {
  (given_up_count, rough_reads) = (u8(memo / 256), u8(memo % 256))
  if given_up_count > given_up_cards_to_doubt { return none }

  // No card is given up in doubt, and the read that begins a doubt clears the count.
  if given_up_count > 0 and rough_reads.count_ones() >= rough_reads_to_doubt { return none }
  Ledger {
    rough_reads,
    given_up_count,
    events: proof_only([:resumed(Learned { rough_reads, given_up_count })]),
  }
}

// Holds just what `next_card` would keep, so the card in hand counts if it's been given up. Devices
// store this number, so its layout mustn't change.
pub fn Ledger.memo(self) -> u16 {
  (u16(@given_up_count) + u16(@is_given_up)) * 256 + @rough_reads
}

pub fn Ledger.is_in_doubt(self) -> Bool {
  claim result == history.is_in_doubt(@events)

  @rough_reads.count_ones() >= rough_reads_to_doubt or @given_up_count >= given_up_cards_to_doubt
}

// Notes the verdict on a swipe, and returns the answer to it.
pub fn Ledger.note(edit self, verdict: Verdict) -> Answer {
  proved require blames_hand_by_fault(verdict)
  claim result == history.answer_to(old @events, verdict)
  claim @events == old @events + [:answered(result)]

  match verdict {
    :read(text) => {
      // The card was sound at the place where it failed, so that may have been the reader.
      self = Ledger {
        rough_reads: (@rough_reads <<% 1) | u8(@has_placed_strike),
        events: proof_only(@events + [:answered(:read(text))]),
      }

      :read(text)
    }
    :bad_swipe(failure) => {
      @events = proof_only(@events + [:answered(:bad_swipe(failure))])
      :bad_swipe(failure)
    }
    :unsure(failure) => @note_failure(failure, is_worn: false)
    :worn(failure) => @note_failure(failure, is_worn: true)
  }
}

// Like a read and `cleaned`, this builds a new ledger from just the fields that aren't forgotten.
pub fn Ledger.next_card(edit self) {
  claim @events == old @events + [:next_card]

  self = Ledger {
    rough_reads: @rough_reads,
    given_up_count: @given_up_count + u8(@is_given_up),
    events: proof_only(@events + [:next_card]),
  }
}

pub fn Ledger.cleaned(edit self) {
  claim @events == old @events + [:cleaned]

  self = Ledger {
    is_given_up: @is_given_up,
    given_up_count: @given_up_count,
    events: proof_only(@events + [:cleaned]),
  }
}

// Takes a failure that isn't blamed on the hand.
fn Ledger.note_failure(edit self, failure: Diagnosis, is_worn: Bool) -> Answer {
  proved require not failure.fault.is_the_hands

  is_strike = not diagnosis.may_be_lift(failure)
  given: Answer = if (is_strike or is_worn) and @is_in_doubt() {
    :check_reader(failure)
  } else if is_worn {
    :worn(failure)
  } else if is_strike and @strikes + 1 >= strikes_to_give_up {
    :unreadable(failure)
  } else {
    :unsure(failure)
  }

  if is_strike { @strikes = min(@strikes + 1, strikes_to_give_up) }
  if is_strike and failure.place is not none { @has_placed_strike = true }
  if given is :worn(_) | :unreadable(_) { @is_given_up = true }
  @events = proof_only(@events + [:answered(given)])
  given
}

// Whether a verdict is `bad_swipe` just when its fault is the hand's, as a Reader's always is.
pub spec fn blames_hand_by_fault(verdict: Verdict) -> Bool {
  match verdict {
    :read(_) => true
    :bad_swipe(failure) => failure.fault.is_the_hands
    :unsure(failure) | :worn(failure) => not failure.fault.is_the_hands
  }
}

// Whether two ledgers hold the same against the card and the reader.
pub spec fn Ledger.has_same_counts(self, other: Ledger) -> Bool {
  @strikes == other.strikes
    and @has_placed_strike == other.has_placed_strike
    and @rough_reads == other.rough_reads
    and @is_given_up == other.is_given_up
    and @given_up_count == other.given_up_count
}
