// What a desk remembers between swipes, and how that turns a Reader's verdicts into its answers.

import ./answer { Answer }
import ./diagnosis { Diagnosis }
import ./keycard { Verdict }

const strikes_to_give_up = 5
const rough_reads_to_doubt = 3
const given_up_cards_to_doubt = 3

type StrikeCount = u8 where it <= strikes_to_give_up

pub type Ledger {
  // Against the card in hand. This stops at its limit.
  strikes: StrikeCount = 0,
  has_placed_strike: Bool = false,
  // A bit for each of the last eight reads since the reader was cleaned, with the latest lowest.
  rough_reads: u8 = 0,
  // Whether the card in hand has been given up since the last read, and how many before it have.
  // Only a read clears these, since cleaning doesn't mend a dead reader.
  is_given_up: Bool = false,
  given_up_count: u8 = 0,
}
  claim @given_up_count + Int(@is_given_up) <= given_up_cards_to_doubt

pub fn Ledger.new() -> Ledger { Ledger {} }

pub fn Ledger.is_in_doubt(self) -> Bool {
  @rough_reads.count_ones() >= rough_reads_to_doubt or @given_up_count >= given_up_cards_to_doubt
}

// Notes the verdict on a swipe, and returns the answer to it.
pub fn Ledger.note(edit self, verdict: Verdict) -> Answer {
  match verdict {
    :read(text) => {
      // The card was sound at the place where it failed, so that may have been the reader.
      @rough_reads = (@rough_reads <<% 1) | u8(@has_placed_strike)
      @is_given_up = false
      @given_up_count = 0
      @forget_strikes()
      :read(text)
    }
    :bad_swipe(failure) => :bad_swipe(failure)
    :unsure(failure) => @note_failure(failure, is_worn: false)
    :worn(failure) => @note_failure(failure, is_worn: true)
  }
}

pub fn Ledger.next_card(edit self) {
  if @is_given_up { @given_up_count += 1 }
  @is_given_up = false
  @forget_strikes()
}

pub fn Ledger.cleaned(edit self) {
  @rough_reads = 0
  @forget_strikes()
}

// Takes a failure that isn't blamed on the hand.
fn Ledger.note_failure(edit self, failure: Diagnosis, is_worn: Bool) -> Answer {
  // A swipe that found the start and then stopped short may only have been lifted out.
  is_strike = failure.place is none or not failure.has_stopped_short
  if not is_strike and not is_worn { return :unsure(failure) }
  if is_strike {
    @strikes = min(@strikes + 1, strikes_to_give_up)
    if failure.place is not none { @has_placed_strike = true }
  }

  if @is_in_doubt() { return :check_reader(failure) }
  if not is_worn and @strikes < strikes_to_give_up { return :unsure(failure) }
  @is_given_up = true
  if is_worn { :worn(failure) } else { :unreadable(failure) }
}

fn Ledger.forget_strikes(edit self) {
  @strikes = 0
  @has_placed_strike = false
}
