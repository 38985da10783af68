// What a desk remembers between swipes, and how that turns a Reader's verdicts into its answers.

import ./answer { Answer }
import ./diagnosis { Diagnosis }
import ./keycard { Verdict }

const strikes_to_give_up = 5

type StrikeCount = u8 where it <= strikes_to_give_up

pub type Ledger {
  // Against the card in hand. This stops at its limit.
  strikes: StrikeCount = 0,
}

pub fn Ledger.new() -> Ledger { Ledger {} }

// Notes the verdict on a swipe, and returns the answer to it.
pub fn Ledger.note(edit self, verdict: Verdict) -> Answer {
  match verdict {
    :read(text) => {
      @forget_strikes()
      :read(text)
    }
    :bad_swipe(failure) => :bad_swipe(failure)
    :unsure(failure) => @note_failure(failure, is_worn: false)
    :worn(failure) => @note_failure(failure, is_worn: true)
  }
}

pub fn Ledger.next_card(edit self) { @forget_strikes() }

pub fn Ledger.cleaned(edit self) { @forget_strikes() }

// Takes a failure that isn't blamed on the hand.
fn Ledger.note_failure(edit self, failure: Diagnosis, is_worn: Bool) -> Answer {
  // A swipe that found the start and then stopped short may only have been lifted out.
  is_strike = failure.place is none or not failure.has_stopped_short
  if not is_strike and not is_worn { return :unsure(failure) }
  if is_strike { @strikes = min(@strikes + 1, strikes_to_give_up) }

  if not is_worn and @strikes < strikes_to_give_up { return :unsure(failure) }
  if is_worn { :worn(failure) } else { :unreadable(failure) }
}

fn Ledger.forget_strikes(edit self) { @strikes = 0 }
