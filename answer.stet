// What a desk says about a swipe.

import ./diagnosis { Diagnosis }
import ./keycard { Verdict }
import ./layout { CardText }

// The first four are a Reader's verdicts. `unreadable` is for a card that keeps failing, though not
// in one place. `check_reader` is for a failure that would count against the card, if the reader
// weren't in doubt.
pub type Answer =
  | read(CardText)
  | bad_swipe(Diagnosis)
  | unsure(Diagnosis)
  | worn(Diagnosis)
  | unreadable(Diagnosis)
  | check_reader(Diagnosis)

// Returns what staff should do next.
pub fn Answer.advice(self) -> Str {
  match self {
    :read(_) => diagnosis.good_card_advice
    :bad_swipe(failure) | :unsure(failure) => diagnosis.advice(failure)
    :worn(_) | :unreadable(_) => diagnosis.bad_card_advice
    :check_reader(_) => "Clean the reader, and try a card that's known to be good."
  }
}

pub Answer is Shown {
  fn text(self) -> Text {
    match self {
      :read(text) => "{Verdict.read(text)}"
      :bad_swipe(failure) => "{Verdict.bad_swipe(failure)}"
      :unsure(failure) => "{Verdict.unsure(failure)}"
      :worn(failure) => "{Verdict.worn(failure)}"
      :unreadable(failure) => "unreadable: {failure}"
      :check_reader(failure) => "check the reader: {failure}"
    }
  }
}
