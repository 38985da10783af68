// Shows what a new Reader or a new desk makes of some signals.

import keycard { Desk, Reader }
import keycard/simulator { Card, Hand, swipe }
import ./guests { turned }

pub const jerked = "bad swipe: the swipe jerked or stopped"
pub const no_start = "unsure: the start of the data wasn't found"
pub const missing_at_12 = "reversals are missing at slot 12, going forward"

const turn = "Swipe from the other end, all the way through."

// A `brief` verdict leaves out its count of intervals, and a `full` one doesn't. `with_turn` is
// brief, but ends in ", so turn" if the advice is to turn the card.
pub type Detail = brief | full | with_turn

// Gives a new Reader each signal in turn.
pub fn verdicts(signals: [List<u32>], detail: Detail = :brief) -> List<Text> {
  var reader = Reader.new()
  signals.map(intervals => {
    verdict = reader.swipe(intervals)
    match detail {
      :full => "{verdict}"
      :with_turn if verdict.advice() == turn => "{without_count("{verdict}")}, so turn"
      :brief | :with_turn => without_count("{verdict}")
    }
  })
}

pub fn first_verdict(intervals: List<u32>) -> Text { verdicts([intervals])[0] }

// Gives a new Reader the same signal twice, and returns its second verdict.
pub fn when_repeated(intervals: List<u32>) -> Text { verdicts([intervals, intervals])[1] }

// Gives a new desk each signal in turn. Its answers are brief.
pub fn answers(signals: [List<u32>]) -> List<Text> {
  var desk = Desk.new()
  signals.map(intervals => without_count("{desk.swipe(intervals)}"))
}

pub fn answer(intervals: List<u32>) -> Text { answers([intervals])[0] }

// Swipes a card one way, the other way and the first way again, each time after the same noise.
pub fn when_turned_twice(card: Card, hand: Hand, noise: [u32] = []) -> List<Text> {
  answers([hand, turned(hand), hand].map(each_hand => noise + swipe(card, each_hand)))
}

fn without_count(shown: Str) -> Text { shown.cut_text(", after ").0 }
