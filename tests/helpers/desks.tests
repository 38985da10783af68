// Shows what a desk answers, for the other tests.

import keycard { Desk }

pub const jerked = "bad swipe: the swipe jerked or stopped"
pub const no_start = "unsure: the start of the data wasn't found"

// Gives a new desk each signal in turn, and returns its answers, without their counts of intervals.
pub fn answers(signals: [List<u32>]) -> List<Text> {
  var desk = Desk.new()
  signals.map(intervals => "{desk.swipe(intervals)}".cut_text(", after ").0)
}

pub fn answer(intervals: List<u32>) -> Text { answers([intervals])[0] }
