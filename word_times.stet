// Shows the hand's speed around the trouble, in a way that a smear can't much disturb.
//
// Every word is 12 intervals and eight cells, wherever its reversals have moved to. So if none is
// lost or added, words can be timed by counting, even when they can't be read.

import ./code { word_bits, word_intervals }

// The microseconds of the last sound word, the one that's being read and the next. Each stops at
// its limit, which is over an hour.
pub type WordTimes { before: u32 = 0, during: u32 = 0, after: u32 = 0 }

// Starts at the first interval of what may be the opening mark.
pub fn WordTimes.new(interval: u32) -> WordTimes { WordTimes { during: interval } }

// Takes an interval of the word that's being read.
pub fn WordTimes.push(edit self, interval: u32) { @during = @during.saturating_add(interval) }

// Takes the last interval of a sound word.
pub fn WordTimes.end_word(edit self, interval: u32) {
  @before = replace(edit @during, 0).saturating_add(interval)
}

// Takes an interval from the trouble on. `count` is how many came between the last sound word and
// this one. Beyond the closing mark, eight cells of margin stand in for a word.
pub fn WordTimes.follow(edit self, interval: u32, count: Int, is_closing_mark: Bool) {
  if count < word_intervals {
    @push(interval)
  } else if count - word_intervals < if is_closing_mark { word_bits } else { word_intervals } {
    @after = @after.saturating_add(interval)
  }
}

// Returns the quickest word's time, if the others are within a fifth of it.
pub fn WordTimes.steady_micros(self) -> u32? {
  quickest = min(@before, min(@during, @after))
  slowest = max(@before, max(@during, @after))
  if 5 * Int(slowest) <= 6 * Int(quickest) { quickest } else { none }
}
