// Tells a sudden snag or yank from damage, by what follows the trouble.
//
// A card that stops dead leaves one long interval, just as an erased patch does. But a hand can
// only change when the reversals come, or go back over some, and every stripe has the same number.
// So if the time after the trouble is wrong, and the count can't explain it, it's the hand.

import ./code { word_bits, word_intervals }
import ./tempo { Tempo, stop_cells }

type Count = u8 where it <= word_intervals

// Times a word's worth of intervals, starting with the one that showed the trouble. There are fewer
// if the signal ends first.
pub type Aftermath {
  count: Count = 0,
  first: u32 = 0,
  shortest: u32 = u32.max_value(),
  micros: Int = 0,
} where 0 <= micros <= Int(count) * 0xffff_ffff

pub fn Aftermath.new() -> Aftermath { Aftermath {} }

pub fn Aftermath.push(edit self, interval: u32) {
  if @count < word_intervals {
    self = Aftermath {
      count: @count + 1,
      first: if @count == 0 { interval } else { @first },
      shortest: min(@shortest, interval),
      micros: @micros + interval,
    }
  }
}

// Whether the signal ended close to the trouble, and not beyond a wide gap.
pub fn Aftermath.is_cut_short(self, before: Tempo) -> Bool {
  @count < word_intervals and before.cells_in(@micros) is some(cells) and cells < word_intervals
}

// Whether two reversals came within a quarter of a cell, which no snag or mild yank makes them do.
pub fn Aftermath.is_smeared(self, before: Tempo) -> Bool {
  before.cells_in(2 * Int(@shortest)) == 0
}

// Whether the trouble was an interval of over 4/3 of a cell, and none after it is under 3/8. A snag
// only adds time, while a smear takes from one interval what it gives to another.
pub fn Aftermath.looks_snagged(self, word_micros: u32) -> Bool {
  3 * word_bits * Int(@first) > 4 * Int(word_micros)
    and 8 * word_bits * Int(@shortest) > 3 * Int(word_micros)
}

// Whether the trouble was a silence that only a stop or a wide scratch leaves.
pub fn Aftermath.is_long_silence(self, before: Tempo) -> Bool {
  before.cells_in(@first) is some(cells) and cells >= stop_cells
}

// `before` is the tempo when the trouble showed. `lost` is how many reversals too few the swipe had
// between its marks, and is negative if it had too many. If that `may_be_miscounted`, any silence
// that's too short for a stop is taken for a scratch.
pub fn Aftermath.shows_jerk(self, before: Tempo, lost: Int, may_be_miscounted: Bool) -> Bool {
  require -(1 << 57) <= lost <= 1 << 57

  cells = before.cells_in(@micros) else return false

  // On a sound stripe, each interval is half a cell or a whole one.
  cells_over = cells - @count
  cells_under = @count / 2 - cells

  // A scratch takes about a reversal for each cell, and at least one.
  var missing = lost.abs()
  if may_be_miscounted and before.cells_in(@first) is some(width) and width < stop_cells {
    missing = max(missing, width + 1)
  }

  // Each lost reversal may explain two cells over, to allow for a speed that has drifted, but none
  // under. Added ones may be noise that hides lost ones, so each casts doubt either way.
  cells_over > 2 * missing or cells_under > 2 * max(-lost, 0)
}
