// Judges the hand by the data of a swipe that found no start.
//
// Any intervals that are alike can pass for a margin, so a run of them may say nothing about the
// hand. But the data shows its speed, even when it can't be read. If that was in the range, and
// the hand didn't stop before the closing mark, a run that says otherwise is excused.

import ./code { word_bits }
import ./layout { margin_cells }
import ./sight { Sight }
import ./tempo { longest_half_micros, shortest_half_micros }

// What a run that puts the hand at fault is taken for, if it isn't why the mark was missed.
pub type Excuse = hum | far_margin

// The worst that the data has shown.
type Pace = unseen | in_range | stopped | out_of_range

pub type UnreadData {
  pace: Pace = :unseen,
  // The excuse, if the last mark was the closing one.
  at_mark: Excuse? = none,
  // How many intervals have come since that mark. It stops at its limit.
  since_mark: u8 = 0,
}

pub fn UnreadData.new() -> UnreadData { UnreadData {} }

// Takes what each interval shows, and whether any run so far has put the hand at fault.
pub inline fn UnreadData.push(edit self, sight: Sight?, has_stumbled: Bool) {
  @since_mark = @since_mark.saturating_add(1)
  match sight {
    some(:zero(micros)) if not is_in_range(micros) => @pace = :out_of_range
    some(:zero(_)) => if @pace is :unseen { @pace = :in_range }
    some(:stop) => if @pace is :in_range { @pace = :stopped }

    // A far margin that's so fast that pulses are lost can look like data, and even like a mark.
    some(:mark) if @pace is :out_of_range => {}
    some(:mark) => {
      @at_mark = excuse_for(@pace, has_stumbled)
      @since_mark = 0
    }
    none => {}
  }
}

// A silence that ends a calm margin's run is in the first mark, and so isn't a stop in the data.
pub fn UnreadData.note_calm_margin(edit self) {
  if @pace is :stopped { @pace = :in_range }
}

pub fn UnreadData.has_begun(self) -> Bool { @pace is not :unseen }

// The last mark is taken for the closing one if little more than a margin followed it. More may be
// noise, if the swipe `has_passed` the far end, but not if it looks like data at a bad speed.
pub fn UnreadData.excuse(self, has_passed: Bool) -> Excuse? {
  is_near_end = @since_mark <= margin_cells + word_bits
  if is_near_end or (has_passed and @pace is not :out_of_range) { @at_mark } else { none }
}

table excuse_for(pace: Pace, has_stumbled: Bool) -> Excuse? {
  :in_range             | true  => :hum

  // A run that's still to come has nothing to do with a stop.
  :in_range or :stopped | false => :far_margin
  _                     | _     => none
}

fn is_in_range(cell_micros: u32) -> Bool {
  2 * shortest_half_micros <= cell_micros <= 2 * longest_half_micros
}
