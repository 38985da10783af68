// Says why a swipe showed no mark, from the runs of zeros that led to none.
//
// Only a mark shows that a run's intervals were whole cells. Without one they may be the halves of
// ones, which look too fast, or evenly spaced wipes, which look too slow. So the hand's speed is
// only blamed if no steady swipe inside the range could have given the signal. Nor is the hand
// blamed for a run that the data excuses.

import ./code { word_intervals }
import ./diagnosis { Diagnosis, Fault }
import ./layout { last_slot, margin_cells, stripe_cells, zeros_to_lock }
import ./sight { Sight }
import ./tempo { Tempo, longest_half_micros, shortest_half_micros }
import ./unread_data { UnreadData }

// The data has at most six ones in a row, which is this many intervals.
pub const most_halves = 12

// How many intervals a sound stripe has after its first mark.
const intervals_after_mark = last_slot * word_intervals + margin_cells

// The timer's rounding can make two equal intervals differ by this much.
const rounding_micros = 2

pub type Stumbles {
  // The first run's fault, and how many intervals had been taken when it ended.
  fault: Fault? = none,
  interval: Size = 0,
  // Whether any run was too fast, and can't have been ones.
  was_too_fast: Bool = false,
  // Whether any interval was as long as a cell in the range.
  has_whole_cell: Bool = false,
  // The least stripe that the signal takes, at a speed in the range. It stops at its limit, which
  // is many stripes.
  half_cells: u16 = 0,
  // Whether the speed has been seen to change.
  has_drifted: Bool = false,
  previous: u32 = 0,
  pub readonly unread: UnreadData = UnreadData.new(),
}

pub fn Stumbles.new() -> Stumbles { Stumbles {} }

// Takes the swipe's intervals. Those that are read as data may be left out.
pub inline fn Stumbles.push(edit self, interval: u32, sight: Sight?) {
  @unread.push(sight, has_stumbled: @was_too_fast or @fault is some(:too_slow | :unsteady))
  if interval >= 2 * shortest_half_micros { @has_whole_cell = true }

  // One change of speed is all that the rest is looking for.
  if @has_drifted { return }
  needed = Int(interval).ceil_div(longest_half_micros)
  @half_cells = u16(min(Int(@half_cells) + needed, 0xffff))

  // At a steady speed, two intervals are the same, or differ by half a cell or more.
  change = (Int(interval) - replace(edit @previous, interval)).abs()
  if rounding_micros < change < shortest_half_micros - rounding_micros { @has_drifted = true }
}

// Notes a run that has ended. It `may_be_ones` if it had at most `most_halves` intervals, and
// wasn't ended by a shorter one.
pub fn Stumbles.note(edit self, tempo: Tempo, may_be_ones: Bool, interval: Size) {
  fault = tempo.hand_fault() else :no_mark
  fits_range_as_ones = may_be_ones and tempo.cell_micros() >= shortest_half_micros
  if fault is :too_fast and not fits_range_as_ones { @was_too_fast = true }
  is_calm = fault is :no_mark or tempo.is_barely_out_of_range()
  if is_calm and not may_be_ones { @unread.note_calm_margin() }
  if @fault is none {
    @fault = fault
    @interval = interval
  }
}

// Returns the trouble with a swipe that has ended after `count` intervals. It `has_passed` if it
// showed the far end.
pub fn Stumbles.diagnosis(self, count: Size, has_passed: Bool) -> Diagnosis {
  fault: Fault = match @fault {
    _ if @is_excused(count, has_passed) => :no_mark
    none if count < zeros_to_lock => :no_signal
    some(:too_fast) if @was_too_fast => :too_fast
    some(:too_slow) if @could_be_too_slow() => :too_slow
    some(:unsteady) if not @was_far_margin(count) => :unsteady

    // A swipe can be so fast that pulses are lost unevenly, and no run shows its speed.
    _ if count > most_halves and not @has_whole_cell => :too_fast
    else => :no_mark
  }

  Diagnosis { fault, place: none, interval: if @fault is none { count } else { @interval } }
}

fn Stumbles.is_excused(self, count: Size, has_passed: Bool) -> Bool {
  match @unread.excuse(has_passed) {
    none => false

    // Hum that runs into the data can seem to change speed. But if no data is missing after it, the
    // run was more likely the margin of a good card, which shouldn't pay for a jerk.
    some(:hum) if @fault is some(:unsteady) =>
      has_passed and count - @interval < intervals_after_mark
    some(:hum | :far_margin) => true
  }
}

// Whether the first run came too late to be the opening margin. A hand often brakes as the card
// leaves, and that can't be why the mark was missed.
fn Stumbles.was_far_margin(self, count: Size) -> Bool {
  @interval >= margin_cells + word_intervals and @interval > count / 2
}

// This is false of every steady swipe inside the range, whatever has been wiped.
pub fn Stumbles.could_be_too_slow(self) -> Bool { @half_cells > 2 * stripe_cells or @has_drifted }
