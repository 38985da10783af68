// Says what a signal shows of the hand's speed without relying on any mark, real or false.
//
// Wipes can make a steady swipe look slow, and ones can make it look fast. These signs hold
// whatever has been wiped, so they check the tempo both when no mark is found and when one may be
// forged.

import ./layout { stripe_cells }
import ./tempo { longest_half_micros, shortest_half_micros }

// The timer's rounding can make two equal intervals differ by this much.
const rounding_micros = 2

pub type SpeedSigns {
  // Whether any interval was as long as a cell in the range.
  pub readonly has_whole_cell: Bool = false,
  // The least stripe that the signal takes, at a speed in the range. It stops at its limit, which
  // is many stripes.
  half_cells: u16 = 0,
  // Whether the speed has been seen to change.
  has_drifted: Bool = false,
  previous: u32 = 0,
}

pub fn SpeedSigns.new() -> SpeedSigns { SpeedSigns {} }

// Takes the swipe's intervals. Those that are read as data may be left out.
pub inline fn SpeedSigns.push(edit self, interval: u32) {
  if interval >= 2 * shortest_half_micros { @has_whole_cell = true }

  // One change of speed is all that the rest is looking for.
  if @has_drifted { return }
  needed = Int(interval).ceil_div(longest_half_micros)
  @half_cells = u16(min(Int(@half_cells) + needed, 0xffff))

  // At a steady speed, two intervals are the same, or differ by half a cell or more.
  change = (Int(interval) - replace(edit @previous, interval)).abs()
  if rounding_micros < change < shortest_half_micros - rounding_micros { @has_drifted = true }
}

// This is false of every steady swipe inside the range, whatever has been wiped.
pub fn SpeedSigns.could_be_too_slow(self) -> Bool { @half_cells > 2 * stripe_cells or @has_drifted }
