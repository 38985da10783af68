// Tells whether a swipe went through, by whether it has shown the stripe's far end.

import ./layout { margin_cells }
import ./rough_bits { RoughBits }
import ./tempo { shortest_half_micros }

// This many intervals that are alike pass for a whole margin. A closing mark that's misread as all
// ones takes four of the margin's.
const least_margin = margin_cells - 4

// A cell at the top of the range of speeds, less a tenth for jitter. Much faster, the reader loses
// the middle of each one, and any data looks like a margin.
const shortest_margin_micros = 2 * shortest_half_micros * 9 / 10

pub type FarEnd {
  // How many intervals in a row have been alike. After a gap, zeros may be read as ones.
  alike_count: u8 = 0,
  // Whether there has been a mark and then eight cells of margin, or a whole margin.
  pub readonly has_passed: Bool = false,
}

pub fn FarEnd.new() -> FarEnd { FarEnd {} }

// Takes the rough bits after each interval that isn't read as data, and whether that interval
// is like the one before.
pub fn FarEnd.push(edit self, rough: RoughBits, is_alike: Bool) {
  @alike_count = if is_alike { @alike_count.saturating_add(1) } else { 1 }
  if rough.latest < shortest_margin_micros {
    @alike_count = 0
  } else if @is_in_margin() or rough.mark_before_margin() is not none {
    @has_passed = true
  }
}

// Says that the intervals so far may be the first margin, and so don't count toward the far one.
pub fn FarEnd.discount_first_margin(edit self) { @alike_count = 0 }

// Whether the latest intervals pass for a whole margin.
pub fn FarEnd.is_in_margin(self) -> Bool { @alike_count >= least_margin }

// Whether the signal ends in just a margin's worth of intervals that are alike.
pub fn FarEnd.ends_in_whole_margin(self) -> Bool { @alike_count == margin_cells }
