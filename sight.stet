// Says what one interval shows of data that isn't being read.

import ./rough_bits { RoughBits }
import ./tempo { longest_half_micros, stop_cells }

// A `zero` has ones on both sides, so its microseconds are surely a cell's. A `stop` may be a wide
// scratch, and a `mark` may be any eight bits that look like one.
pub type Sight = zero(u32) | stop | mark

// Takes the rough bits as they were before the interval, and after it.
pub fn Sight.of(before: RoughBits, after: RoughBits) -> Sight? {
  (time, cell) = (Int(after.latest), before.cell_micros())
  if time > 2 * longest_half_micros or time >= stop_cells * cell { return :stop }
  if before.is_zero_after_one() and after.is_short and 3 * time >= cell {
    return :zero(before.latest)
  }

  if after.ends_in_mark() { :mark } else { none }
}
