// Noise that a reader picks up before or after the stripe.

import keycard/simulator { Cell }
import ./guests { Guest }
import ./ranges { TimePercent }

pub const crackle: List<u32> = [
  5000, 90, 333, 2000, 70, 900, 150, 4000, 60, 1200, 300, 2500, 80, 700,
]

// Noise does most harm when it's about as long as a cell, which few random intervals are.
type Pulse = like_cell | percent_of_cell(TimePercent) | micros(u32)
pub type Pulses = List<Pulse> where 1 <= it.size <= 8

// Returns the intervals of some noise that's next to a cell.
pub fn noise_at(guest: Guest, cell: Cell, pulses: Pulses) -> List<u32> {
  cell_micros = guest.micros_at(cell)
  pulses.map(pulse => match pulse {
    :like_cell => cell_micros
    :percent_of_cell(percent) => cell_micros * percent / 100
    :micros(micros) => micros
  })
}

pub type PulseCount = Int where 1 <= it <= 100
type FastMicros = u32 where 40 <= it < 100
type SlowMicros = u32 where 8000 < it <= 20_000
pub type CellPercent = u32 where 20 <= it <= 300

// Hum that's near the length of a cell runs on into the data.
type Period = fast(FastMicros) | slow(SlowMicros) | percent_of_cell(CellPercent)
pub data Hum { period: Period, count: PulseCount }

pub fn Hum.intervals(self, cell_micros: u32) -> List<u32> {
  List.filled(@count, match @period {
    :fast(micros) => micros
    :slow(micros) => micros
    :percent_of_cell(percent) => cell_micros * percent / 100
  })
}
