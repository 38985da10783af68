// Turns the intervals between reversals into bits, and follows the hand's speed as it does.
//
// Every cell ends with a reversal, and a one has another in its middle. So a zero is one interval
// about as long as a cell, and a one is two that add up to that. How long a cell is has to be
// learned from the cells before it.

import ./diagnosis { Fault }

// Times are kept in sixteenths of a microsecond, so that averaging doesn't round a short cell away.
const fine_per_micro = 16

// The speeds that the reader is made for: 25 to 2,000 mm a second, with cells of 0.2 mm. A swipe
// outside them is still read if it can be, but if it fails, the hand is blamed.
pub const shortest_half_micros = 50
pub const longest_half_micros = 4000
const shortest_cell = 2 * shortest_half_micros * fine_per_micro
const longest_cell = 2 * longest_half_micros * fine_per_micro

// A silence of this many cells is taken for a stop, unless lost reversals explain it. That's
// halfway between a scratch of 8 cells and a stop of 16, since the speed is never known exactly.
pub const stop_cells = 12

type FineTime = Int where 0 <= it < 1 << 40

pub type Tempo {
  // How long the next cell should take. Each cell moves this halfway to its own length: faster
  // would chase jitter, and slower would lose a hand that's speeding up.
  cell: FineTime,
  // The same over the last eight cells or so. The two part when the speed changes sharply.
  usual_cell: FineTime,
  // The first half of a one, while its second half is awaited.
  first_half: u32?,
}

// What an interval turned out to be. A `gap` ran past the end of its cell, and an `off_beat` one
// came too soon or didn't pair up with the half before it.
pub type Beat = half | zero | one | gap | off_beat

// Takes the interval to be a zero.
pub fn Tempo.new(interval: u32) -> Tempo {
  cell = Int(interval) * fine_per_micro
  Tempo { cell, usual_cell: cell, first_half: none }
}

// A cell is accepted if it takes from 3/4 to 11/8 of the time expected. The lower limit is halfway
// between a half and a whole. The upper one is short of 3/2, which is what one lost reversal
// between a zero and a one leaves. A gap or an off beat changes nothing.
pub fn Tempo.step(edit self, interval: u32) -> Beat {
  time = Int(interval) * fine_per_micro
  if 8 * time > 11 * @cell { return :gap }

  is_short = 4 * time < 3 * @cell
  if @first_half is some(first_half) {
    whole = Int(first_half) * fine_per_micro + time
    if not is_short or 4 * whole < 3 * @cell or 8 * whole > 11 * @cell { return :off_beat }
    @end_cell(whole)
    :one
  } else if is_short {
    @first_half = interval
    :half
  } else {
    @end_cell(time)
    :zero
  }
}

inline fn Tempo.end_cell(edit self, time: FineTime) {
  @cell = (@cell + time) / 2
  @usual_cell = (7 * @usual_cell + time) / 8
  @first_half = none
}

// Returns what's wrong with how the hand has been moving, if anything. A hand has weight, so it
// slows for some cells before it stops, while damage to the stripe comes with no warning.
//
// A fifth is well short of what `step` can follow, and that's on purpose. Blaming the hand wrongly
// costs one more swipe, while a third here gets good cards called worn 30 times as often.
pub fn Tempo.hand_fault(self) -> Fault? {
  if @cell < shortest_cell { return :too_fast }
  if @cell > longest_cell { return :too_slow }
  if 5 * @cell > 6 * @usual_cell or 6 * @cell < 5 * @usual_cell { return :unsteady }
  none
}

// Whether the speed is outside the range by a hair. The tempo can stay so for some time after hum,
// when the hand is just at the limit.
pub fn Tempo.is_barely_out_of_range(self) -> Bool {
  shortest_cell * 499 / 500 <= @cell < shortest_cell
    or longest_cell < @cell <= longest_cell * 501 / 500
}

// Whether the first half of a one has passed, and its second is awaited.
pub fn Tempo.is_mid_cell(self) -> Bool { @first_half is not none }

// Gives up on a one whose second half never came.
pub fn Tempo.forget_half(edit self) { @first_half = none }

// A one's two intervals can add up to more than the timer counts, and then this is its limit.
pub fn Tempo.cell_micros(self) -> u32 { u32(min(@cell / fine_per_micro, 0xffff_ffff)) }

// Returns how many cells would pass in some time, to the nearest, or none if a cell takes no time.
pub fn Tempo.cells_in(self, micros: Int) -> Size? {
  require 0 <= micros < 1 << 40

  if @cell == 0 { return none }
  (micros * fine_per_micro + @cell / 2) / @cell
}

// One cell as it passes the head: how many microseconds it takes, and for a one, when its middle
// reversal comes.
pub data Cell { micros: u32, middle: u32? } where middle is not some(at) or at <= micros

// The law of this module: however far the speed drifts, every bit is read right, as long as each
// cell is within a tenth of the one before it, and each middle reversal is within a tenth of a cell
// of its place.
pub fn reads_every_bit(first_micros: u32, cells: [Cell]) -> Bool {
  proved require first_micros >= 20
  proved require every at, cell in cells {
    is_smooth(if at == 0 { first_micros } else { cells[at - 1].micros }, cell)
  }

  claim result

  var tempo = Tempo.new(first_micros)
  spec var previous = Int(first_micros)
  for at, cell in cells {
    invariant previous == if at == 0 { first_micros } else { cells[at - 1].micros }
    invariant tempo.follows(previous)

    if cell.middle is some(middle) {
      if tempo.step(middle) != :half or tempo.step(cell.micros - middle) != :one { return false }
    } else if tempo.step(cell.micros) != :zero {
      return false
    }

    spec previous = cell.micros
  }

  true
}

// The same for one cell, in a form that other proofs can use.
pub proof fn reads_cell(tempo: Tempo, previous_micros: u32, cell: Cell) {
  require tempo.follows(previous_micros), is_smooth(previous_micros, cell)

  claim tempo.after_cell(cell).follows(cell.micros)
  claim if cell.middle is some(middle) {
    tempo.stepped(middle).1 is :half
      and tempo.stepped(middle).0.stepped(cell.micros - middle).1 is :one
  } else {
    tempo.stepped(cell.micros).1 is :zero
  }
}

pub spec fn Tempo.after_cell(self, cell: Cell) -> Tempo {
  middle = cell.middle else return @stepped(cell.micros).0
  @stepped(middle).0.stepped(cell.micros - middle).0
}

// A claim can't call a method that edits, so it calls this.
pub fn Tempo.stepped(self, interval: u32) -> (Tempo, Beat) {
  var next = self
  beat = next.step(interval)
  (next, beat)
}

// Whether a cell has just ended, with the tempo trailing the hand by a bounded amount.
pub spec fn Tempo.follows(self, previous_micros: Int) -> Bool {
  @first_half is none and 90 * 16 * previous_micros <= 100 * @cell <= 115 * 16 * previous_micros
}

pub spec fn is_smooth(previous_micros: u32, cell: Cell) -> Bool {
  micros = Int(cell.micros)
  micros >= 20
    and 9 * Int(previous_micros) <= 10 * micros <= 11 * Int(previous_micros)
    and (cell.middle is not some(middle) or 4 * micros <= 10 * Int(middle) <= 6 * micros)
}
