// A simulated card, hand and reader, which make the intervals that the decoder takes.
//
// Places here are counted in cells from the start of the stripe, whichever way the card is swiped.
// Unlike the decoder, this module uses floats and the heap.

pub module

import random
import ./code { word_bits }
import ./layout { margin_cells, stripe_cells }

pub type Direction = layout.Direction
pub type Slot = layout.Slot
pub type Unwritable = layout.Unwritable

const cell_millimeters = 0.2

// The head gives too weak a pulse below this many millimeters a second.
const weakest_speed = 20.0

// The amplifier misses a pulse that comes sooner than this after the last.
const recovery_micros = 40.0

pub type Cell = Int where 0 <= it < stripe_cells

// In millimeters a second.
pub type Speed = Int where it > 0

// Returns the first of a slot's eight cells.
pub fn first_cell(slot: Slot) -> Cell { margin_cells + slot * word_bits }

// `reversals` has the place of each, in rising order.
pub type Card { reversals: List<F64> }

pub fn Card.new(text: Str) -> Card fails Unwritable {
  var card = Card { reversals: List.filled_by(stripe_cells + 1, cell => F64(cell)) }
  for slot, word in layout.write(text) {
    for bit in 0..word_bits {
      if (word <<% bit) & 0x80 != 0 { card.flip(first_cell(slot) + bit) }
    }
  }

  card
}

// Turns a zero into a one, or a one into a zero.
pub fn Card.flip(edit self, cell: Cell) {
  middle = F64(cell) + 0.5
  at = @reversals.partition_point(place => place < middle)
  if @reversals.get(at) == middle {
    _ = @reversals.remove(at)
  } else {
    @reversals.insert(at, middle)
  }
}

// Wipes a run of cells, as a scratch or a magnet does. A reversal at either end of the run is kept
// if there's a cell beyond it.
pub fn Card.erase(edit self, first: Cell, last: Cell) {
  @reversals.retain(place => {
    (first > 0 and place <= F64(first)) or (last + 1 < stripe_cells and place >= F64(last + 1))
  })
}

// Moves reversals in a row, starting with the one that begins a cell. Each shift is in cells, and
// is negative toward slot 0's end of the stripe.
pub fn Card.smear(edit self, first: Cell, shifts: [F64]) {
  from = @reversals.partition_point(place => place < F64(first))
  for at, shift in shifts.first_items(@reversals.size - from) { @reversals[from + at] += shift }
  @reversals.sort()
}

// Something that happens to one swipe, as a cell passes the head. The card is lifted
// out of the reader, it snags and stops dead for a while, or the reader picks up a stray pulse.
pub type Mishap = lift(Cell) | snag(Cell, Duration) | spike(Cell)

pub data Hand {
  direction: Direction = :forward,
  // The speeds at evenly spaced points, from where the swipe begins to where it ends. The hand's
  // acceleration is steady from each to the next.
  speeds: List<Speed> = [300],
  // Each reversal is sensed early or late by up to this much of a cell.
  jitter_percent: u8 = 0,
  // The same seed gives the same jitter, and the same stray pulses.
  seed: Int = 0,
  mishap: Mishap? = none,
  // How many pulses a dirty reader adds, at random places anywhere on the stripe.
  stray_pulses: Size = 0,
} where not speeds.is_empty()

// Returns the microseconds between the reversals that the reader senses.
pub fn swipe(card: Card, hand: Hand = Hand {}) -> List<u32> {
  var rng = random.new(hand.seed)
  jitter = F64(hand.jitter_percent) / 100.0
  var distances = List<F64>()
  for place in card.reversals {
    distances.push(hand.distance_to(place) + jitter * (2.0 * rng.float() - 1.0))
  }

  // These have their own stream, so that their places don't depend on the card.
  var dirt = random.stream(hand.seed, 1)
  for _ in 0..hand.stray_pulses {
    distances.push(hand.distance_to(F64(stripe_cells) * dirt.float()))
  }

  match hand.mishap {
    some(:lift(cell)) => distances.retain(distance => distance < hand.distance_to_mishap(cell))
    some(:spike(cell)) => distances.push(hand.distance_to_mishap(cell))
    some(:snag(_, _)) | none => {}
  }

  distances.sort()

  var intervals = List<u32>(), last_pulse: F64? = none
  for distance in distances {
    Passing { micros, speed } = hand.passing(distance)
    if speed < weakest_speed { continue }
    if last_pulse is some(last) {
      if micros - last < recovery_micros { continue }

      // The reader's timer stops at its largest value.
      intervals.push(u32((micros - last).to_int_clamped(0, u32.max_value())))
    }

    last_pulse = micros
  }

  intervals
}

// How many cells pass the head before a place does.
fn Hand.distance_to(self, place: F64) -> F64 {
  if @direction is :forward { place } else { F64(stripe_cells) - place }
}

// A mishap comes a third of the way through its cell, where no reversal belongs.
fn Hand.distance_to_mishap(self, cell: Cell) -> F64 { @distance_to(F64(cell) + 1.0 / 3.0) }

// `micros` is a whole number, as the reader's timer would show it.
type Passing { micros: F64, speed: F64 }

// Returns when the head has covered a distance, and how fast it's going then.
fn Hand.passing(self, distance: F64) -> Passing {
  stretch = F64(stripe_cells) / F64(max(@speeds.size - 1, 1))
  var left = distance, seconds = 0.0, speed = F64(@speeds[0])
  for next in @speeds[1..] {
    if left <= 0.0 { break }

    // Under a steady acceleration, the square of the speed changes evenly with distance.
    part = min(left / stretch, 1.0)
    reached = (speed * speed * (1.0 - part) + F64(next) * F64(next) * part).sqrt()
    seconds += part * stretch * cell_millimeters / ((speed + reached) / 2.0)
    left -= part * stretch
    speed = reached
  }

  seconds += left * cell_millimeters / speed
  if @mishap is some(:snag(cell, wait)) and distance > @distance_to_mishap(cell) {
    seconds += wait.float_seconds()
  }

  Passing { micros: (seconds * 1e6).round(), speed }
}
