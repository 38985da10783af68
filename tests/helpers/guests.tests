// Hands and generated guests, for the tests.

import keycard { Direction }
import keycard/simulator { Card, Cell, Hand, Speed, swipe }
import ./cards { Letters, card_of }
import ./ranges { CalmSpeeds, SpeedWellInRange, TimePercent }

pub const forward = Hand {}
pub const backward = Hand { direction: :backward }

pub fn turned(hand: Hand) -> Hand {
  Hand { ..hand, direction: if hand.direction is :forward { :backward } else { :forward } }
}

// Returns a card's signal from each hand in turn.
pub fn swipes(card: Card, hands: [Hand]) -> List<List<u32>> { hands.map(hand => swipe(card, hand)) }

pub fn lifted(card: Card, cell: Cell) -> List<u32> { swipe(card, Hand { mishap: :lift(cell) }) }

// The last of these 13 stretches is the far margin.
pub fn ending_at(speed: Speed, last_speed: Speed) -> List<Speed> {
  List<Speed>.filled(13, speed) + [last_speed]
}

pub const crackle: List<u32> = [
  5000, 90, 333, 2000, 70, 900, 150, 4000, 60, 1200, 300, 2500, 80, 700,
]

// Noise does most harm when it's about as long as a cell, which few random intervals are.
type Pulse = like_cell | percent_of_cell(TimePercent) | micros(u32)
pub type Pulses = List<Pulse> where 1 <= it.size <= 8

// A good card, and the ways that its owner may swipe it. Each is smooth, and inside the range of
// speeds.
pub data Guest {
  letters: Letters,
  direction: Direction,
  speed: SpeedWellInRange,
  calm_speeds: CalmSpeeds,
  is_steady: Bool,
  has_jitter: Bool,
  seed: Int,
}

pub fn Guest.card(self) -> Card { card_of(@letters) }

// Keeps to one speed, apart from its jitter.
pub fn Guest.steady_hand(self) -> Hand {
  Hand { direction: @direction, speeds: [@speed], jitter_percent: 3, seed: @seed }
}

pub fn Guest.calm_hand(self) -> Hand {
  Hand { ..@steady_hand(), speeds: @calm_speeds.map(speed => speed) }
}

// Either of those, with or without jitter.
pub fn Guest.hand(self) -> Hand {
  hand = if @is_steady { @steady_hand() } else { @calm_hand() }
  if @has_jitter { hand } else { Hand { ..hand, jitter_percent: 0 } }
}

// How long a cell takes to pass. Cells count from the end of the card that goes in first.
pub fn Guest.micros_at(self, cell: Cell) -> u32 {
  var zeros = @card()
  cards.fade(edit zeros, 32, 383)
  swipe(zeros, Hand { ..@hand(), jitter_percent: 0 })[cell] + 1
}

// Returns the intervals of some noise that's next to a cell.
pub fn Guest.noise_at(self, cell: Cell, pulses: Pulses) -> List<u32> {
  cell_micros = @micros_at(cell)
  pulses.map(pulse => match pulse {
    :like_cell => cell_micros
    :percent_of_cell(percent) => cell_micros * percent / 100
    :micros(micros) => micros
  })
}
