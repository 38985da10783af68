// Hands and generated guests, for the tests.

import keycard { Direction }
import keycard/simulator { Card, Cell, Hand, Speed, swipe }
import ./cards { Letters, card_of, erase_as_met, fade_as_met, met }
import ./ranges { CalmSpeeds, EarlyDataCell, SpeedWellInRange }

pub const forward = Hand {}
pub const backward = Hand { direction: :backward }

// Two hands that change speed and jitter, as most do.
pub const usual_forward = Hand { speeds: [150, 500, 300], jitter_percent: 3 }
pub const usual_backward = Hand { direction: :backward, speeds: [700, 250], jitter_percent: 3 }

pub fn turned(hand: Hand) -> Hand {
  Hand { ..hand, direction: if hand.direction is :forward { :backward } else { :forward } }
}

// Returns a card's signal from each hand in turn.
pub fn swipes(card: Card, hands: [Hand]) -> List<List<u32>> { hands.map(hand => swipe(card, hand)) }

pub fn lifted(card: Card, cell: Cell) -> List<u32> { swipe(card, Hand { mishap: :lift(cell) }) }

// The last of these 13 stretches is the far margin.
pub fn ending_at(speed: Speed, last_speed: Speed) -> List<Speed> {
  List<Speed>.filled(13, speed) + [last_speed]
}

pub type FewCells = Int where 1 <= it <= 12
pub type Damage = flip | fade | scratch(FewCells)

// A good card, and the ways that its owner may swipe it. Each is smooth, and inside the range of
// speeds.
pub data Guest {
  letters: Letters,
  direction: Direction,
  speed: SpeedWellInRange,
  calm_speeds: CalmSpeeds,
  is_steady: Bool,
  has_jitter: Bool,
  seed: Int,
}

pub fn Guest.card(self) -> Card { card_of(@letters) }

pub fn Guest.damaged_card(self, damage: Damage, from: EarlyDataCell) -> Card {
  var card = @card()
  match damage {
    :flip => card.flip(met(@direction, from))
    :fade => fade_as_met(edit card, @direction, from, from + 7)
    :scratch(width) => erase_as_met(edit card, @direction, from, min(from + width, 375))
  }

  card
}

// Keeps to one speed, apart from its jitter.
pub fn Guest.steady_hand(self) -> Hand {
  Hand { direction: @direction, speeds: [@speed], jitter_percent: 3, seed: @seed }
}

pub fn Guest.calm_hand(self) -> Hand {
  Hand { ..@steady_hand(), speeds: @calm_speeds.map(speed => speed) }
}

// Either of those, with or without jitter.
pub fn Guest.hand(self) -> Hand {
  hand = if @is_steady { @steady_hand() } else { @calm_hand() }
  if @has_jitter { hand } else { Hand { ..hand, jitter_percent: 0 } }
}

// How long a cell takes to pass. Cells count from the end of the card that goes in first.
pub fn Guest.micros_at(self, cell: Cell) -> u32 {
  var zeros = @card()
  cards.fade(edit zeros, 32, 383)
  swipe(zeros, Hand { ..@hand(), jitter_percent: 0 })[cell] + 1
}
