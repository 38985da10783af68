// Generated guests, for the other tests.

import keycard { Direction }
import keycard/simulator { Card, Cell, Hand, swipe }
import ./cards { Letters, card_of }

type SpeedWellInRange = Int where 30 <= it <= 1800
type CalmSpeed = Int where 250 <= it <= 1500
type CalmSpeeds = List<CalmSpeed> where 1 <= it.size <= 4
type Pace = steady(SpeedWellInRange) | calm(CalmSpeeds)

// A good card, and a hand that moves smoothly and inside the range of speeds.
pub data Guest { letters: Letters, direction: Direction, pace: Pace, has_jitter: Bool, seed: Int }

pub fn Guest.card(self) -> Card { card_of(@letters) }

pub fn Guest.hand(self) -> Hand {
  speeds: List<simulator.Speed> = match @pace {
    :steady(speed) => [speed]
    :calm(speeds) => speeds.map(speed => speed)
  }

  Hand { direction: @direction, speeds, jitter_percent: 3 * u8(@has_jitter), seed: @seed }
}

// How long a cell takes to pass. Cells count from the end of the card that goes in first.
pub fn Guest.micros_at(self, cell: Cell) -> u32 {
  var zeros = @card()
  cards.fade(edit zeros, 0, 415)
  swipe(zeros, Hand { ..@hand(), jitter_percent: 0 })[cell] + 1
}
