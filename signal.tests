// The laws would say nothing if no real signal were a smooth passage, so this checks that the
// simulator's are.

import ./code { Value }
import ./simulator { Card, Hand, swipe }
import ./tests/helpers/ranges { SpeedInRange }

type Values = List<Value> where it.size <= 40

data Sensed { words: Words, intervals: List<u32>, cells: List<Cell> }

// Swipes a card with a hand that slows to half of its speed, or speeds up to twice it.
fn sense(values: Values, direction: Direction, speed: SpeedInRange) -> Sensed {
  tested claim succeeds
    and Passage { words: result.words, direction, margin: 32, cells: result.cells }.begins(
      result.intervals
    )

  text = values.filter_map(value => code.character_of(value)).utf8_lossy()
  speeds: List<simulator.Speed> = [speed, if speed > 1000 { speed / 2 } else { 2 * speed }]
  intervals = swipe(Card.new(text), Hand { direction, speeds, jitter_percent: 1 })

  var cells: List<Cell> = [Cell { micros: intervals[0], middle: none }], at = 1
  while cells.size < 32 + 44 * 8 {
    is_one = 4 * intervals[at] < 3 * cells[cells.size - 1].micros
    cells.push(
      if is_one {
        Cell { micros: intervals[at] + intervals[at + 1], middle: intervals[at] }
      } else {
        Cell { micros: intervals[at], middle: none }
      }
    )
    at += if is_one { 2 } else { 1 }
  }

  Sensed { words: layout.write(text), intervals, cells }
}

test "a simulated swipe is a smooth passage" (
  values: Values,
  direction: Direction,
  speed: SpeedInRange,
) {
  sensed = sense(values, direction, speed)
  expect sensed.intervals.size == sensed.cells.count(cell => cell.middle is not none) + 416
}
