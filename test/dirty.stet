// Measures README.md's table of what a dirty reader costs before a desk doubts it, on the same
// random swipes each time, and fails if a number has changed. A device that's switched off between
// guests, and keeps the memo, has to give the same numbers.

import keycard { Desk, Direction }
import random { Rng }
import keycard/simulator { Card, Hand, Speed, swipe }

const trials = 2000

// A reader, and the range of its guests' speeds.
data Setting { stray_pulses: Size, slowest: Speed, fastest: Speed }

// How many good cards were served and given up in all of the trials, and given up in the worst one.
data Cost { served: Int = 0, lost: Int = 0, most_lost: Int = 0 }

fn main() -> u8 {
  results = [
    check(
      Setting { stray_pulses: 1, slowest: 250, fastest: 1500 },
      Cost { served: 16916, lost: 376, most_lost: 4 },
    ),
    check(
      Setting { stray_pulses: 3, slowest: 250, fastest: 1500 },
      Cost { served: 12312, lost: 3954, most_lost: 9 },
    ),
    check(
      Setting { stray_pulses: 1, slowest: 300, fastest: 300 },
      Cost { served: 11955, lost: 2706, most_lost: 9 },
    ),
    check(
      Setting { stray_pulses: 3, slowest: 300, fastest: 300 },
      Cost { served: 7376, lost: 6628, most_lost: 10 },
    ),
  ]
  u8(results.has(false))
}

fn check(setting: Setting, expected: Cost) -> Bool {
  (left_on, switched_off) = (measure(setting, restarts: false), measure(setting, restarts: true))
  Console.print("{setting}: {left_on}, {switched_off} with restarts, and README.md has {expected}")
  left_on == expected and switched_off == expected
}

fn measure(setting: Setting, restarts: Bool) -> Cost {
  var rng = random.new(1), cost = Cost {}
  for _ in 0..trials {
    var desk = Desk.new(), lost = 0
    while not desk.is_in_doubt() {
      lost += Int(loses_good_card(edit desk, edit rng, setting))
      cost.served += 1
      if restarts {
        desk = Desk.from_memo(desk.memo()) else panic("a desk gave this memo")
      } else {
        desk.next_card()
      }
    }

    cost.lost += lost
    cost.most_lost = max(cost.most_lost, lost)
  }

  cost
}

// A guest swipes a good card, from either end, until it's read or given up.
fn loses_good_card(edit desk: Desk, edit rng: Rng, setting: Setting) -> Bool {
  Setting { stray_pulses, slowest, fastest } = setting
  card = Card.new("Room {rng.below(1000)}") catch _ { panic("a room's number can be written") }
  loop {
    direction: Direction = if rng.below(2) == 0 { :forward } else { :backward }
    (from, to) =
      (slowest + rng.below(fastest - slowest + 1), slowest + rng.below(fastest - slowest + 1))
    seed = rng.below(1 << 32)
    hand = Hand { direction, speeds: [from, to], jitter_percent: 3, seed, stray_pulses }
    match desk.swipe(swipe(card, hand)) {
      :read(_) => return false
      :worn(_) | :unreadable(_) => return true
      :bad_swipe(_) | :unsure(_) => {}
      :check_reader(_) => panic("doubt only begins at a read or the next card")
    }
  }
}
