// Swipes cards whose reversals have moved. A smear returns on every swipe, so a card is never
// replaced if the hand is blamed for it.

import keycard { Direction }
import keycard/simulator { Card, Hand, swipe }
import ./helpers/answers { verdicts, when_repeated }
import ./helpers/cards { Letters, card_of }
import ./helpers/guests { backward, forward, swipes }
import ./helpers/ranges { ShiftPercent }

// A smear can make the speed seem to be up to a quarter more or less than it is.
type SpeedFarInRange = Int where 35 <= it <= 1400

// The twelve reversals from here on are all between the marks.
type SmearStart = Int where 41 <= it < 364

test "a reversal that has moved toward slot 0 gets the card found worn" {
  var card = Card.new("Room 412")
  card.smear(203, [-0.2])
  expect verdicts(swipes(card, [forward, forward])) == [
    "unsure: a reversal is out of place at slot 21, going forward",
    "worn: a reversal is out of place at slot 21, going forward",
  ]
}

test "a reversal that has moved toward slot 43 gets the card found worn" {
  var card = Card.new("Room 412")
  card.smear(204, [0.2])
  expect verdicts(swipes(card, [backward, backward])) == [
    "unsure: a reversal is out of place at slot 21, going backward",
    "worn: a reversal is out of place at slot 21, going backward",
  ]
}

test "with any one reversal moved, two steady swipes read the card or find it worn" (
  letters: Letters,
  direction: Direction,
  speed: SpeedFarInRange,
  from: SmearStart,
  percent: ShiftPercent,
) {
  // Any eight cells have some reversals that are between cells, and some that are in the middle.
  for count in 0..12 {
    var card = card_of(letters)
    card.smear(from, List.filled(count, 0.0) + [F64(percent) / 100.0])
    expect when_repeated(swipe(card, Hand { direction, speeds: [speed] })).cut(':').0 is "read"
      | "worn"
  }
}
