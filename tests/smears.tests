// Swipes cards whose reversals have moved. A smear returns on every swipe, so a card is never
// replaced if the hand is blamed for it.

import keycard { Reader }
import keycard/simulator { Card, Hand, swipe }

fn twice(card: Card, hand: Hand) -> List<Text> {
  var reader = Reader.new()
  [hand, hand].map(same => "{reader.swipe(swipe(card, same))}")
}

test "a reversal that has moved toward slot 0 gets the card found worn" {
  var card = Card.new("Room 412")
  card.smear(203, [-0.2])
  expect twice(card, Hand {}) == [
    "unsure: a reversal is out of place at slot 21, going forward",
    "worn: a reversal is out of place at slot 21, going forward",
  ]
}

test "a reversal that has moved toward slot 43 gets the card found worn" {
  var card = Card.new("Room 412")
  card.smear(204, [0.2])
  expect twice(card, Hand { direction: :backward }) == [
    "unsure: a reversal is out of place at slot 21, going backward",
    "worn: a reversal is out of place at slot 21, going backward",
  ]
}
