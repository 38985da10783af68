// Checks that a swipe is said to have jerked when the hand did, and not for the card's damage.

import keycard { Reader }
import keycard/simulator { Card, Hand, swipe }

// Swipes a card one way, the other way and the first way again, and returns the last verdict.
fn when_turned_twice(card: Card, hand: Hand) -> Text {
  turned = Hand { ..hand, direction: if hand.direction is :forward { :backward } else { :forward } }
  var reader = Reader.new()
  _ = reader.swipe(swipe(card, hand))
  _ = reader.swipe(swipe(card, turned))
  "{reader.swipe(swipe(card, hand))}"
}

test "a half-wiped card with a ragged edge is found worn" {
  var card = Card.new("Room 412")
  card.erase(196, 197)
  card.erase(200, 415)
  expect when_turned_twice(card, Hand {})
    == "worn: the signal ended early at slot 20, going forward"
}
