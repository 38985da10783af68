// Checks that a swipe with no start is only blamed for what the hand did while the data passed.

import keycard/simulator { Card, Hand, swipe }
import ./desks { answer, answers, no_start }

const found_worn: List<Text> = [
  "unsure: the signal ended early at slot 21, going forward",
  no_start,
  "worn: the signal ended early at slot 21, going forward",
]

fn half_wiped() -> Card {
  var card = Card.new("Room 412")
  card.erase(200, 415)
  card
}

// Swipes a card one way, the other way and the first way again, each time after the same noise.
fn when_turned_twice(card: Card, hand: Hand, noise: [u32] = []) -> List<Text> {
  turned = Hand { ..hand, direction: if hand.direction is :forward { :backward } else { :forward } }
  answers([hand, turned, hand].map(each_hand => noise + swipe(card, each_hand)))
}

test "a half-wiped card is found worn after a slow hum" {
  hum = List.filled(12, u32(10_000))
  expect when_turned_twice(half_wiped(), Hand { jitter_percent: 1 }, hum) == found_worn
}

test "a half-wiped card is found worn after a fast hum" {
  expect when_turned_twice(half_wiped(), Hand {}, List.filled(15, u32(60))) == found_worn
}

test "a half-wiped card's swipe is still blamed if it's all outside the range" {
  fast = Hand { direction: :backward, speeds: [2200] }
  slow = Hand { direction: :backward, speeds: [21], jitter_percent: 3 }
  expect answer(swipe(half_wiped(), fast)) == "bad swipe: the swipe was too fast"
  expect answer(swipe(half_wiped(), slow)) == "bad swipe: the swipe was too slow"
}
