// Swipes cards that have been wiped in part, and checks that the hand's speed isn't blamed for it.

import keycard { Reader }
import keycard/simulator { Card, Hand, swipe }

fn verdicts(card: Card, hands: [Hand]) -> List<Text> {
  var reader = Reader.new()
  hands.map(hand => "{reader.swipe(swipe(card, hand))}")
}

fn wiped_at_start() -> Card {
  var card = Card.new("Room 504")
  card.erase(0, 60)
  card
}

test "a card that's wiped where it goes in has no start, at any speed in the range" {
  expect verdicts(wiped_at_start(), [Hand { speeds: [each(300, 1100, 1200, 1900)] }])
    == ["unsure: the start of the data wasn't found, after 455 intervals"]
}

test "a brisk guest's wiped card is found worn" {
  forward = Hand { speeds: [1200] }
  backward = Hand { ..forward, direction: :backward }
  expect verdicts(wiped_at_start(), [backward, forward, backward]) == [
    "unsure: the signal ended early at slot 3, going backward",
    "unsure: the start of the data wasn't found, after 455 intervals",
    "worn: the signal ended early at slot 3, going backward",
  ]
}

test "a clean card is read at a brisk speed, and is a bad swipe when it's too fast" {
  expect verdicts(Card.new("Room 504"), [Hand { speeds: [1200] }, Hand { speeds: [3000] }])
    == ["read: Room 504", "bad swipe: the swipe was too fast, after 416 intervals"]
}
