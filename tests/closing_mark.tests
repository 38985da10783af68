// Checks that noise beyond the closing mark doesn't move the blame for trouble in it.

import keycard/simulator { Card, Hand, swipe }
import ./desks { answer, answers, jerked, no_start }

const missing = "reversals are missing at slot 43, going forward"

test "a scratched closing mark is found worn with two pulses after the stripe" {
  var card = Card.new("Room 412")
  card.erase(382, 383)
  signal = swipe(card) + [1500, 1500]
  expect answers([signal, signal]) == ["unsure: {missing}", "worn: {missing}"]
}

test "a scratched closing mark is found worn with two flipped bits in the far margin" {
  var card = Card.new("Room 412")
  card.erase(383, 384)
  card.flip(400)
  card.flip(415)
  expect answers([swipe(card), swipe(card, Hand { direction: :backward }), swipe(card)])
    == ["unsure: {missing}", no_start, "worn: {missing}"]
}

test "a good card that snags in its closing mark has jerked" {
  snagged = Hand { mishap: :snag(380, each(4ms, 20ms)) }
  expect answer(swipe(Card.new("Room 412"), snagged)) == "{jerked} at slot 43, going forward"
}
