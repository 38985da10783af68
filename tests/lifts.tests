// Checks that a card is only called worn once some swipe of it has gone through.

import keycard { Reader }
import keycard/simulator { Card, Cell, Hand, swipe }

const turn = "Swipe from the other end, all the way through."
const missing_at_12 = "reversals are missing at slot 12, going forward"
const no_start = "unsure: the start of the data wasn't found"

// Gives one reader each signal in turn, and returns its verdicts, without their counts of
// intervals. The advice to turn the card is shown as ", so turn".
fn verdicts(signals: [List<u32>]) -> List<Text> {
  var reader = Reader.new()
  signals.map(intervals => {
    verdict = reader.swipe(intervals)
    "{verdict}".cut_text(", after ").0 + if verdict.advice() == turn { ", so turn" } else { "" }
  })
}

fn lifted(card: Card, cell: Cell) -> List<u32> { swipe(card, Hand { mishap: :lift(cell) }) }

// A hand has just one mishap, so this cuts its signal where a lift would.
fn with_lift(card: Card, hand: Hand, cell: Cell) -> List<u32> {
  count = swipe(card, Hand { ..hand, mishap: :lift(cell) }).size
  copy swipe(card, hand).first_items(count)
}

fn erased(first: Cell, last: Cell) -> Card {
  var card = Card.new("Room 412")
  card.erase(first, last)
  card
}

test "a good card that snags and is lifted out stays unsure" {
  card = Card.new("Room 412")
  fumble = with_lift(card, Hand { mishap: :snag(200, 20ms) }, 260)
  unsure = "unsure: reversals are missing at slot 21, going forward, so turn"
  expect verdicts([fumble, fumble, fumble, swipe(card, Hand { direction: :backward })])
    == [unsure, unsure, unsure, "read: Room 412"]
}

test "a scratched card with a wiped end is found worn once it has been turned" {
  var card = erased(130, 133)
  card.erase(260, 415)
  forward = swipe(card)
  expect verdicts([forward, forward, swipe(card, Hand { direction: :backward }), forward]) == [
    "unsure: {missing_at_12}, so turn",
    "unsure: {missing_at_12}, so turn",
    no_start,
    "worn: {missing_at_12}",
  ]
}

test "a swipe that stopped short counts as the earlier failure for one that goes through" {
  card = erased(130, 133)
  expect verdicts([lifted(card, 260), lifted(card, 393)])
    == ["unsure: {missing_at_12}, so turn", "worn: {missing_at_12}"]
}

test "a card with a scratched closing mark goes through, since its far margin is whole" {
  intervals = swipe(erased(376, 379))
  var reader = Reader.new()
  first = reader.swipe(intervals)
  expect "{first}" == "unsure: reversals are missing at slot 43, going forward"
  expect first.advice() == "Swipe again, the same way."
  expect "{reader.swipe(intervals)}" == "worn: reversals are missing at slot 43, going forward"
}
