import ./simulator { Card, Hand, first_cell, swipe }
import ./tests/helpers/answers { verdicts }
import ./tests/helpers/cards { erased, sample }
import ./tests/helpers/guests { backward, forward, swipes, usual_backward, usual_forward }

test "one reader reads a clean card both ways" {
  expect verdicts(swipes(Card.new(sample), [usual_forward, usual_backward]))
    == ["read: {sample}", "read: {sample}"]
}

test "a scratch is unsure at first, and worn when it's met again from the other end" {
  card = erased(first_cell(12) + 2, first_cell(12) + 4, sample)
  expect verdicts(swipes(card, [usual_forward, usual_backward])) == [
    "unsure: reversals are missing at slot 12, going forward",
    "worn: reversals are missing at slot 12, going backward",
  ]
}

test "a wide scuff has two edges, so it takes a third swipe if the card is turned" {
  card = erased(first_cell(12) + 2, first_cell(15) + 4, sample)
  expect verdicts(swipes(card, [usual_forward, usual_backward, usual_forward])) == [
    "unsure: reversals are missing at slot 12, going forward",
    "unsure: reversals are missing at slot 15, going backward",
    "worn: reversals are missing at slot 12, going forward",
  ]
}

test "two swapped characters, which no one slot explains, are placed at the final check" {
  var card = Card.new("Room 412")
  for cell in [83, 84, 91, 92] { card.flip(cell) }
  expect verdicts(swipes(card, [forward, backward])) == [
    "unsure: the final check failed at slot 41, going forward",
    "worn: the final check failed at slot 41, going backward",
  ]
}

test "a guest who fumbles at the same place each time doesn't lose a good card" {
  hand = each(
    Hand { mishap: :lift(200) },
    Hand { mishap: :snag(200, 50ms) },
    Hand { speeds: [400, 1, 400] },
    Hand { speeds: [500, 3500] },
    Hand { speeds: [40, 10] },
  )
  found = verdicts(swipes(Card.new(sample), [hand, hand, hand, hand, usual_forward]))
  expect found[..4].all(
    verdict => verdict.starts_with("bad swipe") or verdict.starts_with("unsure")
  )
  expect found[4] == "read: {sample}"
}

test "noise in different places isn't wear, and a good read forgets it" {
  hands = [60, 100, 140].map(cell => Hand { mishap: :spike(cell) })
  found = verdicts(swipes(Card.new(sample), hands + [usual_forward] + hands))
  expect found.map(verdict => verdict.cut(':').0)
    == ["unsure", "unsure", "unsure", "read", "unsure", "unsure", "unsure"]
}

test "each verdict has advice" {
  var reader = Reader.new()
  scratched = swipe(erased(100, 103, sample))
  expect reader.swipe(swipe(Card.new(sample))).advice() == "The card is good."
  expect reader.swipe([]).advice().ends_with("the card is blank.")
  expect reader.swipe(List.filled(400, u32(50))).advice() == "Swipe again, more slowly."
  expect reader.swipe(scratched).advice() == "Swipe again, the same way."
  expect reader.swipe(scratched).advice() == "Replace the card."
}

test "noise is never text, and doesn't spoil the next swipe" (intervals: List<u32>) {
  var reader = Reader.new()
  expect reader.swipe(intervals) is not :read(_)
  expect reader.swipe(swipe(Card.new(sample))) is :read(text) and text.bytes() == sample
}
