test "a steady swipe, worked by hand" {
  // At 200 mm a second a cell takes 1,000 microseconds, and the mark is 1101_0001.
  intervals = swipe(Card.new("Room 412"), Hand { speeds: [200] })
  expect intervals[..32].all(interval => interval == 1000)
  expect intervals[32..44] == [500, 500, 500, 500, 1000, 500, 500, 1000, 1000, 1000, 500, 500]
  expect intervals.size == 2 * 32 + 44 * 12
}

test "a steady swipe backward gives the same intervals in reverse" {
  card = Card.new("Room 412")
  forward = swipe(card, Hand { speeds: [200] })
  expect swipe(card, Hand { direction: :backward, speeds: [200] }) == forward.reversed()
}

test "a hand that speeds up steadily takes the time that its mean speed does" {
  intervals = swipe(Card.new(""), Hand { speeds: [100, 300] })
  expect intervals.sum(interval => Int(interval)) == 416_000
  expect intervals[0] == 1990 and intervals.last() == 667
}

test "jitter stays within its limit, and repeats with its seed" (seed: Int) {
  card = Card.new("")
  hand = Hand { speeds: [200], jitter_percent: 5, seed }
  intervals = swipe(card, hand)
  expect intervals == swipe(card, hand) and intervals != swipe(card, Hand { speeds: [200] })
  expect intervals[..32].all(interval => 900 <= interval <= 1100)
}

test "the reader senses nothing from a crawl, and no middle reversals from a whip" {
  card = Card.new("")
  expect swipe(card, Hand { speeds: [19] }).is_empty()
  expect swipe(card, Hand { speeds: [4000] }) == List.filled(stripe_cells, u32(50))
}

test "an erased run is one long interval" {
  var card = Card.new("")
  card.erase(2, 4)
  expect swipe(card, Hand { speeds: [200] })[..4] == [1000, 1000, 3000, 1000]
}

test "a smear moves reversals, and leaves the stripe's length alone" {
  var card = Card.new("")
  card.smear(2, [-0.2, 0.1])
  expect swipe(card, Hand { speeds: [200] })[..5] == [1000, 800, 1300, 900, 1000]
}

test "each mishap, worked by hand" {
  card = Card.new("")
  steady = Hand { speeds: [200] }
  expect swipe(card, Hand { ..steady, mishap: :lift(2) }) == [1000, 1000]
  expect swipe(card, Hand { ..steady, mishap: :spike(1) })[..4] == [1000, 333, 667, 1000]
  expect swipe(card, Hand { ..steady, mishap: :snag(1, 5ms) })[..3] == [1000, 6000, 1000]
  expect swipe(card, Hand { ..steady, direction: :backward, mishap: :lift(414) }) == [1000]
}

test "a run that's erased to the stripe's end leaves nothing there" {
  var card = Card.new("")
  card.erase(2, 415)
  expect swipe(card, Hand { speeds: [200] }) == [1000, 1000]
}
