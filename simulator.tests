test "a steady swipe, worked by hand" {
  // At 200 mm a second a cell takes 1,000 microseconds, and the mark is 1101_0001.
  intervals = swipe(Card.new("Room 412"), Hand { speeds: [200] })
  expect intervals[..32].all(interval => interval == 1000)
  expect intervals[32..44] == [500, 500, 500, 500, 1000, 500, 500, 1000, 1000, 1000, 500, 500]
  expect intervals.size == 2 * 32 + 44 * 12
}

test "a steady swipe backward gives the same intervals in reverse" {
  card = Card.new("Room 412")
  forward = swipe(card, Hand { speeds: [200] })
  expect swipe(card, Hand { direction: :backward, speeds: [200] }) == forward.reversed()
}

test "a hand that speeds up steadily takes the time that its mean speed does" {
  intervals = swipe(Card.new(""), Hand { speeds: [100, 300] })
  expect intervals.sum(interval => Int(interval)) == 416_000
  expect intervals[0] == 1990 and intervals.last() == 667
}

test "jitter stays within its limit, and repeats with its seed" (seed: Int) {
  card = Card.new("")
  hand = Hand { speeds: [200], jitter_percent: 5, seed }
  intervals = swipe(card, hand)
  expect intervals == swipe(card, hand) and intervals != swipe(card, Hand { speeds: [200] })
  expect intervals[..32].all(interval => 900 <= interval <= 1100)
}

test "the reader senses nothing from a crawl, and no middle reversals from a whip" {
  card = Card.new("")
  expect swipe(card, Hand { speeds: [19] }).is_empty()
  expect swipe(card, Hand { speeds: [4000] }) == List.filled(stripe_cells, u32(50))
}

test "a text that a card can't hold is refused, with the reason" {
  expect Card.new("a".repeat(41)) fails long and "{long}" == "a card holds at most 40 characters"
  expect Card.new("Room #4") fails odd
    and "{odd}" == "byte 5 isn't a letter, a digit, a space, '-', '/' or ':'"
}

test "an erased run is one long interval" {
  var card = Card.new("")
  card.erase(2, 4)
  expect swipe(card, Hand { speeds: [200] })[..4] == [1000, 1000, 3000, 1000]
}

test "a smear moves reversals, and leaves the stripe's length alone" {
  var card = Card.new("")
  card.smear(2, [-0.2, 0.1])
  expect swipe(card, Hand { speeds: [200] })[..5] == [1000, 800, 1300, 900, 1000]
}

test "each mishap, worked by hand" {
  card = Card.new("")
  steady = Hand { speeds: [200] }
  expect swipe(card, Hand { ..steady, mishap: :lift(2) }) == [1000, 1000]
  expect swipe(card, Hand { ..steady, mishap: :spike(1) })[..4] == [1000, 333, 667, 1000]
  expect swipe(card, Hand { ..steady, mishap: :snag(1, 5ms) })[..3] == [1000, 6000, 1000]
  expect swipe(card, Hand { ..steady, direction: :backward, mishap: :lift(414) }) == [1000]
}

test "a run that's erased to the stripe's end leaves nothing there" {
  var card = Card.new("")
  card.erase(2, 415)
  expect swipe(card, Hand { speeds: [200] }) == [1000, 1000]
}

// Returns the microseconds from the stripe's start to each pulse, in a swipe that senses both ends.
fn pulse_times(card: Card, hand: Hand) -> List<Int> {
  intervals = swipe(card, hand)
  List.filled_by(intervals.size, at => intervals[..at + 1].sum(interval => Int(interval)))
}

// At 20 mm a second a cell takes 10 ms, so few stray pulses are lost beside a real one.
fn stray_times(card: Card, hand: Hand) -> List<Int> {
  crawl = Hand { ..hand, speeds: [20] }
  real = Set.of(pulse_times(card, Hand { ..crawl, stray_pulses: 0 }))
  pulse_times(card, crawl).filter(time => not real.has(time))
}

test "stray pulses repeat with their seed, whatever the card" {
  hand = Hand { stray_pulses: 3, seed: each(0..10) }
  strays = stray_times(Card.new(""), hand)
  expect strays.size == 3
  expect stray_times(Card.new("Room 412"), hand) == strays
  expect stray_times(Card.new(""), Hand { ..hand, seed: hand.seed + 1 }) != strays
  expect stray_times(Card.new(""), Hand { ..hand, jitter_percent: 3 }).size == 3
}

test "stray pulses fall all along the stripe" {
  strays = stray_times(Card.new(""), Hand { stray_pulses: 400 })
  for quarter in 0..4 {
    expect 70 <= strays.count(time => time / 1_040_000 == quarter) <= 130
  }
}

test "stray pulses have the same places from either end, and stop when the card is lifted out" {
  card = Card.new("")
  hand = Hand { speeds: [20], stray_pulses: 5 }
  forward = stray_times(card, hand)
  backward = stray_times(card, Hand { ..hand, direction: :backward })
  expect backward.reversed().map(time => 4_160_000 - time) == forward
  expect stray_times(card, Hand { ..hand, mishap: :lift(208) })
    == forward.filter(time => time < 2_083_333)
}
