// Counts the wrong diagnoses that README.md admits to, on the same random swipes each time, and
// fails if any kind has become more common. If one becomes rarer, lower its limit.

import keycard { Direction, Reader }
import random { Rng }
import keycard/simulator { Card, Cell, Hand, Speed, swipe }
import ../tests/helpers/cards { alphabet, erase_as_met, fade_as_met, met }
import ../tests/helpers/failures { failure_of }

const trials = 10_000

// What else is wrong, when a card that has faded over its first mark is given a place.
table Excuse                | limit: Int {
  nothing                   | 0
  far_end_wiped             | 215
  lifted_early              | 215
  noise_after               | 60
  hand_at_rest              | 0
  spike                     | 0
  snag                      | 3
  scratch                   | 0
  broken_margin             | 0
  broken_margin_and_spike   | 3
  broken_margin_and_snag    | 15
  broken_margin_and_scratch | 14
}

// What's wrong with the first margin, when a card with a sound first mark is given no place.
table Margin | limit: Int {
  whole      | 2
  short      | 6
  long       | 1834
}

fn main() -> u8 {
  var results = List<Bool>()
  for excuse in Excuse.all {
    name = "a faded first mark gets a place, with {excuse.name}"
    results.push(check(name, excuse.limit, (edit rng) => places_faded_mark(edit rng, excuse)))
  }

  for margin in Margin.all {
    name = "a sound first mark gets no place, after a {margin.name} margin"
    results.push(check(name, margin.limit, (edit rng) => loses_sound_mark(edit rng, margin)))
  }

  results.extend([
    check("a wild swipe gets a good card called worn", 17, (edit rng) => wears_good_card(edit rng)),
    check("a wild swipe that's lifted out goes through", 3, (edit rng) => forges_far_end(edit rng)),
    check("a snag isn't blamed, on a scratched card", 1202, (edit rng) => excuses_snag(edit rng)),
    check("a one-cell snag isn't blamed", 0, (edit rng) => excuses_brief_snag(edit rng)),
    check("a sudden change of speed isn't blamed", 134, (edit rng) => excuses_lurch(edit rng)),
    check("a calm hand is blamed for a deep smear", 71, (edit rng) => blames_deep_smear(edit rng)),
    check("a calm hand is blamed for a long smear", 122, (edit rng) => blames_long_smear(edit rng)),
    check("a crawl isn't blamed, on a faded card", 0, (edit rng) => excuses_crawl(edit rng)),
    check("a calm hand is blamed for damage or noise", 2, (edit rng) => blames_calm_hand(edit rng)),
  ])
  u8(results.has(false))
}

fn check(name: Str, limit: Int, is_wrong: fn(edit Rng) -> Bool) -> Bool {
  var rng = random.new(1), count = 0
  for _ in 0..trials { count += Int(is_wrong(edit rng)) }
  Console.print("{name}: {count} of {trials}, and the limit is {limit}")
  count <= limit
}

fn places_faded_mark(edit rng: Rng, excuse: Excuse) -> Bool {
  var card = random_card(edit rng), hand = calm_hand(edit rng)
  direction = hand.direction
  fade_as_met(edit card, direction, 32, 32 + rng.below(64))
  if excuse is :broken_margin | :broken_margin_and_spike | :broken_margin_and_snag
      | :broken_margin_and_scratch {
    erase_as_met(edit card, direction, 0, rng.below(32))
  }

  cell = 40 + rng.below(328)
  var noise = List<u32>()
  match excuse {
    :nothing | :broken_margin => {}
    :far_end_wiped => erase_as_met(edit card, direction, 376 + rng.below(40), 415)
    :lifted_early => hand.mishap = :lift(met(direction, 376 + rng.below(40)))
    :noise_after => for _ in 0..=rng.below(20) { noise.push(u32(40 + rng.below(3000))) }
    :hand_at_rest => hand.speeds = [1] + hand.speeds + [1]
    :spike | :broken_margin_and_spike => hand.mishap = :spike(met(direction, cell))
    :snag | :broken_margin_and_snag => hand.mishap = :snag(met(direction, cell), 20ms)
    :scratch | :broken_margin_and_scratch =>
      erase_as_met(edit card, direction, cell, min(cell + 1 + rng.below(150), 367))
  }

  failure_of(swipe(card, hand) + noise)?.place is not none
}

// The data has a fade that's cut off by a lift, or a wide scratch, or a stray pulse.
fn loses_sound_mark(edit rng: Rng, margin: Margin) -> Bool {
  var card = random_card(edit rng), hand = calm_hand(edit rng)
  direction = hand.direction
  from = 40 + rng.below(300)
  match rng.below(3) {
    0 => {
      fade_as_met(edit card, direction, from, 415)
      hand.mishap = :lift(met(direction, from + rng.below(64)))
    }
    1 => erase_as_met(edit card, direction, from, min(from + 1 + rng.below(300), 367))
    else => hand.mishap = :spike(met(direction, from))
  }

  var intervals = swipe(card, hand)
  match margin {
    :whole => {}
    :short => intervals.remove_range(0, 1 + rng.below(20))
    :long => intervals = List.filled(1 + rng.below(20), intervals[0]) + intervals
  }

  failure_of(intervals) is some(failure) and failure.place is none
}

// The same wild swipe, twice.
fn wears_good_card(edit rng: Rng) -> Bool {
  var hand = calm_hand(edit rng), reader = Reader.new()
  count = 1 + rng.below(30)
  hand.speeds = random_speeds(edit rng, count, 1, 5000)
  intervals = swipe(random_card(edit rng), hand)
  _ = reader.swipe(intervals)
  reader.swipe(intervals) is :worn(_)
}

// A good card, which is lifted out in its data.
fn forges_far_end(edit rng: Rng) -> Bool {
  var hand = calm_hand(edit rng)
  count = 1 + rng.below(30)
  hand.speeds = random_speeds(edit rng, count, 1, 5000)
  hand.mishap = :lift(met(hand.direction, 40 + rng.below(336)))
  failure = failure_of(swipe(random_card(edit rng), hand)) else return false
  not failure.fault.is_the_hands and not failure.has_stopped_short
}

// The reversals that a scratch takes can explain the time that a short snag adds.
fn excuses_snag(edit rng: Rng) -> Bool {
  var card = random_card(edit rng), hand = calm_hand(edit rng)
  hand.mishap = :snag(met(hand.direction, 40 + rng.below(200)), 1ms * (2 + rng.below(30)))
  erase_as_met(edit card, hand.direction, 250, 251 + rng.below(8))
  failure_of(swipe(card, hand)) is some(failure) and not failure.fault.is_the_hands
}

// A good card stops dead in its data for as long as one cell would take there, and goes through.
fn excuses_brief_snag(edit rng: Rng) -> Bool {
  var hand = calm_hand(edit rng)
  cell = 40 + rng.below(336)
  hand.mishap = :snag(met(hand.direction, cell), 200ms / speed_at(hand, cell))
  failure_of(swipe(random_card(edit rng), hand)) is some(failure) and not failure.fault.is_the_hands
}

// On a good card, every interval from some point in the data takes 30% to 300% of its time.
fn excuses_lurch(edit rng: Rng) -> Bool {
  card = random_card(edit rng)
  var intervals = swipe(card, calm_hand(edit rng))
  percent = u32(30 + rng.below(271))
  for edit interval in intervals[44 + rng.below(504)..] { interval = interval * percent / 100 }
  failure_of(intervals) is some(failure) and not failure.fault.is_the_hands
}

// Four reversals in a slot's worth of stripe have each moved far toward a neighbor.
fn blames_deep_smear(edit rng: Rng) -> Bool {
  card = random_card(edit rng)
  var intervals = swipe(card, calm_hand(edit rng))
  from = 44 + rng.below(492)
  for at in from..from + 12 by 3 {
    both = intervals[at] + intervals[at + 1]
    intervals[at] = both * u32(10 + rng.below(81)) / 100
    intervals[at + 1] = both - intervals[at]
  }

  failure_of(intervals) is some(failure) and failure.fault.is_the_hands
}

// Twenty reversals in a row have each moved by up to a fifth of a cell.
fn blames_long_smear(edit rng: Rng) -> Bool {
  var card = random_card(edit rng), shifts = List<F64>()
  for _ in 0..20 { shifts.push(0.4 * rng.float() - 0.2) }
  card.smear(40 + rng.below(322), shifts)
  failure_of(swipe(card, calm_hand(edit rng))) is some(failure) and failure.fault.is_the_hands
}

// The card has faded over its first mark, and the whole swipe is too slow.
fn excuses_crawl(edit rng: Rng) -> Bool {
  var card = random_card(edit rng), hand = calm_hand(edit rng)
  count = 1 + rng.below(8)
  hand.speeds = random_speeds(edit rng, count, 20, 24)
  fade_as_met(edit card, hand.direction, 32, 32 + rng.below(64))
  failure_of(swipe(card, hand)) is some(failure) and not failure.fault.is_the_hands
}

fn blames_calm_hand(edit rng: Rng) -> Bool {
  var card = random_card(edit rng), hand = calm_hand(edit rng)
  from = 40 + rng.below(328)
  if rng.below(2) == 0 {
    erase_as_met(edit card, hand.direction, from, from + 1 + rng.below(8))
  } else {
    hand.mishap = :spike(met(hand.direction, from))
  }

  failure_of(swipe(card, hand)) is some(failure) and failure.fault.is_the_hands
}

fn random_card(edit rng: Rng) -> Card {
  var text = ""
  for _ in 0..rng.below(41) {
    letter = rng.below(alphabet.size)
    text.add(alphabet[letter..letter + 1])
  }

  Card.new(text) catch _ { panic("the alphabet can be written") }
}

fn calm_hand(edit rng: Rng) -> Hand {
  direction: Direction = if rng.below(2) == 0 { :forward } else { :backward }
  count = 1 + rng.below(4)
  speeds = random_speeds(edit rng, count, 250, 1500)
  Hand { direction, speeds, jitter_percent: 3, seed: rng.below(1 << 32) }
}

fn random_speeds(edit rng: Rng, count: Size, lowest: Speed, highest: Speed) -> List<Speed> {
  var speeds = List<Speed>()
  for _ in 0..count { speeds.push(lowest + rng.below(highest - lowest + 1)) }
  speeds
}

// The cell counts from the end of the card that goes in first.
fn speed_at(hand: Hand, cell: Cell) -> Int {
  along = cell * (hand.speeds.size - 1)
  (from, to) = (hand.speeds[along / 416], hand.speeds[along.ceil_div(416)])
  (from * from + (to * to - from * from) * (along % 416) / 416).isqrt()
}
