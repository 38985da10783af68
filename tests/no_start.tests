// Checks that a swipe with no start is only blamed for what the hand did while the data passed.

import keycard/simulator { Card, Hand, Speed, swipe }
import ./helpers/answers { answer, answers, jerked, no_start, when_turned_twice }
import ./helpers/cards { erase_as_met, erased, fade_as_met }
import ./helpers/guests { Guest, ending_at, turned }
import ./helpers/ranges { DataCell, SpeedInRange, SpeedWellInRange, WildSpeed }

type PulseCount = Int where 1 <= it <= 100

// This counts from the end of the card that goes in first.
type CellBeforeData = Int where 0 <= it < 40

type FastMicros = u32 where 40 <= it < 100
type SlowMicros = u32 where 8000 < it <= 20_000
type CellPercent = u32 where 20 <= it <= 300

// Hum that's near the length of a cell runs on into the data.
type Period = fast(FastMicros) | slow(SlowMicros) | percent_of_cell(CellPercent)
type Hum { period: Period, count: PulseCount }

fn Hum.intervals(self, cell_micros: u32) -> List<u32> {
  List.filled(@count, match @period {
    :fast(micros) => micros
    :slow(micros) => micros
    :percent_of_cell(percent) => cell_micros * percent / 100
  })
}

const found_worn: List<Text> = [
  "unsure: the signal ended early at slot 21, going forward",
  no_start,
  "worn: the signal ended early at slot 21, going forward",
]

test "a half-wiped card is found worn after a slow hum" {
  hum = List.filled(12, u32(10_000))
  expect when_turned_twice(erased(200, 415), Hand { jitter_percent: 1 }, hum) == found_worn
}

test "a half-wiped card is found worn after a fast hum" {
  expect when_turned_twice(erased(200, 415), Hand {}, List.filled(15, u32(60))) == found_worn
}

test "a half-wiped card's swipe is still blamed if it's all outside the range" {
  fast = Hand { direction: :backward, speeds: [2200] }
  slow = Hand { direction: :backward, speeds: [21], jitter_percent: 3 }
  expect answer(swipe(erased(200, 415), fast)) == "bad swipe: the swipe was too fast"
  expect answer(swipe(erased(200, 415), slow)) == "bad swipe: the swipe was too slow"
}

test "a card that's wiped from anywhere in its data to one end is found worn after any hum" (
  guest: Guest,
  depth: DataCell,
  hum: Hum,
) {
  // A hand that's lurching just where the signal ends is blamed, with or without hum.
  steady = Hand { ..turned(guest.hand()), speeds: [guest.hand().speeds[0]] }
  for last in [40, depth, 372, 373, 374, 375] {
    var card = guest.card()
    erase_as_met(edit card, guest.direction, 0, last)
    noise = hum.intervals(guest.micros_at(last))
    found = answers([steady, guest.hand(), steady].map(hand => noise + swipe(card, hand)))
    expect found[1] == no_start and found[2].starts_with("worn")
  }
}

test "no hum gets a steady speed in the range blamed, however the first mark was lost" (
  guest: Guest,
  any_speed: SpeedInRange,
  from: CellBeforeData,
  depth: DataCell,
  hum: Hum,
) {
  var wiped = guest.card(), faded = guest.card()
  erase_as_met(edit wiped, guest.direction, from, depth)
  fade_as_met(edit faded, guest.direction, from, depth)
  for speed in [25, any_speed, 2000] {
    hand = Hand { direction: guest.direction, speeds: [speed] }
    noise = hum.intervals(u32(200_000 / speed))
    for card in [wiped, faded] {
      expect not answer(noise + swipe(card, hand)).starts_with("bad swipe: the swipe was too")
    }
  }
}

test "a pulse just under a cell long doesn't put the top speed out of the range" {
  var card = Card.new("")
  match each("faded", "wiped") {
    "faded" => fade_as_met(edit card, :backward, 0, 48)
    else => erase_as_met(edit card, :backward, 37, 48)
  }

  expect answer([u32(73)] + swipe(card, Hand { direction: :backward, speeds: [2000] })) == no_start
}

test "a crawl or a dash over the first mark is taken for hum, unless the data shows a bad hand" {
  card = Card.new("Room 412")
  (start, fault): (List<Speed>, Str) =
    each(([21, 21, 21, 19, 19], "slow"), ([4000, 4000, 4000, 4000, 4000], "fast"))

  // Each stretch is eight cells, and the hand is in the range by the end of the first mark.
  hand = Hand { speeds: start + List<Speed>.filled(48, 300), jitter_percent: 1 }
  expect answer(swipe(card, hand)) == no_start

  blamed = "bad swipe: the swipe was too {fault}"
  expect answer(swipe(card, Hand { ..hand, mishap: :snag(200, 20ms) })) == blamed
  for speed in [21, 2200] {
    var speeds = hand.speeds
    for edit later in speeds[20..30] { later = speed }
    expect answer(swipe(card, Hand { ..hand, speeds })) == blamed
  }
}

test "a good card's missed mark is still blamed on a hand that brakes to a stop near it" {
  var speeds = List<Speed>.filled(53, 400)
  speeds[each(4, 5)] = 1
  expect answer(swipe(Card.new("Room 412"), Hand { speeds })) == jerked
}

test "a half-wiped card is found worn by a hand that only leaves the range in the far margin" {
  dashing = Hand { speeds: ending_at(1200, 2200) }
  braking = Hand { speeds: ending_at(60, 20), jitter_percent: 3 }
  expect when_turned_twice(erased(200, 415), each(dashing, braking)) == found_worn
}

test "a card with only its closing mark left isn't blamed on a hand that brakes after it" {
  var card = Card.new("Room 412")
  card.erase(40, 415)
  expect answer(swipe(card, Hand { direction: :backward, speeds: ending_at(600, 50) })) == no_start
}

test "with both marks lost, a run that comes late is still taken for the far margin" {
  var card = Card.new("Room 412")
  card.erase(0, 60)
  card.erase(100, 383)
  expect answer(swipe(card, Hand { speeds: ending_at(600, 50) })) == no_start
}

test "a wiped card is found worn after any smooth change of speed in the far margin" (
  guest: Guest,
  speed: SpeedWellInRange,
  depth: DataCell,
  percent: CellPercent,
) {
  // At up to two and a half times the speed, each cell is within a tenth of the one before. The end
  // is shown unless the reader loses it, below 20 mm a second or above 2,200.
  for last_speed in [20, speed * Int(percent) * 5 / 600, 5 * speed / 2] {
    hand = Hand { ..guest.hand(), speeds: ending_at(speed, last_speed.clamp(20, 2200)) }
    for last in [depth, 372, 375] {
      var card = guest.card()
      erase_as_met(edit card, guest.direction, 0, last)
      found = when_turned_twice(card, turned(hand))
      expect found[1] == no_start and found[2].starts_with("worn")
    }
  }
}

test "no start is blamed on anything that the hand does after the closing mark" (
  guest: Guest,
  speed: SpeedWellInRange,
  margin_speeds: [WildSpeed; 4],
  depth: DataCell,
  scratch: DataCell,
) {
  // Each of these 52 stretches is eight cells.
  speeds = List<Speed>.filled(49, speed) + margin_speeds.map(wild => wild)
  hand = Hand { ..guest.hand(), speeds }
  for last in [depth, 375] {
    var wiped = guest.card(), faded = guest.card()
    erase_as_met(edit wiped, guest.direction, 0, last)
    expect answer(swipe(wiped, hand)) == no_start
    erase_as_met(edit wiped, guest.direction, scratch, min(scratch + 20, 375))
    expect answer(swipe(wiped, hand)) == no_start

    // If the hand blurs the far end, a false mark is believed, and the swipe has a place.
    fade_as_met(edit faded, guest.direction, 32, last)
    found = answer(swipe(faded, hand))
    expect found == no_start or found.contains(" at slot ")
  }
}

test "a row of ones and a wide scratch don't get a dash in the far margin blamed" {
  var card = Card.new(" 4/U")
  erase_as_met(edit card, :backward, 0, 40)
  erase_as_met(edit card, :backward, 58, 78)
  speeds = List<Speed>.filled(49, 1001) + [1, 1, 2268, 1936]
  expect answer(swipe(card, Hand { direction: :backward, speeds })) == no_start
}

test "a far margin that's whipped until pulses are lost doesn't pass for data" {
  var card = Card.new("")
  card.erase(0, 60)
  speeds = List<Speed>.filled(49, 36) + [4999, 4991, 4893, 1]
  for seed in 0..200 {
    expect answer(swipe(card, Hand { speeds, jitter_percent: 3, seed })) == no_start
  }
}

test "hum doesn't excuse a hand that's outside the range for a stretch of the data" (
  guest: Guest,
  count: PulseCount,
  from: DataCell,
) {
  var card = guest.card()
  erase_as_met(edit card, guest.direction, 0, 40)
  for (inside, outside) in [(30, 22), (1800, 2200)] {
    // The hand leaves the range at a slot's edge, and stays outside it to the end.
    speeds = List<Speed>.filled(from / 8, inside) + List<Speed>.filled(53 - from / 8, outside)
    signal = swipe(card, Hand { ..guest.hand(), speeds })
    noise = List.filled(count + 12, if outside < 25 { u32(20_000) } else { 60 })
    expect answer(noise + signal).starts_with("bad swipe")
  }
}
