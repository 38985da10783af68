// Checks that a swipe with no start is only blamed for what the hand did while the data passed.

import keycard/simulator { Card, Hand, Speed, swipe }
import ./helpers/answers { answer, jerked, no_start }
import ./helpers/cards { erase_as_met, fade_as_met }
import ./helpers/guests { Guest, ending_at }
import ./helpers/noise { Hum, PulseCount }
import ./helpers/ranges { DataCell, SpeedInRange, SpeedWellInRange, WildSpeed }

// This counts from the end of the card that goes in first.
type CellBeforeData = Int where 0 <= it < 40

test "no hum gets a steady speed in the range blamed, however the first mark was lost" (
  guest: Guest,
  any_speed: SpeedInRange,
  from: CellBeforeData,
  depth: DataCell,
  hum: Hum,
) {
  var wiped = guest.card(), faded = guest.card()
  erase_as_met(edit wiped, guest.direction, from, depth)
  fade_as_met(edit faded, guest.direction, from, depth)
  for speed in [25, any_speed, 2000] {
    hand = Hand { direction: guest.direction, speeds: [speed] }
    noise = hum.intervals(u32(200_000 / speed))
    for card in [wiped, faded] {
      expect not answer(noise + swipe(card, hand)).starts_with("bad swipe: the swipe was too")
    }
  }
}

test "a pulse just under a cell long doesn't put the top speed out of the range" {
  var card = Card.new("")
  match each("faded", "wiped") {
    "faded" => fade_as_met(edit card, :backward, 0, 48)
    else => erase_as_met(edit card, :backward, 37, 48)
  }

  expect answer([u32(73)] + swipe(card, Hand { direction: :backward, speeds: [2000] })) == no_start
}

test "a crawl or a dash over the first mark is taken for hum, unless the data shows a bad hand" {
  card = Card.new("Room 412")
  (start, fault): (List<Speed>, Str) =
    each(([21, 21, 21, 19, 19], "slow"), ([4000, 4000, 4000, 4000, 4000], "fast"))

  // Each stretch is eight cells, and the hand is in the range by the end of the first mark.
  hand = Hand { speeds: start + List<Speed>.filled(48, 300), jitter_percent: 1 }
  expect answer(swipe(card, hand)) == no_start

  blamed = "bad swipe: the swipe was too {fault}"
  expect answer(swipe(card, Hand { ..hand, mishap: :snag(200, 20ms) })) == blamed
  for speed in [21, 2200] {
    var speeds = hand.speeds
    for edit later in speeds[20..30] { later = speed }
    expect answer(swipe(card, Hand { ..hand, speeds })) == blamed
  }
}

test "a good card's missed mark is still blamed on a hand that brakes to a stop near it" {
  var speeds = List<Speed>.filled(53, 400)
  speeds[each(4, 5)] = 1
  expect answer(swipe(Card.new("Room 412"), Hand { speeds })) == jerked
}

test "with both marks lost, a run that comes late is still taken for the far margin" {
  var card = Card.new("Room 412")
  card.erase(0, 60)
  card.erase(100, 383)
  expect answer(swipe(card, Hand { speeds: ending_at(600, 50) })) == no_start
}

test "no start is blamed on anything that the hand does after the closing mark" (
  guest: Guest,
  speed: SpeedWellInRange,
  margin_speeds: [WildSpeed; 4],
  depth: DataCell,
  scratch: DataCell,
) {
  // Each of these 52 stretches is eight cells.
  speeds = List<Speed>.filled(49, speed) + margin_speeds.map(wild => wild)
  hand = Hand { ..guest.hand(), speeds }
  for last in [depth, 375] {
    var wiped = guest.card(), faded = guest.card()
    erase_as_met(edit wiped, guest.direction, 0, last)
    expect answer(swipe(wiped, hand)) == no_start
    erase_as_met(edit wiped, guest.direction, scratch, min(scratch + 20, 375))
    expect answer(swipe(wiped, hand)) == no_start

    // If the hand blurs the far end, a false mark is believed, and the swipe has a place.
    fade_as_met(edit faded, guest.direction, 32, last)
    found = answer(swipe(faded, hand))
    expect found == no_start or found.contains(" at slot ")
  }
}

test "a row of ones and a wide scratch don't get a dash in the far margin blamed" {
  var card = Card.new(" 4/U")
  erase_as_met(edit card, :backward, 0, 40)
  erase_as_met(edit card, :backward, 58, 78)
  speeds = List<Speed>.filled(49, 1001) + [1, 1, 2268, 1936]
  expect answer(swipe(card, Hand { direction: :backward, speeds })) == no_start
}

test "a far margin that's whipped until pulses are lost doesn't pass for data" {
  var card = Card.new("")
  card.erase(0, 60)
  speeds = List<Speed>.filled(49, 36) + [4999, 4991, 4893, 1]
  for seed in 0..200 {
    expect answer(swipe(card, Hand { speeds, jitter_percent: 3, seed })) == no_start
  }
}

test "hum doesn't excuse a hand that's outside the range for a stretch of the data" (
  guest: Guest,
  count: PulseCount,
  from: DataCell,
) {
  var card = guest.card()
  erase_as_met(edit card, guest.direction, 0, 40)
  for (inside, outside) in [(30, 22), (1800, 2200)] {
    // The hand leaves the range at a slot's edge, and stays outside it to the end.
    speeds = List<Speed>.filled(from / 8, inside) + List<Speed>.filled(53 - from / 8, outside)
    signal = swipe(card, Hand { ..guest.hand(), speeds })
    noise = List.filled(count + 12, if outside < 25 { u32(20_000) } else { 60 })
    expect answer(noise + signal).starts_with("bad swipe")
  }
}
