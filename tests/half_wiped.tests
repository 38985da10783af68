// Swipes cards that have been wiped from somewhere in their data to one end. Three calm swipes find
// such a card worn: sound end, wiped end, sound end. That takes a swipe from the wiped end that
// finds no start, goes through, and isn't blamed on the hand.

import keycard { Desk, Direction }
import keycard/simulator { Card, Cell, Hand, first_cell, swipe }
import ./helpers/answers {
  answer, answers, first_verdict, missing_at_12, no_start, verdicts, when_turned_twice,
}
import ./helpers/cards { Letters, card_of, erase_as_met, erased, sample }
import ./helpers/failures { failure_of }
import ./helpers/guests {
  Damage, Guest, backward, ending_at, forward, swipes, turned, usual_backward, usual_forward,
}
import ./helpers/noise { CellPercent, Hum, crackle }
import ./helpers/ranges { DataCell, EarlyDataCell, SpeedInRange, SpeedWellInRange }

const half_wiped = erased(200, 415)
const wiped_at_start = erased(0, 60, "Room 504")

const found_worn: List<Text> = [
  "unsure: the signal ended early at slot 21, going forward",
  no_start,
  "worn: the signal ended early at slot 21, going forward",
]

test "a sound mark is believed when the far end is wiped" {
  expect verdicts(swipes(half_wiped, [forward, backward, forward])) == found_worn
}

test "a half-wiped card is found worn at a desk, though two of its swipes aren't strikes" {
  expect when_turned_twice(half_wiped, forward) == found_worn
}

test "a swipe that finds no start is told to try the other end" {
  var desk = Desk.new()
  expect desk.swipe(swipe(half_wiped, backward)).advice()
    == "Swipe from the other end. If neither end works, it isn't a usable room card."
}

test "a half-wiped card is found worn by following the advice" {
  card = erased(first_cell(30) + 3, 415, sample)
  expect verdicts(swipes(card, [usual_forward, usual_backward, usual_forward]), :full) == [
    "unsure: the signal ended early at slot 30, going forward",
    "unsure: the start of the data wasn't found, after 395 intervals",
    "worn: the signal ended early at slot 30, going forward",
  ]
}

test "a brisk guest's wiped card is found worn" {
  brisk = Hand { speeds: [1200] }
  expect verdicts(swipes(wiped_at_start, [turned(brisk), brisk, turned(brisk)]), :full) == [
    "unsure: the signal ended early at slot 3, going backward",
    "unsure: the start of the data wasn't found, after 455 intervals",
    "worn: the signal ended early at slot 3, going backward",
  ]
}

test "a card that's wiped from anywhere in its data to one end is found worn by three calm swipes" (
  guest: Guest,
  from: DataCell,
) {
  steady = Hand { ..guest.calm_hand(), speeds: [guest.calm_speeds[0]] }
  for edge in [40, 41, 42, 43, 44, from] {
    var card = guest.card()
    erase_as_met(edit card, guest.direction, edge, 415)
    found = verdicts(
      [swipe(card, steady), swipe(card, turned(guest.calm_hand())), swipe(card, steady)],
      :with_turn,
    )
    expect found[1] == no_start and found[2].starts_with("worn")
  }
}

test "a scratched card with a wiped end is found worn once it has been turned" {
  var card = erased(130, 133)
  card.erase(260, 415)
  expect verdicts(swipes(card, [forward, forward, backward, forward]), :with_turn) == [
    "unsure: {missing_at_12}, so turn",
    "unsure: {missing_at_12}, so turn",
    no_start,
    "worn: {missing_at_12}",
  ]
}

test "a half-wiped card with a ragged edge is found worn" {
  var card = Card.new("Room 412")
  card.erase(196, 197)
  card.erase(200, 415)
  expect when_turned_twice(card, Hand {})[2]
    == "worn: the signal ended early at slot 20, going forward"
}

test "a steady hand finds a damaged card worn, however little of the stripe follows the damage" (
  guest: Guest,
  damage: Damage,
  from: EarlyDataCell,
) {
  var card = guest.damaged_card(damage, from)
  for edge in reverse from..from + 30 {
    erase_as_met(edit card, guest.direction, edge, 415)

    // A flip that makes seven ones in a row can get a brisk guest told to slow down.
    var hands: List<Hand> = [guest.steady_hand(), turned(guest.steady_hand())]
    if failure_of(swipe(card, hands[1]))?.fault == :too_fast {
      hands.push(Hand { ..hands[1], speeds: [900] })
    }

    hands.push(guest.steady_hand())
    expect verdicts(swipes(card, hands))[hands.size - 1].starts_with("worn")
  }
}

test "a half-wiped card is found worn by a hand that slows as the card leaves" {
  expect when_turned_twice(half_wiped, Hand { speeds: [100, 1200, 100] })[2]
    == "worn: the signal ended early at slot 21, going forward"
}

test "a card that's wiped where it goes in has no start, at any speed in the range" {
  expect verdicts(swipes(wiped_at_start, [Hand { speeds: [each(300, 1100, 1200, 1900)] }]), :full)
    == ["unsure: the start of the data wasn't found, after 455 intervals"]
}

test "a card that's wiped past its first mark has no start, whatever its text" (
  letters: Letters,
  depth: Cell,
  speed: SpeedInRange,
) {
  last = depth.clamp(32, 400)
  for direction in Direction.all {
    var card = card_of(letters)
    erase_as_met(edit card, direction, 0, last)
    expect failure_of(swipe(card, Hand { direction, speeds: [speed] }))?.fault == :no_mark
  }
}

test "a half-wiped card's swipe is still blamed if it's all outside the range" {
  fast = Hand { direction: :backward, speeds: [2200] }
  slow = Hand { direction: :backward, speeds: [21], jitter_percent: 3 }
  expect answer(swipe(half_wiped, fast)) == "bad swipe: the swipe was too fast"
  expect answer(swipe(half_wiped, slow)) == "bad swipe: the swipe was too slow"
}

test "a half-wiped card's swipe from its wiped end counts from the eighth cell beyond its mark" {
  for edge in 40..376 {
    card = erased(edge, 415)
    for (lift, outcome) in [(24, "unsure"), (23, "worn")] {
      from_wiped_end = swipe(card, Hand { direction: :backward, mishap: :lift(lift) }) + crackle
      found = verdicts([swipe(card), from_wiped_end, swipe(card)], :with_turn)
      expect found[1] == no_start and found[2].starts_with(outcome)
    }
  }
}

test "a swipe with no start and a spoiled closing mark goes through by its margin" {
  spiked = Hand { ..backward, mishap: :spike(each(32..40)) }
  expect verdicts(swipes(half_wiped, [forward, spiked, forward]))[2].starts_with("worn")
}

test "a half-wiped card is found worn after a slow hum" {
  hum = List.filled(12, u32(10_000))
  expect when_turned_twice(half_wiped, Hand { jitter_percent: 1 }, hum) == found_worn
}

test "a half-wiped card is found worn after a fast hum" {
  expect when_turned_twice(half_wiped, Hand {}, List.filled(15, u32(60))) == found_worn
}

test "a card that's wiped from anywhere in its data to one end is found worn after any hum" (
  guest: Guest,
  depth: DataCell,
  hum: Hum,
) {
  // A hand that's lurching just where the signal ends is blamed, with or without hum.
  steady = Hand { ..turned(guest.hand()), speeds: [guest.hand().speeds[0]] }
  for last in [40, depth, 372, 373, 374, 375] {
    var card = guest.card()
    erase_as_met(edit card, guest.direction, 0, last)
    noise = hum.intervals(guest.micros_at(last))
    found = answers([steady, guest.hand(), steady].map(hand => noise + swipe(card, hand)))
    expect found[1] == no_start and found[2].starts_with("worn")
  }
}

test "a wiped start is blamed on no hand for what it does in the far margin" (
  guest: Guest,
  depth: EarlyDataCell,
  last_speed: SpeedInRange,
) {
  var card = guest.card()
  erase_as_met(edit card, guest.direction, 0, depth)
  hand = Hand { direction: guest.direction, speeds: ending_at(guest.speed, last_speed) }
  expect first_verdict(swipe(card, hand)) == no_start
}

test "a half-wiped card is found worn by a hand that only leaves the range in the far margin" {
  dashing = Hand { speeds: ending_at(1200, 2200) }
  braking = Hand { speeds: ending_at(60, 20), jitter_percent: 3 }
  expect when_turned_twice(half_wiped, each(dashing, braking)) == found_worn
}

test "a card with only its closing mark left isn't blamed on a hand that brakes after it" {
  var card = Card.new("Room 412")
  card.erase(40, 415)
  expect answer(swipe(card, Hand { direction: :backward, speeds: ending_at(600, 50) })) == no_start
}

test "a wiped card is found worn after any smooth change of speed in the far margin" (
  guest: Guest,
  speed: SpeedWellInRange,
  depth: DataCell,
  percent: CellPercent,
) {
  // At up to two and a half times the speed, each cell is within a tenth of the one before. The end
  // is shown unless the reader loses it, below 20 mm a second or above 2,200.
  for last_speed in [20, speed * Int(percent) * 5 / 600, 5 * speed / 2] {
    hand = Hand { ..guest.hand(), speeds: ending_at(speed, last_speed.clamp(20, 2200)) }
    for last in [depth, 372, 375] {
      var card = guest.card()
      erase_as_met(edit card, guest.direction, 0, last)
      found = when_turned_twice(card, turned(hand))
      expect found[1] == no_start and found[2].starts_with("worn")
    }
  }
}
