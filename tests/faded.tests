// Swipes cards whose ones have faded into zeros, which can leave data that looks like a mark.

import keycard { Direction }
import keycard/simulator { Card, Cell, Hand, first_cell, swipe }
import ./helpers/answers { first_verdict, no_start, verdicts }
import ./helpers/cards { Letters, card_of, erase_as_met, fade, fade_as_met, met }
import ./helpers/guests { Guest, backward, forward, swipes }
import ./helpers/ranges { CalmSpeeds, DataCell, SpeedInRange, WipeWidth }

// This counts from the end of the card that goes in first.
type Depth = Int where 32 <= it < 368

fn faded(first: Cell, last: Cell) -> Card {
  var card = Card.new("Room 412")
  fade(edit card, first, last)
  card
}

fn slot_of(cell: Cell) -> Int { (cell - 32) / 8 }

test "a faded first mark counts against no slot, and is found from the other end" {
  expect verdicts(swipes(faded(32, 33), [forward, forward, backward, backward])) == [
    no_start,
    no_start,
    "unsure: a character failed its check at slot 0, going backward",
    "worn: a character failed its check at slot 0, going backward",
  ]
}

test "a fade that goes past the first mark has no start from that end" {
  expect verdicts(swipes(faded(32, 48), [forward, backward]))
    == [no_start, "unsure: a character failed its check at slot 2, going backward"]
  expect verdicts(swipes(faded(359, 383), [backward, forward]))
    == [no_start, "unsure: a character failed its check at slot 40, going forward"]
}

test "damage soon after a sound mark keeps its place" {
  var card = Card.new("Room 412")
  card.flip(346)
  expect verdicts(swipes(card, [backward, forward])) == [
    "unsure: a character failed its check at slot 39, going backward",
    "worn: a character failed its check at slot 39, going forward",
  ]
}

test "a card that has faded over its first mark has no start, under any calm hand" (
  guest: Guest,
  depth: Depth,
) {
  var card = guest.card()
  fade_as_met(edit card, guest.direction, 32, depth)

  // A slot's worth of depths puts the fade's edge at every bit of a word.
  for cell in depth..=depth + 8 {
    fade_as_met(edit card, guest.direction, cell, cell)

    // A hand that's lurching just then is blamed, but with no place either.
    verdict = first_verdict(swipe(card, guest.calm_hand()))
    expect verdict == no_start or verdict == "bad swipe: the swipe jerked or stopped"
  }
}

test "a faded first mark has no start when the card is wiped or scratched too" (
  letters: Letters,
  direction: Direction,
  depth: Depth,
  wiped: Cell,
  scratch: DataCell,
  width: WipeWidth,
  speed: SpeedInRange,
) {
  var card = card_of(letters)
  fade_as_met(edit card, direction, 32, depth)
  erase_as_met(edit card, direction, 0, wiped % depth)
  erase_as_met(edit card, direction, scratch, min(scratch + width, 375))
  for cell in depth..=min(depth + 8, 375) {
    fade_as_met(edit card, direction, cell, cell)
    expect first_verdict(swipe(card, Hand { direction, speeds: [speed] })) == no_start
  }
}

test "a wipe that leaves a false mark just a margin's worth of zeros doesn't make it real" {
  last = each(33, 48, 115, 375)
  for wiped in max(last - 40, 0)..=last - 24 {
    var card = faded(32, last)
    card.erase(0, wiped)
    expect first_verdict(swipe(card)) == no_start
  }
}

test "a false mark with a margin's worth of zeros is found out across a scratch" {
  (text, wiped, first, end): (Str, Cell, Cell, Cell) =
    each(("b0", 10, 51, 52), ("b0", 10, 51, 200), ("QJ", 2, 367, 369))
  var card = Card.new(text)
  card.erase(0, wiped)
  card.erase(first, end)
  for last in 32..=42 {
    fade(edit card, last, last)
    expect first_verdict(swipe(card)) == no_start
  }
}

test "whatever a mark turns into, it's missed from its own end and found from the other" {
  // After an x, the mark can seem to be just one cell late.
  text = each("Room 412", "x")
  slot = each(0, 43)
  (own, other) = if slot == 0 { (forward, backward) } else { (backward, forward) }

  for flips in 1..256 {
    var card = Card.new(text)
    for bit in 0..8 {
      if (flips >> bit) & 1 == 1 { card.flip(first_cell(slot) + bit) }
    }

    expect verdicts(swipes(card, [own, other])) == [
      no_start,
      "unsure: a character failed its check at slot {slot}, going {other.direction.name}",
    ]
  }
}

test "noise after the stripe, or a hand that comes to rest, doesn't hide a false mark" {
  card = faded(32, each(33, 48))
  expect first_verdict(swipe(card) + [5000, 90, 333]) == no_start
  expect first_verdict(swipe(card, Hand { speeds: [1, 900, 1] })) == no_start
}

test "after a sound mark, a fade to the far end is found where it starts" (
  letters: Letters,
  direction: Direction,
  from: DataCell,
  speed: SpeedInRange,
) {
  var card = card_of(letters)
  hand = Hand { direction, speeds: [speed] }
  clean = swipe(card, hand)
  fade_as_met(edit card, direction, from, 415)
  intervals = swipe(card, hand)

  // Each word is 12 intervals, and the first that differs was half of the first one to fade.
  var same = 0
  while intervals[same] == clean[same] { same += 1 }
  slot = slot_of(met(direction, 32 + (same - 32) / 12 * 8))
  expect first_verdict(intervals)
    == "unsure: a character failed its check at slot {slot}, going {direction.name}"
}

test "after a sound mark, a wiped patch keeps its place, whatever came before the mark" (
  direction: Direction,
  from: DataCell,
  width: WipeWidth,
  speeds: CalmSpeeds,
  noise: List<u32>,
) {
  var card = Card.new("Room 412")
  erase_as_met(edit card, direction, from, min(from + width, 414))
  place = "at slot {slot_of(met(direction, from))}, going {direction.name}"
  hand = Hand { direction, speeds: speeds.map(speed => speed) }
  expect first_verdict(swipe(card, hand)).ends_with(place)

  // Noise can pass for more of the margin.
  steady = swipe(card, Hand { direction })
  expect first_verdict(noise + steady).ends_with(place)
  expect first_verdict(steady[..5] + steady).ends_with(place)

  erase_as_met(edit card, direction, 0, 9)
  expect first_verdict(swipe(card, hand)).ends_with(place)
}

test "after a sound mark, a fade keeps its place wherever the card is lifted out" {
  // This leaves the padding before it looking like a mark.
  card = faded(127, 415)
  for cell in 129..200 {
    verdict = first_verdict(swipe(card, Hand { mishap: :lift(cell) }))
    expect verdict.ends_with("at slot 11, going forward")
  }
}

test "after a false mark, the hand is blamed if it was at fault where the data failed" {
  (speed, percent, fault) = each((1900, 90, "fast"), (26, 110, "slow"))
  var intervals = swipe(faded(32, 48), Hand { speeds: [speed] })
  expect first_verdict(intervals) == no_start

  // The hand leaves the range in the word after the false mark.
  for edit interval in intervals[68..] { interval = interval * u32(percent) / 100 }
  expect first_verdict(intervals) == "bad swipe: the swipe was too {fault}"
}

test "after a sound mark, damage keeps its place if the far margin's last cell is early" {
  var intervals = swipe(faded(40, 47), Hand { speeds: [200] })
  intervals[intervals.size - 1] = 700
  expect first_verdict(intervals).ends_with("at slot 1, going forward")
}
