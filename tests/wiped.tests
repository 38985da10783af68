// Swipes cards that have been wiped in part, and checks that the hand's speed isn't blamed for it.

import keycard { Direction }
import keycard/simulator { Card, Cell, Hand, swipe }
import ./helpers/answers { verdicts }
import ./helpers/cards { Letters, card_of, erased }
import ./helpers/failures { failure_of }
import ./helpers/guests { swipes }
import ./helpers/ranges { SpeedInRange, SpeedWellInRange }

type FastSpeed = Int where 2100 <= it <= 20_000
type StripeWidth = Int where 1 <= it <= 6
type StripeCount = Int where 1 <= it <= 416

// `stripes` is a row of equal wipes, with just one reversal left between each and the next.
type Wipe = start(Cell) | end(Cell) | patch(Cell, Cell) | stripes(Cell, StripeWidth, StripeCount)
type Wipes = List<Wipe> where 1 <= it.size <= 4

fn wipe(edit card: Card, how: Wipe) {
  match how {
    :start(last) => card.erase(0, last)
    :end(first) => card.erase(first, 415)
    :patch(one, other) => card.erase(min(one, other), max(one, other))
    :stripes(from, width, count) => for first in from..min(from + count * width, 416) by width {
      card.erase(first, min(first + width - 1, 415))
    }
  }
}

test "a clean card is read at a brisk speed, and is a bad swipe when it's too fast" {
  expect verdicts(
    swipes(Card.new("Room 504"), [Hand { speeds: [1200] }, Hand { speeds: [3000] }]),
    :full,
  ) == ["read: Room 504", "bad swipe: the swipe was too fast, after 416 intervals"]
}

test "no wipe gets a steady swipe in the range called too fast or too slow" (
  letters: Letters,
  wipes: Wipes,
  any_speed: SpeedInRange,
) {
  var card = card_of(letters)
  for how in wipes { wipe(edit card, how) }
  for direction in Direction.all {
    for speed in [25, any_speed, 2000] {
      expect failure_of(swipe(card, Hand { direction, speeds: [speed] }))?.fault
        is not some(:too_fast | :too_slow)
    }
  }
}

test "with jitter, it takes a row of wipes to get a speed well inside the range blamed" (
  letters: Letters,
  wipes: Wipes,
  any_speed: SpeedWellInRange,
  seed: Int,
) {
  var card = card_of(letters)
  for how in wipes { wipe(edit card, how) }
  has_row = wipes.any(how => how is :stripes(_, _, _))
  for direction in Direction.all {
    for speed in [30, any_speed, 1800] {
      fault =
        failure_of(swipe(card, Hand { direction, speeds: [speed], jitter_percent: 3, seed }))?.fault
      expect fault != :too_fast
      expect fault != :too_slow or has_row
    }
  }
}

test "jitter can't be told from a change of speed, so a row of wipes can then look too slow" {
  var card = Card.new("Room 504")
  wipe(edit card, :stripes(1, 2, 20))
  expect failure_of(swipe(card, Hand { speeds: [40] }))?.fault == :no_mark

  // The data shows the real speed, as it does after hum, unless it has been wiped too.
  expect failure_of(swipe(card, Hand { speeds: [40], jitter_percent: 1 }))?.fault == :no_mark
  card.erase(41, 415)
  expect failure_of(swipe(card, Hand { speeds: [40] }))?.fault == :no_mark
  expect failure_of(swipe(card, Hand { speeds: [40], jitter_percent: 1 }))?.fault == :too_slow
}

test "any short piece of a stripe is safe at the top speed" {
  // A 0 and a z have six ones in a row between them, which is the most that the code allows.
  card = Card.new("Room 0z")
  for first in 1..100 {
    for size in 4..=8 {
      var piece = copy card
      piece.erase(0, first - 1)
      piece.erase(first + size, 415)
      expect failure_of(swipe(piece, Hand { speeds: [2000] }))?.fault is some(:no_mark | :no_signal)
    }
  }
}

test "a clean card that fails at too high a speed is a bad swipe" (
  letters: Letters,
  direction: Direction,
  speed: FastSpeed,
) {
  expect failure_of(swipe(card_of(letters), Hand { direction, speeds: [speed] }))?.fault is none
    | some(:too_fast)
}

test "a swipe that's too fast for any run of zeros to show it is a bad swipe" {
  expect failure_of(swipe(Card.new(""), Hand { speeds: [each(5013, 5103)] }))?.fault == :too_fast
}

test "a speed outside the range is still blamed when no mark is found" {
  var flawed = Card.new("Room 504")
  flawed.flip(33)
  expect failure_of(swipe(flawed, Hand { speeds: [2400] }))?.fault == :too_fast
  expect failure_of(swipe(erased(0, 60, "Room 504"), Hand { speeds: [2400] }))?.fault == :too_fast
  expect failure_of(swipe(flawed, Hand { speeds: [22] }))?.fault == :too_slow
  expect failure_of(swipe(Card.new("Room 504"), Hand { speeds: [21, 1] }))?.fault == :too_slow
}

test "a flip that makes seven ones in a row can pass for a margin at twice the speed" {
  var card = Card.new("")
  card.erase(0, 60)
  card.flip(372)
  expect failure_of(swipe(card, Hand { speeds: [1000] }))?.fault == :no_mark

  // The rest of the data shows the real speed, unless it has been wiped too.
  expect failure_of(swipe(card, Hand { speeds: [1100] }))?.fault == :no_mark
  card.erase(0, 367)
  card.erase(379, 415)
  expect failure_of(swipe(card, Hand { speeds: [1000] }))?.fault == :no_mark
  expect failure_of(swipe(card, Hand { speeds: [1100] }))?.fault == :too_fast
}
