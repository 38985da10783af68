// Swipes cards whose wipes forge a margin and a mark at twice their size or more. That's the one
// way for wipes to make a steady swipe look too slow, and these tests show where it stops.

import keycard { Direction, Reader }
import keycard/simulator { Card, Cell, Hand, first_cell, swipe }
import ./helpers/answers { first_verdict, no_start }
import ./helpers/cards { Letters, card_of, erase_as_met }
import ./helpers/failures { failure_of }
import ./helpers/ranges { SpeedInRange }

const mark = "11010001"

type Scale = Int where 2 <= it <= 8
type Zeros = Int where 9 <= it <= 36
type SlowSpeed = Int where 20 <= it < 25

// Wipes a card up to the cell `from`, and then leaves reversals that spell `bits`, with `scale`
// cells to each. Returns the cell after them.
fn forge(edit card: Card, direction: Direction, from: Cell, scale: Scale, bits: Str) -> Cell {
  erase_as_met(edit card, direction, 0, from - 1)
  var at = from
  for bit in bits.bytes {
    widths: List<Int> = if bit == '1' { [scale / 2, scale - scale / 2] } else { [scale] }
    for width in widths {
      erase_as_met(edit card, direction, at, at + width - 1)
      at += width
    }
  }

  at
}

// A forward forgery, with nothing left after it.
fn scrap(scale: Scale, bits: Str) -> Card {
  var card = Card.new("Room 412")
  end = forge(edit card, :forward, 1, scale, bits)
  card.erase(end, 415)
  card
}

test "a forged mark doesn't get a steady swipe called too slow if the far end is sound" {
  var card = Card.new("Room 412")
  _ = forge(edit card, :forward, 44, 2, "0".repeat(each(9, 32)) + mark)
  expect first_verdict(swipe(card, Hand { speeds: [40] })) == no_start
}

test "with a sound far end, no forgery gets the speed blamed or the direction wrong" (
  letters: Letters,
  direction: Direction,
  scale: Scale,
  zeros: Zeros,
  start: Cell,
  any_speed: SpeedInRange,
) {
  // The far end is its margin, its mark and the character beside that.
  from = 1 + start % (first_cell(42) - scale * (zeros + 8))
  for forged_mark in [mark, "10001011"] {
    var card = card_of(letters)
    _ = forge(edit card, direction, from, scale, "0".repeat(zeros) + forged_mark)
    for speed in [25, 25 + any_speed % (25 * scale - 25), any_speed, 2000] {
      failure = failure_of(swipe(card, Hand { direction, speeds: [speed] })) else panic("it read")
      expect failure.fault is not :too_fast | :too_slow
      expect failure.place is not some(place) or place.direction == direction
    }
  }
}

test "with no far end, a forgery is the same signal as a slow swipe that's lifted out" {
  forged = scrap(2, "0".repeat(32) + mark)
  slow = Hand { speeds: [20], mishap: :lift(first_cell(1)) }
  expect swipe(forged, Hand { speeds: [40] }) == swipe(Card.new("Room 412"), slow)
  expect failure_of(swipe(forged, Hand { speeds: [40] }))?.fault == :too_slow
}

test "with no far end, the speed is only blamed if the forged cells are too long" (
  scale: Scale,
  zeros: Zeros,
  any_speed: SpeedInRange,
) {
  forged = scrap(scale, "0".repeat(zeros) + mark)
  for speed in [25 * scale - 1, 25 * scale, any_speed] {
    fault = failure_of(swipe(forged, Hand { speeds: [speed] }))?.fault
    expect fault == if speed < 25 * scale { :too_slow } else { :cut_short }
  }
}

test "with no far end, it still takes nine zeros and every bit of a mark" (scale: Scale) {
  slowest = Hand { speeds: [25] }
  expect failure_of(swipe(scrap(scale, "0".repeat(8) + mark), slowest))?.fault == :no_mark
  for at in 0..8 {
    flipped = mark[..at] + (if mark[at] == '1' { "0" } else { "1" }) + mark[at + 1..]
    expect failure_of(swipe(scrap(scale, "0".repeat(32) + flipped), slowest))?.fault == :no_mark
  }
}

test "a swipe that really is too slow is still blamed, with its place" (
  direction: Direction,
  speed: SlowSpeed,
  slot: keycard.Slot,
) {
  if slot == 0 or slot == 43 { return }  // One of these is the opening mark.
  var card = Card.new("Room 412")
  card.erase(first_cell(slot) + 2, first_cell(slot) + 5)
  failure = failure_of(swipe(card, Hand { direction, speeds: [speed] }))
  expect failure?.fault == :too_slow and failure?.place?.slot == slot
}

test "a hand that crawls at a scratch and then speeds up is still blamed" {
  var card = Card.new("Room 412")
  card.erase(first_cell(5) + 2, first_cell(5) + 5)
  failure = failure_of(swipe(card, Hand { speeds: [22, 22, each(40, 400, 2000)] }))
  expect failure?.fault == :too_slow and failure?.place?.slot == 5
}

test "a crawl over a scratch is still blamed wherever the card is lifted out" {
  var card = Card.new("Room 412")
  card.erase(first_cell(5) + 2, first_cell(5) + 5)
  for cell in first_cell(6)..416 {
    intervals = swipe(card, Hand { speeds: [22], mishap: :lift(cell) })

    // Half of a one is shorter than a cell too, but it's no margin.
    var reader = Reader.new()
    expect reader.swipe(intervals) is :bad_swipe(failure) and failure.fault is :too_slow
  }
}
