// Swipes cards whose ones have faded into zeros, which can leave data that looks like a mark.

import keycard { Direction, Reader, Verdict }
import keycard/simulator { Card, Cell, Hand, swipe }

const no_start = "unsure: the start of the data wasn't found"

// Erasing one cell only takes the reversal in its middle.
fn fade(edit card: Card, first: Cell, last: Cell) {
  for cell in first..=last { card.erase(cell, cell) }
}

fn faded(first: Cell, last: Cell) -> Card {
  var card = Card.new("Room 412")
  fade(edit card, first, last)
  card
}

// Leaves out how many intervals there were.
fn brief(verdict: Verdict) -> Text { "{verdict}".cut_text(", after ").0 }

fn verdicts(card: Card, directions: [Direction]) -> List<Text> {
  var reader = Reader.new()
  directions.map(direction => brief(reader.swipe(swipe(card, Hand { direction }))))
}

test "a faded first mark counts against no slot, and is found from the other end" {
  expect verdicts(faded(32, 33), [:forward, :forward, :backward, :backward]) == [
    no_start,
    no_start,
    "unsure: a character failed its check at slot 0, going backward",
    "worn: a character failed its check at slot 0, going backward",
  ]
}

test "a fade that goes past the first mark has no start from that end" {
  expect verdicts(faded(32, 48), [:forward, :backward])
    == [no_start, "unsure: a character failed its check at slot 2, going backward"]
  expect verdicts(faded(359, 383), [:backward, :forward])
    == [no_start, "unsure: a character failed its check at slot 40, going forward"]
}

test "damage soon after a sound mark keeps its place" {
  var card = Card.new("Room 412")
  card.flip(346)
  expect verdicts(card, [:backward, :forward]) == [
    "unsure: a character failed its check at slot 39, going backward",
    "worn: a character failed its check at slot 39, going forward",
  ]
}

test "a sound mark is believed when the far end is wiped" {
  var card = Card.new("Room 412")
  card.erase(200, 415)
  expect verdicts(card, [:forward, :backward, :forward]) == [
    "unsure: the signal ended early at slot 21, going forward",
    no_start,
    "worn: the signal ended early at slot 21, going forward",
  ]
}
