// A card that's worn over its first mark can still get a wrong place, in the cases that README.md
// lists. These tests show where those stop, and test/limits.stet counts how often they happen.

import keycard { Place }
import keycard/simulator { Card, Hand, swipe }
import ./helpers/cards { erase_as_met, fade_as_met, met }
import ./helpers/failures { failure_of }
import ./helpers/guests { Guest }
import ./helpers/ranges { EarlyDataCell, WipeWidth }

// This counts from the end of the card that goes in first.
type FirstMarginCell = Int where 0 <= it < 31

type Margin = whole | wiped(FirstMarginCell) | nicked(FirstMarginCell)

// What else is met between the marks. The last character is left sound.
type Trouble =
  | flip(EarlyDataCell)
  | wipe(EarlyDataCell, WipeWidth)
  | spike(EarlyDataCell)
  | snag(EarlyDataCell)
  | lost_reversal(EarlyDataCell)

// Returns the places that are given as a fade spreads over the mark and the three slots after it.
// Those are the depths that leave most false marks.
fn places_given(guest: Guest, margin: Margin, trouble: Trouble) -> List<Place> {
  direction = guest.direction
  var card = guest.card(), hand = guest.calm_hand()
  match margin {
    :whole => {}
    :wiped(last) => erase_as_met(edit card, direction, 0, last)
    :nicked(first) => erase_as_met(edit card, direction, first, first + 1)
  }

  match trouble {
    :flip(cell) => card.flip(met(direction, cell))
    :wipe(first, width) => erase_as_met(edit card, direction, first, min(first + width, 367))
    :spike(cell) => hand.mishap = :spike(met(direction, cell))
    :snag(cell) => hand.mishap = :snag(met(direction, cell), 20ms)
    :lost_reversal(_) => {}
  }

  var places = List<Place>()
  for depth in 32..64 {
    fade_as_met(edit card, direction, depth, depth)
    var intervals = swipe(card, hand)
    if trouble is :lost_reversal(at) {
      lost = intervals.remove(at + 1)
      intervals[at] += lost
    }

    failure = failure_of(intervals) else panic("it read")
    if failure.place is some(place) { places.push(place) }
  }

  places
}

test "with a sound far end, a place always has the real direction" (
  guest: Guest,
  margin: Margin,
  trouble: Trouble,
) {
  expect places_given(guest, margin, trouble).all(place => place.direction == guest.direction)
}

test "if every cell between the marks can be counted, no place is given" (
  guest: Guest,
  margin: Margin,
  cell: EarlyDataCell,
) {
  expect places_given(guest, margin, :flip(cell)).is_empty()
}

test "if the first margin is whole, a stray or lost reversal gets no place given" (
  guest: Guest,
  cell: EarlyDataCell,
) {
  expect places_given(guest, :whole, :spike(cell)).is_empty()
  expect places_given(guest, :whole, :lost_reversal(cell)).is_empty()
}

test "if the first margin is whole, eight cells of the far one are enough" {
  var card = Card.new("Room 412")
  fade_as_met(edit card, :forward, 32, each(33, 48))
  expect failure_of(swipe(card, Hand { mishap: :lift(391) }))?.place is not none
  for cell in 392..416 {
    expect failure_of(swipe(card, Hand { mishap: :lift(cell) })) is some(failure)
      and failure.place is none
  }
}
