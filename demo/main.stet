// A morning at the front desk: five cards, and what the reader makes of each swipe.

import keycard { Diagnosis, Reader, Verdict }
import keycard/simulator { Card, Hand, first_cell, swipe }

const forward = Hand { speeds: [120, 600, 350], jitter_percent: 3 }
const backward = Hand { direction: :backward, speeds: [900, 200], jitter_percent: 3 }

fn main() {
  good = Card.new("Room 412/2027-01-09 11:00")
  show("A good card, swiped each way", good, [forward, backward])

  whip = Hand { speeds: [500, 3500] }
  stall = Hand { speeds: [400, 1, 400] }
  show("A guest who rushes, and then hesitates twice", good, [whip, stall, stall, forward])

  noisy = Hand { ..forward, mishap: :spike(first_cell(8) + 2) }
  show("A stray pulse in the reader", good, [noisy, forward])

  var scratched = Card.new("Room 207/2027-01-07 11:00")
  scratched.erase(first_cell(29) + 2, first_cell(29) + 4)
  show("A card that shared a pocket with keys", scratched, [forward, backward])

  var wiped = Card.new("Villa 3/2027-01-12 11:00")
  wiped.erase(first_cell(17), 415)
  show("A card that lay half on a magnet", wiped, [forward, backward, forward])
}

fn show(title: Str, card: Card, hands: [Hand]) {
  Console.print(title)
  var reader = Reader.new()
  for hand in hands {
    verdict = reader.swipe(swipe(card, hand))
    Console.print("  [{picture(verdict)}] {verdict}")
    Console.print("{" ".repeat(49)}{verdict.advice()}")
  }

  Console.print("")
}

// Draws the stripe's 44 slots, with arrows up to the trouble.
fn picture(verdict: Verdict) -> Text {
  match verdict {
    :read(_) => "=".repeat(44)
    :bad_swipe(failure) | :unsure(failure) | :worn(failure) => picture_of_failure(failure)
  }
}

fn picture_of_failure(failure: Diagnosis) -> Text {
  place = failure.place else return ".".repeat(44)
  match place.direction {
    :forward => (">".repeat(place.slot) + "X").pad_end(44, '.')
    :backward => ("X" + "<".repeat(43 - place.slot)).pad_start(44, '.')
  }
}
