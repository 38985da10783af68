// Checks that a built Desk fits in 400 bytes, and still works after a very long signal and a great
// many cards.

import bytes
import keycard { Desk }
import keycard/simulator { Card, Hand, swipe }

const card_count = 200_000

fn main() -> u8 {
  card = Card.new("Room 412")
  (clean, spiked) = (swipe(card), swipe(card, Hand { mishap: :spike(100) }))
  var desk = Desk.new(), lost_count = 0, read_count = 0

  for step in 0..10_000_000 { desk.push(u32.wrap(step * 2_654_435_761) >> 22) }
  if desk.finish() is :read(_) { return 1 }
  desk.next_card()

  // Every other card is blank, and one in eight is rough, which is too few for doubt.
  for number in 0..card_count {
    if number % 2 == 1 {
      for _ in 0..5 { lost_count += Int(desk.swipe([]) is :unreadable(_)) }
    } else {
      if number % 8 == 0 { _ = desk.swipe(spiked) }
      read_count += Int(desk.swipe(clean) is :read(_))
    }

    desk.next_card()
  }

  size = bytes.memory_size(desk) else panic("a Desk can be measured")
  Console.print("{size} bytes; {read_count} cards read, and {lost_count} given up")
  u8(size > 400 or read_count != card_count / 2 or lost_count != card_count / 2)
}
