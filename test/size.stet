// Checks that a built Reader fits in a few hundred bytes, and still works after a very long signal.

import bytes
import keycard { Reader }
import keycard/simulator { Card, swipe }

fn main() -> u8 {
  var reader = Reader.new()
  for step in 0..10_000_000 { reader.push(u32.wrap(step * 2_654_435_761) >> 22) }
  size = bytes.memory_size(reader) else panic("a Reader can be measured")
  after_noise = reader.finish()
  after_card = reader.swipe(swipe(Card.new("Room 412")))
  Console.print("{size} bytes; {after_noise}; {after_card}")
  if size <= 320 and after_noise is not :read(_) and "{after_card}" == "read: Room 412" {
    0
  } else {
    1
  }
}
