// Times the decoding of whole swipes, with a different text, hand and direction each.

import keycard { Reader }
import keycard/simulator { Card, Hand, swipe }

const swipe_count = 1000
const rounds = 1000

fn main() {
  var swipes = List<List<u32>>()
  for seed in 0..swipe_count {
    card = Card.new("Room {seed}/{(seed * 2_654_435_761).to_radix(36).repeat(3)}")
    direction: keycard.Direction = if seed % 2 == 0 { :forward } else { :backward }
    swipes.push(swipe(card, Hand { direction, speeds: [200, 300 + seed], jitter_percent: 3, seed }))
  }

  var reader = Reader.new(), read_count = 0
  start = Clock.monotonic()
  for _ in 0..rounds {
    for intervals in swipes { read_count += Int(reader.swipe(intervals) is :read(_)) }
  }

  each_swipe = (Clock.monotonic() - start) / (swipe_count * rounds)
  Console.print("{read_count} swipes read, in {each_swipe} each")
}
