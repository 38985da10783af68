// Checks that no signal, however wild, gives the wrong text or crashes the reader.

import keycard { Direction, Reader }
import keycard/simulator { Card, Cell, Hand, swipe }
import ./helpers/cards { sample }
import ./helpers/ranges { WildSpeed }

type WildSpeeds = List<WildSpeed> where 1 <= it.size <= 30

test "no hand gets the wrong text" (
  direction: Direction,
  speeds: WildSpeeds,
  jitter_percent: u8,
  seed: Int,
) {
  hand = Hand { direction, speeds: speeds.map(speed => speed), jitter_percent, seed }
  var reader = Reader.new()
  expect reader.swipe(swipe(Card.new(sample), hand)) is not :read(text) or text.bytes() == sample
}

test "one wild interval anywhere never gives the wrong text" (at: Cell, interval: u32) {
  var intervals = swipe(Card.new(sample)), reader = Reader.new()
  intervals[at] = interval
  expect reader.swipe(intervals) is not :read(text) or text.bytes() == sample
}

test "the shortest and longest intervals are safe" {
  var reader = Reader.new()
  expect reader.swipe(List.filled(1000, u32(0))) is :bad_swipe(fast) and fast.fault is :too_fast
  expect reader.swipe(List.filled(1000, u32.max_value())) is :bad_swipe(slow)
    and slow.fault is :too_slow
}
