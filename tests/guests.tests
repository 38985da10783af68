// Tries the rules on generated guests and damage, through the package's public names.

import keycard { Direction, Reader, Slot, Verdict }
import keycard/simulator { Card, Cell, Hand, first_cell, swipe }
import ./helpers/ranges { CalmSpeeds, WildSpeed }

const sample = "Room 412/2027-01-06 15:00"

type WildSpeeds = List<WildSpeed> where 1 <= it.size <= 30
type PatchWidth = Int where 2 <= it <= 100

fn calm(direction: Direction, speeds: CalmSpeeds, seed: Int) -> Hand {
  Hand { direction, speeds: speeds.map(speed => speed), jitter_percent: 3, seed }
}

// The highest speed over the lowest, in the 16 cells that a forward swipe covers before this one.
fn speed_ratio_before(cell: Cell, speeds: CalmSpeeds) -> F64 {
  var lowest = F64.infinity(), highest = 0.0
  for place in cell - 16..=cell {
    along = place * (speeds.size - 1)
    from = F64(speeds[along / 416])
    to = F64(speeds[along.ceil_div(416)])
    speed = (from * from + (to * to - from * from) * F64(along % 416) / 416.0).sqrt()
    lowest = min(lowest, speed)
    highest = max(highest, speed)
  }

  highest / lowest
}

fn first_verdict(card: Card, hand: Hand) -> Verdict {
  var reader = Reader.new()
  reader.swipe(swipe(card, hand))
}

test "a clean card reads both ways as the speed changes" (speeds: CalmSpeeds, seed: Int) {
  for direction in Direction.all {
    expect "{first_verdict(Card.new(sample), calm(direction, speeds, seed))}" == "read: {sample}"
  }
}

test "no hand gets the wrong text" (
  direction: Direction,
  speeds: WildSpeeds,
  jitter_percent: u8,
  seed: Int,
) {
  hand = Hand { direction, speeds: speeds.map(speed => speed), jitter_percent, seed }
  expect first_verdict(Card.new(sample), hand) is not :read(text) or text.bytes() == sample
}

test "an erased patch is found worn at its near edge, by two different hands" (
  slot: Slot,
  width: PatchWidth,
  speeds: CalmSpeeds,
  seed: Int,
) {
  if slot == 0 { return }  // That's the opening mark, which has tests of its own.
  var card = Card.new(sample), reader = Reader.new()
  card.erase(first_cell(slot), min(first_cell(slot) + width, 414))
  expect reader.swipe(swipe(card, Hand { speeds: [200] })) is :unsure(_)

  // A patch that leaves under 28 cells of margin hides the far end, so the card has to be turned
  // too.
  if 415 - (first_cell(slot) + width) < 28 {
    expect reader.swipe(swipe(card, Hand { direction: :backward })) is :unsure(turned)
      and turned.fault is :no_mark
  }

  var verdict = reader.swipe(swipe(card, calm(:forward, speeds, seed)))
  if verdict is :bad_swipe(doubt) {
    // The card gets the benefit of the doubt, but only if the hand really was lurching there.
    expect doubt.fault is :unsteady and doubt.place?.slot == slot
    expect speed_ratio_before(first_cell(slot), speeds) > 1.15
    verdict = reader.swipe(swipe(card, Hand { speeds: [600] }))
  }

  expect verdict is :worn(failure) and failure.place?.slot == slot
}

test "a hand that brakes hard into a scratch costs one more swipe" {
  var card = Card.new(sample), reader = Reader.new()
  card.erase(first_cell(22), first_cell(22) + 2)
  expect reader.swipe(swipe(card)) is :unsure(_)
  expect reader.swipe(swipe(card, calm(:forward, [1305, 250, 250], 0))) is :bad_swipe(_)
  expect reader.swipe(swipe(card)) is :worn(_)
}

test "one lost reversal anywhere in the text is found within a slot, from either end" {
  intervals = swipe(Card.new(sample), Hand { speeds: [200] })
  for at in 32 + 12 + 1..32 + 43 * 12 - 1 {
    damaged = intervals[..at - 1] + [intervals[at - 1] + intervals[at]] + intervals[at + 1..]
    var reader = Reader.new()
    expect reader.swipe(damaged) is :unsure(failure) and failure.place?.slot == (at - 33) / 12
    expect reader.swipe(damaged.reversed()) is :unsure(other) | :worn(other)
      and other.place?.slot == (at - 32) / 12
  }
}

test "a flaw in a margin only matters near the mark, and never from the other end" {
  for cell in 0..32 {
    var card = Card.new(sample)
    card.flip(cell)
    expect first_verdict(card, Hand { direction: :backward }) is :read(_)
    if cell < 16 { expect first_verdict(card, Hand {}) is :read(_) }
  }
}

test "one wild interval anywhere never gives the wrong text" (at: Cell, interval: u32) {
  var intervals = swipe(Card.new(sample)), reader = Reader.new()
  intervals[at] = interval
  expect reader.swipe(intervals) is not :read(text) or text.bytes() == sample
}

test "the shortest and longest intervals are safe" {
  var reader = Reader.new()
  expect reader.swipe(List.filled(1000, u32(0))) is :bad_swipe(fast) and fast.fault is :too_fast
  expect reader.swipe(List.filled(1000, u32.max_value())) is :bad_swipe(slow)
    and slow.fault is :too_slow
}
