// Checks that a scratch is found, and in the right slot, by generated guests.

import keycard { Reader, Slot }
import keycard/simulator { Card, Cell, Hand, first_cell, swipe }
import ./helpers/cards { sample }
import ./helpers/guests { Guest }
import ./helpers/ranges { CalmSpeeds }

type PatchWidth = Int where 2 <= it <= 100

// The highest speed over the lowest, in the 16 cells that a forward swipe covers before this one.
fn speed_ratio_before(cell: Cell, speeds: CalmSpeeds) -> F64 {
  var lowest = F64.infinity(), highest = 0.0
  for place in cell - 16..=cell {
    along = place * (speeds.size - 1)
    from = F64(speeds[along / 416])
    to = F64(speeds[along.ceil_div(416)])
    speed = (from * from + (to * to - from * from) * F64(along % 416) / 416.0).sqrt()
    lowest = min(lowest, speed)
    highest = max(highest, speed)
  }

  highest / lowest
}

// Expects a patch that begins at a slot to be found worn there, when the second swipe is a guest's.
fn expect_worn_patch(slot: Slot, width: PatchWidth, guest: Guest) {
  var card = Card.new(sample), reader = Reader.new()
  card.erase(first_cell(slot), min(first_cell(slot) + width, 414))
  expect reader.swipe(swipe(card, Hand { speeds: [200] })) is :unsure(_)

  // A patch that leaves under 28 cells of margin hides the far end, so the card has to be turned
  // too.
  if 415 - (first_cell(slot) + width) < 28 {
    expect reader.swipe(swipe(card, Hand { direction: :backward })) is :unsure(turned)
      and turned.fault is :no_mark
  }

  var verdict = reader.swipe(swipe(card, Hand { ..guest.calm_hand(), direction: :forward }))
  if verdict is :bad_swipe(doubt) {
    // The card gets the benefit of the doubt, but only if the hand really was lurching there.
    expect doubt.fault is :unsteady and doubt.place?.slot == slot
    expect speed_ratio_before(first_cell(slot), guest.calm_speeds) > 1.15
    verdict = reader.swipe(swipe(card, Hand { speeds: [600] }))
  }

  expect verdict is :worn(failure) and failure.place?.slot == slot
}

test "an erased patch is found worn at its near edge, by two different hands" (
  slot: Slot,
  width: PatchWidth,
  guest: Guest,
) {
  // Slot 0 is the opening mark, which has tests of its own.
  if slot > 0 { expect_worn_patch(slot, width, guest) }

  // Few guests happen to lurch just at the patch, so this one does.
  expect_worn_patch(22, width, Guest { ..guest, calm_speeds: [1305, 250, 250] })
}

test "a hand that brakes hard into a scratch costs one more swipe" {
  var card = Card.new(sample), reader = Reader.new()
  card.erase(first_cell(22), first_cell(22) + 2)
  expect reader.swipe(swipe(card)) is :unsure(_)
  braking = Hand { speeds: [1305, 250, 250], jitter_percent: 3 }
  expect reader.swipe(swipe(card, braking)) is :bad_swipe(_)
  expect reader.swipe(swipe(card)) is :worn(_)
}

test "one lost reversal anywhere in the text is found within a slot, from either end" {
  intervals = swipe(Card.new(sample), Hand { speeds: [200] })
  for at in 32 + 12 + 1..32 + 43 * 12 - 1 {
    damaged = intervals[..at - 1] + [intervals[at - 1] + intervals[at]] + intervals[at + 1..]
    var reader = Reader.new()
    expect reader.swipe(damaged) is :unsure(failure) and failure.place?.slot == (at - 33) / 12
    expect reader.swipe(damaged.reversed()) is :unsure(other) | :worn(other)
      and other.place?.slot == (at - 32) / 12
  }
}
