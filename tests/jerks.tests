// Checks that a swipe is said to have jerked when the hand did, and not for the card's damage.

import keycard/simulator { Card, Cell, Hand, swipe }
import ./helpers/answers { jerked, when_repeated }
import ./helpers/cards { met }
import ./helpers/guests { Damage, FewCells, Guest }
import ./helpers/noise { crackle }
import ./helpers/ranges { EarlyDataCell, TimePercent }

// The card stops dead for as long as so many cells would take.
fn Guest.snagging_hand(self, at: Cell, cells: FewCells) -> Hand {
  Hand { ..@steady_hand(), mishap: :snag(met(@direction, at), 200ms * cells / @speed) }
}

test "a hand that falters and then stops for good doesn't get a good card called worn" {
  intervals = swipe(Card.new("Room 412"), Hand { speeds: [200], mishap: :lift(200) }) + [1500]
  expect when_repeated(intervals) == "unsure: the signal ended early at slot 21, going forward"
}

test "noise after the stripe turns neither a snag into wear, nor a scratch into a snag" {
  var card = Card.new("Room 412")
  expect when_repeated(swipe(card, Hand { mishap: :snag(200, 20ms) }) + crackle)
    == "bad swipe: the swipe jerked or stopped at slot 21, going forward"

  card.erase(130, 139)
  expect when_repeated(swipe(card) + crackle)
    == "worn: reversals are missing at slot 12, going forward"
}

test "nothing beyond eight cells of the far margin moves the blame" (
  guest: Guest,
  damage: Damage,
  from: EarlyDataCell,
  noise: List<u32>,
) {
  snagged = swipe(guest.card(), guest.snagging_hand(from, 10))
  damaged = swipe(guest.damaged_card(damage, from), guest.steady_hand())
  for unseen in 0..=24 {
    expect when_repeated(snagged[..snagged.size - unseen] + noise).starts_with(jerked)
    expect when_repeated(damaged[..damaged.size - unseen] + noise).starts_with("worn")
  }
}

test "a brief snag doesn't get a good card called worn" {
  hand = Hand { speeds: [40], mishap: :snag(200, 20ms) }
  expect when_repeated(swipe(Card.new("Room 412"), hand)) == "{jerked} at slot 21, going forward"
}

test "on a good card, a snag of a cell or more is blamed on the hand" (
  guest: Guest,
  at: EarlyDataCell,
  cells: FewCells,
) {
  intervals = swipe(guest.card(), guest.snagging_hand(at, cells))
  expect when_repeated(intervals).starts_with(jerked)
}

test "on a good card, a sudden change of speed is read or blamed on the hand" (
  guest: Guest,
  from: EarlyDataCell,
  percent: TimePercent,
) {
  // A milder one may leave the stripe's length looking right. test/limits.stet counts those.
  if 60 < percent < 85 or 125 < percent < 170 { return }
  var intervals = swipe(guest.card(), guest.steady_hand())
  for edit interval in intervals[32 + (from - 32) * 3 / 2..] { interval = interval * percent / 100 }

  expect when_repeated(intervals).cut(':').0 is "read" | "bad swipe"
}

test "a scratch isn't taken for a snag because flips have made up the count of reversals" (
  guest: Guest,
  from: EarlyDataCell,
) {
  var card = guest.damaged_card(:scratch(1), from)
  for cell in from + 2..min(from + 40, 376) {
    card.flip(met(guest.direction, cell))
    expect when_repeated(swipe(card, guest.steady_hand())).starts_with("worn")
  }
}
