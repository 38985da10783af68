// Checks that a swipe is said to have jerked when the hand did, and not for the card's damage.

import keycard/simulator { Card, Cell, Hand, swipe }
import ./helpers/answers {
  first_verdict, jerked, no_start, verdicts, when_repeated, when_turned_twice,
}
import ./helpers/cards { erase_as_met, fade_as_met, met }
import ./helpers/failures { failure_of }
import ./helpers/guests { Guest, crackle, ending_at, swipes, turned }
import ./helpers/ranges { EarlyDataCell, SpeedInRange, TimePercent }

type FewCells = Int where 1 <= it <= 12

type Damage = flip | fade | scratch(FewCells)

// The card stops dead for as long as so many cells would take.
fn Guest.snagging_hand(self, at: Cell, cells: FewCells) -> Hand {
  Hand { ..@steady_hand(), mishap: :snag(met(@direction, at), 200ms * cells / @speed) }
}

fn Guest.damaged_card(self, damage: Damage, from: EarlyDataCell) -> Card {
  var card = @card()
  match damage {
    :flip => card.flip(met(@direction, from))
    :fade => fade_as_met(edit card, @direction, from, from + 7)
    :scratch(width) => erase_as_met(edit card, @direction, from, min(from + width, 375))
  }

  card
}

test "a half-wiped card with a ragged edge is found worn" {
  var card = Card.new("Room 412")
  card.erase(196, 197)
  card.erase(200, 415)
  expect when_turned_twice(card, Hand {})[2]
    == "worn: the signal ended early at slot 20, going forward"
}

test "a steady hand finds a damaged card worn, however little of the stripe follows the damage" (
  guest: Guest,
  damage: Damage,
  from: EarlyDataCell,
) {
  var card = guest.damaged_card(damage, from)
  for edge in reverse from..from + 30 {
    erase_as_met(edit card, guest.direction, edge, 415)

    // A flip that makes seven ones in a row can get a brisk guest told to slow down.
    var hands: List<Hand> = [guest.steady_hand(), turned(guest.steady_hand())]
    if failure_of(swipe(card, hands[1]))?.fault == :too_fast {
      hands.push(Hand { ..hands[1], speeds: [900] })
    }

    hands.push(guest.steady_hand())
    expect verdicts(swipes(card, hands))[hands.size - 1].starts_with("worn")
  }
}

test "a hand that falters and then stops for good doesn't get a good card called worn" {
  intervals = swipe(Card.new("Room 412"), Hand { speeds: [200], mishap: :lift(200) }) + [1500]
  expect when_repeated(intervals) == "unsure: the signal ended early at slot 21, going forward"
}

test "a half-wiped card is found worn by a hand that slows as the card leaves" {
  var card = Card.new("Room 412")
  card.erase(200, 415)
  expect when_turned_twice(card, Hand { speeds: [100, 1200, 100] })[2]
    == "worn: the signal ended early at slot 21, going forward"
}

test "a wiped start is blamed on no hand for what it does in the far margin" (
  guest: Guest,
  depth: EarlyDataCell,
  last_speed: SpeedInRange,
) {
  var card = guest.card()
  erase_as_met(edit card, guest.direction, 0, depth)
  hand = Hand { direction: guest.direction, speeds: ending_at(guest.speed, last_speed) }
  expect first_verdict(swipe(card, hand)) == no_start
}

test "noise after the stripe turns neither a snag into wear, nor a scratch into a snag" {
  var card = Card.new("Room 412")
  expect when_repeated(swipe(card, Hand { mishap: :snag(200, 20ms) }) + crackle)
    == "bad swipe: the swipe jerked or stopped at slot 21, going forward"

  card.erase(130, 139)
  expect when_repeated(swipe(card) + crackle)
    == "worn: reversals are missing at slot 12, going forward"
}

test "nothing beyond eight cells of the far margin moves the blame" (
  guest: Guest,
  damage: Damage,
  from: EarlyDataCell,
  noise: List<u32>,
) {
  snagged = swipe(guest.card(), guest.snagging_hand(from, 10))
  damaged = swipe(guest.damaged_card(damage, from), guest.steady_hand())
  for unseen in 0..=24 {
    expect when_repeated(snagged[..snagged.size - unseen] + noise).starts_with(jerked)
    expect when_repeated(damaged[..damaged.size - unseen] + noise).starts_with("worn")
  }
}

test "a brief snag doesn't get a good card called worn" {
  hand = Hand { speeds: [40], mishap: :snag(200, 20ms) }
  expect when_repeated(swipe(Card.new("Room 412"), hand)) == "{jerked} at slot 21, going forward"
}

test "on a good card, a snag of a cell or more is blamed on the hand" (
  guest: Guest,
  at: EarlyDataCell,
  cells: FewCells,
) {
  intervals = swipe(guest.card(), guest.snagging_hand(at, cells))
  expect when_repeated(intervals).starts_with(jerked)
}

test "on a good card, a sudden change of speed is read or blamed on the hand" (
  guest: Guest,
  from: EarlyDataCell,
  percent: TimePercent,
) {
  // A milder one may leave the stripe's length looking right. test/limits.stet counts those.
  if 60 < percent < 85 or 125 < percent < 170 { return }
  var intervals = swipe(guest.card(), guest.steady_hand())
  for edit interval in intervals[32 + (from - 32) * 3 / 2..] { interval = interval * percent / 100 }

  expect when_repeated(intervals).cut(':').0 is "read" | "bad swipe"
}

test "a scratch isn't taken for a snag because flips have made up the count of reversals" (
  guest: Guest,
  from: EarlyDataCell,
) {
  var card = guest.damaged_card(:scratch(1), from)
  for cell in from + 2..min(from + 40, 376) {
    card.flip(met(guest.direction, cell))
    expect when_repeated(swipe(card, guest.steady_hand())).starts_with("worn")
  }
}
