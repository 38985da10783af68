// Checks that a card is only called worn once some swipe of it has gone through.

import keycard { Reader }
import keycard/simulator { Card, Cell, Hand, Mishap, swipe }
import ./helpers/answers { missing_at_12, no_start, verdicts }
import ./helpers/cards { Letters, card_of, erased, fade, met }
import ./helpers/guests { Guest, backward, forward, lifted, swipes }
import ./helpers/noise { crackle }
import ./helpers/ranges { DataCell, ShiftPercent }

type SnagMillis = Int where 1 <= it <= 100
type WhipSpeed = Int where 2600 <= it <= 20_000

type Stumble = snag(SnagMillis) | spike

fn Guest.stumbling_hand(self, stumble: Stumble, at: Cell) -> Hand {
  mishap: Mishap = match stumble {
    :snag(millis) => :snag(met(@direction, at), 1ms * millis)
    :spike => :spike(met(@direction, at))
  }

  Hand { ..@calm_hand(), mishap }
}

// A hand has just one mishap, so this cuts its signal where a lift would.
fn with_lift(card: Card, hand: Hand, cell: Cell) -> List<u32> {
  count = swipe(card, Hand { ..hand, mishap: :lift(cell) }).size
  copy swipe(card, hand).first_items(count)
}

test "a good card that snags and is lifted out stays unsure" {
  card = Card.new("Room 412")
  fumble = with_lift(card, Hand { mishap: :snag(200, 20ms) }, 260)
  unsure = "unsure: reversals are missing at slot 21, going forward, so turn"
  expect verdicts([fumble, fumble, fumble, swipe(card, backward)], :with_turn)
    == [unsure, unsure, unsure, "read: Room 412"]
}

test "a swipe that stopped short counts as the earlier failure for one that goes through" {
  card = erased(130, 133)
  expect verdicts([lifted(card, 260), lifted(card, 393)], :with_turn)
    == ["unsure: {missing_at_12}, so turn", "worn: {missing_at_12}"]
}

test "a card with a scratched closing mark goes through, since its far margin is whole" {
  intervals = swipe(erased(376, 379))
  var reader = Reader.new()
  first = reader.swipe(intervals)
  expect "{first}" == "unsure: reversals are missing at slot 43, going forward"
  expect first.advice() == "Swipe again, the same way."
  expect "{reader.swipe(intervals)}" == "worn: reversals are missing at slot 43, going forward"
}

test "a good card that's lifted out in its data is never worn, whatever came before the lift" (
  guest: Guest,
  stumble: Stumble,
  at: DataCell,
) {
  card = guest.card()
  for lift in at..376 by 23 {
    fumble = with_lift(card, guest.stumbling_hand(stumble, at), met(guest.direction, lift))
    for verdict in verdicts([fumble, fumble, fumble + crackle], :with_turn) {
      expect verdict.starts_with("bad swipe") or verdict.ends_with("so turn")
    }
  }
}

test "after any trouble, a swipe goes through at the eighth cell beyond a sound mark" {
  var card = Card.new("Room 412")
  match each("scratch", "flip", "final check") {
    "scratch" => card.erase(130, 133)
    "flip" => card.flip(130)

    // This turns padding into another character.
    else => for cell in [128, 135] { card.flip(cell) }
  }

  for cell in 260..416 {
    for after in [crackle[..0], crackle[..]] {
      second = verdicts([swipe(card), lifted(card, cell) + after], :with_turn)[1]
      if cell < 392 {
        expect not second.starts_with("worn")
      } else {
        expect second.starts_with("worn")
      }
    }
  }
}

test "whatever has become of the closing mark, it takes 28 cells of margin to go through" {
  for last in 376..384 {
    for first in [200, 375, last] {
      var card = erased(130, 133)
      if first == last { card.flip(last) } else { card.erase(first, last) }

      // A flip can leave four zeros of the mark, which pass for margin.
      lift = if first == last and last == 383 { 407 } else { 411 }
      expect verdicts([swipe(card), lifted(card, lift), lifted(card, 412) + crackle], :with_turn)
        == ["unsure: {missing_at_12}", "unsure: {missing_at_12}, so turn", "worn: {missing_at_12}"]
    }
  }
}

test "a wipe over the closing mark and into the margin hides the far end, and costs a turn" {
  card = erased(300, 388)
  unsure = "unsure: reversals are missing at slot 33, going forward, so turn"
  expect verdicts(swipes(card, [forward, forward, backward, forward]), :with_turn)
    == [unsure, unsure, no_start, "worn: reversals are missing at slot 33, going forward"]
}

test "a fade of a margin's length passes for the far end" {
  var card = Card.new("Room 412")
  fade(edit card, 130, 170)
  expect verdicts([lifted(card, 260), lifted(card, 260)], :with_turn)[1].starts_with("worn")
}

test "a smear in the closing mark doesn't hide a whole margin" (shifts: [ShiftPercent; 12]) {
  var card = Card.new("Room 412")
  card.smear(376, shifts.map(percent => F64(percent) / 100.0))
  expect not verdicts([swipe(card)], :with_turn)[0].ends_with("so turn")
}

test "a smeared closing mark that takes two cells of the margin doesn't hide it" {
  var card = Card.new("Room 412")
  card.smear(378, [0.08, -0.15, 0.0, 0.0, -0.08, 0.03, -0.06])
  expect verdicts([swipe(card), swipe(card)], :with_turn)[1].starts_with("worn")
}

test "a good card that's lifted out three times stays unsure" {
  card = Card.new("Room 412")
  ended_early = "unsure: the signal ended early at slot 21, going forward, so turn"
  expect verdicts([lifted(card, 200), lifted(card, 20), lifted(card, 200)], :with_turn)
    == [ended_early, no_start, ended_early]
}

test "no swipe of a good card that ends before the closing mark backs up a lift" (
  guest: Guest,
  stumble: Stumble,
  at: Cell,
) {
  card = guest.card()
  for lift in (at % 5)..376 by 5 {
    // Most stumbles that cost a swipe its start are in or near the first mark.
    fumble = with_lift(card, guest.stumbling_hand(stumble, at % 48), met(guest.direction, lift))
    for signal in [fumble, crackle + fumble + crackle] {
      found = verdicts([lifted(card, 200), signal, lifted(card, 200)], :with_turn)
      expect not found.any(verdict => verdict.starts_with("worn"))
    }
  }
}

test "a hand so fast that the ones lose their middles doesn't pass for a far margin" (
  letters: Letters,
  speed: WhipSpeed,
  lift: DataCell,
) {
  card = card_of(letters)

  // The hand is calm for the first quarter of the stripe, and then yanks.
  var intervals = lifted(card, min(lift, 104))
  whipped = swipe(card, Hand { speeds: [speed], mishap: :lift(lift) })
  intervals.extend(whipped[min(104, whipped.size)..])
  var reader = Reader.new()
  expect reader.swipe(intervals) is :unsure(failure) | :bad_swipe(failure)
    and failure.has_stopped_short
}

test "a good card that's whipped and lifted out doesn't back up a lift" {
  card = Card.new("Room 412")
  fumble = swipe(card, Hand { speeds: [4800, 1800, 1600, 1000, 1700, 1400], mishap: :lift(360) })
  expect verdicts([lifted(card, 200), fumble, lifted(card, 200)], :with_turn)[2]
    .ends_with("so turn")
}

test "a card that's pushed in and pulled back shows a mark and a margin, and so seems to go through" {
  card = Card.new("Room 412")
  pulled_back = lifted(card, 100) + lifted(card, 100).reversed()
  expect verdicts([lifted(card, 200), pulled_back, lifted(card, 200)], :with_turn)[1..]
    == [no_start, "worn: the signal ended early at slot 21, going forward"]
}
