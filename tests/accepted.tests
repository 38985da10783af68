// Shows the answers that README.md gives as known limits, so that none changes unnoticed.

import keycard { Desk }
import keycard/simulator { Card, Hand, swipe }
import ./helpers/answers { answer, answers, jerked }
import ./helpers/cards { fade }
import ./helpers/guests { backward }

fn last_of(count: Size, intervals: List<u32>) -> Text {
  answers(List.filled(count, intervals))[count - 1]
}

test "a smear in the first margin can cost a read from that end" {
  var card = Card.new("Room 412")
  card.smear(11, [0.29, 0.0, -0.21, 0.2])
  expect answers([swipe(card), swipe(card, backward)]) == [jerked, "read: Room 412"]
}

test "a failed final check counts against the card at any speed" {
  var card = Card.new("Room 412")
  card.flip(104)
  card.flip(107)
  expect last_of(2, swipe(card, Hand { speeds: [21] }))
    == "worn: the final check failed at slot 9, going forward"
}

test "some dead cards are never given up" {
  var flawed = Card.new("Room 412"), smeared = Card.new("Room 412")
  flawed.erase(14, 49)
  flawed.erase(390, 392)
  fade(edit flawed, 351, 372)
  smeared.smear(177, [-0.13, 0.32, 0.04, 0.0, -0.04, -0.22])
  for (card, kind) in [(flawed, "unsure"), (smeared, "bad swipe")] {
    signals = List.filled_by(20, at => swipe(card, if at % 2 == 0 { Hand {} } else { backward }))
    expect answers(signals).all(found => found.starts_with(kind))
  }
}

test "a good card can be given up for what the guest did" {
  card = Card.new("Room 412")
  expect last_of(5, swipe(card, Hand { speeds: [19] })).starts_with("unreadable")

  pushed_in = swipe(card)[..200]
  for pause in [List<u32>(), [1_000_000]] {
    expect last_of(5, pushed_in + pause + pushed_in.reversed()).starts_with("unreadable")
  }

  stalling = Hand { ..backward, speeds: [870, 7, 1432, 633], jitter_percent: 3, seed: 372250565 }
  expect last_of(2, swipe(card, stalling)).starts_with("worn")
}

test "a short stop and a tug can pass for a scratch" {
  intervals = swipe(Card.new("Room 412"))
  rest = intervals[245..290].reversed() + [100_000] + intervals[245..]
  expect answer(intervals[..290] + [11 * 667] + rest).starts_with("unsure: reversals are missing")
  expect answer(intervals[..290] + [12 * 667] + rest).starts_with(jerked)
}

test "a stop that comes after other trouble can go unblamed" {
  card = Card.new("Room 412")

  // A hand has just one mishap, so the stray pulse is spliced in from a swipe of its own.
  before = swipe(card, Hand { mishap: :lift(100) }).size
  spiked = swipe(card, Hand { mishap: :spike(100) })
  snagged = swipe(card, Hand { mishap: :snag(200, 20ms) })
  expect answers([spiked[..before + 2] + snagged[before + 1..], swipe(card)])
    == ["unsure: a reversal is out of place at slot 8, going forward", "read: Room 412"]
}

test "a reader that works one time in three isn't doubted" {
  var desk = Desk.new()
  for _ in 0..10 {
    for _ in 0..2 {
      for _ in 0..4 {
        expect desk.swipe([]) is :unsure(_) and not desk.is_in_doubt()
      }

      expect desk.swipe([]) is :unreadable(_) and not desk.is_in_doubt()
      desk.next_card()
      expect not desk.is_in_doubt()
    }

    expect "{desk.swipe(swipe(Card.new("Room 412")))}" == "read: Room 412"
    desk.next_card()
    expect not desk.is_in_doubt()
  }
}

test "noise can give a scratch in the closing mark the very look of a snag" {
  var card = Card.new("")
  card.erase(378, 381)
  card.flip(386)
  signal = swipe(card, Hand { speeds: [250] })
  expect answer(signal) == "unsure: reversals are missing at slot 43, going forward"

  // The flip and these pulses make up the count, and the signal ends in 32 that are alike.
  expect answer(signal + [801, 801, 801]) == "{jerked} at slot 43, going forward"
}
