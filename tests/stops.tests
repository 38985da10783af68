// Checks that a good card never pays for a stop in its data, if it then goes through.

import keycard/simulator { Card, Hand, swipe }
import ./helpers/answers { answer, answers, jerked, missing_at_12 }
import ./helpers/cards { met }
import ./helpers/guests { Guest, lifted }
import ./helpers/noise { Pulses, noise_at }
import ./helpers/ranges { LongStop, TimePercent }

// The data's intervals. Two cells take three of them, on average.
type DataInterval = Int where 44 <= it <= 548
type AnyStop = u32 where 1 <= it <= 2000

// The card stops after `at` intervals, is pulled back over `tug` of them, stops again and goes on.
fn tugged(intervals: [u32], at: Size, tug: Size, stop: u32, second_stop: u32) -> List<u32> {
  back = intervals[at - tug..at].reversed()
  intervals[..at] + [stop] + back + [second_stop] + intervals[at - tug..]
}

test "a good card that snags, is tugged back and goes through has jerked" {
  card = Card.new("Room 412")
  forward = tugged(swipe(card), 290, 45, 100_000, 100_000)
  expect answers(List.filled(5, forward)) == List.filled(5, "{jerked} at slot 21, going forward")

  slow = swipe(card, Hand { direction: :backward, speeds: [100] })
  backward = tugged(slow, 290, 15, 50_000, 50_000)
  expect answers([backward, backward]) == List.filled(2, "{jerked} at slot 22, going backward")
}

test "a scratch isn't taken for a tug because stray pulses outnumber the reversals that it took" {
  var card = Card.new("Room 412")
  card.erase(130, 133)

  // A hand has just one mishap, so each pulse is spliced in from a swipe of its own.
  var intervals = swipe(card)
  for cell in reverse 200..=340 by 20 {
    before = lifted(card, cell).size
    spiked = swipe(card, Hand { mishap: :spike(cell) })
    intervals = intervals[..before] + spiked[before..before + 2] + intervals[before + 1..]
  }

  expect answers([intervals, intervals]) == ["unsure: {missing_at_12}", "worn: {missing_at_12}"]
}

test "a good card that stops in its data and goes through has jerked, whatever the tug" (
  guest: Guest,
  at: DataInterval,
  back_to: DataInterval,
  cells: LongStop,
  second_cells: AnyStop,
  noise_after: List<u32>,
) {
  intervals = swipe(guest.card(), guest.hand())
  cell = guest.micros_at(32 + (at - 32) * 2 / 3)
  for tug in [0, min(1, at - 44), (at - back_to).abs() % (at - 43), at - 44] {
    for stop in [16 * cell, cells * cell] {
      signal = tugged(intervals, at, tug, stop, second_cells * cell)
      expect answer(signal).starts_with(jerked)
      expect answer(signal + noise_after).starts_with(jerked)
    }
  }
}

test "a tug is still a jerk if a stray pulse spoils the closing mark" {
  spiked = swipe(Card.new("Room 412"), Hand { mishap: :spike(each(376..384)) })
  expect answer(tugged(spiked, 290, 45, 100_000, 100_000)) == "{jerked} at slot 21, going forward"
}

test "a snag is still a jerk after one pulse before the stripe" {
  snagged = [u32(667)] + swipe(Card.new("Room 412"), Hand { mishap: :snag(200, 20ms) })
  expect answers(List.filled(5, snagged)) == List<Text>.filled(5, jerked)
}

test "a snag after one pulse doesn't back up a lift" {
  card = Card.new("Room 412")
  snagged = [u32(667)] + swipe(card, Hand { mishap: :snag(100, 20ms) })
  ended_early = "unsure: the signal ended early at slot 21, going forward"
  expect answers([lifted(card, 200), snagged, lifted(card, 200)])
    == [ended_early, jerked, ended_early]
}

test "a stop in a good card's data is a jerk after any pulses, with or without a tug" (
  guest: Guest,
  pulses: Pulses,
  at: DataInterval,
  back_to: DataInterval,
  cells: AnyStop,
) {
  noise = noise_at(guest, 0, pulses)
  met_cell = min(32 + (at - 32) * 2 / 3, 375)
  cell = guest.micros_at(met_cell)
  snag = Hand { ..guest.hand(), mishap: :snag(met(guest.direction, met_cell), 1us * cells * cell) }
  expect answer(noise + swipe(guest.card(), snag)).starts_with(jerked)

  tug = (at - back_to).abs() % (at - 43)
  signal = tugged(swipe(guest.card(), guest.hand()), at, tug, max(cells, 16) * cell, cells * cell)
  expect answer(noise + signal).starts_with(jerked)
}

test "pulses before the stripe don't excuse a sudden change of speed" (
  guest: Guest,
  pulses: Pulses,
  at: DataInterval,
  percent: TimePercent,
) {
  var intervals = swipe(guest.card(), guest.hand())
  for edit interval in intervals[at..] { interval = interval * percent / 100 }
  if answer(intervals).starts_with("bad swipe") {
    expect answer(noise_at(guest, 0, pulses) + intervals).starts_with("bad swipe")
  }
}

test "a crawl that stops and then hurries on isn't taken for wipes that forge a mark" {
  var intervals = swipe(Card.new("Room 412"), Hand { speeds: [20], mishap: :snag(200, 160ms) })
  for edit interval in intervals[290..] { interval /= 2 }
  expect answer(intervals) == "bad swipe: the swipe was too slow at slot 21, going forward"
}
