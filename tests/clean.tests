// Swipes clean cards at every speed in the range, with more jitter than the proof allows for.

import keycard { Direction, Reader }
import keycard/simulator { Card, Hand, Speed, swipe }
import ./helpers/answers { first_verdict }
import ./helpers/cards { Letters, sample, text_of }
import ./helpers/guests { Guest, backward }
import ./helpers/ranges { Jitter, SpeedInRange }

type SpeedPercent = Int where 50 <= it <= 200
type Changes = List<SpeedPercent> where it.size <= 7

// Whether one reader gives the text from each end.
fn reads_both_ways(text: Str, hand: Hand) -> Bool {
  card = Card.new(text)
  var reader = Reader.new()
  for direction in Direction.all {
    :read(found) = reader.swipe(swipe(card, Hand { ..hand, direction })) else return false
    if found.bytes() != text { return false }
  }

  true
}

test "a clean card reads at every steady speed in the range" {
  set_time_limit(120s)
  for speed in 25..=2000 {
    expect reads_both_ways("Room {speed}", Hand { speeds: [speed], jitter_percent: 4, seed: speed })
  }
}

test "a clean card reads as the speed halves and doubles, anywhere in the range" (
  letters: Letters,
  any_speed: SpeedInRange,
  changes: Changes,
  jitter_percent: Jitter,
  seed: Int,
) {
  for first in [25, any_speed, 2000] {
    var speeds: List<Speed> = [first]
    for at, percent in changes { speeds.push((speeds[at] * percent / 100).clamp(25, 2000)) }
    expect reads_both_ways(text_of(letters), Hand { speeds, jitter_percent, seed })
  }
}

test "a clean card reads as the speed crosses the whole range" (
  letters: Letters,
  jitter_percent: Jitter,
  seed: Int,
) {
  rising: List<Speed> = [25, 50, 100, 200, 400, 800, 1600, 2000]
  for speeds in [rising, rising.reversed()] {
    expect reads_both_ways(text_of(letters), Hand { speeds, jitter_percent, seed })
  }
}

test "a swipe is never refused for its speed alone" {
  expect reads_both_ways("Room 412", Hand { speeds: [each(21, 2200)] })
}

test "nine cells of the first margin are enough, and eight aren't" {
  intervals = swipe(Card.new("Room 412"), Hand { direction: each(Direction.all) })
  var reader = Reader.new()
  expect "{reader.swipe(intervals[32 - 9..])}" == "read: Room 412"
  expect reader.swipe(intervals[32 - 8..]) is :unsure(failure) and failure.fault is :no_mark
}

test "a clean card reads both ways as the speed changes" (guest: Guest) {
  for direction in Direction.all {
    expect first_verdict(swipe(Card.new(sample), Hand { ..guest.calm_hand(), direction }))
      == "read: {sample}"
  }
}

test "a flaw in a margin only matters near the mark, and never from the other end" {
  for cell in 0..32 {
    var card = Card.new(sample)
    card.flip(cell)
    expect first_verdict(swipe(card, backward)) == "read: {sample}"
    if cell < 16 { expect first_verdict(swipe(card)) == "read: {sample}" }
  }
}
