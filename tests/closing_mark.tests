// Checks that noise beyond the closing mark doesn't move the blame for trouble in it.

import keycard/simulator { Card, Hand, swipe }
import ./helpers/answers { answer, answers, jerked, no_start }
import ./helpers/cards { erase_as_met, met }
import ./helpers/guests { Guest }
import ./helpers/noise { Pulses, noise_at }
import ./helpers/ranges { LongStop }

type ScratchWidth = Int where 1 <= it <= 8

// These count from the end of the card that goes in first.
type MarkCell = Int where 376 <= it < 384
type FarMarginCell = Int where 384 <= it < 416
type Flips = List<FarMarginCell> where it.size <= 8

const missing = "reversals are missing at slot 43, going forward"

// A good card that snags in its closing mark gives a stripe's count of intervals, and ends with
// just 32 that are alike. NOTES.md's rule 8 lets a scratch be blamed if noise gives it that very
// look.
fn looks_snagged(signal: [u32]) -> Bool {
  var alike_count = 1
  for at in reverse 1..signal.size {
    (one, other) = (Int(signal[at - 1]), Int(signal[at]))
    if 2 * max(one, other) > 3 * min(one, other) { break }
    alike_count += 1
  }

  signal.size == 2 * 32 + 44 * 12 and alike_count == 32
}

fn expect_same_answer(signal: List<u32>, alone: Str) {
  found = answer(signal)
  expect found == alone or (looks_snagged(signal) and found.starts_with(jerked))
}

test "a scratched closing mark is found worn with two pulses after the stripe" {
  var card = Card.new("Room 412")
  card.erase(382, 383)
  signal = swipe(card) + [1500, 1500]
  expect answers([signal, signal]) == ["unsure: {missing}", "worn: {missing}"]
}

test "a scratched closing mark is found worn with two flipped bits in the far margin" {
  var card = Card.new("Room 412")
  card.erase(383, 384)
  card.flip(400)
  card.flip(415)
  expect answers([swipe(card), swipe(card, Hand { direction: :backward }), swipe(card)])
    == ["unsure: {missing}", no_start, "worn: {missing}"]
}

test "a good card that snags in its closing mark has jerked" {
  snagged = Hand { mishap: :snag(380, each(4ms, 20ms)) }
  expect answer(swipe(Card.new("Room 412"), snagged)) == "{jerked} at slot 43, going forward"
}

test "nothing beyond a scratch in the closing mark changes the answer" (
  guest: Guest,
  from: MarkCell,
  width: ScratchWidth,
  flips: Flips,
  pulses: Pulses,
) {
  var card = guest.card()
  erase_as_met(edit card, guest.direction, from, from + width - 1)
  alone = answer(swipe(card, guest.hand()))
  expect not alone.starts_with("bad swipe")

  noise = noise_at(guest, 415, pulses)
  expect_same_answer(swipe(card, guest.hand()) + noise, alone)
  for cell in flips {
    if cell >= from + width { card.flip(met(guest.direction, cell)) }
    expect answer(swipe(card, guest.hand())) == alone
    expect_same_answer(swipe(card, guest.hand()) + noise, alone)
  }
}

test "pulses after the stripe don't get the hand blamed for a scratch that runs into the mark" (
  guest: Guest,
  pulses: Pulses,
) {
  for from in 369..376 {
    var card = guest.card()
    erase_as_met(edit card, guest.direction, from, from + 7)
    signal = swipe(card, guest.hand()) + noise_at(guest, 415, pulses)
    expect answer(signal).starts_with("unsure: reversals are missing")
  }
}

test "no amount of noise after a whole margin makes a wide scratch a stop" {
  var card = Card.new("Room 412")
  card.erase(360, 383)
  for count in 0..100 {
    expect answer(swipe(card) + List.filled(count, u32(1500)))
      == "unsure: reversals are missing at slot 41, going forward"
  }
}

test "a good card that stops for long in its closing mark has jerked, whatever pulses follow" (
  guest: Guest,
  at: MarkCell,
  cells: LongStop,
  pulses: Pulses,
) {
  for stop in [16, cells] {
    wait = 1us * stop * guest.micros_at(at)
    signal =
      swipe(guest.card(), Hand { ..guest.hand(), mishap: :snag(met(guest.direction, at), wait) })
    expect answer(signal).starts_with(jerked)
    expect answer(signal + noise_at(guest, 415, pulses)).starts_with(jerked)
  }
}
