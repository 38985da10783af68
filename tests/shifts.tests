// Compares a desk with a plain one that keeps lists, over long random shifts, and checks the rules
// that must always hold.

import keycard { Answer, Desk, Diagnosis, Reader, Verdict }
import random { Rng }
import keycard/simulator { Card, Hand, swipe }

type Step = swipe(List<u32>) | push(List<u32>) | next_card | cleaned | restart

// Each card and hand is rare in some shifts and common in others, so that runs of them happen.
fn random_shift(seed: Int) -> List<Step> {
  var rng = random.new(seed)
  choices = every_kind_of_step(seed)
  var weights = List<F64>(), steps = List<Step>()
  for _ in choices { weights.push(0.01 + rng.float().powi(3)) }
  for _ in 0..200 {
    if rng.below(6) == 0 { steps.push(:next_card) }
    steps.push(choices[rng.weighted(weights) else panic("every weight is positive")])
  }

  steps
}

fn every_kind_of_step(seed: Int) -> List<Step> {
  good = Card.new("Room 412")
  var scratched = copy good, wiped = copy good
  scratched.erase(130, 133)
  wiped.erase(200, 415)
  [
    :swipe(swipe(good)),
    :swipe([]),
    :swipe(swipe(good, Hand { mishap: :spike(50) })),
    :swipe(swipe(good, Hand { stray_pulses: 2, seed })),
    :swipe(swipe(good, Hand { mishap: :lift(20) })),
    :swipe(swipe(good, Hand { mishap: :lift(200) })),
    :swipe(swipe(good, Hand { speeds: [3500] })),
    :swipe(swipe(good, Hand { mishap: :snag(130, 20ms) })),
    :swipe(swipe(scratched)),
    :swipe(swipe(scratched, Hand { mishap: :lift(260) })),
    :swipe(swipe(wiped, Hand { direction: :backward })),
    :push(swipe(good, Hand { mishap: :lift(100) })),
    :next_card,
    :cleaned,
    :restart,
  ]
}

fn take_step(edit desk: Desk, step: Step) -> Answer? {
  match step {
    :swipe(intervals) => return desk.swipe(intervals)
    :push(intervals) => for interval in intervals { desk.push(interval) }
    :next_card => desk.next_card()
    :cleaned => desk.cleaned()
    :restart => desk = Desk.from_memo(desk.memo()) else panic("a desk gave this memo")
  }

  none
}

// This is written from the rules' words, and shares only the Reader with the real desk.
type PlainDesk {
  reader: Reader = Reader.new(),
  card_number: Int = 0,
  strikes: List<Diagnosis> = [],
  // Whether each read since the last cleaning was rough.
  reads: List<Bool> = [],
  // The numbers of the cards that have been given up since the last read.
  given_up: Set<Int> = Set(),
}

fn PlainDesk.is_in_doubt(self) -> Bool {
  @reads.last_items(8).count(is_rough => is_rough) >= 3
    or @given_up.count(number => number != @card_number) >= 3
}

fn PlainDesk.take_step(edit self, step: Step) -> Text? {
  match step {
    :swipe(intervals) => return @answer(@reader.swipe(intervals))
    :push(intervals) => for interval in intervals { @reader.push(interval) }
    // A restart keeps the reads and the cards given up, and leaves no card in hand.
    :next_card | :restart => {
      @card_number += 1
      @forget_card()
    }
    :cleaned => {
      @reads.clear()
      @forget_card()
    }
  }

  none
}

fn PlainDesk.forget_card(edit self) {
  @reader = Reader.new()
  @strikes.clear()
}

fn PlainDesk.answer(edit self, verdict: Verdict) -> Text {
  (:bad_swipe(failure) | :unsure(failure) | :worn(failure)) = verdict else {
    @reads.push(@strikes.any(strike => strike.place is not none))
    @given_up = Set()
    @forget_card()
    return "{verdict}"
  }

  is_strike =
    not failure.fault.is_the_hands and not (failure.place is not none and failure.has_stopped_short)
  if is_strike { @strikes.push(failure) }
  is_worn = verdict is :worn(_)
  if @is_in_doubt() and (is_strike or is_worn) { return "check the reader: {failure}" }

  is_unreadable = is_strike and @strikes.size >= 5 and not is_worn
  if is_worn or is_unreadable { @given_up.add(@card_number) }
  if is_unreadable { "unreadable: {failure}" } else { "{verdict}" }
}

test "a desk answers as a plain one does" (seed: Int) {
  var desk = Desk.new(), plain = PlainDesk {}
  for step in random_shift(seed) {
    expect take_step(edit desk, step).map(answer => "{answer}") == plain.take_step(step)
    expect desk.is_in_doubt() == plain.is_in_doubt()
  }
}

test "no card is given up in doubt, and no more than three without a read" (seed: Int) {
  var desk = Desk.new(), card_number = 0, given_up = Set<Int>()
  for step in random_shift(seed) {
    if step is :next_card | :restart { card_number += 1 }
    was_in_doubt = desk.is_in_doubt()
    answer = take_step(edit desk, step) else continue
    if answer is :read(_) { given_up = Set() }
    if answer.advice() == "Replace the card." {
      given_up.add(card_number)
      expect not was_in_doubt and not desk.is_in_doubt() and given_up.size <= 3
    }
  }
}

test "at any step, a restart would keep a doubt, and hold no swipe against the next card" (
  seed: Int,
) {
  var desk = Desk.new(), scratched = Card.new("Room 412")
  scratched.erase(130, 133)
  failing = swipe(scratched)
  for step in random_shift(seed) {
    _ = take_step(edit desk, step)
    var restarted = Desk.from_memo(desk.memo()) else panic("a desk gave this memo")
    expect restarted.is_in_doubt() or not desk.is_in_doubt()
    expect restarted.swipe(failing) is not :worn(_) | :unreadable(_)
    for _ in 0..3 { expect restarted.swipe([]) is not :unreadable(_) }
  }
}

test "leaving out the swipes that are blamed on the hand changes no other answer" (seed: Int) {
  var desk = Desk.new(), spared = Desk.new()
  for step in random_shift(seed).filter(each => each is not :push(_)) {
    answer = take_step(edit desk, step)
    if answer is not some(:bad_swipe(_)) { expect take_step(edit spared, step) == answer }
    expect desk.is_in_doubt() == spared.is_in_doubt()
  }
}

test "the shifts reach every answer, and both kinds of doubt" {
  var seen = Set<Text>()
  for seed in 0..30 {
    var plain = PlainDesk {}
    for step in random_shift(seed) {
      if plain.take_step(step) is some(answer) { seen.add(answer.cut(':').0) }
      if plain.is_in_doubt() {
        seen.add(if plain.given_up.size < 3 { "dirty" } else { "dead" })
      }
    }
  }

  expect seen.keys().sorted()
    == ["bad swipe", "check the reader", "dead", "dirty", "read", "unreadable", "unsure", "worn"]
}
