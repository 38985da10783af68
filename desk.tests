import ./simulator { Card, Cell, Hand }
import ./tests/helpers/answers { missing_at_12 }
import ./tests/helpers/cards { erased }
import ./tests/helpers/guests { backward, forward, lifted, swipes }

const good_card = Card.new("Room 412")
const read = "read: Room 412"
const nothing_sensed = "nothing was sensed, after 0 intervals"

fn good(hand: Hand = Hand {}) -> List<u32> { simulator.swipe(good_card, hand) }

fn spiked(cell: Cell) -> List<u32> { good(Hand { mishap: :spike(cell) }) }

fn scratched(hand: Hand = Hand {}) -> List<u32> { simulator.swipe(erased(130, 133), hand) }

fn Desk.answers(edit self, signals: [List<u32>]) -> List<Text> {
  signals.map(intervals => "{@swipe(intervals)}")
}

// Returns each answer's kind, and its slot if it has one, as in "unsure at 12".
fn Desk.outlines(edit self, signals: [List<u32>]) -> List<Text> {
  @answers(signals).map(answer => {
    kind = answer.cut(':').0
    if answer.cut_text(" at slot ").1 is some(rest) {
      "{kind} at {rest.cut(',').0}"
    } else {
      "{kind}"
    }
  })
}

test "a blank card is unreadable from its fifth swipe on" {
  var desk = Desk.new()
  for _ in 0..4 { expect "{desk.swipe([])}" == "unsure: {nothing_sensed}" }
  for _ in 0..2 {
    answer = desk.swipe([])
    expect "{answer}" == "unreadable: {nothing_sensed}" and answer.advice() == "Replace the card."
  }

  desk.next_card()
  expect desk.answers([good()]) == [read]
}

test "a snag and a lift aren't strikes, and a card that's given up can still be read" {
  var desk = Desk.new()
  expect desk.outlines([spiked(50), spiked(100), spiked(150), spiked(200)])
    == ["unsure at 2", "unsure at 8", "unsure at 14", "unsure at 21"]
  expect desk.swipe(good(Hand { speeds: [40], mishap: :snag(200, 20ms) })) is :bad_swipe(_)
  expect desk.swipe(lifted(good_card, 300)) is :unsure(failure) and failure.fault is :cut_short
  expect desk.outlines([spiked(250), good()]) == ["unreadable at 27", "read"]
}

test "a fifth strike that makes the card worn is answered worn" {
  var desk = Desk.new()
  expect desk.outlines([spiked(50), spiked(100), spiked(150), spiked(200), spiked(50)])
    == ["unsure at 2", "unsure at 8", "unsure at 14", "unsure at 21", "worn at 2"]
}

test "after the fifth strike, only strikes are unreadable" {
  var desk = Desk.new()
  for _ in 0..300 { _ = desk.swipe([]) }
  expect desk.outlines([
    lifted(good_card, 300),
    good(Hand { speeds: [3500] }),
    lifted(good_card, 20),
  ]) == ["unsure at 33", "bad swipe", "unreadable"]
}

test "a read, next card and cleaned each forget the card's failures and strikes" {
  var desk = Desk.new()
  _ = desk.answers([[], [], [], scratched()])
  match each("read", "next card", "cleaned") {
    "read" => _ = desk.swipe(good())
    "next card" => desk.next_card()
    else => desk.cleaned()
  }

  expect desk.outlines([scratched(), [], [], [], []])
    == ["unsure at 12", "unsure", "unsure", "unsure", "unreadable"]
}

test "next card and cleaned drop a swipe that's under way" {
  var desk = Desk.new()
  expect desk.outlines([scratched()]) == ["unsure at 12"]
  for interval in scratched()[..100] { desk.push(interval) }
  if each(true, false) { desk.next_card() } else { desk.cleaned() }
  expect desk.answers([scratched(), scratched()])
    == ["unsure: {missing_at_12}", "worn: {missing_at_12}"]
}

test "a desk words a Reader's verdicts and advice as it does, from intervals one at a time" {
  var desk = Desk.new(), reader = Reader.new()
  for intervals in [
    good(),
    good(Hand { speeds: [3500] }),
    lifted(good_card, 300),
    scratched(),
    scratched(),
  ] {
    for interval in intervals { desk.push(interval) }
    (answer, verdict) = (desk.finish(), reader.swipe(intervals))
    expect "{answer}" == "{verdict}" and answer.advice() == verdict.advice()
  }
}

test "a crawl over a scratch is told to go faster" {
  var desk = Desk.new()
  answer = desk.swipe(scratched(Hand { speeds: [22] }))
  expect "{answer}" == "bad swipe: the swipe was too slow at slot 12, going forward"
  expect answer.advice() == "Swipe again, a little faster."
}

test "a snag is told to go smoothly" {
  var desk = Desk.new()
  expect desk.swipe(good(Hand { mishap: :snag(200, 20ms) })).advice()
    == "Swipe again, in one smooth movement."
}

test "one interval is no signal, and is counted in the singular" {
  var desk = Desk.new()
  expect desk.answers([[667]]) == ["unsure: nothing was sensed, after 1 interval"]
}

// Swipes the next card once with each signal.
fn Desk.serve(edit self, signals: [List<u32>]) -> List<Text> {
  @next_card()
  @outlines(signals)
}

fn after_three_rough_cards() -> Desk {
  var desk = Desk.new()
  for _ in 0..3 {
    expect desk.serve([spiked(100)]) == ["unsure at 8"] and not desk.is_in_doubt()
    expect desk.outlines([good()]) == ["read"]
  }

  expect desk.is_in_doubt()
  desk
}

test "three rough reads put the reader in doubt, until it's cleaned" {
  var desk = after_three_rough_cards()
  desk.next_card()
  for _ in 0..2 {
    answer = desk.swipe(scratched())
    expect "{answer}" == "check the reader: {missing_at_12}"
    expect answer.advice() == "Clean the reader, and try a card that's known to be good."
  }

  expect desk.swipe(scratched(Hand { mishap: :lift(100) })) is :unsure(failure)
    and failure.fault is :cut_short
  desk.cleaned()
  expect not desk.is_in_doubt()
  expect desk.outlines([scratched(), scratched()]) == ["unsure at 12", "worn at 12"]
}

test "a rough read stops counting after eight more reads" {
  var desk = after_three_rough_cards()
  for _ in 0..5 { expect desk.serve([good()]) == ["read"] }
  expect desk.serve([scratched()]) == ["check the reader at 12"]
  expect desk.serve([good()]) == ["read"] and not desk.is_in_doubt()
  expect desk.serve([scratched(), scratched()]) == ["unsure at 12", "worn at 12"]
}

test "a lift and a swipe with no place don't make a read rough" {
  var desk = Desk.new()
  for _ in 0..3 {
    desk.next_card()
    for (intervals, outline) in [
      (lifted(good_card, 200), "unsure at 21"),
      ([], "unsure"),
      (good(), "read"),
    ] {
      expect desk.outlines([intervals]) == [outline] and not desk.is_in_doubt()
    }
  }

  expect desk.serve([scratched(), scratched()]) == ["unsure at 12", "worn at 12"]
}

test "strikes that are answered check the reader make a read rough, and so keep the doubt alive" {
  var desk = after_three_rough_cards()
  for _ in 0..10 {
    expect desk.serve([spiked(100), good()]) == ["check the reader at 8", "read"]
    expect desk.is_in_doubt()
  }
}

test "in doubt, neither a blank card nor a half-wiped one is given up" {
  var desk = after_three_rough_cards()
  desk.next_card()
  for _ in 0..6 {
    expect "{desk.swipe([])}" == "check the reader: {nothing_sensed}"
  }

  expect desk.serve(swipes(erased(200, 415), [forward, backward, forward]))
    == ["unsure at 21", "check the reader", "check the reader at 21"]
  expect desk.swipe(good(Hand { speeds: [3500] })) is :bad_swipe(_)
}

test "three cards that are given up put the reader in doubt, and only a read clears that" {
  var desk = Desk.new()
  for _ in 0..3 {
    expect desk.serve([scratched(), scratched(), scratched()])
      == ["unsure at 12", "worn at 12", "worn at 12"]
    expect not desk.is_in_doubt()
  }

  desk.next_card()
  expect desk.is_in_doubt()
  expect desk.outlines([scratched()]) == ["check the reader at 12"]
  desk.cleaned()
  expect desk.outlines([scratched()]) == ["check the reader at 12"]
  expect desk.serve([good()]) == ["read"] and not desk.is_in_doubt()
  expect desk.serve([scratched(), scratched()]) == ["unsure at 12", "worn at 12"]
}

test "a dead reader costs three cards, however often it's cleaned" {
  var desk = Desk.new(), lost_count = 0
  for _ in 0..300 {
    lost_count += Int(desk.serve([[], [], [], [], []]).has("unreadable"))
    desk.cleaned()
  }

  expect lost_count == 3
}

fn after_two_worn_cards() -> Desk {
  var desk = Desk.new()
  for _ in 0..2 {
    expect desk.serve([scratched(), scratched()])[1] == "worn at 12"
  }

  desk
}

test "a card counts once, though it's given up again after a cleaning, or next card is repeated" {
  var desk = after_two_worn_cards()
  desk.cleaned()
  expect desk.outlines([scratched(), scratched()])[1] == "worn at 12"
  for _ in 0..3 { desk.next_card() }
  expect not desk.is_in_doubt()
}

test "a card that's given up and then read only counts if it's given up again" {
  var desk = after_two_worn_cards()
  expect desk.serve([spiked(50), spiked(50), good()]) == ["unsure at 2", "worn at 2", "read"]
  is_given_up_again = each(false, true)
  if is_given_up_again { _ = desk.answers([spiked(50), spiked(50)]) }
  for _ in 0..2 {
    expect desk.serve([scratched(), scratched()])[1] == "worn at 12"
  }

  desk.next_card()
  expect desk.is_in_doubt() == is_given_up_again
}

fn Desk.restart(edit self) {
  self = Desk.from_memo(@memo()) else panic("a desk gave this memo")
}

test "a new desk's memo is 0, which makes a desk like a new one, and 65,535 is refused" {
  expect Desk.new().memo() == 0
  var desk = Desk.from_memo(0) else panic("0 was refused")
  expect not desk.is_in_doubt()
  expect desk.outlines([scratched(), scratched()]) == ["unsure at 12", "worn at 12"]
  expect Desk.from_memo(65_535) is none
}

test "rough reads add up across restarts, until the reader is cleaned" {
  var desk = Desk.new()
  for number in 1..=3 {
    expect desk.outlines([spiked(100)]) == ["unsure at 8"] and not desk.is_in_doubt()
    expect desk.outlines([good()]) == ["read"] and desk.is_in_doubt() == (number == 3)
    desk.next_card()
    desk.restart()
    expect desk.is_in_doubt() == (number == 3)
  }

  expect desk.outlines([scratched()]) == ["check the reader at 12"]
  desk.next_card()
  desk.cleaned()
  desk.restart()
  expect not desk.is_in_doubt()
  expect desk.outlines([scratched(), scratched()]) == ["unsure at 12", "worn at 12"]
}

test "cleaning lifts a memo's doubt if it came from rough reads, but not from cards given up" {
  expect Desk.from_memo(6)?.is_in_doubt() == false

  var dirty = Desk.from_memo(7) else panic("7 was refused")
  expect dirty.is_in_doubt()
  dirty.cleaned()
  expect not dirty.is_in_doubt() and dirty.memo() == 0

  var dead = Desk.from_memo(770) else panic("770 was refused")
  expect dead.is_in_doubt()
  dead.cleaned()
  expect dead.is_in_doubt() and dead.memo() == 768
}

test "a restart keeps the order of the last eight reads" {
  var desk = after_three_rough_cards()
  for _ in 0..2 { expect desk.serve([good()]) == ["read"] }
  desk.next_card()
  desk.restart()
  for _ in 0..3 {
    expect desk.serve([good()]) == ["read"] and desk.is_in_doubt()
  }

  expect desk.serve([good()]) == ["read"] and not desk.is_in_doubt()
}

test "cards that are given up add up across restarts, until one is read" {
  var desk = after_two_worn_cards()
  desk.next_card()
  desk.restart()
  expect not desk.is_in_doubt()
  expect desk.outlines([scratched(), scratched()]) == ["unsure at 12", "worn at 12"]
  desk.next_card()
  expect desk.is_in_doubt()
  desk.cleaned()
  desk.restart()
  expect desk.is_in_doubt()
  expect desk.outlines([scratched()]) == ["check the reader at 12"]
  expect desk.serve([good()]) == ["read"] and not desk.is_in_doubt()
}

test "a restart leaves behind the card's failures, and a swipe that's under way" {
  var desk = Desk.new()
  expect desk.outlines([scratched()]) == ["unsure at 12"]
  for interval in scratched()[..100] { desk.push(interval) }
  desk.restart()
  expect desk.answers([scratched(), scratched()])
    == ["unsure: {missing_at_12}", "worn: {missing_at_12}"]
}

test "a restart leaves behind the card's strikes" {
  var desk = Desk.new()
  expect desk.outlines([[], [], [], []]) == ["unsure", "unsure", "unsure", "unsure"]
  desk.restart()
  expect desk.outlines([[], [], [], [], []])
    == ["unsure", "unsure", "unsure", "unsure", "unreadable"]
}

test "taking a memo in the middle of a swipe changes nothing" {
  var desk = Desk.new()
  expect desk.outlines([scratched()]) == ["unsure at 12"]
  for interval in scratched()[..100] { desk.push(interval) }
  expect desk.memo() == 0
  expect desk.answers([scratched()[100..]]) == ["worn: {missing_at_12}"]
}

test "a dead reader costs three cards, though it's switched off without a call of next card" {
  var desk = Desk.new(), lost_count = 0
  for _ in 0..10 {
    lost_count += Int(desk.outlines([[], [], [], [], []]).has("unreadable"))
    desk.restart()
    expect desk.is_in_doubt() == (lost_count == 3)
  }

  expect lost_count == 3
}

test "a memo's high byte counts the cards given up, and its low byte marks the rough reads" {
  var desk = Desk.new()
  for _ in 0..2 {
    _ = desk.serve([spiked(100), good()])
    _ = desk.serve([good()])
  }

  expect desk.memo() == 0b1010
  for _ in 0..3 { _ = desk.serve([scratched(), scratched()]) }
  expect desk.memo() == 3 * 256 + 0b1010
}

// Finds the memo of every desk that cards and cleanings can lead to, without making one from a
// memo.
fn reachable_memos() -> Set<u16> {
  cards: List<List<List<u32>>> = [[good()], [spiked(100), good()], [[], [], [], [], []]]
  var memos = Set.of([Desk.new().memo()]), desks: List<Desk> = [Desk.new()]
  while desks.pop() is some(desk) {
    var next_desks = cards.map(signals => {
      var next = desk
      for intervals in signals { _ = next.swipe(intervals) }
      next.next_card()
      next
    })

    var cleaned = desk
    cleaned.cleaned()
    next_desks.push(cleaned)
    for next in next_desks {
      if not memos.has(next.memo()) { desks.push(next) }
      memos.add(next.memo())
    }
  }

  memos
}

test "a number is accepted just if some desk gives it, and the desk that it makes gives it back" {
  memos = reachable_memos()

  // Any eight reads with no card given up, or one to three cards with at most two rough reads.
  expect memos.size == 256 + 3 * (1 + 8 + 28)
  for number in 0..=65_535 {
    memo = u16(number)
    expect Desk.from_memo(memo)?.memo() == if memos.has(memo) { memo } else { none }
  }
}
