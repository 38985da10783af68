import ./simulator { Card, Hand, first_cell, swipe }
import ./tests/helpers/cards { Letters, sample, text_of }
import ./tests/helpers/ranges { Jitter }

type HandSpeed = Int where 100 <= it <= 1500

fn decode(intervals: [u32]) -> Text {
  var decoder = Decoder.new()
  for interval in intervals { decoder.push(interval) }
  "{decoder.finish()}"
}

// Returns the fault and the slot of a swipe that fails.
fn trouble(intervals: [u32]) -> (Fault, Slot?) {
  text = decode(intervals) catch found { return (found.fault, found.place?.slot) }
  panic("it read as {text}")
}

test "a clean card gives its text in either direction" (
  letters: Letters,
  speed: HandSpeed,
  jitter_percent: Jitter,
  seed: Int,
) {
  text = text_of(letters)
  for direction in Direction.all {
    hand = Hand { direction, speeds: [speed], jitter_percent, seed }
    expect decode(swipe(Card.new(text), hand)) == text
  }
}

test "the speed can change many times over in one swipe" {
  hands: List<List<simulator.Speed>> = [
    [1, 1500],
    [1500, 30],
    [60, 900, 150, 1200, 60],
    [25],
    [2000],
  ]
  for speeds in hands {
    for direction in Direction.all {
      expect decode(swipe(Card.new(sample), Hand { direction, speeds })) == sample
    }
  }
}

test "noise before and after the stripe is ignored" (
  before: List<u32>,
  after: List<u32>,
  direction: Direction,
) {
  expect decode(before + swipe(Card.new(sample), Hand { direction }) + after) == sample
}

test "a flipped bit is found in the same slot from either end" {
  for slot in 1..last_slot {
    for bit in 0..word_bits {
      var card = Card.new(sample)
      card.flip(first_cell(slot) + bit)
      for direction in Direction.all {
        expect trouble(swipe(card, Hand { direction })) == (:bad_character, slot)
      }
    }
  }
}

test "two flips that pass a character's check are found by the final check" {
  var card = Card.new("")
  card.flip(first_cell(7))  // Padding is 0001_0111, and this makes it 1001_0110.
  card.flip(first_cell(7) + 7)
  expect trouble(swipe(card, Hand { direction: each(Direction.all) })) == (:final_check, 7)
}

test "a damaged mark is missed from its own end, and found from the other" {
  var card = Card.new(sample)
  card.flip(first_cell(0) + each(0..word_bits))
  expect trouble(swipe(card)) == (:no_mark, none)
  expect trouble(swipe(card, Hand { direction: :backward })) == (:bad_character, 0)
}

test "a swipe that ends early never gives text" {
  intervals = swipe(Card.new(sample))
  for size in 0..32 + 44 * 12 {
    expected: (Fault, Slot?) = match size {
      0..=7 => (:no_signal, none)
      8..=43 => (:no_mark, none)
      else => (:cut_short, (size - 32) / 12)
    }

    expect trouble(intervals[..size]) == expected
  }

  expect decode(intervals[..32 + 44 * 12]) == sample
}

test "a diagnosis says how far the swipe had got" {
  var intervals = swipe(Card.new(sample), Hand { direction: :backward })
  intervals[100] = 2000
  place = Place { slot: 38, direction: :backward }
  expect decode(intervals) fails found
    and found == Diagnosis { fault: :unsteady, place, interval: 100 }
}

test "a swipe that's too fast or too slow is blamed on the hand" {
  card = Card.new(sample)
  direction = each(Direction.all)
  expect trouble(swipe(card, Hand { direction, speeds: [3000] })) == (:too_fast, none)
  expect trouble(swipe(card, Hand { direction, speeds: [500, 3500] })) is (:too_fast, some(_))
  expect trouble(swipe(card, Hand { direction, speeds: [40, 10] })) is (:too_slow, some(_))
}

test "a hand that stops partway is blamed, with the place" {
  card = Card.new(sample)
  expect trouble(swipe(card, Hand { speeds: [400, 1, 400] })) == (:unsteady, 21)
  expect trouble(swipe(card, Hand { speeds: [400, 1, 1] })) == (:unsteady, 21)
}

test "damage isn't blamed on a hand that's moving well" (
  slot: Slot,
  speed: HandSpeed,
  jitter_percent: Jitter,
  seed: Int,
) {
  var card = Card.new(sample)
  card.erase(first_cell(slot) + 2, first_cell(slot) + 5)
  for direction in Direction.all {
    (fault, found) =
      trouble(swipe(card, Hand { direction, speeds: [speed, 500], jitter_percent, seed }))
    is_opening = slot == if direction is :forward { 0 } else { last_slot }
    expect (fault, found) == if is_opening { (:no_mark, none) } else { (:gap, slot) }
  }
}

test "a snag is told from an erased patch that leaves as long a silence" {
  direction = each(Direction.all)
  cells = each(8, 30, 150)
  card = Card.new(sample)
  snagged = Hand { direction, speeds: [200], mishap: :snag(first_cell(20) + 4, 1ms * cells) }
  expect trouble(swipe(card, snagged)) == (:unsteady, 20)

  var erased = card
  erased.erase(first_cell(20) + 4, first_cell(20) + 4 + cells)
  expect trouble(swipe(erased, Hand { direction, speeds: [200] })) is (:gap, _)
}

test "a long snag is the hand's even if the last margin is lost too" {
  intervals = swipe(Card.new(sample), Hand { mishap: :snag(first_cell(9), 200ms) })
  expect trouble(intervals[..intervals.size - 32]) == (:unsteady, 9)
}

test "a yank with no warning is blamed on the hand" {
  var intervals = swipe(Card.new(sample))
  for edit interval in intervals[32 + 12 * each(1..44)..] { interval /= 3 }
  expect trouble(intervals) is (:unsteady, some(_))
}

test "a stray pulse isn't blamed on the hand" {
  hand = Hand { direction: each(Direction.all), mishap: :spike(first_cell(5) + each(1..7)) }
  expect trouble(swipe(Card.new(sample), hand)) is (:off_beat | :bad_character, some(5))
}

test "a yank is still the hand's if the reader goes on to lose reversals" {
  intervals = swipe(Card.new(sample), Hand { direction: :backward, speeds: [314, 141, 3941] })
  expect intervals.size < swipe(Card.new(sample)).size
  expect trouble(intervals) == (:unsteady, 21)
}

test "text after padding is a bad character, in the same slot from either end" {
  // This turns the B into padding, and changes its neighbors so that the final check still passes.
  var card = Card.new("ABC")
  for (slot, from, to) in [(1, u8(15), u8(23)), (2, 16, 0), (3, 17, 25)] {
    flips = code.word_of(from) ^ code.word_of(to)
    for bit in 0..word_bits {
      if (flips <<% bit) & 0x80 != 0 { card.flip(first_cell(slot) + bit) }
    }
  }

  expect trouble(swipe(card, Hand { direction: each(Direction.all) })) == (:bad_character, 3)
}

test "a hand that stops in the first margin is blamed, with no place" {
  margin = List.filled(12, u32(1000))
  expect trouble(margin + [1200, 1450, 1750]) == (:unsteady, none)
  expect trouble(margin + [1000, 1000, 1000]) == (:no_mark, none)
}

test "a run with no mark is only too fast if it can't be ones at a speed in the range" {
  expect trouble(List.filled(12, u32(50)) + [100]) == (:no_mark, none)
  expect trouble(List.filled(13, u32(50)) + [100]) == (:too_fast, none)
  expect trouble(List.filled(12, u32(49)) + [100]) == (:too_fast, none)
}

test "a steady run with no mark is only too slow if it outlasts a stripe at the lowest speed" {
  // Each interval is two cells at 25 mm a second, and a stripe has 416.
  expect trouble(List.filled(208, u32(16_000))) == (:no_mark, none)
  expect trouble(List.filled(209, u32(16_000))) == (:too_slow, none)
}
