// Compares the package with a slow, plain reader that's written from README.md's description of the
// stripe. It only copes with a steady forward swipe, at 1,000 microseconds a cell.

import keycard { Direction, Reader, Slot }
import keycard/simulator { Card, Hand, first_cell, swipe }
import ./helpers/cards { Letters, text_of }

const alphabet = " -/0123456789:ABCDEFGHIJKLMNOPQRSTUVWXYZabcdefghijklmnopqrstuvwxyz"
const mark = "11010001"

fn plain_bits(intervals: [u32]) -> Text {
  var bits = "", time = 0
  for interval in intervals {
    time += interval
    if time % 1000 == 0 {
      bits.add(if interval == 1000 { "0" } else { "1" })
    }
  }

  bits
}

fn plain_text(bits: Str) -> Text? {
  data_words = List
    .filled_by(256, number => number.to_radix(2, 8))
    .filter(
      word => word.count("1") == 4 and word != "00001111" and word != "11110000" and word != mark
    )
  words = List.filled_by(44, slot => bits[32 + 8 * slot..40 + 8 * slot])
  if words[0] != mark or words[43] != mark { return none }

  var values = List<Int>(), sum = 0, weighted_sum = 0
  for slot in 1..=42 {
    value = try data_words.find_where(word => word == words[slot])
    values.push(value)
    sum += value
    weighted_sum += slot * value
  }

  if sum % 67 != 0 or weighted_sum % 67 != 0 { return none }
  values.truncate(40)
  while values.last() == 0 { _ = values.pop() }
  if values.has(0) { return none }
  values.map(value => alphabet[value - 1..value]).join("")
}

type Bit = Int where 0 <= it < 8

// Two flips in a slot often pass its check, and the same bit twice is no damage at all.
type Damage = List<(Slot, Bit, Bit)> where it.size <= 3

test "the reader gives text exactly when a plain one does" (letters: Letters, damage: Damage) {
  written = text_of(letters)
  var card = Card.new(written)
  for (slot, first, second) in damage {
    card.flip(first_cell(slot) + first)
    card.flip(first_cell(slot) + second)
  }

  expected = plain_text(plain_bits(swipe(card, Hand { speeds: [200] })))
  if damage.is_empty() { expect expected == written }
  for direction in Direction.all {
    var reader = Reader.new()
    verdict = reader.swipe(swipe(card, Hand { direction, speeds: [150, 700, 300] }))
    found: Text? = if verdict is :read(text) { "{text}" } else { none }
    expect found == expected
  }
}
