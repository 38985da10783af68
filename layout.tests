import ./tests/helpers/cards { sample }

type DataSlot = Int where 1 <= it <= 42
type Change = Int where 1 <= it < value_count

// Returns the words with one character changed to another that passes its own check.
fn changed(words: Words, slot: DataSlot, change: Change) -> Words {
  value = code.value_of(words[slot]) else panic("the slot has a character")
  var result = words
  result[slot] = code.word_of(reduced(Int(value) + change))
  result
}

test "a stripe, worked by hand" {
  // A is 15 and B is 16. 15 + 16 + 18 + 18 is 67, and 15 + 2 * 16 + 41 * 18 + 42 * 18 is 23 * 67.
  values = [u8(15), 16] + List.filled(38, u8(0)) + [u8(18), 18]
  expect write("AB")[..] == [mark] + values.map(value => code.word_of(value)) + [mark]
}

test "reading undoes writing" (values: List<Value>) {
  text = values.filter_map(value => code.character_of(value))
  if text.size > max_text_size {
    expect write(text) fails :too_long
    return
  }

  expect read(write(text)).bytes() == text
}

test "the shortest and longest texts, and spaces at the ends, come back whole" {
  text = each("", " a ", "zzzzzzzzzzzzzzzzzzzzzzzzzzzzzzzzzzzzzzzz")
  expect "{read(write(text))}" == text
}

test "a text that a card can't hold is refused" {
  expect write("z".repeat(41)) fails :too_long
  expect write("Café") fails :unknown_character(3)
}

test "any one wrong bit fails its character's check" {
  for slot in 0..slot_count {
    for bit in 0..8 {
      var words = write(sample)
      words[slot] ^= u8(1) << bit
      expect not fits_slot(words[slot], slot)
      expect read(words) fails :bad_character(found) and found == slot
    }
  }
}

test "the final check finds any one wrong character" {
  for slot in 1..=42 {
    for change in 1..value_count {
      expect read(changed(write(sample), slot, change)) fails :final_check(found) and found == slot
    }
  }
}

test "the final check catches two wrong characters" (a: DataSlot, b: DataSlot, change: Change) {
  if a == b { return }
  for other in 1..value_count {
    expect read(changed(changed(write(sample), a, change), b, other)) fails :final_check(_)
  }
}

test "text after padding is refused, even with a right final check" {
  // These changes turn the B into padding, and leave both sums as they were.
  words = changed(changed(changed(write("ABC"), 2, value_count - 16), 1, 8), 3, 8)
  expect read(words) fails :bad_character(3)
}
