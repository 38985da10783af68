test "the words, worked by hand" {
  expect word_of(padding) == 0b0001_0111
  expect word_of(1) == 0b0001_1011
  expect word_of(66) == 0b1110_1000
}

test "every character has a value of its own" {
  var count = 0
  for byte in 0..256 {
    value = value_of_character(u8(byte)) else continue
    expect character_of(value) == u8(byte)
    count += 1
  }

  expect count == value_count - 1
  expect character_of(padding) is none
}

test "one wrong bit fails a word's check" (value: Value) {
  for bit in 0..word_bits { expect value_of(word_of(value) ^ (u8(1) << bit)) is none }
}

test "any number of faded ones fails a word's check" (value: Value, kept: u8) {
  word = word_of(value)
  expect (value_of(word & kept) is not none) == (word & kept == word)
}

// The decoder takes eight zeros in a row to mean that it's in a margin.
test "two words never have seven zeros in a row between them" {
  words = [mark] + copy word_by_value[..]
  for first in words {
    for second in words { expect first.trailing_zeros() + second.leading_zeros() <= 6 }
  }
}
