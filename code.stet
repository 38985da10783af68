// The character code. Each character is a word of eight bits, exactly four of which are ones, and
// that count is the character's check. It catches any one wrong bit, and also any number of ones
// that have faded into zeros, which is how a stripe tends to wear.
//
// There are 70 such words. 0000_1111 and 1111_0000 aren't used, so no two words have more than six
// zeros in a row between them. One word is the mark, and the other 67, in rising order, stand for
// the values 0 to 66.

pub const word_bits = 8

// Each zero is one interval between reversals, and each one is two.
pub const word_intervals = 12

// This is prime, which the final check relies on.
pub const value_count = 67

pub type Value = u8 where it < value_count

// Stands at each end of the data. It begins and ends with a one, so it shows where the zeros of the
// margin stop, and it's different backward, so it shows which way the card is moving.
pub const mark: u8 = 0b1101_0001

// The value that fills the room after the text.
pub const padding: Value = 0

// The characters for the values 1 to 66.
const alphabet = " -/0123456789:ABCDEFGHIJKLMNOPQRSTUVWXYZabcdefghijklmnopqrstuvwxyz"

// What `value_by_word` has for a word that stands for no value.
const no_value: u8 = 0xff

const word_by_value: List<u8> = list_words()
const value_by_word: [u8; 256] = list_values()

pub fn word_of(value: Value) -> u8 {
  claim value_of(result) == value

  word_by_value[value]
}

// Returns none if the word fails its check.
pub fn value_of(word: u8) -> Value? {
  claim (result is not none) == is_data_word(word)
  claim if result is some(value) { word_by_value[value] == word }

  Value.of(value_by_word[word])
}

// The character check, stated without the tables.
pub spec fn is_data_word(word: u8) -> Bool {
  word.count_ones() == 4 and word != 0b0000_1111 and word != 0b1111_0000 and word != mark
}

// Returns none for a character that a card can't hold.
pub fn value_of_character(character: u8) -> Value? {
  claim (result is not none) == is_character(character)
  claim if result is some(value) { character_of(value) == character }

  Value.of(try alphabet.bytes.find(character) + 1)
}

// Returns none for padding.
pub fn character_of(value: Value) -> u8? {
  claim result == plain_character(value)

  alphabet.get(Int(value) - 1)
}

// What a card can hold, stated without the alphabet.
pub spec fn is_character(byte: u8) -> Bool {
  byte is ' ' | '-' | '/' | '0'..='9' | ':' | 'A'..='Z' | 'a'..='z'
}

spec fn plain_character(value: Value) -> u8? {
  match value {
    0 => none
    1 => ' '
    2 => '-'
    3 => '/'
    4..=13 => '0' + (value - 4)
    14 => ':'
    15..=40 => 'A' + (value - 15)
    else => 'a' + (value - 41)
  }
}

fn list_words() -> List<u8> {
  var words = List<u8>()
  for number in 0b0001_0000..0b1111_0000 {
    word = u8(number)
    if word.count_ones() == 4 and word != mark { words.push(word) }
  }

  words
}

fn list_values() -> [u8; 256] {
  var values = [no_value; 256]
  for value, word in word_by_value { values[word] = u8(value) }
  values
}
