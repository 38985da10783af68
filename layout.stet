// What's on a stripe, from its first cell to its last:
//
//   32 cells       zeros, from which a reader learns the speed
//   slot 0         the mark
//   slots 1..=40   the text, and then padding
//   slots 41, 42   the final check
//   slot 43        the mark
//   32 cells       zeros
//
// A slot is eight cells, and holds one word with its highest bit first. Every stripe is the same
// length, so a slot has the same number whichever end a swipe starts from.
//
// The final check is two values, which are chosen to make two sums over slots 1 to 42 multiples of
// 67: the sum of the values, and the sum of each value times its slot. That's a Reed-Solomon code.
// It catches any two wrong characters, and if there's just one, it says which.

import ./code { Value, mark, padding, value_count }

pub const margin_cells = 32
pub const max_text_size = 40
pub const slot_count = max_text_size + 4
pub const last_slot = slot_count - 1

const first_check_slot = max_text_size + 1

// A place on the stripe.
pub type Slot = Int where 0 <= it < slot_count

pub type Words = [u8; slot_count]

// The text of a card that has passed every check. It's stored inline, so it needs no heap.
pub type CardText { characters: [u8; max_text_size], size: Size } where size <= max_text_size

pub fn CardText.bytes(self) -> [u8] { @characters[..@size] }

pub CardText is Equal

pub CardText is Shown {
  fn text(self) -> Text { @bytes().utf8_lossy() }
}

// Why a text can't go on a card. `unknown_character` has the offset of the first such byte.
pub type Unwritable = too_long | unknown_character(Size)

Unwritable is Shown {
  fn text(self) -> Text {
    match self {
      :too_long => "a card holds at most {max_text_size} characters"
      :unknown_character(at) => "byte {at} isn't a letter, a digit, a space, '-', '/' or ':'"
    }
  }
}

// Why a stripe's words aren't a card's text.
pub type Flaw = bad_character(Slot) | final_check(Slot)

pub fn write(text: [u8]) -> Words fails Unwritable {
  if text.size > max_text_size { fail :too_long }

  var words = [code.word_of(padding); slot_count], sum = 0, weighted_sum = 0
  for at, character in text {
    value = code.value_of_character(character) else fail :unknown_character(at)
    words[at + 1] = code.word_of(value)
    sum += value
    weighted_sum += (at + 1) * value
  }

  words[0] = mark
  words[first_check_slot] = code.word_of(reduced(weighted_sum - (first_check_slot + 1) * sum))
  words[first_check_slot + 1] = code.word_of(reduced(first_check_slot * sum - weighted_sum))
  words[last_slot] = mark
  words
}

// The check on one character.
pub fn fits_slot(word: u8, slot: Slot) -> Bool {
  if slot == 0 or slot == last_slot { word == mark } else { code.value_of(word) is not none }
}

// This is the only way to get a CardText.
pub fn read(words: Words) -> CardText fails Flaw {
  if words[0] != mark { fail :bad_character(0) }
  if words[last_slot] != mark { fail :bad_character(last_slot) }

  var values = [padding; last_slot], sum = 0, weighted_sum = 0
  for slot in 1..last_slot {
    value = code.value_of(words[slot]) else fail :bad_character(slot)
    values[slot] = value
    sum += value
    weighted_sum += slot * value
  }

  if sum % value_count != 0 or weighted_sum % value_count != 0 {
    fail :final_check(wrong_slot(reduced(sum), reduced(weighted_sum)))
  }

  var characters = [u8(0); max_text_size], size = 0
  for slot in 1..=max_text_size {
    character = code.character_of(values[slot]) else continue

    // No writer puts text after padding, and either keeping it or dropping it would be a guess.
    if size != slot - 1 { fail :bad_character(slot) }
    characters[size] = character
    size += 1
  }

  CardText { characters, size }
}

// One wrong character moves the sum by some amount, and the weighted sum by its slot times that
// amount. If no slot explains the sums, several are wrong, and this points to the check itself.
fn wrong_slot(sum: Value, weighted_sum: Value) -> Slot {
  for slot in 1..last_slot {
    if reduced(slot * sum) == weighted_sum { return slot }
  }

  first_check_slot
}

fn reduced(number: Int) -> Value { u8(number.floor_mod(value_count)) }
