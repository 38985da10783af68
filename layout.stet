// What's on a stripe, from its first cell to its last:
//
//   32 cells       zeros, from which a reader learns the speed
//   slot 0         the mark
//   slots 1..=40   the text, and then padding
//   slots 41, 42   the final check
//   slot 43        the mark
//   32 cells       zeros
//
// A slot is eight cells, and holds one word with its highest bit first. Every stripe is the same
// length, so a slot has the same number whichever end a swipe starts from.
//
// The final check is two values, which are chosen to make two sums over slots 1 to 42 multiples of
// 67: the sum of the values, and the sum of each value times its slot. That's a Reed-Solomon code.
// It catches any two wrong characters, and if there's just one, it says which.

part proofs/layout

import ./code { Value, mark, padding, value_count }

pub const margin_cells = 32
pub const max_text_size = 40
pub const slot_count = max_text_size + 4
pub const last_slot = slot_count - 1
pub const stripe_cells = 2 * margin_cells + slot_count * code.word_bits

// Sound data never has this many zeros in a row, so a reader takes them for a margin.
pub const zeros_to_lock = 8

const first_check_slot = max_text_size + 1

// A place on the stripe.
pub type Slot = Int where 0 <= it < slot_count

// A number of cells, from the start of one mark up to the end of the other.
pub type DataCells = Int where 0 <= it <= slot_count * code.word_bits

// A forward swipe meets slot 0 first.
pub type Direction = forward | backward

pub type Words = [u8; slot_count]

// The text of a card that has passed every check. It's stored inline, so it needs no heap.
pub type CardText { characters: [u8; max_text_size], size: Size } where size <= max_text_size

pub fn CardText.bytes(self) -> [u8] { @characters[..@size] }

pub CardText is Equal

pub CardText is Shown {
  fn text(self) -> Text { @bytes().utf8_lossy() }
}

// Why a text can't go on a card. `unknown_character` has the offset of the first such byte.
pub type Unwritable = too_long | unknown_character(Size)

Unwritable is Shown {
  fn text(self) -> Text {
    match self {
      :too_long => "a card holds at most {max_text_size} characters"
      :unknown_character(at) => "byte {at} isn't a letter, a digit, a space, '-', '/' or ':'"
    }
  }
}

// Why a stripe's words aren't a card's text.
pub type Flaw = bad_character(Slot) | final_check(Slot)

pub fn write(text: [u8]) -> Words fails Unwritable {
  claim succeeds == (text.size <= 40 and text.all(c => code.is_character(c)))
  claim if succeeds { passes_every_check(result) and spells(result, text) }

  if text.size > max_text_size { fail :too_long }

  var words = [mark; slot_count], sum = 0, weighted_sum = 0
  for slot in 1..first_check_slot {
    invariant words[0] == mark and words[last_slot] == mark
    invariant every done in 1..slot { code.value_of(words[done]) == value_to_write(text, done) }
    invariant every done in 1..slot { value_to_write(text, done) is not none }
    invariant sum == sum_before(words, slot) and weighted_sum == weighted_sum_before(words, slot)

    value = value_to_write(text, slot) else fail :unknown_character(slot - 1)
    put(edit words, slot, value)
    sum += value
    weighted_sum += slot * value
  }

  put(edit words, first_check_slot, reduced(weighted_sum - (first_check_slot + 1) * sum))
  put(edit words, first_check_slot + 1, reduced(first_check_slot * sum - weighted_sum))
  words
}

fn value_to_write(text: [u8], slot: Slot) -> Value? {
  character = text.get(slot - 1) else return padding
  code.value_of_character(character)
}

fn put(edit words: Words, slot: Slot, value: Value) {
  claim code.value_of(words[slot]) == value
  claim every other in 0..slot_count { other == slot or words[other] == (old words)[other] }
  claim if slot > 0 {
    sum_before(words, slot + 1) == sum_before(old words, slot) + value
      and weighted_sum_before(words, slot + 1)
        == weighted_sum_before(old words, slot) + slot * value
  }

  words[slot] = code.word_of(value)
}

// Returns which way the card is moving, if a word that has arrived is the mark.
pub fn direction_of(arrived: u8) -> Direction? {
  if arrived == mark { return :forward }
  if arrived == mark.reverse_bits() { :backward } else { none }
}

pub fn as_written(arrived: u8, direction: Direction) -> u8 {
  if direction is :forward { arrived } else { arrived.reverse_bits() }
}

// The check on one character.
pub fn fits_slot(word: u8, slot: Slot) -> Bool {
  claim result == is_sound_word(word, slot)

  if slot == 0 or slot == last_slot { word == mark } else { code.value_of(word) is not none }
}

// This is the only way to get a CardText.
pub fn read(words: Words) -> CardText fails Flaw {
  claim succeeds == (passes_every_check(words) and has_padding_last(words))
  claim if succeeds { spells(words, result.bytes()) }

  // If putting one slot right would pass every check, that's the slot that's reported.
  claim if not passes_every_check(words) {
    fails flaw and every sound: Words, slot: Slot {
      if passes_every_check(sound) and differs_only_at(words, sound, slot, slot) {
        flaw.slot() == slot
      }
    }
  }

  if words[0] != mark { fail :bad_character(0) }
  if words[last_slot] != mark { fail :bad_character(last_slot) }

  var values = [padding; last_slot], sum = 0, weighted_sum = 0
  for slot in 1..last_slot {
    invariant every done in 1..slot { code.value_of(words[done]) == values[done] }
    invariant sum == sum_before(words, slot) and weighted_sum == weighted_sum_before(words, slot)

    value = code.value_of(words[slot]) else fail :bad_character(slot)
    values[slot] = value
    sum += value
    weighted_sum += slot * value
  }

  if sum % value_count != 0 or weighted_sum % value_count != 0 {
    prove every sound: Words, slot: Slot {
      if passes_every_check(sound) and differs_only_at(words, sound, slot, slot) {
        explains(slot, reduced(sum), reduced(weighted_sum)) and reduced(sum) != 0
      }
    } by {
      one_wrong_word_moves_sums(words, sound, slot)
    }

    fail :final_check(wrong_slot(reduced(sum), reduced(weighted_sum)))
  }

  var characters = [u8(0); max_text_size], size = 0
  for slot in 1..first_check_slot {
    invariant 0 <= size < slot
    invariant every at in 0..size { code.character_of(values[at + 1]) == characters[at] }
    invariant every done in size + 1..slot { values[done] == padding }

    character = code.character_of(values[slot]) else continue

    // No writer puts text after padding, and either keeping it or dropping it would be a guess.
    if size != slot - 1 { fail :bad_character(slot) }
    characters[size] = character
    size += 1
  }

  CardText { characters, size }
}

// One wrong character moves the sum by some amount, and the weighted sum by its slot times that
// amount. If no slot explains the sums, several are wrong, and this points to the check itself.
fn wrong_slot(sum: Value, weighted_sum: Value) -> Slot {
  claim every slot: Slot {
    if sum != 0 and explains(slot, sum, weighted_sum) { result == slot }
  }

  for slot in 1..last_slot {
    if reduced(slot * sum) == weighted_sum {
      prove every other: Slot {
        if sum != 0 and explains(other, sum, weighted_sum) { other == slot }
      } by {
        one_slot_explains(slot, other, sum, weighted_sum)
      }

      return slot
    }
  }

  first_check_slot
}

fn reduced(number: Int) -> Value { u8(number.floor_mod(value_count)) }

pub proof fn reading_undoes_writing(words: Words, text: [u8]) {
  require passes_every_check(words), spells(words, text)

  claim has_padding_last(words)  // So `read` succeeds.
  claim read(words).bytes() == text

  if read(words) returns found { spells_one_text(words, found.bytes(), text) }
}

// The final check catches any one or two wrong words, whatever the text.
pub proof fn catches_two_wrong_words(sound: Words, words: Words, one: Slot, other: Slot) {
  require passes_every_check(sound), words != sound, differs_only_at(words, sound, one, other)

  claim read(words) fails _

  if passes_every_check(words) { two_slots_follow_from_the_rest(words, sound, one, other) }
}

// If there's just one, its slot is named.
pub proof fn locates_one_wrong_word(sound: Words, words: Words, slot: Slot) {
  require passes_every_check(sound), words != sound, differs_only_at(words, sound, slot, slot)

  claim read(words) fails flaw and flaw.slot() == slot

  if passes_every_check(words) { two_slots_follow_from_the_rest(words, sound, slot, slot) }
}

// The rest of this file is the terms that claims use.

pub spec fn passes_every_check(words: Words) -> Bool {
  words[0] == mark
    and words[last_slot] == mark
    and (every slot in 1..last_slot { code.is_data_word(words[slot]) })
    and sum_before(words, last_slot) % 67 == 0
    and weighted_sum_before(words, last_slot) % 67 == 0
}

pub spec fn is_sound_word(word: u8, slot: Int) -> Bool {
  if 0 < slot < last_slot { code.is_data_word(word) } else { word == 0b1101_0001 }
}

// Whether the words hold this text, and then only padding.
pub spec fn spells(words: Words, text: [u8]) -> Bool {
  text.size <= max_text_size
    and (every at in 0..text.size { code.character_of(value_at(words, at + 1)) == text[at] })
    and (every at in text.size..max_text_size { value_at(words, at + 1) == padding })
}

pub spec fn differs_only_at(words: Words, sound: Words, one: Slot, other: Slot) -> Bool {
  every slot in 0..slot_count { slot == one or slot == other or words[slot] == sound[slot] }
}

pub spec fn Flaw.slot(self) -> Slot {
  match self {
    :bad_character(slot) | :final_check(slot) => slot
  }
}

spec fn has_padding_last(words: Words) -> Bool {
  every slot in 1..max_text_size {
    if value_at(words, slot) == padding { value_at(words, slot + 1) == padding }
  }
}

spec fn sum_before(words: Words, end: Int) -> Int {
  range_list(1, end).sum(slot => value_at(words, slot))
}

spec fn weighted_sum_before(words: Words, end: Int) -> Int {
  range_list(1, end).sum(slot => slot * value_at(words, slot))
}

spec fn value_at(words: Words, slot: Int) -> Value {
  code.value_of(words.get(slot) else mark) else padding
}
