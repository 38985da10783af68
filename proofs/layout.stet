// The lemmas behind layout.stet's claims.

part of layout

proof fn spells_one_text(words: Words, one: [u8], other: [u8]) {
  require spells(words, one), spells(words, other)

  claim one == other
}

// Whether one wrong character in this slot could leave the sums with these remainders.
spec fn explains(slot: Int, sum: Int, weighted_sum: Int) -> Bool {
  1 <= slot < last_slot and (slot * sum) % 67 == weighted_sum
}

// 67 is prime.
proof fn has_no_factors(a: Int, b: Int) {
  require 0 < a < 67, -67 < b < 67, (a * b) % 67 == 0

  claim b == 0 by { cases a }
}

proof fn one_slot_explains(slot: Slot, other: Slot, sum: Value, weighted_sum: Value) {
  require sum != 0, explains(slot, sum, weighted_sum), explains(other, sum, weighted_sum)

  claim slot == other

  has_no_factors(sum, slot - other)
}

spec fn change_at(words: Words, sound: Words, slot: Int) -> Int {
  Int(value_at(words, slot)) - value_at(sound, slot)
}

proof fn sums_move(words: Words, sound: Words, one: Slot, other: Slot, end: Int) {
  require differs_only_at(words, sound, one, other), 1 <= end <= last_slot
  decreases end

  spec first = if 1 <= one < end { change_at(words, sound, one) } else { 0 }
  spec second = if 1 <= other < end and other != one { change_at(words, sound, other) } else { 0 }

  claim sum_before(words, end) == sum_before(sound, end) + first + second
  claim weighted_sum_before(words, end)
    == weighted_sum_before(sound, end) + one * first + other * second

  if end > 1 { sums_move(words, sound, one, other, end - 1) }
}

proof fn two_slots_follow_from_the_rest(words: Words, sound: Words, one: Slot, other: Slot) {
  require passes_every_check(words), passes_every_check(sound)
  require differs_only_at(words, sound, one, other)

  claim words == sound

  sums_move(words, sound, one, other, last_slot)
  first = change_at(words, sound, one)
  second = change_at(words, sound, other)
  if one != other and 1 <= one < last_slot and 1 <= other < last_slot {
    changes_cancel(one, other, first, second)
  }
}

proof fn changes_cancel(one: Slot, other: Slot, first: Int, second: Int) {
  require one != other, -67 < first < 67, -67 < second < 67
  require (first + second) % 67 == 0, (one * first + other * second) % 67 == 0

  claim first == 0 and second == 0

  if one > other { has_no_factors(one - other, first) } else { has_no_factors(other - one, -first) }
}

proof fn one_wrong_word_moves_sums(words: Words, sound: Words, slot: Slot) {
  require passes_every_check(sound), differs_only_at(words, sound, slot, slot)

  spec sum = sum_before(words, last_slot).floor_mod(67)
  spec weighted_sum = weighted_sum_before(words, last_slot).floor_mod(67)

  claim if sum != 0 or weighted_sum != 0 { sum != 0 and explains(slot, sum, weighted_sum) } by {
    sums_move(words, sound, slot, slot, last_slot)
  }
}
