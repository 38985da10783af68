// Says, for the claims, what a reader senses as a stripe passes it smoothly. This is written from
// README.md's description of the stripe, and uses none of the decoder's code.

import ./layout { Direction, Slot, Words }
import ./tempo { Cell }

// The start of a swipe, from the first reversal that's sensed.
pub spec data Passage {
  // What's on the card, whether or not it passes the checks.
  words: Words,
  direction: Direction,
  // How many cells are sensed before the opening mark. A hand that starts from rest loses a few.
  margin: Int,
  cells: List<Cell>,
}

// Whether the cells are the stripe's, and each is timed within a tenth of the one before.
pub spec fn Passage.is_smooth(self) -> Bool {
  9 <= @margin <= @cells.size <= @margin + 44 * 8 and every at, cell in @cells {
    (cell.middle is not none) == @is_one(at)
      and tempo.is_smooth(@cells[max(at - 1, 0)].micros, cell)
  }
}

// Whether a signal starts with this passage, and it's smooth. Anything may follow.
pub spec fn Passage.begins(self, intervals: [u32]) -> Bool {
  @is_smooth() and @intervals().is_prefix_of(intervals)
}

// How many slots have passed in full, with the opening mark's.
pub spec fn Passage.slots(self) -> Int { (@cells.size - @margin) / 8 }

// The slot that's met after so many others.
pub spec fn Passage.slot_met(self, count: Int) -> Slot {
  if @direction is :forward { count.clamp(0, 43) } else { 43 - count.clamp(0, 43) }
}

// Whether the first so many words that are met pass their own checks.
pub spec fn Passage.is_sound_for(self, count: Int) -> Bool {
  every met in 0..count { layout.is_sound_word(@words[@slot_met(met)], @slot_met(met)) }
}

// How many of the first `limit` words are met before one that isn't sound.
pub spec fn Passage.sound_words(self, limit: Int) -> Int {
  claim 0 <= result <= max(limit, 0) and @is_sound_for(result)
  claim result >= limit or not @is_sound_for(result + 1)

  if limit <= 0 { 0 } else if @is_sound_for(limit) { limit } else { @sound_words(limit - 1) }
}

// Whether this slot has passed, after a sound opening mark, and has the first word that isn't
// sound.
pub spec fn Passage.first_breaks_at(self, slot: Slot) -> Bool {
  met = @slot_met(slot)
  1 <= met < @slots() and @is_sound_for(met) and not @is_sound_for(met + 1)
}

// Whether the cell that's met after so many others is a one. A slot has its highest bit first.
pub spec fn Passage.is_one(self, at: Int) -> Bool {
  if at < @margin { return false }
  met = (at - @margin) % 8
  bit = if @direction is :forward { 7 - met } else { met }
  (@words[@slot_met((at - @margin) / 8)] >> bit) & 1 == 1
}

pub spec fn Passage.intervals(self) -> [u32] { intervals_of(@cells) }

pub spec fn intervals_of(cells: [Cell]) -> [u32] {
  last = cells.last() else return []
  intervals_of(cells[..cells.size - 1]) + intervals_in(last)
}

pub spec fn intervals_in(cell: Cell) -> [u32] {
  if cell.middle is some(middle) { [middle, cell.micros - middle] } else { [cell.micros] }
}
