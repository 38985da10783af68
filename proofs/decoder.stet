// Follows the decoder through a smooth swipe, for the laws in proved.stet. The lemmas build up from
// one interval to one cell, and then to a whole passage and whatever follows it.

part of decoder

// Where the decoder is after `count` cells of a smooth swipe of sound words.
spec fn Decoder.is_in_step(self, passage: Passage, count: Int) -> Bool {
  read = max(count - passage.margin, 0)
  1 <= count <= passage.cells.size
    and @tempo.follows(passage.cells[count - 1].micros)
    and @phase == phase_after(passage, count)
    and @bit_count == read % 8
    and ends_with_start_of(@bits, arriving(passage, read / 8), read % 8)
    and @has_kept(passage, read / 8)
}

spec fn phase_after(passage: Passage, count: Int) -> Phase {
  slots = (count - passage.margin) / 8
  if count <= passage.margin { return :margin((count - 1).clamp(0, margin_cells)) }
  if slots == 0 { :opening_mark } else { phase_in_data(passage.direction, slots) }
}

spec fn Decoder.has_kept(self, passage: Passage, count: Int) -> Bool {
  every slot in 0..slot_count {
    if passage.slot_met(slot) < count { @words[slot] == passage.words[slot] }
  }
}

// The word that's met after so many others, with its bits in the order that they arrive.
spec fn arriving(passage: Passage, count: Int) -> u8 {
  word = passage.words[passage.slot_met(count)]
  if passage.direction is :forward { word } else { word.reverse_bits() }
}

// Whether the latest bits are the first `count` of a word.
spec fn ends_with_start_of(bits: u32, word: u8, count: Int) -> Bool {
  0 <= count <= 8 and bits & ((u32(1) << count) - 1) == u32(word) >> (8 - count)
}

spec fn with_bit(bits: u32, is_one: Bool) -> u32 { (bits <<% 1) | u32(is_one) }

proof fn next_bit(bits: u32, word: u8, count: Int, is_one: Bool) {
  require 0 <= count < 8, ends_with_start_of(bits, word, count)
  require is_one == ((word >> (7 - count)) & 1 == 1)

  claim ends_with_start_of(with_bit(bits, is_one), word, count + 1)
  claim if count == 7 { u8.wrap(with_bit(bits, is_one)) == word }
}

proof fn bit_arrives(passage: Passage, at: Int) {
  require at >= passage.margin

  spec read = at - passage.margin

  claim passage.is_one(at) == ((arriving(passage, read / 8) >> (7 - read % 8)) & 1 == 1)
}

spec fn Decoder.after_cell(self, cell: Cell) -> Decoder? {
  middle = cell.middle else return @pushed(cell.micros)
  (try @pushed(middle)).pushed(cell.micros - middle)
}

proof fn push_in_margin(decoder: Decoder, interval: u32, next: Decoder) {
  require identical(decoder.pushed(interval), next)

  spec beat = decoder.tempo.stepped(interval).1

  claim if decoder.phase is :margin(zeros) and (beat is :zero or (beat is :half and zeros >= 8)) {
    identical(next.tempo, decoder.tempo.stepped(interval).0)
      and next.bit_count == decoder.bit_count
      and next.phase
        == if beat is :zero { :margin(min(zeros + 1, margin_cells)) } else { :opening_mark }
  }
}

proof fn push_in_word(decoder: Decoder, interval: u32, next: Decoder) {
  require identical(decoder.pushed(interval), next), decoder.phase is :opening_mark | :reading(_)

  spec beat = decoder.tempo.stepped(interval).1

  claim if beat is :half {
    identical(next.tempo, decoder.tempo.stepped(interval).0)
      and next.bit_count == decoder.bit_count
      and next.phase == decoder.phase
      and next.bits == decoder.bits
      and next.words == decoder.words
  }

  claim if beat is :zero | :one {
    decoder.collects(beat is :one, decoder.tempo.stepped(interval).0, next)
  }
}

// What a bit does to a decoder that's in the mark or the data.
spec fn Decoder.collects(self, is_one: Bool, tempo: Tempo, next: Decoder) -> Bool {
  bits = with_bit(@bits, is_one)
  if @bit_count < 7 {
    return identical(next.tempo, tempo)
      and next.bits == bits
      and next.bit_count == @bit_count + 1
      and next.phase == @phase
      and next.words == @words
  }

  arrived = u8.wrap(bits)
  place = match @phase {
    :reading(place) => place
    else => match layout.direction_of(arrived) {
      some(direction) => Place {
        slot: if direction is :forward { 0 } else { last_slot },
        direction,
      }
      none => return true
    }
  }

  word = layout.as_written(arrived, place.direction)
  if not layout.is_sound_word(word, place.slot) {
    return next.phase is :failed(found) and found.place == place
  }

  identical(next.tempo, tempo)
    and next.bit_count == 0
    and next.words[place.slot] == word
    and (every slot in 0..slot_count { slot == place.slot or next.words[slot] == @words[slot] })
    and next.phase == phase_in_data(place.direction, slots_before(place) + 1)
}

spec fn phase_in_data(direction: Direction, slots: Int) -> Phase {
  if not (0 <= slots < slot_count) { return :complete(direction) }
  :reading(Place { slot: if direction is :forward { slots } else { last_slot - slots }, direction })
}

proof fn cell_in_margin(decoder: Decoder, previous: u32, cell: Cell, next: Decoder) {
  require decoder.tempo.follows(previous), tempo.is_smooth(previous, cell)
  require identical(decoder.after_cell(cell), next), decoder.bit_count == 0
  require decoder.phase is :margin(count) and (count >= 8 or cell.middle is none)

  claim next.tempo.follows(cell.micros)
  claim if cell.middle is none {
    next.bit_count == 0
      and decoder.phase is :margin(zeros)
      and next.phase == :margin(min(zeros + 1, margin_cells))
  } else {
    next.bit_count == 1 and next.phase is :opening_mark and next.bits & 1 == 1
  }

  tempo.reads_cell(decoder.tempo, previous, cell)
  if cell.middle is some(middle) and decoder.pushed(middle) is some(halfway) {
    push_in_margin(decoder, middle, halfway)
    push_in_word(halfway, cell.micros - middle, next)
  } else {
    push_in_margin(decoder, cell.micros, next)
  }
}

proof fn cell_in_word(decoder: Decoder, previous: u32, cell: Cell, next: Decoder) {
  require decoder.tempo.follows(previous), tempo.is_smooth(previous, cell)
  require identical(decoder.after_cell(cell), next), decoder.phase is :opening_mark | :reading(_)

  claim decoder.tempo.after_cell(cell).follows(cell.micros)
  claim decoder.collects(cell.middle is not none, decoder.tempo.after_cell(cell), next)

  // The tempo gives the right beats, and each beat has its effect.
  tempo.reads_cell(decoder.tempo, previous, cell)
  if cell.middle is some(middle) and decoder.pushed(middle) is some(halfway) {
    push_in_word(decoder, middle, halfway)
    push_in_word(halfway, cell.micros - middle, next)
  } else {
    push_in_word(decoder, cell.micros, next)
  }
}

// One more cell keeps the decoder in step, unless it ends a word that isn't sound.
proof fn stays_in_step(decoder: Decoder, passage: Passage, count: Int, next: Decoder) {
  require passage.is_smooth(),
    passage.is_sound_for(1),
    count < passage.cells.size,
    decoder.is_in_step(passage, count)
  require identical(decoder.after_cell(passage.cells[count]), next)

  spec met = (count - passage.margin) / 8
  spec slot = passage.slot_met(met)

  claim if count > passage.margin
      and (count - passage.margin) % 8 == 7
      and not layout.is_sound_word(passage.words[slot], slot) {
    next.phase is :failed(found) and found.place == Place { slot, direction: passage.direction }
  } else {
    next.is_in_step(passage, count + 1)
  }

  cell = passage.cells[count]
  previous = passage.cells[count - 1].micros
  read = count - passage.margin
  prove (cell.middle is not none) == passage.is_one(count)
  prove passage.words[passage.slot_met(0)] == mark
  if read >= 0 {
    bit_arrives(passage, count)
    next_bit(decoder.bits, arriving(passage, read / 8), read % 8, cell.middle is not none)
  }

  if read <= 0 {
    cell_in_margin(decoder, previous, cell, next)
  } else {
    cell_in_word(decoder, previous, cell, next)
    prove layout.as_written(arriving(passage, met), passage.direction) == passage.words[slot]
    prove layout.direction_of(arriving(passage, 0)) == passage.direction
  }
}

proof fn after_joined(decoder: Decoder, first: [u32], second: [u32], ended: Decoder) {
  require identical(decoder.after(first + second), ended)
  decreases second.size

  claim decoder.after(first) is some(between) and identical(between.after(second), ended)

  if second.size > 0 {
    most = second[..second.size - 1]
    if decoder.after(first + most) is some(before) { after_joined(decoder, first, most, before) }
  }
}

proof fn after_one_more_cell(cells: [Cell], count: Int, ended: Decoder) {
  require 0 <= count < cells.size, identical(after_cells(cells[..count + 1]), ended)

  claim after_cells(cells[..count]) is some(before)
    and identical(before.after_cell(cells[count]), ended)

  last = signal.intervals_in(cells[count])
  after_joined(Decoder.new(), signal.intervals_of(cells[..count]), last, ended)
}

spec fn after_cells(cells: [Cell]) -> Decoder? { Decoder.new().after(signal.intervals_of(cells)) }

// Once the data has failed or is complete, nothing more is read.
proof fn push_at_end(decoder: Decoder, interval: u32, next: Decoder) {
  require identical(decoder.pushed(interval), next), decoder.phase is :failed(_) | :complete(_)

  claim next.phase == decoder.phase and next.words == decoder.words
}

proof fn stays_at_end(decoder: Decoder, intervals: [u32], ended: Decoder) {
  require identical(decoder.after(intervals), ended), decoder.phase is :failed(_) | :complete(_)
  decreases intervals.size

  claim ended.phase == decoder.phase and ended.words == decoder.words

  if intervals.last() is some(last)
      and decoder.after(intervals[..intervals.size - 1]) is some(before) {
    stays_at_end(decoder, intervals[..intervals.size - 1], before)
    push_at_end(before, last, ended)
  }
}

proof fn keeps_in_step(passage: Passage, count: Int, ended: Decoder) {
  require passage.is_smooth(), 1 <= count <= passage.cells.size
  require passage.is_sound_for(max((count - passage.margin) / 8, 1))
  require identical(after_cells(passage.cells[..count]), ended)
  decreases count

  claim ended.is_in_step(passage, count)

  after_one_more_cell(passage.cells, count - 1, ended)
  if count > 1 and after_cells(passage.cells[..count - 1]) is some(before) {
    keeps_in_step(passage, count - 1, before)
    stays_in_step(before, passage, count - 1, ended)
  }
}

// After a whole smooth swipe of sound words, the decoder holds those words, whatever follows.
pub proof fn decodes_sound_words(passage: Passage, intervals: [u32], ended: Decoder) {
  require passage.begins(intervals), passage.slots() == slot_count, passage.is_sound_for(slot_count)
  require identical(Decoder.new().after(intervals), ended)

  claim ended.words == passage.words and ended.completed() == passage.direction

  rest = intervals[passage.intervals().size..]
  after_joined(Decoder.new(), passage.intervals(), rest, ended)
  if after_cells(passage.cells) is some(decoder) {
    keeps_in_step(passage, passage.cells.size, decoder)
    stays_at_end(decoder, rest, ended)
  }
}

// A smooth swipe fails at the first word that isn't sound, and hindsight can only drop that place.
pub proof fn stops_at_bad_word(passage: Passage, slot: Slot, intervals: [u32], ended: Decoder) {
  require passage.begins(intervals), passage.first_breaks_at(slot)
  require identical(Decoder.new().after(intervals), ended)

  claim ended.finish() fails found
    and (found.place is none or found.place == Place { slot, direction: passage.direction })

  count = passage.margin + 8 * passage.slot_met(slot) + 7
  cells_begin_signal(passage, count + 1, intervals)
  start = signal.intervals_of(passage.cells[..count + 1])
  rest = intervals[start.size..]
  after_joined(Decoder.new(), start, rest, ended)
  if after_cells(passage.cells[..count + 1]) is some(stopped) {
    after_one_more_cell(passage.cells, count, stopped)
    if after_cells(passage.cells[..count]) is some(before) {
      keeps_in_step(passage, count, before)
      stays_in_step(before, passage, count, stopped)
    }

    stays_at_end(stopped, rest, ended)
  }
}

// A signal that starts with a passage starts with its first cells.
proof fn cells_begin_signal(passage: Passage, count: Int, intervals: [u32]) {
  require passage.intervals().is_prefix_of(intervals), 0 <= count <= passage.cells.size
  decreases passage.cells.size - count

  claim signal.intervals_of(passage.cells[..count]).is_prefix_of(intervals)

  if count < passage.cells.size { cells_begin_signal(passage, count + 1, intervals) }
}

// Whether the decoder has read so many slots in this direction, and any trouble came after them.
spec fn Decoder.is_past(self, direction: Direction, slots: Int) -> Bool {
  match @phase {
    :margin(_) | :opening_mark => false
    :reading(place) => place.direction == direction and slots_before(place) >= slots
    :failed(found) => found.place.direction == direction and slots_before(found.place) >= slots
    :complete(moved) => moved == direction
  }
}

proof fn push_goes_on(
  decoder: Decoder,
  direction: Direction,
  slots: Int,
  interval: u32,
  next: Decoder,
) {
  require identical(decoder.pushed(interval), next), decoder.is_past(direction, slots)

  claim next.is_past(direction, slots)
}

proof fn stays_past(
  decoder: Decoder,
  direction: Direction,
  slots: Int,
  intervals: [u32],
  ended: Decoder,
) {
  require identical(decoder.after(intervals), ended), decoder.is_past(direction, slots)
  decreases intervals.size

  claim ended.is_past(direction, slots)

  if intervals.last() is some(last)
      and decoder.after(intervals[..intervals.size - 1]) is some(before) {
    stays_past(decoder, direction, slots, intervals[..intervals.size - 1], before)
    push_goes_on(before, direction, slots, last, ended)
  }
}

// After a smooth start over sound words, no signal turns the direction or leads back to them.
pub proof fn fails_past_sound_words(passage: Passage, intervals: [u32], ended: Decoder) {
  require passage.begins(intervals), passage.slots() >= 1, passage.is_sound_for(passage.slots())
  require identical(Decoder.new().after(intervals), ended)

  claim if ended.finish() fails found and found.place is some(place) {
    place.direction == passage.direction
      and (passage.slot_met(place.slot) >= passage.slots() or ended.completed() is not none)
  }

  rest = intervals[passage.intervals().size..]
  after_joined(Decoder.new(), passage.intervals(), rest, ended)
  if after_cells(passage.cells) is some(decoder) {
    keeps_in_step(passage, passage.cells.size, decoder)
    stays_past(decoder, passage.direction, passage.slots(), rest, ended)
  }
}
