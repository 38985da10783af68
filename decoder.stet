// Decodes one swipe, an interval at a time, in a fixed amount of memory. If its data fails,
// blame.stet says why.

part proofs/decoder

import ./aftermath { Aftermath }
import ./blame { FailedSwipe, Trouble }
import ./code { mark, word_bits, word_intervals }
import ./diagnosis { Diagnosis, Fault, Place, slots_before }
import ./far_end { FarEnd, Margin }
import ./layout {
  CardText, Direction, Slot, Words, last_slot, margin_cells, slot_count, zeros_to_lock,
}
import ./signal { Passage }
import ./stumbles { Stumbles, most_halves }
import ./tempo { Beat, Cell, Tempo }
import ./word_times { WordTimes }

// A run's first interval isn't counted, so a whole margin has one fewer than the most.
type Zeros = Int where 0 <= it <= margin_cells
type BitCount = u8 where it < word_bits

// The phases of a swipe, in order. Trouble before the data isn't a failure, since a hand is still
// settling then, so the first two start over. In the data, the first trouble ends the reading.
type Phase = margin(Zeros) | opening_mark | reading(Place) | complete(Direction) | failed(Trouble)

pub type Decoder {
  phase: Phase = :margin(0),
  // This makes the first interval a gap, and so the first guess at the speed.
  tempo: Tempo = Tempo.new(0),
  // The latest bits, with the last one lowest.
  bits: u32 = 0,
  bit_count: BitCount = 0,
  // In the stripe's order, whichever way it's moving.
  pub readonly words: Words = [0; slot_count],
  interval_count: Size = 0,
  // How many of those came before the opening mark.
  count_before_mark: Size = 0,
  aftermath: Aftermath = Aftermath.new(),
  word_times: WordTimes = WordTimes.new(0),
  stumbles: Stumbles = Stumbles.new(),
  opening_margin: Margin = :partial,
  // This is started afresh when the data fails or is complete.
  far_end: FarEnd = FarEnd.before_mark(),
}

pub fn Decoder.new() -> Decoder { Decoder {} }

pub fn Decoder.push(edit self, interval: u32) {
  match @phase {
    :reading(place) => @read_data(interval, place)
    :margin(zeros) => @read_margin(interval, zeros)
    :opening_mark => @read_opening_mark(interval)
    :failed(_) => @follow_failure(interval)
    :complete(_) => @far_end.watch(interval)
  }

  if @phase is :failed(trouble) { @time_trouble(interval, trouble.place) }
  @interval_count += 1
}

// Returns the card's text, once the swipe's last interval has been pushed.
pub fn Decoder.finish(self) -> CardText fails Diagnosis {
  claim succeeds == (@completed() is not none and layout.read(@words) succeeds)
  claim if @completed() is some(direction) and layout.read(@words) fails flaw {
    fails found and found.place == Place { slot: flaw.slot(), direction }
  }

  claim if fails found and found.fault is :cut_short { found.has_stopped_short }

  claim if succeeds {
    layout.passes_every_check(@words) and layout.spells(@words, result.bytes())
  }

  match @phase {
    :margin(_) | :opening_mark => fail @conclude(@why_no_mark())
    :reading(place) => fail @conclude(@diagnose(@tempo.hand_fault() else :cut_short, place))
    :failed(trouble) => fail @conclude(@failed_swipe(trouble).diagnosis())
    :complete(direction) => layout.read(@words) catch flaw {
      fail @conclude(match flaw {
        :bad_character(slot) => @diagnose(:bad_character, Place { slot, direction })
        :final_check(slot) => @diagnose(:final_check, Place { slot, direction })
      })
    }
  }
}

// Adds how far the swipe went.
fn Decoder.conclude(self, found: Diagnosis) -> Diagnosis {
  Diagnosis { ..found, has_stopped_short: found.fault is :cut_short or not @far_end.has_passed }
}

// A swipe that never finds a mark may still go through, as a half-wiped card's does.
fn Decoder.follow_search(edit self, interval: u32) {
  sight = @far_end.search(
    interval,
    may_be_first_margin: @interval_count < margin_cells,
    is_before_data: not @stumbles.unread.has_begun(),
  )
  @stumbles.push(interval, sight)
}

fn Decoder.follow_failure(edit self, interval: u32) {
  sight = @far_end.push(interval)
  @stumbles.push(interval, sight)
}

// Takes the interval that showed the trouble, and each one after it.
fn Decoder.time_trouble(edit self, interval: u32, trouble: Place) {
  slots = slots_before(trouble)
  since_sound_word = @interval_count - @count_before_mark - slots * word_intervals
  @word_times.follow(interval, since_sound_word, slots == last_slot)
  @aftermath.push(interval)
}

fn Decoder.read_margin(edit self, interval: u32, zeros: Zeros) {
  @follow_search(interval)
  match @tempo.step(interval) {
    :zero => @phase = :margin(min(zeros + 1, margin_cells))

    // Any sooner, this could be a zero after too long a guess at the cell.
    :half if zeros >= zeros_to_lock => {
      @opening_margin = Margin.of(zeros + 1, @interval_count == zeros + 1)
      @count_before_mark = @interval_count
      @word_times = WordTimes.new(interval)
      @phase = :opening_mark
    }
    else => @start_over(interval)
  }
}

// This mustn't be inline, though `read_data` is. It would bloat `push`, which runs for every
// interval, and make a swipe a sixth slower.
fn Decoder.read_opening_mark(edit self, interval: u32) {
  @follow_search(interval)
  beat = @tempo.step(interval)
  if beat is :gap | :off_beat { return @start_over(interval) }
  word = @collect(beat) else return @word_times.push(interval)
  direction = layout.direction_of(word) else return @start_over(interval)

  // In case the mark turns out to be false.
  @stumbles = @stumbles_so_far()
  slot = if direction is :forward { 0 } else { last_slot }
  @keep(word, Place { slot, direction }, interval)
}

inline fn Decoder.read_data(edit self, interval: u32, place: Place) {
  match @tempo.step(interval) {
    :gap => @break_off(:gap, place, interval)
    :off_beat => @break_off(:off_beat, place, interval)
    beat => {
      word = @collect(beat) else return @word_times.push(interval)
      @keep(word, place, interval)
    }
  }
}

// Adds the bit that a beat ends, if any, and returns the word if that completes it.
inline fn Decoder.collect(edit self, beat: Beat) -> u8? {
  if beat is :half { return none }
  @bits = (@bits <<% 1) | u32(beat is :one)
  @bit_count = (@bit_count + 1) % word_bits
  if @bit_count == 0 { u8.wrap(@bits) } else { none }
}

// Checks and stores a word as it arrived, and moves on to the next slot.
inline fn Decoder.keep(edit self, arrived: u8, place: Place, last_interval: u32) {
  Place { slot, direction } = place
  word = layout.as_written(arrived, direction)
  if not layout.fits_slot(word, slot) { return @fail_at(:bad_character, place, word_bits) }

  @words[slot] = word
  @word_times.end_word(last_interval)
  next = Slot.of(if direction is :forward { slot + 1 } else { slot - 1 })
  if next is some(s) {
    @phase = :reading(Place { slot: s, direction })
  } else {
    @phase = :complete(direction)
    @far_end = FarEnd.new(@tempo, @bits, slot_count * word_bits)
  }
}

fn Decoder.start_over(edit self, interval: u32) {
  @stumbles = @stumbles_so_far()
  @phase = :margin(0)
  @tempo = Tempo.new(interval)
  @bits = 0
  @bit_count = 0
}

// Returns the stumbles, as if the run of zeros that's under way had led to no mark.
fn Decoder.stumbles_so_far(self) -> Stumbles {
  var stumbles = @stumbles
  match @phase {
    // Until a margin has been found, the tempo is only a guess, and says nothing about the hand.
    :margin(zeros) => if zeros >= zeros_to_lock {
      stumbles.note(@tempo, zeros + 1 <= most_halves, @interval_count)
    }
    :opening_mark => stumbles.note(@tempo, false, @interval_count)
    else => {}
  }

  stumbles
}

fn Decoder.why_no_mark(self) -> Diagnosis {
  @stumbles_so_far().diagnosis(@interval_count, @far_end.has_passed)
}

// Fails at an interval that's no part of a bit.
fn Decoder.break_off(edit self, symptom: Fault, place: Place, interval: u32) {
  @bits = 0
  @fail_at(symptom, place, @bit_count)
  _ = @far_end.push(interval)
}

fn Decoder.fail_at(edit self, symptom: Fault, place: Place, bits_read: Int) {
  require 0 <= bits_read <= word_bits

  @phase = :failed(Trouble { symptom, place, interval: @interval_count })
  @far_end = FarEnd.new(@tempo, @bits, slots_before(place) * word_bits + bits_read)
}

fn Decoder.failed_swipe(self, trouble: Trouble) -> FailedSwipe {
  FailedSwipe {
    trouble,
    tempo: @tempo,
    words: @words,
    interval_count: @interval_count,
    count_before_mark: @count_before_mark,
    opening_margin: @opening_margin,
    aftermath: @aftermath,
    word_times: @word_times,
    stumbles: @stumbles,
    far_end: @far_end,
  }
}

fn Decoder.diagnose(self, fault: Fault, place: Place) -> Diagnosis {
  Diagnosis { fault, place, interval: @interval_count }
}

// Which way the card moved, if all of its words have been read.
pub spec fn Decoder.completed(self) -> Direction? {
  if @phase is :complete(direction) { direction } else { none }
}

// The decoder once it has been pushed these intervals, or none if a counter would overflow.
pub spec fn Decoder.after(self, intervals: [u32]) -> Decoder? {
  last = intervals.last() else return self
  (try @after(intervals[..intervals.size - 1])).pushed(last)
}

// A claim can't call a method that edits, so it calls this.
pub fn Decoder.pushed(self, interval: u32) -> Decoder? {
  var next = self
  next.push(interval)
  next
}
