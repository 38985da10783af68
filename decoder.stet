// Decodes one swipe, an interval at a time, in a fixed amount of memory. What else the swipe shows
// goes to evidence.stet, and if its data fails, blame.stet says why.

part proofs/decoder

import ./blame { FailedSwipe }
import ./code { mark, word_bits }
import ./diagnosis { Diagnosis, Fault, Place, slots_before }
import ./evidence { Evidence, Trouble }
import ./layout {
  CardText, Direction, Slot, Words, last_slot, margin_cells, slot_count, zeros_to_lock,
}
import ./signal { Passage }
import ./tempo { Beat, Cell, Tempo }

// A run's first interval isn't counted, so a whole margin has one fewer than the most.
type Zeros = Int where 0 <= it <= margin_cells
type BitCount = u8 where it < word_bits

// The phases of a swipe, in order. Trouble before the data isn't a failure, since a hand is still
// settling then, so the first two start over. In the data, the first trouble ends the reading.
type Phase = margin(Zeros) | opening_mark | reading(Place) | complete(Direction) | failed(Trouble)

pub type Decoder {
  phase: Phase = :margin(0),
  // This makes the first interval a gap, and so the first guess at the speed.
  tempo: Tempo = Tempo.new(0),
  // The latest bits, with the last one lowest.
  bits: u32 = 0,
  bit_count: BitCount = 0,
  // In the stripe's order, whichever way it's moving.
  pub readonly words: Words = [0; slot_count],
  interval_count: Size = 0,
  evidence: Evidence = Evidence.new(),
}

pub fn Decoder.new() -> Decoder { Decoder {} }

pub fn Decoder.push(edit self, interval: u32) {
  match @phase {
    :reading(place) => @read_data(interval, place)
    :margin(zeros) => @read_margin(interval, zeros)
    :opening_mark => @read_opening_mark(interval)
    :failed(_) => @evidence.follow_failure(interval)
    :complete(_) => @evidence.follow_complete_data(interval)
  }

  if @phase is :failed(trouble) { @evidence.time_trouble(interval, trouble, @interval_count) }
  @interval_count += 1
}

// Returns the card's text, once the swipe's last interval has been pushed.
pub fn Decoder.finish(self) -> CardText fails Diagnosis {
  claim succeeds == (@completed() is not none and layout.read(@words) succeeds)
  claim if @completed() is some(direction) and layout.read(@words) fails flaw {
    fails found and found.place == Place { slot: flaw.slot(), direction }
  }

  claim if fails found and found.fault is :cut_short { found.has_stopped_short }

  claim if succeeds {
    layout.passes_every_check(@words) and layout.spells(@words, result.bytes())
  }

  match @phase {
    :margin(_) | :opening_mark => fail @conclude(@diagnose_missed_start())
    :reading(place) => fail @conclude(@diagnose(@tempo.hand_fault() else :cut_short, place))
    :failed(trouble) => fail @conclude(@diagnose_trouble(trouble))
    :complete(direction) => layout.read(@words) catch flaw {
      fail @conclude(match flaw {
        :bad_character(slot) => @diagnose(:bad_character, Place { slot, direction })
        :final_check(slot) => @diagnose(:final_check, Place { slot, direction })
      })
    }
  }
}

// Adds how far the swipe went.
fn Decoder.conclude(self, found: Diagnosis) -> Diagnosis {
  Diagnosis {
    ..found,
    has_stopped_short: found.fault is :cut_short or not @evidence.far_end.has_passed,
  }
}

inline fn Decoder.read_margin(edit self, interval: u32, zeros: Zeros) {
  @evidence.follow_search(interval, @interval_count)
  match @tempo.step(interval) {
    :zero => @phase = :margin(min(zeros + 1, margin_cells))

    // Any sooner, this could be a zero after too long a guess at the cell.
    :half if zeros >= zeros_to_lock => {
      @evidence.begin_mark(interval, zeros + 1, @interval_count)
      @phase = :opening_mark
    }
    else => @start_over(interval)
  }
}

// This mustn't be inline, though `read_margin` and `read_data` are. It would bloat `push`, which
// runs for every interval, and make a swipe a sixth slower.
fn Decoder.read_opening_mark(edit self, interval: u32) {
  @evidence.follow_search(interval, @interval_count)
  beat = @tempo.step(interval)
  if beat is :gap | :off_beat { return @start_over(interval) }
  word = @collect(beat) else return @evidence.continue_word(interval)
  direction = layout.direction_of(word) else return @start_over(interval)

  // In case the mark turns out to be false.
  @end_run()
  slot = if direction is :forward { 0 } else { last_slot }
  @keep(word, Place { slot, direction }, interval)
}

inline fn Decoder.read_data(edit self, interval: u32, place: Place) {
  match @tempo.step(interval) {
    :gap => @break_off(:gap, place, interval)
    :off_beat => @break_off(:off_beat, place, interval)
    beat => {
      word = @collect(beat) else return @evidence.continue_word(interval)
      @keep(word, place, interval)
    }
  }
}

// Adds the bit that a beat ends, if any, and returns the word if that completes it.
inline fn Decoder.collect(edit self, beat: Beat) -> u8? {
  if beat is :half { return none }
  @bits = (@bits <<% 1) | u32(beat is :one)
  @bit_count = (@bit_count + 1) % word_bits
  if @bit_count == 0 { u8.wrap(@bits) } else { none }
}

// Checks and stores a word as it arrived, and moves on to the next slot.
inline fn Decoder.keep(edit self, arrived: u8, place: Place, last_interval: u32) {
  Place { slot, direction } = place
  word = layout.as_written(arrived, direction)
  if not layout.fits_slot(word, slot) { return @fail_at(:bad_character, place, word_bits) }

  @words[slot] = word
  @evidence.end_word(last_interval)
  next = Slot.of(if direction is :forward { slot + 1 } else { slot - 1 })
  if next is some(s) {
    @phase = :reading(Place { slot: s, direction })
  } else {
    @phase = :complete(direction)
    @evidence.end_data(@tempo, @bits, slot_count * word_bits)
  }
}

fn Decoder.start_over(edit self, interval: u32) {
  @end_run()
  @phase = :margin(0)
  @tempo = Tempo.new(interval)
  @bits = 0
  @bit_count = 0
}

// Notes the run of zeros that's under way, as one that has led to no mark.
fn Decoder.end_run(edit self) {
  match @phase {
    :margin(zeros) => @evidence.end_run(:broken_off(zeros), @tempo, @interval_count)
    :opening_mark => @evidence.end_run(:led_to_half, @tempo, @interval_count)
    else => {}
  }
}

// Fails at an interval that's no part of a bit.
fn Decoder.break_off(edit self, symptom: Fault, place: Place, interval: u32) {
  @bits = 0
  @fail_at(symptom, place, @bit_count)
  @evidence.follow_break(interval)
}

fn Decoder.fail_at(edit self, symptom: Fault, place: Place, bits_read: Int) {
  require 0 <= bits_read <= word_bits

  @phase = :failed(Trouble { symptom, place, interval: @interval_count })
  @evidence.end_data(@tempo, @bits, slots_before(place) * word_bits + bits_read)
}

fn Decoder.diagnose_missed_start(self) -> Diagnosis {
  var ended = self
  ended.end_run()
  ended.evidence.diagnose_missed_start(@interval_count)
}

fn Decoder.diagnose_trouble(self, trouble: Trouble) -> Diagnosis {
  Decoder { tempo, words, interval_count, evidence, .. } = self
  FailedSwipe { trouble, tempo, words, interval_count, evidence }.diagnosis()
}

fn Decoder.diagnose(self, fault: Fault, place: Place) -> Diagnosis {
  Diagnosis { fault, place, interval: @interval_count }
}

// Which way the card moved, if all of its words have been read.
pub spec fn Decoder.completed(self) -> Direction? {
  if @phase is :complete(direction) { direction } else { none }
}

// The decoder once it has been pushed these intervals, or none if a counter would overflow.
pub spec fn Decoder.after(self, intervals: [u32]) -> Decoder? {
  last = intervals.last() else return self
  (try @after(intervals[..intervals.size - 1])).pushed(last)
}

// A claim can't call a method that edits, so it calls this.
pub fn Decoder.pushed(self, interval: u32) -> Decoder? {
  var next = self
  next.push(interval)
  next
}
