// Decodes one swipe, an interval at a time, in a fixed amount of memory.

part proofs/decoder

import ./aftermath { Aftermath }
import ./code { mark, word_bits, word_intervals }
import ./diagnosis { Diagnosis, Fault, Place }
import ./far_end { End, FarEnd, Margin }
import ./layout {
  CardText, Direction, Slot, Words, last_slot, margin_cells, slot_count, zeros_to_lock,
}
import ./signal { Passage }
import ./stumbles { Stumbles, most_halves }
import ./tempo { Beat, Cell, Tempo }
import ./word_times { WordTimes }

// From the start of the opening mark to the end of the closing one.
const data_intervals = slot_count * word_intervals

// A run's first interval isn't counted, so a whole margin has one fewer than the most.
type Zeros = Int where 0 <= it <= margin_cells
type BitCount = u8 where it < word_bits

// What was seen where the data failed, whoever is to blame. `interval` is how many came before it.
data Trouble { symptom: Fault, place: Place, interval: Size }

// The phases of a swipe, in order. Trouble before the data isn't a failure, since a hand is still
// settling then, so the first two start over. In the data, the first trouble ends the reading.
type Phase = margin(Zeros) | opening_mark | reading(Place) | complete(Direction) | failed(Trouble)

pub type Decoder {
  phase: Phase = :margin(0),
  // This makes the first interval a gap, and so the first guess at the speed.
  tempo: Tempo = Tempo.new(0),
  // The latest bits, with the last one lowest.
  bits: u32 = 0,
  bit_count: BitCount = 0,
  // In the stripe's order, whichever way it's moving.
  pub readonly words: Words = [0; slot_count],
  interval_count: Size = 0,
  // How many of those came before the opening mark.
  count_before_mark: Size = 0,
  aftermath: Aftermath = Aftermath.new(),
  word_times: WordTimes = WordTimes.new(0),
  stumbles: Stumbles = Stumbles.new(),
  opening_margin: Margin = :partial,
  // This is started afresh when the data fails or is complete.
  far_end: FarEnd = FarEnd.before_mark(),
}

pub fn Decoder.new() -> Decoder { Decoder {} }

pub fn Decoder.push(edit self, interval: u32) {
  match @phase {
    :reading(place) => @read_data(interval, place)
    :margin(zeros) => @read_margin(interval, zeros)
    :opening_mark => @read_opening_mark(interval)
    :failed(_) => @follow_failure(interval)
    :complete(_) => @far_end.watch(interval)
  }

  if @phase is :failed(trouble) { @time_trouble(interval, trouble.place) }
  @interval_count += 1
}

// Returns the card's text, once the swipe's last interval has been pushed.
pub fn Decoder.finish(self) -> CardText fails Diagnosis {
  claim succeeds == (@completed() is not none and layout.read(@words) succeeds)
  claim if @completed() is some(direction) and layout.read(@words) fails flaw {
    fails found and found.place == Place { slot: flaw.slot(), direction }
  }

  claim if fails found and found.fault is :cut_short { found.has_stopped_short }

  claim if succeeds {
    layout.passes_every_check(@words) and layout.spells(@words, result.bytes())
  }

  match @phase {
    :margin(_) | :opening_mark => fail @conclude(@why_no_mark())
    :reading(place) => fail @conclude(@diagnose(@tempo.hand_fault() else :cut_short, place))
    :failed(trouble) => fail @conclude(@with_hindsight(trouble))
    :complete(direction) => layout.read(@words) catch flaw {
      fail @conclude(match flaw {
        :bad_character(slot) => @diagnose(:bad_character, Place { slot, direction })
        :final_check(slot) => @diagnose(:final_check, Place { slot, direction })
      })
    }
  }
}

// Adds how far the swipe went.
fn Decoder.conclude(self, found: Diagnosis) -> Diagnosis {
  Diagnosis { ..found, has_stopped_short: found.fault is :cut_short or not @far_end.has_passed }
}

// A swipe that never finds a mark may still go through, as a half-wiped card's does.
fn Decoder.follow_search(edit self, interval: u32) {
  sight = @far_end.search(
    interval,
    may_be_first_margin: @interval_count < margin_cells,
    is_before_data: not @stumbles.unread.has_begun(),
  )
  @stumbles.push(interval, sight)
}

fn Decoder.follow_failure(edit self, interval: u32) {
  sight = @far_end.push(interval)
  @stumbles.push(interval, sight)
}

// Takes the interval that showed the trouble, and each one after it.
fn Decoder.time_trouble(edit self, interval: u32, trouble: Place) {
  slots = slots_before(trouble)
  since_sound_word = @interval_count - @count_before_mark - slots * word_intervals
  @word_times.follow(interval, since_sound_word, slots == last_slot)
  @aftermath.push(interval)
}

fn Decoder.read_margin(edit self, interval: u32, zeros: Zeros) {
  @follow_search(interval)
  match @tempo.step(interval) {
    :zero => @phase = :margin(min(zeros + 1, margin_cells))

    // Any sooner, this could be a zero after too long a guess at the cell.
    :half if zeros >= zeros_to_lock => {
      @opening_margin = Margin.of(zeros + 1, @interval_count == zeros + 1)
      @count_before_mark = @interval_count
      @word_times = WordTimes.new(interval)
      @phase = :opening_mark
    }
    else => @start_over(interval)
  }
}

// This mustn't be inline, though `read_data` is. It would bloat `push`, which runs for every
// interval, and make a swipe a sixth slower.
fn Decoder.read_opening_mark(edit self, interval: u32) {
  @follow_search(interval)
  beat = @tempo.step(interval)
  if beat is :gap | :off_beat { return @start_over(interval) }
  word = @collect(beat) else return @word_times.push(interval)
  direction = layout.direction_of(word) else return @start_over(interval)

  // In case the mark turns out to be false.
  @stumbles = @stumbles_so_far()
  slot = if direction is :forward { 0 } else { last_slot }
  @keep(word, Place { slot, direction }, interval)
}

inline fn Decoder.read_data(edit self, interval: u32, place: Place) {
  match @tempo.step(interval) {
    :gap => @break_off(:gap, place, interval)
    :off_beat => @break_off(:off_beat, place, interval)
    beat => {
      word = @collect(beat) else return @word_times.push(interval)
      @keep(word, place, interval)
    }
  }
}

// Adds the bit that a beat ends, if any, and returns the word if that completes it.
inline fn Decoder.collect(edit self, beat: Beat) -> u8? {
  if beat is :half { return none }
  @bits = (@bits <<% 1) | u32(beat is :one)
  @bit_count = (@bit_count + 1) % word_bits
  if @bit_count == 0 { u8.wrap(@bits) } else { none }
}

// Checks and stores a word as it arrived, and moves on to the next slot.
inline fn Decoder.keep(edit self, arrived: u8, place: Place, last_interval: u32) {
  Place { slot, direction } = place
  word = layout.as_written(arrived, direction)
  if not layout.fits_slot(word, slot) { return @fail_at(:bad_character, place, word_bits) }

  @words[slot] = word
  @word_times.end_word(last_interval)
  next = Slot.of(if direction is :forward { slot + 1 } else { slot - 1 })
  if next is some(s) {
    @phase = :reading(Place { slot: s, direction })
  } else {
    @phase = :complete(direction)
    @far_end = FarEnd.new(@tempo, @bits, slot_count * word_bits)
  }
}

fn Decoder.start_over(edit self, interval: u32) {
  @stumbles = @stumbles_so_far()
  @phase = :margin(0)
  @tempo = Tempo.new(interval)
  @bits = 0
  @bit_count = 0
}

// Returns the stumbles, as if the run of zeros that's under way had led to no mark.
fn Decoder.stumbles_so_far(self) -> Stumbles {
  var stumbles = @stumbles
  match @phase {
    // Until a margin has been found, the tempo is only a guess, and says nothing about the hand.
    :margin(zeros) => if zeros >= zeros_to_lock {
      stumbles.note(@tempo, zeros + 1 <= most_halves, @interval_count)
    }
    :opening_mark => stumbles.note(@tempo, false, @interval_count)
    else => {}
  }

  stumbles
}

fn Decoder.why_no_mark(self) -> Diagnosis {
  @stumbles_so_far().diagnosis(@interval_count, @far_end.has_passed)
}

// Fails at an interval that's no part of a bit.
fn Decoder.break_off(edit self, symptom: Fault, place: Place, interval: u32) {
  @bits = 0
  @fail_at(symptom, place, @bit_count)
  _ = @far_end.push(interval)
}

fn Decoder.fail_at(edit self, symptom: Fault, place: Place, bits_read: Int) {
  require 0 <= bits_read <= word_bits

  @phase = :failed(Trouble { symptom, place, interval: @interval_count })
  @far_end = FarEnd.new(@tempo, @bits, slots_before(place) * word_bits + bits_read)
}

fn slots_before(place: Place) -> Slot {
  if place.direction is :forward { place.slot } else { last_slot - place.slot }
}

fn Decoder.with_hindsight(self, trouble: Trouble) -> Diagnosis {
  Trouble { symptom, place, interval } = trouble
  seen = Diagnosis { fault: symptom, place, interval }
  found = Diagnosis { ..seen, fault: @tempo.hand_fault() else seen.fault }
  if @began_at_false_mark(place, @opening_margin) {
    is_the_hands = if found.fault is :too_slow {
      @stumbles.could_be_too_slow()
    } else {
      found.fault.is_the_hands
    }

    if is_the_hands and not @is_excused(seen) { return Diagnosis { ..found, place: none } }
    if not @has_jerked_after_noise(seen.fault, place) { return @why_no_mark() }
    return Diagnosis { ..seen, fault: :unsteady, place: none }
  }

  if found.fault is :too_slow and @could_be_forged() { return @why_no_mark() }
  if found.fault is :too_fast | :too_slow { return found }
  if @has_jerked(place) { return Diagnosis { ..seen, fault: :unsteady } }

  // A wipe's ragged edge and a hand that stops for good both garble the last few intervals.
  if @aftermath.is_cut_short(@tempo) { Diagnosis { ..seen, fault: :cut_short } } else { seen }
}

// Whether the real data clears a hand that seemed to be at fault after a false mark.
fn Decoder.is_excused(self, seen: Diagnosis) -> Bool {
  // That mark can be so late that the far margin is read as data.
  is_in_far_margin = @interval_count - seen.interval <= @far_end.outside_count
  (is_in_far_margin or @tempo.is_barely_out_of_range())
    and @stumbles.unread.excuse(@far_end.has_passed) is not none
}

// How many reversals too few the swipe had between its marks. It's negative if there were too many.
fn Decoder.lost_count(self) -> Int {
  data_intervals - (@interval_count - @count_before_mark - @far_end.outside_count)
}

// A card that's tugged back shows some reversals three times, so extra ones can't excuse a stop.
fn Decoder.has_hand_stopped(self) -> Bool {
  @aftermath.is_long_silence(@tempo) and @far_end.has_passed and @lost_count() <= 0
}

fn Decoder.has_jerked(self, trouble: Place) -> Bool {
  if @has_hand_stopped() { return true }
  lost = @lost_count()
  if lost == 0 and @could_be_smear() { return false }
  if @tempo.hand_fault() is some(:unsteady) { return true }
  if @aftermath.shows_jerk(@tempo, lost, may_be_miscounted: @could_be_scratched_mark(trouble)) {
    return true
  }

  // A small jerk doesn't show that plainly. But damage can't change the stripe's length, so if
  // every reversal arrived and the length seems wrong, it's the hand. A deep smear spoils that.
  lost == 0 and @far_end.is_mistimed and not @aftermath.is_smeared(@tempo)
}

// Without its closing mark the data has no clear end, so noise beyond a scratch there can make up
// for the reversals that it took.
fn Decoder.could_be_scratched_mark(self, trouble: Place) -> Bool {
  if @lost_count() == 0 and @far_end.ends_in_whole_margin() { return false }
  slots = slots_before(trouble)
  slots == last_slot or (slots == last_slot - 1 and not @far_end.has_mark())
}

// Noise can spoil the margin of a real mark. That may cost the swipe its place, but it's no excuse
// for the hand.
fn Decoder.has_jerked_after_noise(self, symptom: Fault, trouble: Place) -> Bool {
  // The data after a mark that wipes have forged looks like a yank, but some of it is missing.
  is_missing_data = symptom is not :gap and @lost_count() > 0
  not is_missing_data and not @began_at_false_mark(trouble, :whole) and @has_jerked(trouble)
}

// A smear drags the tempo with it, and so can give every sign of a jerk. But it returns on every
// swipe, and blaming the hand would keep the card in use, so the words' times have to agree.
fn Decoder.could_be_smear(self) -> Bool {
  @word_times.steady_micros() is some(micros) and not @aftermath.looks_snagged(micros)
}

fn Decoder.began_at_false_mark(self, trouble: Place, margin: Margin) -> Bool {
  slots_read = slots_before(trouble)
  if slots_read == last_slot and @lacks_only_mark(trouble.slot) { return false }
  @far_end.refutes(End { direction: trouble.direction, margin, has_character: slots_read > 1 })
}

// Wipes can forge a margin and a mark at twice their size or more. That looks like a slow swipe,
// until the far margin shows the real cell.
fn Decoder.could_be_forged(self) -> Bool {
  @far_end.ends_in_shorter_cells() and not @stumbles.could_be_too_slow() and not @has_hand_stopped()
}

// Words that pass every check began at a real mark, whatever the closing one has turned into.
fn Decoder.lacks_only_mark(self, slot: Slot) -> Bool {
  var words = @words
  words[slot] = mark
  _ = layout.read(words) catch _ { return false }
  true
}

fn Decoder.diagnose(self, fault: Fault, place: Place) -> Diagnosis {
  Diagnosis { fault, place, interval: @interval_count }
}

// Which way the card moved, if all of its words have been read.
pub spec fn Decoder.completed(self) -> Direction? {
  if @phase is :complete(direction) { direction } else { none }
}

// The decoder once it has been pushed these intervals, or none if a counter would overflow.
pub spec fn Decoder.after(self, intervals: [u32]) -> Decoder? {
  last = intervals.last() else return self
  (try @after(intervals[..intervals.size - 1])).pushed(last)
}

// A claim can't call a method that edits, so it calls this.
pub fn Decoder.pushed(self, interval: u32) -> Decoder? {
  var next = self
  next.push(interval)
  next
}
