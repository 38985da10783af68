// Gathers what a swipe shows besides its bits, in case it fails. The decoder says which part of the
// swipe each interval is in, and blame.stet weighs what was found.
//
// A `count` here is how many intervals came before the one in hand.

import ./aftermath { Aftermath }
import ./code { word_intervals }
import ./diagnosis { Diagnosis, Fault, Place, slots_before }
import ./far_end { FarEnd }
import ./layout { DataCells, last_slot, margin_cells }
import ./marks { Margin, Marks }
import ./missed_start { MissedStart, Run }
import ./rough_bits { RoughBits }
import ./sight { Sight }
import ./speed_signs { SpeedSigns }
import ./tempo { Tempo }
import ./word_times { WordTimes }

// What was seen where the data failed, whoever is to blame. `interval` is how many came before it.
pub data Trouble { symptom: Fault, place: Place, interval: Size }

pub type Evidence {
  // How many intervals came before the opening mark, and the margin that they ended in.
  pub readonly count_before_mark: Size = 0,
  pub readonly opening_margin: Margin = :partial,
  pub readonly word_times: WordTimes = WordTimes.new(0),
  pub readonly aftermath: Aftermath = Aftermath.new(),
  // These two go on after any trouble, since the mark may turn out to be false.
  pub readonly missed_start: MissedStart = MissedStart.new(),
  pub readonly speed: SpeedSigns = SpeedSigns.new(),
  // These two follow the swipe until a mark is found, and start afresh when the data ends.
  pub readonly rough: RoughBits = RoughBits.before_mark(),
  pub readonly far_end: FarEnd = FarEnd.new(),
  // This only starts then.
  pub readonly marks: Marks = Marks.new(Tempo.new(0), 0),
}

pub fn Evidence.new() -> Evidence { Evidence {} }

// Takes each interval until a mark is found. A swipe that never finds one may still go through, as
// a half-wiped card's does.
pub fn Evidence.follow_search(edit self, interval: u32, count: Size) {
  before = @rough
  @read_roughly(interval)
  sight = Sight.of(before, @rough)
  if not @missed_start.has_seen_data() { @rough.reread_after_hum(before) }
  if count < margin_cells { @far_end.discount_first_margin() }
  @missed_start.push(sight)
  @speed.push(interval)
}

// Notes a run of zeros that has ended, in case it leads to no real mark.
pub fn Evidence.end_run(edit self, run: Run, tempo: Tempo, count: Size) {
  @missed_start.end_run(run, tempo, count)
}

// Takes the first interval of what may be the opening mark, and how many zeros led up to it.
pub fn Evidence.begin_mark(edit self, interval: u32, zeros: Int, count: Size) {
  @opening_margin = Margin.of(zeros, count == zeros)
  @count_before_mark = count
  @word_times = WordTimes.new(interval)
}

// These two take the other intervals of the words that are read.
pub fn Evidence.continue_word(edit self, interval: u32) { @word_times.push(interval) }
pub fn Evidence.end_word(edit self, interval: u32) { @word_times.end_word(interval) }

// Notes that the data has failed or is complete. `bits` are the last that were read, and `cells` is
// how many were, with the opening mark's.
pub fn Evidence.end_data(edit self, tempo: Tempo, bits: u64, cells: DataCells) {
  @rough = RoughBits.new(bits, tempo.cell_micros())
  @far_end = FarEnd.new()
  @marks = Marks.new(tempo, cells)
}

// Takes each interval after complete data, when all that matters is whether the swipe goes through.
pub fn Evidence.follow_complete_data(edit self, interval: u32) {
  if not @far_end.has_passed { @read_roughly(interval) }
}

// Takes an interval that made the data fail by being no part of a bit.
pub fn Evidence.follow_break(edit self, interval: u32) {
  @read_roughly(interval)
  @marks.push(@rough, @far_end)
}

// Takes each interval after the one that showed the trouble.
pub fn Evidence.follow_failure(edit self, interval: u32) {
  before = @rough
  @read_roughly(interval)
  @marks.push(@rough, @far_end)
  @missed_start.push(Sight.of(before, @rough))
  @speed.push(interval)
}

// Takes the interval that showed the trouble, and each one after it.
pub fn Evidence.time_trouble(edit self, interval: u32, trouble: Trouble, count: Size) {
  // Nothing is timed beyond the word with the trouble and the next.
  if count - trouble.interval >= 2 * word_intervals { return }

  slots = slots_before(trouble.place)
  since_sound_word = count - @count_before_mark - slots * word_intervals
  @word_times.follow(interval, since_sound_word, slots == last_slot)
  @aftermath.push(interval)
}

// Returns the trouble with a swipe that has ended, and found no real mark.
pub fn Evidence.diagnose_missed_start(self, count: Size) -> Diagnosis {
  @missed_start.diagnosis(count, @far_end.has_passed, @speed)
}

inline fn Evidence.read_roughly(edit self, interval: u32) {
  is_alike = @rough.push(interval)
  @far_end.push(@rough, is_alike)
}
