// Decides who's to blame when a swipe finds no mark, or only a false one.
//
// The case against the hand is the runs of zeros that led to no real mark. But only a mark shows
// that a run's intervals were whole cells. Without one they may be the halves of ones, which look
// too fast, or evenly spaced wipes, which look too slow. So the hand's speed is only blamed if no
// steady swipe inside the range could have given the signal.
//
// The case for the hand is the data. Any intervals that are alike can pass for a margin, so a run
// may say nothing about the hand, while the data shows its speed even when it can't be read. If
// that was in the range, and the hand didn't stop before the closing mark, the run is excused.

import ./code { word_bits, word_intervals }
import ./diagnosis { Diagnosis, Fault }
import ./layout { last_slot, margin_cells, zeros_to_lock }
import ./sight { Sight }
import ./speed_signs { SpeedSigns }
import ./tempo { Tempo, longest_half_micros, shortest_half_micros }

// The data has at most six ones in a row, which is this many intervals.
const most_halves = 12

// How many intervals a sound stripe has after its first mark.
const intervals_after_mark = last_slot * word_intervals + margin_cells

// A run either broke off after so many zeros, not counting its first interval, or led to a shorter
// interval that was taken for the start of a mark.
pub type Run = broken_off(Size) | led_to_half

// What a run that puts the hand at fault is taken for, if it isn't why the mark was missed.
type Excuse = hum | far_margin

// The worst that the unread data has shown of the hand.
type DataPace = unseen | in_range | stopped | out_of_range

pub type MissedStart {
  // The first run's fault, and how many intervals had been taken when it ended.
  fault: Fault? = none,
  interval: Size = 0,
  // Whether any run was too fast, and can't have been ones.
  was_too_fast: Bool = false,
  pace: DataPace = :unseen,
  // The excuse, if the last thing that looked like a mark was the closing one.
  excuse_at_mark: Excuse? = none,
  // How many intervals have come since that mark. It stops at its limit.
  since_mark: u8 = 0,
}

pub fn MissedStart.new() -> MissedStart { MissedStart {} }

// Takes what each interval shows, unless it's read as data.
pub inline fn MissedStart.push(edit self, sight: Sight?) {
  @since_mark = @since_mark.saturating_add(1)
  match sight {
    some(:zero(micros)) if not is_in_range(micros) => @pace = :out_of_range
    some(:zero(_)) => if @pace is :unseen { @pace = :in_range }
    some(:stop) => if @pace is :in_range { @pace = :stopped }

    // A far margin that's so fast that pulses are lost can look like data, and even like a mark.
    some(:mark) if @pace is :out_of_range => {}
    some(:mark) => {
      @excuse_at_mark = excuse_for(@pace, @was_too_fast or @fault is some(:too_slow | :unsteady))
      @since_mark = 0
    }
    none => {}
  }
}

// Notes a run that has ended after `count` intervals of the swipe, with the tempo that it set.
pub fn MissedStart.end_run(edit self, run: Run, tempo: Tempo, count: Size) {
  // Until a margin has been found, the tempo is only a guess, and says nothing about the hand.
  if run is :broken_off(zeros) and zeros < zeros_to_lock { return }

  fault = tempo.hand_fault() else :no_mark
  may_be_ones = run is :broken_off(zeros) and zeros + 1 <= most_halves
  fits_range_as_ones = may_be_ones and tempo.cell_micros() >= shortest_half_micros
  if fault is :too_fast and not fits_range_as_ones { @was_too_fast = true }

  // A silence that ends a calm margin's run is in the first mark, and so isn't a stop in the data.
  is_calm = fault is :no_mark or tempo.is_barely_out_of_range()
  if is_calm and not may_be_ones and @pace is :stopped { @pace = :in_range }
  if @fault is none {
    @fault = fault
    @interval = count
  }
}

pub fn MissedStart.has_seen_data(self) -> Bool { @pace is not :unseen }

// Returns the trouble with a swipe that has ended after `count` intervals. It `has_passed` if it
// showed the far end.
//
// A hand often brakes as the card leaves, and that can't be why the mark was missed. It takes two
// tests to tell that a run was the far margin. `:far_margin` has seen the data and the closing mark
// go by before it, which is sure enough to excuse any fault. But a wipe can leave no data that
// shows a speed, or no closing mark, and then there's only `is_first_run_late`. That knows nothing
// of the speed before the run, so it only excuses a jerk.
pub fn MissedStart.diagnosis(self, count: Size, has_passed: Bool, speed: SpeedSigns) -> Diagnosis {
  fault: Fault = match @fault {
    _ if @excuses_runs(count, has_passed) => :no_mark
    none if count < zeros_to_lock => :no_signal
    some(:too_fast) if @was_too_fast => :too_fast
    some(:too_slow) if speed.could_be_too_slow() => :too_slow
    some(:unsteady) if not @is_first_run_late(count) => :unsteady

    // A swipe can be so fast that pulses are lost unevenly, and no run shows its speed.
    _ if count > most_halves and not speed.has_whole_cell => :too_fast
    else => :no_mark
  }

  Diagnosis { fault, place: none, interval: if @fault is none { count } else { @interval } }
}

// Returns the hand's fault, if the tempo showed one when the data failed after a false mark. That
// mark can be so late that the trouble `is_in_far_margin`.
pub fn MissedStart.fault_after_false_mark(
  self,
  tempo: Tempo,
  is_in_far_margin: Bool,
  has_passed: Bool,
  speed: SpeedSigns,
) -> Fault? {
  fault = try tempo.hand_fault()
  if fault is :too_slow and not speed.could_be_too_slow() { return none }

  // Unlike a run's, this tempo has followed the data, so the data can only excuse it if the trouble
  // came after that, or if hum has left it a hair outside the range.
  is_excusable = is_in_far_margin or tempo.is_barely_out_of_range()
  if is_excusable and @excuse(has_passed) is not none { none } else { fault }
}

fn MissedStart.excuses_runs(self, count: Size, has_passed: Bool) -> Bool {
  match @excuse(has_passed) {
    none => false

    // Hum that runs into the data can seem to change speed. But if no data is missing after it, the
    // run was more likely the margin of a good card, which shouldn't pay for a jerk.
    some(:hum) if @fault is some(:unsteady) =>
      has_passed and count - @interval < intervals_after_mark
    some(:hum | :far_margin) => true
  }
}

// The last mark is taken for the closing one if little more than a margin followed it. More may be
// noise, if the swipe `has_passed` the far end, but not if it looks like data at a bad speed.
fn MissedStart.excuse(self, has_passed: Bool) -> Excuse? {
  is_near_end = @since_mark <= margin_cells + word_bits
  if is_near_end or (has_passed and @pace is not :out_of_range) { @excuse_at_mark } else { none }
}

// Whether the first run came too late to be the opening margin.
fn MissedStart.is_first_run_late(self, count: Size) -> Bool {
  @interval >= margin_cells + word_intervals and @interval > count / 2
}

// A swipe `has_stumbled` if any run so far has put the hand at fault.
table excuse_for(pace: DataPace, has_stumbled: Bool) -> Excuse? {
  :in_range             | true  => :hum

  // A run that's still to come has nothing to do with a stop.
  :in_range or :stopped | false => :far_margin
  _                     | _     => none
}

fn is_in_range(cell_micros: u32) -> Bool {
  2 * shortest_half_micros <= cell_micros <= 2 * longest_half_micros
}
