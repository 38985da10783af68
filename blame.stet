// Decides who's to blame for trouble in a swipe's data, once the whole swipe has been seen.
//
// Either mistake costs something. A hand that's wrongly blamed only has to swipe again, but if the
// card's damage gets it blamed every time, the card is never replaced. A hand that's wrongly
// cleared can lose a good card.

import ./code { mark, word_intervals }
import ./diagnosis { Diagnosis, Fault, slots_before }
import ./evidence { Evidence, Trouble }
import ./layout { Words, last_slot, margin_cells, slot_count }
import ./marks { End, Margin }
import ./tempo { Tempo }

// From the start of the opening mark to the end of the closing one.
const data_intervals = slot_count * word_intervals

// A swipe that had trouble in its data, and has ended.
pub data FailedSwipe {
  trouble: Trouble,
  // These two are as they were when the trouble showed.
  tempo: Tempo,
  words: read Words,
  interval_count: Size,
  evidence: read Evidence,
}

// This is the whole policy. It asks these questions in order, and the first that applies decides:
//
// 1. Was the opening mark false, or forged by wipes? Then the reader wasn't where it thought it
//    was, so the swipe has no place, and is judged as a missed start. This comes first, since the
//    other answers all give a place, and a wrong one would count against a sound slot.
// 2. Was the hand outside the range of speeds? Then it's blamed even if the card is damaged too,
//    since the reader isn't made for that. A hand that has jerked its way out of the range is best
//    told about its speed.
// 3. Did the hand jerk? This comes before the two that count against the card, since a snag leaves
//    the same symptom as a scratch.
// 4. Did the signal end close to the trouble? A wipe's ragged edge and a hand that stops for good
//    both garble the last few intervals, so the symptom says nothing.
// 5. Otherwise the fault is the symptom that was seen.
pub fn FailedSwipe.diagnosis(self) -> Diagnosis {
  if @began_at_false_mark(@evidence.opening_margin) { return @diagnose_false_mark() }
  if @began_at_forged_mark() { return @diagnose_missed_start() }

  Diagnosis { fault: @fault_after_real_mark(), place: @trouble.place, interval: @trouble.interval }
}

fn FailedSwipe.fault_after_real_mark(self) -> Fault {
  if @tempo.hand_fault() is some(fault) and fault is :too_fast | :too_slow { return fault }
  if @has_jerked() { return :unsteady }
  if @evidence.aftermath.is_cut_short(@tempo) { :cut_short } else { @trouble.symptom }
}

// A false mark costs a swipe its place, but it's no excuse for what the hand did after it.
fn FailedSwipe.diagnose_false_mark(self) -> Diagnosis {
  fault = @hand_fault_after_false_mark() else return @diagnose_missed_start()
  Diagnosis { fault, place: none, interval: @trouble.interval }
}

fn FailedSwipe.hand_fault_after_false_mark(self) -> Fault? {
  shown_by_tempo = @evidence.missed_start.fault_after_false_mark(
    @tempo,
    is_in_far_margin: @interval_count - @trouble.interval <= @evidence.marks.count_after_data(),
    has_passed: @evidence.far_end.has_passed,
    speed: @evidence.speed,
  )
  shown_by_tempo else if @has_jerked_after_noise() { :unsteady } else { none }
}

fn FailedSwipe.diagnose_missed_start(self) -> Diagnosis {
  @evidence.diagnose_missed_start(@interval_count)
}

// Whether the far end refutes the opening mark, if the zeros before that are taken for `margin`.
fn FailedSwipe.began_at_false_mark(self, margin: Margin) -> Bool {
  place = @trouble.place
  slots_read = slots_before(place)
  if slots_read == last_slot and @lacks_only_mark() { return false }
  opening = End { direction: place.direction, margin, has_character: slots_read > 1 }
  @evidence.marks.refutes(opening, @evidence.rough.has_met_one)
}

// Words that pass every check began at a real mark, whatever the closing one has turned into.
fn FailedSwipe.lacks_only_mark(self) -> Bool {
  var words: Words = @words
  words[@trouble.place.slot] = mark
  _ = layout.read(words) catch _ { return false }
  true
}

// Wipes can forge a margin and a mark at twice their size or more. That looks like a slow swipe,
// until the far margin shows the real cell.
fn FailedSwipe.began_at_forged_mark(self) -> Bool {
  @tempo.hand_fault() is some(:too_slow)
    and @ends_in_shorter_cells()
    and not @evidence.speed.could_be_too_slow()
    and not @has_hand_stopped()
}

// Whether the signal ends in a whole margin, with cells too short to be those that were being read.
fn FailedSwipe.ends_in_shorter_cells(self) -> Bool {
  rough = @evidence.rough
  rough.zero_count() == margin_cells and 4 * Int(rough.latest) < 3 * Int(@tempo.cell_micros())
}

// Noise can spoil the margin of a real mark, and so get it taken for a false one.
fn FailedSwipe.has_jerked_after_noise(self) -> Bool {
  // The data after a mark that wipes have forged looks like a yank, but some of it is missing.
  is_missing_data = @trouble.symptom is not :gap and @lost_count() > 0
  not is_missing_data and not @began_at_false_mark(:whole) and @has_jerked()
}

// A long stop comes first, since no smear is that long. The signs after it can all be a smear's.
fn FailedSwipe.has_jerked(self) -> Bool {
  if @has_hand_stopped() { return true }
  lost = @lost_count()
  if lost == 0 and @could_be_smear() { return false }
  if @tempo.hand_fault() is some(:unsteady) { return true }
  if @evidence.aftermath.shows_jerk(@tempo, lost, @could_be_scratched_mark()) { return true }

  // A small jerk doesn't show that plainly. But damage can't change the stripe's length, so if
  // every reversal arrived and the length seems wrong, it's the hand. A deep smear spoils that.
  lost == 0 and @evidence.marks.is_mistimed() and not @evidence.aftermath.is_smeared(@tempo)
}

// A card that's tugged back shows some reversals three times, so extra ones can't excuse a stop.
fn FailedSwipe.has_hand_stopped(self) -> Bool {
  @evidence.aftermath.is_long_silence(@tempo)
    and @evidence.far_end.has_passed
    and @lost_count() <= 0
}

// A smear drags the tempo with it, and so can give every sign of a jerk. But it returns on every
// swipe, and blaming the hand would keep the card in use, so the words' times have to agree.
fn FailedSwipe.could_be_smear(self) -> Bool {
  @evidence.word_times.steady_micros() is some(micros)
    and not @evidence.aftermath.looks_snagged(micros)
}

// Without its closing mark the data has no clear end, so noise beyond a scratch there can make up
// for the reversals that it took.
fn FailedSwipe.could_be_scratched_mark(self) -> Bool {
  if @lost_count() == 0 and @evidence.far_end.ends_in_whole_margin() { return false }
  slots = slots_before(@trouble.place)
  slots == last_slot or (slots == last_slot - 1 and not @evidence.marks.has_closing_mark())
}

// How many reversals too few the swipe had between its marks. It's negative if there were too many.
fn FailedSwipe.lost_count(self) -> Int {
  data_intervals
    - (@interval_count - @evidence.count_before_mark - @evidence.marks.count_after_data())
}
