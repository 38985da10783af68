// Decodes one swipe, an interval at a time, in a fixed amount of memory.

import ./aftermath { Aftermath }
import ./code { mark, word_bits, word_intervals }
import ./diagnosis { Diagnosis, Fault, Place }
import ./layout {
  CardText, Direction, Slot, Words, last_slot, margin_cells, slot_count, zeros_to_lock,
}
import ./stumbles { Stumbles, most_halves }
import ./tempo { Beat, Tempo }

const mark_backward = mark.reverse_bits()

// From the end of the opening mark to the end of the stripe.
const intervals_after_mark = last_slot * word_intervals + margin_cells

// A run's first interval isn't counted, so a whole margin has one fewer than the most.
type Zeros = Int where 0 <= it <= margin_cells
type BitCount = Int where 0 <= it < word_bits

// The phases of a swipe, in order. Trouble before the data isn't a failure, since a hand is still
// settling then, so the first two start over. In the data, the first trouble ends the swipe.
type Phase = margin(Zeros) | opening_mark | reading(Place) | complete(Direction) | failed(Diagnosis)

pub type Decoder {
  phase: Phase = :margin(0),
  // This makes the first interval a gap, and so the first guess at the speed.
  tempo: Tempo = Tempo.new(0),
  // The word that's coming in, with its latest bit lowest.
  word: u8 = 0,
  bit_count: BitCount = 0,
  // In the stripe's order, whichever way it's moving.
  pub readonly words: Words = [0; slot_count],
  interval_count: Size = 0,
  // The same, from the end of the opening mark.
  count_after_mark: Size = 0,
  aftermath: Aftermath = Aftermath.new(),
  stumbles: Stumbles = Stumbles.new(),
}

pub fn Decoder.new() -> Decoder { Decoder {} }

pub fn Decoder.push(edit self, interval: u32) {
  match @phase {
    :reading(place) => {
      @count_after_mark += 1
      @read_data(interval, place)
    }
    :margin(zeros) => @read_margin(interval, zeros)
    :opening_mark => @read_opening_mark(interval)
    :failed(_) => @count_after_mark += 1
    :complete(_) => {}
  }

  if @phase is :failed(_) { @aftermath.push(interval) }
  @interval_count += 1
}

// Returns the card's text, once the swipe's last interval has been pushed.
pub fn Decoder.finish(self) -> CardText fails Diagnosis {
  claim if succeeds {
    layout.passes_every_check(@words) and layout.spells(@words, result.bytes())
  }

  match @phase {
    :margin(_) | :opening_mark => fail @why_no_mark()
    :reading(place) => fail @diagnose(@tempo.hand_fault() else :cut_short, place)
    :failed(found) => fail @with_hindsight(found)
    :complete(direction) => layout.read(@words) catch flaw {
      fail match flaw {
        :bad_character(slot) => @diagnose(:bad_character, Place { slot, direction })
        :final_check(slot) => @diagnose(:final_check, Place { slot, direction })
      }
    }
  }
}

fn Decoder.read_margin(edit self, interval: u32, zeros: Zeros) {
  @stumbles.push(interval)
  match @tempo.step(interval) {
    :zero => @phase = :margin(min(zeros + 1, margin_cells))

    // Any sooner, this could be a zero after too long a guess at the cell.
    :half if zeros >= zeros_to_lock => @phase = :opening_mark
    else => @start_over(interval)
  }
}

fn Decoder.read_opening_mark(edit self, interval: u32) {
  @stumbles.push(interval)
  beat = @tempo.step(interval)
  if beat is :gap | :off_beat { return @start_over(interval) }
  word = @collect(beat) else return
  if word == mark {
    @keep(word, Place { slot: 0, direction: :forward })
  } else if word == mark_backward {
    @keep(word, Place { slot: last_slot, direction: :backward })
  } else {
    @start_over(interval)
  }
}

inline fn Decoder.read_data(edit self, interval: u32, place: Place) {
  match @tempo.step(interval) {
    :gap => @stop(:gap, place)
    :off_beat => @stop(:off_beat, place)
    beat => if @collect(beat) is some(word) { @keep(word, place) }
  }
}

// Adds the bit that a beat ends, if any, and returns the word if that completes it.
inline fn Decoder.collect(edit self, beat: Beat) -> u8? {
  if beat is :half { return none }
  @word = (@word <<% 1) | u8(beat is :one)
  @bit_count = (@bit_count + 1) % word_bits
  if @bit_count == 0 { @word } else { none }
}

// Checks and stores a word as it arrived, and moves on to the next slot.
fn Decoder.keep(edit self, arrived: u8, place: Place) {
  Place { slot, direction } = place
  word = if direction is :forward { arrived } else { arrived.reverse_bits() }
  if not layout.fits_slot(word, slot) { return @stop(:bad_character, place) }

  @words[slot] = word
  next = Slot.of(if direction is :forward { slot + 1 } else { slot - 1 })
  @phase = if next is some(s) {
    :reading(Place { slot: s, direction })
  } else {
    :complete(direction)
  }
}

fn Decoder.start_over(edit self, interval: u32) {
  @stumbles = @stumbles_so_far()
  @phase = :margin(0)
  @tempo = Tempo.new(interval)
  @bit_count = 0
}

// Returns the stumbles, as if the run of zeros that's under way had led to no mark.
fn Decoder.stumbles_so_far(self) -> Stumbles {
  var stumbles = @stumbles
  match @phase {
    // Until a margin has been found, the tempo is only a guess, and says nothing about the hand.
    :margin(zeros) => if zeros >= zeros_to_lock {
      stumbles.note(@tempo, zeros + 1 <= most_halves, @interval_count)
    }
    :opening_mark => stumbles.note(@tempo, false, @interval_count)
    else => {}
  }

  stumbles
}

fn Decoder.why_no_mark(self) -> Diagnosis { @stumbles_so_far().diagnosis(@interval_count) }

fn Decoder.stop(edit self, symptom: Fault, place: Place) {
  @phase = :failed(@diagnose(@tempo.hand_fault() else symptom, place))
}

fn Decoder.with_hindsight(self, found: Diagnosis) -> Diagnosis {
  lost = intervals_after_mark - @count_after_mark
  if found.fault.is_the_hands or not @aftermath.shows_jerk(@tempo, lost) { return found }
  Diagnosis { ..found, fault: :unsteady }
}

fn Decoder.diagnose(self, fault: Fault, place: Place?) -> Diagnosis {
  Diagnosis { fault, place, interval: @interval_count }
}
