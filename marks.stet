// Tells whether a swipe that had trouble in its data began at a real mark, by pairing that mark
// with the closing one.
//
// Once ones have faded into zeros, the data can look like a margin and a mark, in either direction.
// But the real marks face the same way and span 44 slots. If the two that a swipe shows don't, one
// is false, and their margins say which, since only a real mark is 32 cells from the stripe's end.

import ./code { word_bits }
import ./far_end { FarEnd }
import ./layout { DataCells, Direction, margin_cells, zeros_to_lock }
import ./odometer { Odometer, Pairing, slack_cells }
import ./rough_bits { RoughBits }
import ./tempo { Tempo }

// The zeros outside a mark. A `whole` margin is just as it was written, and reaches the edge of the
// signal. Noise beyond it, or a hand that's at rest there, leaves it `nearly_whole`.
pub type Margin = whole | nearly_whole | partial | overlong

pub fn Margin.of(zeros: Int, reaches_edge: Bool) -> Margin {
  if zeros > margin_cells { return :overlong }
  if zeros == margin_cells and reaches_edge { return :whole }
  if zeros >= margin_cells - slack_cells { :nearly_whole } else { :partial }
}

// One end of the stripe, as a swipe showed it. `has_character` is whether the word on the mark's
// inner side passes its check.
pub data End { direction: Direction, margin: Margin, has_character: Bool }

// `count_after` is how many intervals have come since the mark. It stops at its limit.
type ClosingMark { end: End, by_distance: Pairing, is_mistimed: Bool, count_after: u16 }

// Follows a swipe from its first trouble.
pub type Marks {
  odometer: Odometer,
  // The last mark that had a margin after it.
  closing: ClosingMark? = none,
  // While there's none, how many intervals have come since a whole margin ended. It stops at its
  // limit.
  count_after_margin: u16 = 0,
}

// `cells` is how many had been read when the trouble showed, with the opening mark's.
pub fn Marks.new(tempo: Tempo, cells: DataCells) -> Marks {
  Marks { odometer: Odometer.new(tempo, cells) }
}

// Takes the rough bits and the far end after each interval.
pub inline fn Marks.push(edit self, rough: RoughBits, far_end: FarEnd) {
  @odometer.push(rough.latest)
  if edit @closing is some(closing) {
    if closing.end.margin is :whole { closing.end.margin = :nearly_whole }
    closing.count_after = closing.count_after.saturating_add(1)
  } else if @count_after_margin > 0 or (far_end.has_passed and not far_end.is_in_margin()) {
    @count_after_margin = @count_after_margin.saturating_add(1)
  }

  @look_for_closing_mark(rough)
}

// Whether the closing mark shows that the swipe didn't begin at a real one. If there have been no
// ones since the trouble, any closing mark came before it.
pub fn Marks.refutes(self, opening: End, has_met_one: Bool) -> Bool {
  found = @closing else return false
  (closing, by_distance) = (found.end, found.by_distance)
  pairing: Pairing = if closing.direction == opening.direction { by_distance } else { :clashes }

  // The sounder the opening margin, the more it takes to overrule its mark.
  if pairing is :fits or (pairing is :unknown and opening.margin is not :overlong) { return false }

  match (opening.margin, closing.margin) {
    // A wipe or a lift can leave just 32 zeros by a false mark too. No place beats a wrong one, so
    // the opening mark only stands if it alone has a character, and read well up to the other.
    (:whole, :whole) => closing.has_character or not opening.has_character or has_met_one
    (:whole, _) => false
    (_, :whole) => true
    (_, :nearly_whole) | (:overlong, :partial) => closing.has_character
    else => false
  }
}

// Whether there has been a mark with a margin after it.
pub fn Marks.has_closing_mark(self) -> Bool { @closing is not none }

// Whether the time that gaps took has put that mark a cell or more from where it belongs.
pub fn Marks.is_mistimed(self) -> Bool { @closing is some(closing) and closing.is_mistimed }

// How many intervals came after the data. With no closing mark to count from, a whole margin is
// taken to have followed it.
pub fn Marks.count_after_data(self) -> u16 {
  @closing?.count_after else @count_after_margin.saturating_add(margin_cells)
}

fn Marks.look_for_closing_mark(edit self, rough: RoughBits) {
  direction = rough.mark_before_margin() else return
  zeros = rough.zero_count()
  margin = Margin.of(zeros, true)

  // A mark is only measured when it's first seen, since the rest of its margin may be noise.
  if zeros > zeros_to_lock and edit @closing is some(closing) {
    closing.end.margin = margin
    return
  }

  inner = layout.as_written(rough.word_before(zeros + word_bits), direction)
  @closing = ClosingMark {
    end: End { direction, margin, has_character: code.value_of(inner) is not none },
    by_distance: @odometer.pairing(zeros),
    is_mistimed: @odometer.is_mistimed(zeros),
    count_after: zeros,
  }
}
