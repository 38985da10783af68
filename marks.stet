// Tells whether a swipe that had trouble in its data began at a real mark, by pairing that mark
// with the closing one.
//
// Once ones have faded into zeros, the data can look like a margin and a mark, in either direction.
// But the real marks face the same way and span 44 slots. If the two that a swipe shows don't, one
// is false, and their margins say which, since only a real mark is 32 cells from the stripe's end.

import ./code { word_bits }
import ./far_end { FarEnd }
import ./layout { DataCells, Direction, margin_cells, slot_count, zeros_to_lock }
import ./rough_bits { RoughBits }
import ./tempo { Tempo }

// How far off a length may be, if it isn't counted exactly. Fading moves a mark by at least four.
const slack_cells = 2

// The zeros outside a mark. A `whole` margin is just as it was written, and reaches the edge of the
// signal. Noise beyond it, or a hand that's at rest there, leaves it `nearly_whole`.
pub type Margin = whole | nearly_whole | partial | overlong

pub fn Margin.of(zeros: Int, reaches_edge: Bool) -> Margin {
  if zeros > margin_cells { return :overlong }
  if zeros == margin_cells and reaches_edge { return :whole }
  if zeros >= margin_cells - slack_cells { :nearly_whole } else { :partial }
}

// One end of the stripe, as a swipe showed it. `has_character` is whether the word on the mark's
// inner side passes its check.
pub data End { direction: Direction, margin: Margin, has_character: Bool }

// Whether two marks can both be real. A gap between them can leave that unknown.
type Pairing = fits | unknown | clashes

// How the hand has moved since the trouble. After an off beat, the tempo may have `lost` it.
type Pace = steady | changing | lost

// Follows a swipe from its first trouble.
pub type Marks {
  // How far the swipe has come from the start of its opening mark, and how much of that is a guess
  // from the time that gaps took. Both stop at their limits, which are far beyond the stripe.
  half_cells: u16,
  guessed_half_cells: u16 = 0,
  tempo: Tempo,
  // The microseconds that a cell took when the trouble showed.
  first_cell: u32,
  pace: Pace = :steady,
  // The last mark that had a margin after it, and how it pairs by distance alone.
  closing: (End, Pairing)? = none,
  // How many of the intervals came after that mark. If there's none, it's a margin's worth, and any
  // that came after a whole margin. It stops at its limit.
  pub readonly outside_count: u16 = margin_cells,
  // Whether the time that gaps took has put that mark a cell or more from where it belongs.
  pub readonly is_mistimed: Bool = false,
}

// `cells` is how many had been read when the trouble showed, with the opening mark's.
pub fn Marks.new(tempo: Tempo, cells: DataCells) -> Marks {
  half_cells = u16(2 * cells + Int(tempo.is_mid_cell()))
  Marks { half_cells, tempo, first_cell: tempo.cell_micros() }
}

// Takes the rough bits and the far end after each interval.
pub fn Marks.push(edit self, rough: RoughBits, far_end: FarEnd) {
  if edit @closing is some((end, _)) and end.margin is :whole { end.margin = :nearly_whole }
  @measure(rough.latest)
  if @is_outside(far_end) { @outside_count = @outside_count.saturating_add(1) }
  @look_for_mark(rough)
}

// Whether the closing mark shows that the swipe didn't begin at a real one. If there have been no
// ones since the trouble, any closing mark came before it.
pub fn Marks.refutes(self, opening: End, has_met_one: Bool) -> Bool {
  (closing, by_distance) = @closing else return false
  pairing: Pairing = if closing.direction == opening.direction { by_distance } else { :clashes }

  // The sounder the opening margin, the more it takes to overrule its mark.
  if pairing is :fits or (pairing is :unknown and opening.margin is not :overlong) { return false }

  match (opening.margin, closing.margin) {
    // A wipe or a lift can leave just 32 zeros by a false mark too. No place beats a wrong one, so
    // the opening mark only stands if it alone has a character, and read well up to the other.
    (:whole, :whole) => closing.has_character or not opening.has_character or has_met_one
    (:whole, _) => false
    (_, :whole) => true
    (_, :nearly_whole) | (:overlong, :partial) => closing.has_character
    else => false
  }
}

// Whether there has been a mark with a margin after it.
pub fn Marks.has_closing_mark(self) -> Bool { @closing is not none }

// Whether the latest interval came after the closing mark, or after a whole margin had ended.
fn Marks.is_outside(self, far_end: FarEnd) -> Bool {
  @closing is not none
    or (far_end.has_passed and (not far_end.is_in_margin() or @outside_count > margin_cells))
}

fn Marks.measure(edit self, interval: u32) {
  beat = @tempo.step(interval)
  var passed: u16 = if beat is :zero { 2 } else { 1 }
  if beat is :gap | :off_beat {
    if @tempo.cells_in(2 * Int(interval)) is some(halves) { passed = u16(halves.clamp(1, 0xffff)) }
    @guessed_half_cells = @guessed_half_cells.saturating_add(passed)
    @tempo.forget_half()
  }

  @half_cells = @half_cells.saturating_add(passed)
  if beat is :off_beat { @pace = :lost }
  if @pace is :steady and (Int(@first_cell) - @tempo.cell_micros()).abs() > 1 { @pace = :changing }
}

fn Marks.look_for_mark(edit self, rough: RoughBits) {
  direction = rough.mark_before_margin() else return
  zeros = rough.zero_count()
  margin = Margin.of(zeros, true)

  // A mark is only measured when it's first seen, since the rest of its margin may be noise.
  if zeros > zeros_to_lock and edit @closing is some((seen, _)) {
    seen.margin = margin
    return
  }

  inner = layout.as_written(rough.word_before(zeros + word_bits), direction)
  end = End { direction, margin, has_character: code.value_of(inner) is not none }
  @closing = (end, @pairing(Int(@half_cells) / 2 - zeros))
  @outside_count = u16(zeros)

  half_cells_off = Int(@half_cells) - 2 * (zeros + slot_count * word_bits)
  @is_mistimed = @guessed_half_cells > 0 and half_cells_off.abs() >= 2
}

// `span` is the cells from the start of the opening mark to the end of the closing one.
fn Marks.pairing(self, span: Int) -> Pairing {
  require span >= -margin_cells - 1

  shortfall = slot_count * word_bits - span
  if shortfall == 0 { return :fits }
  if @guessed_half_cells == 0 { return :clashes }
  if shortfall.abs() <= slack_cells { return :fits }

  // A hand that changes speed may have sped up in a gap, and the wider the gap, the more.
  guessed = Int(@guessed_half_cells) / 2
  doubt = match @pace {
    :steady => 0
    :changing => guessed + guessed * guessed / 32
    :lost => return :unknown
  }

  if shortfall > slack_cells + doubt { :clashes } else { :unknown }
}
