// Tells whether a failed swipe went through, and whether it began at a real mark, by what it shows
// of the stripe's far end.
//
// Once ones have faded into zeros, the data can look like a margin and a mark, in either direction.
// But the real marks face the same way and span 44 slots. If the two that a swipe shows don't, one
// is false, and their margins say which, since only a real mark is 32 cells from the stripe's end.

import ./code { word_bits }
import ./layout { DataCells, Direction, margin_cells, slot_count, zeros_to_lock }
import ./tempo { Tempo, longest_half_micros, shortest_half_micros, stop_cells }

// How far off a length may be, if it isn't counted exactly. Fading moves a mark by at least four.
const slack_cells = 2

// This many intervals that are alike pass for a whole margin. A closing mark that's misread as all
// ones takes four of the margin's.
const least_margin = margin_cells - 4

// A cell at the top of the range of speeds, less a tenth for jitter. Much faster, the reader loses
// the middle of each one, and any data looks like a margin.
const shortest_margin_micros = 2 * shortest_half_micros * 9 / 10

// The zeros outside a mark. A `whole` margin is just as it was written, and reaches the edge of the
// signal. Noise beyond it, or a hand that's at rest there, leaves it `nearly_whole`.
pub type Margin = whole | nearly_whole | partial | overlong

pub fn Margin.of(zeros: Int, reaches_edge: Bool) -> Margin {
  if zeros > margin_cells { return :overlong }
  if zeros == margin_cells and reaches_edge { return :whole }
  if zeros >= margin_cells - slack_cells { :nearly_whole } else { :partial }
}

// One end of the stripe, as a swipe showed it. `has_character` is whether the word on the mark's
// inner side passes its check.
pub data End { direction: Direction, margin: Margin, has_character: Bool }

// Whether two marks can both be real. A gap between them can leave that unknown.
type Pairing = fits | unknown | clashes

// How the hand has moved since the trouble. After an off beat, the tempo may have `lost` it.
type Pace = steady | changing | lost

// What an interval shows of data that isn't being read. A `zero` has ones on both sides, so its
// microseconds are surely a cell's. A `stop` may be a wide scratch, and a `mark` may be any eight
// bits that look like one.
pub type Sight = zero(u32) | stop | mark

// Follows the rest of a swipe, from its first trouble.
pub type FarEnd {
  // The latest bits, with the last one lowest, and what's needed to read the next.
  bits: u64,
  previous: u32,
  is_short: Bool = false,
  has_first_half: Bool = false,
  // How many intervals in a row have been alike. After a gap, zeros may be read as ones.
  alike_count: u8 = 0,
  // Whether there has been a mark and then eight cells of margin, or a whole margin.
  pub readonly has_passed: Bool = false,
  // If not, any closing mark came before the trouble.
  has_met_one: Bool = false,
  // How far the swipe has come from the start of its opening mark, and how much of that is a guess
  // from the time that gaps took. Both stop at their limits, which are far beyond the stripe.
  half_cells: u16,
  guessed_half_cells: u16 = 0,
  tempo: Tempo,
  // The microseconds that a cell took when the trouble showed.
  first_cell: u32,
  pace: Pace = :steady,
  // The last mark that had a margin after it, and how it pairs by distance alone.
  closing: (End, Pairing)? = none,
  // How many of the intervals came after that mark. If there's none, it's a margin's worth, and any
  // that came after a whole margin. It stops at its limit.
  pub readonly outside_count: u16 = margin_cells,
  // Whether the time that gaps took has put that mark a cell or more from where it belongs.
  pub readonly is_mistimed: Bool = false,
}

// `bits` are the last that were read, and `cells` is how many were, with the opening mark's.
pub fn FarEnd.new(tempo: Tempo, bits: u64, cells: DataCells) -> FarEnd {
  cell = tempo.cell_micros()
  half_cells = u16(2 * cells + Int(tempo.is_mid_cell()))
  FarEnd { bits, previous: cell, half_cells, tempo, first_cell: cell }
}

// With no cell to go by, the first interval is taken for a half, since a one puts that right.
pub fn FarEnd.before_mark() -> FarEnd { FarEnd.new(Tempo.new(u32.max_value()), 0, 0) }

pub fn FarEnd.push(edit self, interval: u32) -> Sight? {
  if edit @closing is some((end, _)) and end.margin is :whole { end.margin = :nearly_whole }
  @measure(interval)
  sight = @observe(interval)
  if @is_outside() { @outside_count = @outside_count.saturating_add(1) }
  @look_for_mark()
  sight
}

// Takes the place of `push` once the data is complete, when all that matters is `has_passed`.
pub fn FarEnd.watch(edit self, interval: u32) {
  if not @has_passed { @read(interval) }
}

// Takes the place of `push` until a mark is found.
pub fn FarEnd.search(
  edit self,
  interval: u32,
  may_be_first_margin: Bool,
  is_before_data: Bool,
) -> Sight? {
  // Ones that follow a fast hum are taken for zeros, until a real zero shows that they were halves.
  before = Int(@previous)
  follows_ones = is_before_data and not @is_short and 3 * before < 2 * Int(interval) <= 6 * before

  sight = @observe(interval)
  if follows_ones { @bits = 0b110 }
  if may_be_first_margin { @alike_count = 0 }
  sight
}

// Whether the far end shows that the swipe didn't begin at a real mark.
pub fn FarEnd.refutes(self, opening: End) -> Bool {
  (closing, by_distance) = @closing else return false
  pairing: Pairing = if closing.direction == opening.direction { by_distance } else { :clashes }

  // The sounder the opening margin, the more it takes to overrule its mark.
  if pairing is :fits or (pairing is :unknown and opening.margin is not :overlong) { return false }

  match (opening.margin, closing.margin) {
    // A wipe or a lift can leave just 32 zeros by a false mark too. No place beats a wrong one, so
    // the opening mark only stands if it alone has a character, and read well up to the other.
    (:whole, :whole) => closing.has_character or not opening.has_character or @has_met_one
    (:whole, _) => false
    (_, :whole) => true
    (_, :nearly_whole) | (:overlong, :partial) => closing.has_character
    else => false
  }
}

// Whether there has been a mark with a margin after it.
pub fn FarEnd.has_mark(self) -> Bool { @closing is not none }

// Whether the signal ends in just a margin's worth of intervals that are alike.
pub fn FarEnd.ends_in_whole_margin(self) -> Bool { @alike_count == margin_cells }

// Whether the signal ends in a whole margin, with cells too short to be those that were being read.
pub fn FarEnd.ends_in_shorter_cells(self) -> Bool {
  Int(@bits.trailing_zeros()) == margin_cells and 4 * Int(@previous) < 3 * Int(@first_cell)
}

// Whether the latest interval came after the closing mark, or after a whole margin had ended.
fn FarEnd.is_outside(self) -> Bool {
  @closing is not none
    or (@has_passed and (@alike_count < least_margin or @outside_count > margin_cells))
}

fn FarEnd.measure(edit self, interval: u32) {
  beat = @tempo.step(interval)
  var passed: u16 = if beat is :zero { 2 } else { 1 }
  if beat is :gap | :off_beat {
    if @tempo.cells_in(2 * Int(interval)) is some(halves) { passed = u16(halves.clamp(1, 0xffff)) }
    @guessed_half_cells = @guessed_half_cells.saturating_add(passed)
    @tempo.forget_half()
  }

  @half_cells = @half_cells.saturating_add(passed)
  if beat is :off_beat { @pace = :lost }
  if @pace is :steady and (Int(@first_cell) - @tempo.cell_micros()).abs() > 1 { @pace = :changing }
}

// Reads an interval, and returns what it shows.
fn FarEnd.observe(edit self, interval: u32) -> Sight? {
  (time, before) = (Int(interval), @previous)
  cell = if @is_short { 2 * Int(before) } else { Int(before) }
  follows_zero = @has_met_one and not @is_short and @bits != 0
  @read(interval)

  if time > 2 * longest_half_micros or time >= stop_cells * cell { return :stop }
  if follows_zero and @is_short and 3 * time >= cell { return :zero(before) }
  if not @has_first_half and layout.direction_of(u8.wrap(@bits)) is not none { :mark } else { none }
}

// The tempo may have lost the hand in a gap, so this only compares an interval with the one before.
// That can misread the zeros after a gap, but a one puts it right, and a mark begins with one.
fn FarEnd.read(edit self, interval: u32) {
  time = Int(interval)
  before = Int(replace(edit @previous, interval))
  is_gap = 2 * time > if @is_short { 6 * before } else { 3 * before }
  is_longer = 2 * time > 3 * before
  is_shorter = 3 * time < 2 * before
  if is_longer { @is_short = false }
  if is_shorter { @is_short = true }
  if @is_short { @has_met_one = true }

  @has_first_half = @is_short and not @has_first_half
  if is_gap { @bits = 0 } else if not @has_first_half { @bits = (@bits <<% 1) | u64(@is_short) }

  @alike_count = if is_longer or is_shorter { 1 } else { @alike_count.saturating_add(1) }
  if interval < shortest_margin_micros {
    @alike_count = 0
  } else if @alike_count >= least_margin or @mark_before_margin() is not none {
    @has_passed = true
  }
}

// If the latest bits are a mark and then enough zeros for a margin, returns which way it faces.
fn FarEnd.mark_before_margin(self) -> Direction? {
  zeros = Int(@bits.trailing_zeros())
  if @is_short or not (zeros_to_lock <= zeros <= margin_cells + 1) { return none }
  layout.direction_of(u8.wrap(@bits >> zeros))
}

fn FarEnd.look_for_mark(edit self) {
  direction = @mark_before_margin() else return
  zeros = Int(@bits.trailing_zeros())
  margin = Margin.of(zeros, true)

  // A mark is only measured when it's first seen, since the rest of its margin may be noise.
  if zeros > zeros_to_lock and edit @closing is some((seen, _)) {
    seen.margin = margin
    return
  }

  inner = layout.as_written(u8.wrap(@bits >> (zeros + word_bits)), direction)
  end = End { direction, margin, has_character: code.value_of(inner) is not none }
  @closing = (end, @pairing(Int(@half_cells) / 2 - zeros))
  @outside_count = u16(zeros)

  half_cells_off = Int(@half_cells) - 2 * (zeros + slot_count * word_bits)
  @is_mistimed = @guessed_half_cells > 0 and half_cells_off.abs() >= 2
}

// `span` is the cells from the start of the opening mark to the end of the closing one.
fn FarEnd.pairing(self, span: Int) -> Pairing {
  require span >= -margin_cells - 1

  shortfall = slot_count * word_bits - span
  if shortfall == 0 { return :fits }
  if @guessed_half_cells == 0 { return :clashes }
  if shortfall.abs() <= slack_cells { return :fits }

  // A hand that changes speed may have sped up in a gap, and the wider the gap, the more.
  guessed = Int(@guessed_half_cells) / 2
  doubt = match @pace {
    :steady => 0
    :changing => guessed + guessed * guessed / 32
    :lost => return :unknown
  }

  if shortfall > slack_cells + doubt { :clashes } else { :unknown }
}
