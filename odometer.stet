// Measures how far a swipe goes after its data has failed, to see where its closing mark falls.
//
// Cells are counted wherever the tempo follows them, and guessed from the time wherever it doesn't.

import ./code { word_bits }
import ./layout { DataCells, slot_count }
import ./tempo { Tempo }

// From the start of the opening mark to the end of the closing one.
const span_cells = slot_count * word_bits

// How far off a length may be, if it isn't counted exactly. Fading moves a mark by at least four.
pub const slack_cells = 2

// Whether two marks can both be real. A gap between them can leave that unknown.
pub type Pairing = fits | unknown | clashes

// How the hand's speed has changed since the trouble. After an off beat, the tempo may have `lost`
// it.
type Drift = steady | changing | lost

pub type Odometer {
  // How far the swipe has come from the start of its opening mark, and how much of that is a guess
  // from the time that gaps took. Both stop at their limits, which are far beyond the stripe.
  half_cells: u16,
  guessed_half_cells: u16 = 0,
  tempo: Tempo,
  // The microseconds that a cell took when the trouble showed.
  first_cell: u32,
  drift: Drift = :steady,
}

// `cells` is how many had been read when the trouble showed, with the opening mark's.
pub fn Odometer.new(tempo: Tempo, cells: DataCells) -> Odometer {
  half_cells = u16(2 * cells + Int(tempo.is_mid_cell()))
  Odometer { half_cells, tempo, first_cell: tempo.cell_micros() }
}

pub fn Odometer.push(edit self, interval: u32) {
  beat = @tempo.step(interval)
  var passed: u16 = if beat is :zero { 2 } else { 1 }
  if beat is :gap | :off_beat {
    if @tempo.cells_in(2 * Int(interval)) is some(halves) { passed = u16(halves.clamp(1, 0xffff)) }
    @guessed_half_cells = @guessed_half_cells.saturating_add(passed)
    @tempo.forget_half()
  }

  @half_cells = @half_cells.saturating_add(passed)
  if beat is :off_beat { @drift = :lost }
  if @drift is :steady and (Int(@first_cell) - @tempo.cell_micros()).abs() > 1 {
    @drift = :changing
  }
}

// How a mark that ended `zeros` cells ago pairs with the opening one, by distance alone.
pub fn Odometer.pairing(self, zeros: u8) -> Pairing {
  shortfall = span_cells - (Int(@half_cells) / 2 - zeros)
  if shortfall == 0 { return :fits }
  if @guessed_half_cells == 0 { return :clashes }
  if shortfall.abs() <= slack_cells { return :fits }

  // A hand that changes speed may have sped up in a gap, and the wider the gap, the more.
  guessed = Int(@guessed_half_cells) / 2
  doubt = match @drift {
    :steady => 0
    :changing => guessed + guessed * guessed / 32
    :lost => return :unknown
  }

  if shortfall > slack_cells + doubt { :clashes } else { :unknown }
}

// Whether the time that gaps took has put such a mark a cell or more from where it belongs.
pub fn Odometer.is_mistimed(self, zeros: u8) -> Bool {
  half_cells_off = Int(@half_cells) - 2 * (span_cells + Int(zeros))
  @guessed_half_cells > 0 and half_cells_off.abs() >= 2
}
