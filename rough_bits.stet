// Reads bits where the decoder can't: before a mark is found, and after the data has ended.
//
// There may be no tempo to go by, or it may have lost the hand in a gap, so this only compares each
// interval with the one before. That can misread the zeros after a gap, but a one puts it right,
// and a mark begins with one.

import ./layout { Direction, margin_cells, zeros_to_lock }

// Two ones and then a zero, which is how the mark begins when it's met going forward.
const ones_and_then_zero = 0b110

pub type RoughBits {
  // The latest bits, with the last one lowest. A gap clears them.
  bits: u64,
  // The latest interval, and whether it's taken for half of a one.
  pub readonly latest: u32,
  pub readonly is_short: Bool = false,
  has_first_half: Bool = false,
  pub readonly has_met_one: Bool = false,
}

// Goes on from the last bits that the decoder read, and the time that a cell took then.
pub fn RoughBits.new(bits: u64, cell_micros: u32) -> RoughBits {
  RoughBits { bits, latest: cell_micros }
}

// With no cell to go by, the first interval is taken for a half, since a one puts that right.
pub fn RoughBits.before_mark() -> RoughBits { RoughBits.new(0, u32.max_value()) }

// Returns whether the interval is like the one before.
pub fn RoughBits.push(edit self, interval: u32) -> Bool {
  time = Int(interval)
  before = Int(replace(edit @latest, interval))
  is_gap = 2 * time > if @is_short { 6 * before } else { 3 * before }
  is_longer = 2 * time > 3 * before
  is_shorter = 3 * time < 2 * before
  if is_longer { @is_short = false }
  if is_shorter { @is_short = true }
  if @is_short { @has_met_one = true }

  @has_first_half = @is_short and not @has_first_half
  if is_gap { @bits = 0 } else if not @has_first_half { @bits = (@bits <<% 1) | u64(@is_short) }
  not (is_longer or is_shorter)
}

// Ones that follow a fast hum are taken for zeros, until a real zero shows that they were halves.
// If the latest interval could be that zero, this reads it so. `before` is as this was without it.
pub fn RoughBits.reread_after_hum(edit self, before: RoughBits) {
  half = Int(before.latest)
  if not before.is_short and 3 * half < 2 * Int(@latest) <= 6 * half { @bits = ones_and_then_zero }
}

// How long a cell takes, by the latest interval.
pub fn RoughBits.cell_micros(self) -> Int {
  if @is_short { 2 * Int(@latest) } else { @latest }
}

// How many zeros the latest bits end in.
pub fn RoughBits.zero_count(self) -> u8 { u8(@bits.trailing_zeros()) }

// Whether the latest interval is a zero, and there has been a one since the last gap.
pub fn RoughBits.is_zero_after_one(self) -> Bool { @has_met_one and not @is_short and @bits != 0 }

// Whether the latest interval completes eight bits that look like a mark.
pub fn RoughBits.ends_in_mark(self) -> Bool {
  not @has_first_half and layout.direction_of(@word_before(0)) is not none
}

// If the latest bits are a mark and then enough zeros for a margin, returns which way it faces.
pub fn RoughBits.mark_before_margin(self) -> Direction? {
  zeros = @zero_count()
  if @is_short or not (zeros_to_lock <= zeros <= margin_cells + 1) { return none }
  layout.direction_of(@word_before(zeros))
}

// Returns the eight bits that came before the latest `count`.
pub fn RoughBits.word_before(self, count: Int) -> u8 {
  require 0 <= count < 64

  u8.wrap(@bits >> count)
}
