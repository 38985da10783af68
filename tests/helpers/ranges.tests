// The ranges that generated tests draw from, if more than one file needs them.

// Speeds are in millimeters a second. Jitter can take a swipe out of the range unless it's well
// inside, and a hand that moves among calm speeds seldom lurches.
pub type SpeedInRange = Int where 25 <= it <= 2000
pub type SpeedWellInRange = Int where 30 <= it <= 1800
pub type CalmSpeed = Int where 250 <= it <= 1500
pub type CalmSpeeds = List<CalmSpeed> where 1 <= it.size <= 4
pub type WildSpeed = Int where 1 <= it <= 5000

// As much as a clean card is sure to be read with, in percent of a cell.
pub type Jitter = u8 where it <= 4

// These count from the end of the card that goes in first. An `EarlyDataCell` is any but the eight
// beside the closing mark.
pub type DataCell = Int where 40 <= it < 376
pub type EarlyDataCell = Int where 40 <= it < 368

// These are in cells.
pub type WipeWidth = Int where 1 <= it <= 150
pub type LongStop = u32 where 16 <= it <= 2000

// How long an interval takes, in percent of what it should.
pub type TimePercent = u32 where 30 <= it <= 300

// How far a smear moves a reversal, in percent of a cell.
pub type ShiftPercent = Int where -20 <= it <= 20
