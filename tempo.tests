// Returns what each interval is, after a zero of 1,000 microseconds.
fn beats(intervals: [u32]) -> List<Beat> {
  var tempo = Tempo.new(1000)
  intervals.map(interval => tempo.step(interval))
}

test beats {
  [1000, 500, 500, 1000] => [:zero, :half, :one, :zero]
  [749]                  => [:half]
  [750]                  => [:zero]
  [1375]                 => [:zero]
  [1376]                 => [:gap]
  [500, 1000]            => [:half, :off_beat]
  [500, 249]             => [:half, :off_beat]
  [500, 250]             => [:half, :one]
  [700, 675]             => [:half, :one]
  [700, 676]             => [:half, :off_beat]
  [500, 1500]            => [:half, :gap]
  [0, 0]                 => [:half, :off_beat]
  [0xffff_ffff]          => [:gap]
}

test "an interval that began as half a cell is a whole one once the hand has sped up" {
  expect beats([900, 800, 710, 630, 560, 500]).all(beat => beat is :zero)
  expect beats([500]) == [:half]
}
