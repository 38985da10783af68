// What went wrong with a swipe, for the tests and test/limits.stet.

import keycard { Diagnosis, Reader }

// Returns none if the card is read.
pub fn failure_of(intervals: [u32]) -> Diagnosis? {
  var reader = Reader.new()
  match reader.swipe(intervals) {
    :read(_) => none
    :bad_swipe(failure) | :unsure(failure) | :worn(failure) => failure
  }
}
