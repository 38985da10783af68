// A word whose cells take 1,000 microseconds.
const word: List<u32> = [500, 500, 500, 500, 1000, 500, 500, 1000, 1000, 1000, 500, 500]

// Times a sound word, and then what follows it.
fn steady_micros(following: [u32], is_closing_mark: Bool = false) -> u32? {
  var times = WordTimes.new(word[0])
  for interval in word[1..11] { times.push(interval) }
  times.end_word(word[11])
  for count, interval in following { times.follow(interval, count, is_closing_mark) }
  times.steady_micros()
}

fn scaled(percent: u32) -> List<u32> { word.map(interval => interval * percent / 100) }

test "words are steady if they're within a fifth of each other" {
  expect steady_micros(word + scaled(120)) == 8000
  expect steady_micros(word + scaled(121)) is none
  expect steady_micros(scaled(84) + word) == 6720
  expect steady_micros(scaled(83) + word) is none
}

test "nothing counts beyond the next word, or beyond eight cells of margin" (noise: List<u32>) {
  expect steady_micros(word + word + noise) == 8000
  expect steady_micros(word + List.filled(8, u32(1000)) + noise, is_closing_mark: true) == 8000
}
