import system { FakeStdout }

test "only the two damaged cards are replaced" {
  var stdout = FakeStdout.new()
  expect (with Console = edit stdout { main() }) == 0
  stories = stdout.out.utf8_lossy().trim().split_text("\n\n").map(story => "{story}")
  expect stories.map(story => story.count("Replace the card.")) == [0, 0, 0, 1, 1]
  expect stories.map(story => story.count("The card is good.")) == [2, 1, 1, 0, 0]
}
