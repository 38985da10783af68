# keycard
Decodes a magnetic key card that's swiped by hand, in either direction and at a changing speed, and
says whether a failure came from the card or the swipe. A `Reader` takes 320 bytes, uses only
integers, and never allocates.

Add it to a program with `stet add DIR resort/keycard`, where DIR is this folder.

```stet
import resort/keycard
import resort/keycard/simulator { Card, Hand }

fn main() {
  var card = Card.new("Room 412")
  var reader = keycard.Reader.new()  // Make a new one for each card.
  report(reader.swipe(simulator.swipe(card, Hand { direction: :backward, speeds: [150, 900] })))

  card.erase(130, 133)  // A scratch.
  for _ in 0..2 { report(reader.swipe(simulator.swipe(card))) }
}

fn report(verdict: keycard.Verdict) {
  match verdict {
    :read(text) => Console.print("Welcome to {text}")
    else => Console.print("{verdict}. {verdict.advice()}")
  }
}
```
```text
Welcome to Room 412
unsure: reversals are missing at slot 12, going forward. Swipe again, the same way.
worn: reversals are missing at slot 12, going forward. Replace the card.
```

`swipe` takes the microseconds between reversals. To decode them as they arrive, call `push` with
each, and `finish` when the card has left. demo/main.stet shows more cards and hands, and
bench/main.stet times a swipe, at about 3 microseconds. Build one with
`stet build demo/main.stet -o tmp/demo`.

| Verdict | What it means |
|-|-|
| `:read(text)` | Every check passed. `text.bytes()` borrows the text, and `"{text}"` copies it. |
| `:bad_swipe(diagnosis)` | The hand was too fast, too slow or unsteady. This never counts against the card. |
| `:unsure(diagnosis)` | It could be the card or bad luck, so swipe again. |
| `:worn(diagnosis)` | A second swipe has failed in the same slot, and neither was blamed on the hand. |

A diagnosis has the `fault`, the `interval` at which it showed, and its `place`, which is a slot and
a direction. It has no place if the swipe failed before it showed a real mark.

## Wear over the first mark
Faded data can look like a margin and a mark. So a swipe that fails is followed to its end, and has
no place if the mark there contradicts the first, by its direction or its distance, and its margin
looks at least as sound. The other end of the card then shows the real trouble.

**If the far end doesn't settle it, the first mark is believed.** So a card that's worn over its
first mark can still get a wrong place and direction in two cases:
- The far end is damaged too, the card is lifted out early, or noise or a stopping hand blurs that
  end.
- The first margin is broken too, and the distance between the marks can't be measured, because of a
  stray or lost reversal, or a wipe under a changing speed.

The other way round, a fade that's cut off about 32 cells after data that looks like a mark can pass
for the far end. Then a sound first mark may give no place, which costs another swipe.

## The stripe
A cell is 0.2 mm long and ends with a reversal, and another in its middle makes it a one. There are
32 zeros at each end, and between them 44 slots of eight cells, with the highest bit first.

| Slots | What they hold |
|-|-|
| 0 and 43 | The mark, 11010001. Which way round it arrives gives the direction. |
| 1 to 40 | Up to 40 characters, and then padding. |
| 41 and 42 | The final check. Over slots 1 to 42, the sum of the values and the sum of each value times its slot are both multiples of 67. |

A character's check is that it has exactly four ones. In rising order, and without the mark,
00001111 and 11110000, those words stand for the values 0 to 66: padding, space, `-`, `/`, the
digits, `:`, the capitals and the small letters.

## What's proved
- A clean card gives its text in either direction, from any smooth swipe (proved.stet).
- If a smooth swipe begins at a sound mark, any place that it gets has the right direction, and the
  first word that fails its check is never put in another slot.
- `swipe` gives the same verdict as `push` and `finish` do. Text is returned only if the 44 words
  that were decoded pass every character check and the final check, and it's the text that they
  spell.
- A reader calls a card worn only if an earlier swipe, since it was last read, failed in the same slot,
  and neither was blamed on the hand. Two such swipes are always enough, unless the second just
  ended early (NOTES.md).
- Any text of up to 40 of the code's characters can be written as words, which read back as that
  text.
- Whatever the text, words with any one or two wrong characters fail a check. With just one, the
  check names its slot.
- Once a cell's length is known, every bit is read right however far the speed drifts, as long as
  each cell takes at least 20 microseconds and is within a tenth of the one before, and each middle
  reversal is within a tenth of a cell of its place.
- No intervals can make a `Reader` allocate, loop forever, index out of range or overflow, short of
  2^56 of them in one swipe.

## What's only tested
- Finding the margin, the mark and the direction, and so that a clean card gives the same text both
  ways. That's tested on generated texts and hands, and against a plain reader.
- Telling a false mark from a real one, on generated wear and on every change to a mark's bits.
- Which slot a failure is in, and whether the hand is to blame. That includes that no wipe gets a
  steady swipe inside the range called too fast or too slow. One that forges a margin and a mark at
  twice their size, and takes the far end too, still can.
- A `Reader`'s size, and the simulator, which is all that the reader has been tried on.

Blame is a judgment from timing, and can be wrong. In a survey, 11 of 60,000 wild swipes that were
repeated exactly got a good card called worn, and 15 of 80,000 damaged cards were still being blamed
on the hand after eight swipes. Two stray pulses that happen to hit one slot also look like wear.
