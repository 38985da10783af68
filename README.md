# keycard
This package reads a magnetic key card that's swiped by hand, in either direction and at a changing
speed. When a swipe fails, it says whether the card or the hand was at fault, so that staff at a
resort know whether to replace the card or ask for another swipe.

It's made for small devices. A `Reader` takes at most 320 bytes, uses only integers and never
allocates, and a swipe takes it 3 to 4 microseconds. A simulator of cards and hands comes with it.

## Reading a card
A card's stripe is a row of magnetic *reversals*. As the card passes, the device measures the
*intervals* between them, in microseconds, and you give those to a `Reader`. Add the package to a
program with `stet add DIR resort/keycard`, where DIR is this folder, and then this runs:

```stet
import resort/keycard
import resort/keycard/simulator { Card, Hand }

fn main() {
  var card = Card.new("Room 412")
  var reader = keycard.Reader.new()  // Make a new one for each card.
  report(reader.swipe(simulator.swipe(card, Hand { direction: :backward, speeds: [150, 900] })))

  card.erase(130, 133)  // A scratch.
  for _ in 0..2 { report(reader.swipe(simulator.swipe(card))) }
}

fn report(verdict: keycard.Verdict) {
  match verdict {
    :read(text) => Console.print("Welcome to {text}")
    else => Console.print("{verdict}. {verdict.advice()}")
  }
}
```
```text
Welcome to Room 412
unsure: reversals are missing at slot 12, going forward. Swipe again, the same way.
worn: reversals are missing at slot 12, going forward. Replace the card.
```

To decode intervals as they arrive, call `push` with each, and `finish` when the card has left.
`stet run demo/main.stet` shows more cards and hands, and bench/main.stet times a swipe.

### The stripe
The stripe is divided into 416 *cells*, which are 0.2 mm long and hold one bit each. A cell ends
with a reversal, and another in its middle makes it a one. At each end is a *margin* of 32 zeros,
from which the reader learns the speed. It's made for a *range* of 25 to 2,000 mm a second.

Between the margins is the *data*, which is 44 *slots* of eight cells. Each slot holds one *word*,
with its highest bit first. The data begins and ends with a word called the *mark*. A swipe meets
its *first mark* and then its *closing mark*, and one that doesn't find the first has *no start*.

| Slots | What they hold |
|-|-|
| 0 and 43 | The mark, 11010001. Which way round it arrives gives the direction. |
| 1 to 40 | Up to 40 characters, and then padding. |
| 41 and 42 | The *final check*. Over slots 1 to 42, the sum of the values and the sum of each value times its slot are both multiples of 67. |

A character's check is that it has exactly four ones. In rising order, and without the mark,
00001111 and 11110000, those words stand for the values 0 to 66: padding, space, `-`, `/`, the
digits, `:`, the capitals and the small letters.

### Verdicts
A swipe that fails gets a diagnosis. That has the `fault`, the `interval` at which it showed, and
its `place`, which is a slot and a direction. It has no place if the swipe failed before it showed a
real mark.

A swipe has *gone through* if it shows the stripe's *far end*, which is the closing mark and the
margin beyond it, and its fault isn't that it ended early. Otherwise it has *stopped short*, and
the diagnosis's `has_stopped_short` is true.

| Verdict | What it means |
|-|-|
| `:read(text)` | Every check passed. `text.bytes()` borrows the text, and `"{text}"` copies it. |
| `:bad_swipe(diagnosis)` | The hand is *blamed*, for being too fast, too slow or unsteady. This never counts against the card. |
| `:unsure(diagnosis)` | It could be the card or bad luck, so swipe again. |
| `:worn(diagnosis)` | A second swipe has failed in the same slot, and neither was blamed on the hand. Some swipe of the card has gone through. |

A good card that catches and is lifted out looks like a scratched one whose end has been wiped. So a
swipe that stopped short only makes a card worn if an earlier one went through and found no start,
as the wiped card's does from its other end. Until then, the advice is to turn the card.

## Serving card after card
A `Reader` never suspects itself, and it stays unsure for ever of a card that shows no mark, such as
a blank one. A `Desk` is made once for a reader, and serves card after card. It takes at most 400
bytes.

```stet
import resort/keycard
import resort/keycard/simulator { Card, Hand }

fn main() {
  var desk = keycard.Desk.new()
  for _ in 0..4 { _ = desk.swipe([]) }  // A blank card.
  report(desk.swipe([]))

  // Three good cards each pick up a stray pulse, and are read at the second try.
  var card = Card.new("Room 412")
  for _ in 0..3 {
    desk.next_card()
    _ = desk.swipe(simulator.swipe(card, Hand { mishap: :spike(100) }))
    report(desk.swipe(simulator.swipe(card)))
  }

  desk.next_card()
  card.erase(130, 133)  // A scratch.
  report(desk.swipe(simulator.swipe(card)))
  if desk.is_in_doubt() { desk.cleaned() }  // Once somebody has cleaned it.
  for _ in 0..2 { report(desk.swipe(simulator.swipe(card))) }
}

fn report(answer: keycard.Answer) {
  match answer {
    :read(text) => Console.print("Welcome to {text}")
    else => Console.print("{answer}. {answer.advice()}")
  }
}
```
```text
unreadable: nothing was sensed, after 0 intervals. Replace the card.
Welcome to Room 412
Welcome to Room 412
Welcome to Room 412
check the reader: reversals are missing at slot 12, going forward. Clean the reader, and try a card that's known to be good.
unsure: reversals are missing at slot 12, going forward. Swipe again, the same way.
worn: reversals are missing at slot 12, going forward. Replace the card.
```

A desk has `swipe`, `push` and `finish`, and answers as a Reader would for the card in hand, but for
two more answers. They carry the swipe's own diagnosis. A *strike* is a failed swipe that isn't
blamed on the hand, unless it has a place and stopped short.

| Answer | What it means |
|-|-|
| `:unreadable(diagnosis)` | This is the card's fifth strike or a later one, and doesn't make it worn. |
| `:check_reader(diagnosis)` | This is a strike, or would make the card worn, but the reader is *in doubt*: it may be dirty or dead. |

A card that's answered worn or unreadable has been *given up*, though it can still be read. A read,
`next_card` and `cleaned` each forget the card's failures and strikes, and the last two also drop
any swipe that's under way.

A read is *rough* if one of the strikes that it forgets had a place. The reader `is_in_doubt` while
either of these is true:
- Three or more of the last eight reads since it was cleaned were rough.
- Three cards have been given up since the last read. A card counts once, from the next card on.
  Only a read clears this.

## Switching a desk off
A desk's `memo` is a `u16` that holds what it has learned about the reader. To *restart* is to store
that before switching off, and go on with the desk that `Desk.from_memo` makes from it.

```stet
import resort/keycard { Answer, Desk }

fn main() {
  var stored: u16 = 65_535  // Two bytes that last while the device is off. They start erased.
  for _ in 0..4 { Console.print("{serve_guest(edit stored)}") }
}

fn serve_guest(edit stored: u16) -> Answer {
  var desk = Desk.from_memo(stored) else Desk.new()  // If the memo is refused, start afresh.
  for _ in 0..4 { _ = desk.swipe([]) }  // This reader is dead.
  answer = desk.swipe([])
  stored = desk.memo()
  answer
}
```
```text
unreadable: nothing was sensed, after 0 intervals
unreadable: nothing was sensed, after 0 intervals
unreadable: nothing was sensed, after 0 intervals
check the reader: nothing was sensed, after 0 intervals
```

A memo can be taken at any time, and that changes nothing. The desk that's made from it is as the
old one would be after `next_card`, so restarts between guests don't hide a dirty reader. A new
desk's memo is 0. `from_memo` returns none for a number that no desk could have given.

## What's proved
The proofs take the decoder's word for three things: whether the hand is to blame, whether a swipe
went through, and the slot of a scratch or a stray pulse. Those are only tested. So it isn't proved
that a bad card is ever given up, or that a good one never is. The limits below show both.

For any intervals at a `Reader`:
- `swipe` gives the same verdict as `push` and `finish` do.
- Text is returned only if the 44 words that were decoded pass every character check and the final
  check, and it's the text that they spell.
- A card is called worn only if two swipes since it was last read have failed in the same slot, and
  neither was blamed on the hand.
- If the second of those went through, the card is always called worn. If it stopped short, the card
  is called worn just when an earlier swipe went through and found no start.
- So no card is called worn unless some swipe has gone through since it was last read. A swipe whose
  fault is that it ended early never counts as going through.
- No intervals can make a `Reader` allocate, loop forever, index out of range or overflow, short of
  2^56 of them in one swipe.

For any intervals at a desk, with `next_card` and `cleaned` at any points:
- Its answers, and whether the reader is in doubt, follow the rules above (history.stet).
- It gives text, or calls a card worn, only where a new Reader would, given the swipes since the
  last `next_card` or `cleaned`.
- No card is given up while the reader is in doubt, and no more than three are given up without a
  read among them. The desk can only tell cards apart by `next_card`.
- A swipe that's blamed on the hand never counts against the card or the reader.
- A `Desk` never allocates or loops forever, and no number of cards can make its counts overflow.

For any desk's memo, taken at any time:
- `from_memo` accepts it. The new desk has the same rough reads, in their order, and the same count
  of cards given up. That count includes the card that was in hand, if it had been given up.
- A reader that was in doubt still is, and all that's proved of a desk goes on holding, with a
  restart in place of `next_card`.
- No swipe from before the memo helps to make a card worn or unreadable at the new desk.
- A new desk's memo is 0, the desk that's made from 0 is like a new one, and 65,535 is refused.

For any words:
- Any text of up to 40 of the code's characters can be written as words, which read back as that
  text.
- Words with any one or two wrong characters fail a check. With just one, the check names its slot.

The rest is for a *smooth* swipe (proved.stet). It starts at least nine cells before the first mark,
with no noise before that. Each cell takes at least 20 microseconds and is within a tenth of the one
before, however far the speed drifts, and each middle reversal is within a tenth of a cell of its
place. The card may have wrong bits, but a scratch or a stray pulse ends the smooth part.

If a swipe is smooth to the end of its closing mark, whatever signal follows:
- A clean card gives its text in either direction.
- A card whose first mark is sound is only read if the words that are really on it pass every check,
  and then it gives their text.
- One wrong character that passes its own check is placed in its slot, from either end.

If a swipe is smooth past a sound first mark, whatever happens after the smooth part:
- Any place that's given has the real direction.
- If a word in the smooth part fails its own check, the swipe fails. Any place that's given is the
  first such word's slot. It's only tested that a place is given.
- A sound word in the smooth part is never given as the place, except by the checks on the whole
  card, which are the final check and the padding.

## What's only tested
Tests show these things, and no proof does:
- Clean cards are read all over the range, after noise, and from rest, and are compared with a plain
  reader. They have up to 4% of *jitter*, which is how much of a cell a reversal may be off by.
- With 1% of jitter, the simulator's swipes are smooth as the proofs mean it.
- A false mark is told from a real one. Nothing is proved of a card whose first mark is damaged.
- The right fault is named, in the right slot, and the hand is blamed within the limits below.
- The far end is recognized, and a half-wiped card is found worn by three *calm* swipes, which move
  smoothly between 250 and 1,500 mm a second.
- The words stand for the values in rising order, which matters if another program writes your
  cards. The proofs only show that this package reads and writes them alike.
- Of all 65,536 numbers, each one that no desk could give is refused as a memo.
- A desk answers as a plain one does, and notices a dirty reader as soon as the table below says.
- Answers and advice are worded as shown, and a `Reader` and a `Desk` keep to their sizes.
- The simulator, which is all that the package has been tried on, works.

## Limits
Blame is a judgment from timing, and can be wrong. NOTES.md has its exact rules.
- A *wipe* takes the reversals from a stretch of the stripe, and a *scratch* is a wipe within it. A
  *fade* turns ones into zeros, a *flip* changes one bit, and a *smear* moves reversals.
- In a *snag* the card stops dead, and in a *tug* it's then pulled back a little before it goes on.
  A *lurch* or a *yank* is a sudden change of speed. Any of these is a *jerk*.
- *Hum* is noise whose intervals are all alike.

### Going through
The far end shows as a sound mark and eight cells of margin, or as 28 intervals that are alike.
- A card that's lifted out in its closing mark or the seven cells after it has stopped short.
- Damage can hide the far end, if it breaks the margin and also the mark or the eight cells after
  it. That card has to be turned before it's called worn.
- If little more than the closing mark is left, a hand that speeds up by a third in the first cell
  after it hides the far end.
- Damage can imitate the far end, if a fade or a row of equal wipes leaves 28 intervals alike, or
  eight zeros after what looks like a mark. That card can be called worn though it was lifted out.
- A good card imitates it if 28 or more pulses of noise come before a first margin that leads to no
  mark. Rarely, a wild lurch or noise does too.
- A card that's pushed in and pulled back out shows its one mark both ways round. So it seems to go
  through, usually has no place, and isn't taken for a tug.

### Wear over the first mark
Faded data can look like a margin and a mark. A swipe has no place if the far end contradicts its
first mark, but otherwise that mark is believed. So the place can be wrong in these cases:
- The far end is damaged too, the card is lifted out early, or noise or a stopping hand blurs that
  end. Here that end takes in the character beside its mark. Only in this case can the direction be
  wrong too.
- The first margin is broken too, and the distance between the marks can't be measured. That takes a
  stray or lost reversal, a snag, or a wipe under jitter or a changing speed.
- A snag, or a wipe under such a hand, happens to make the distance look right.
- Wipes have forged a margin and a mark at twice their size or more.

The other way round, a sound first mark may give no place, which costs another swipe:
- A fade that's cut off after data that looks like a mark can pass for the far end.
- If noise has passed for more of the first margin, a distance that can't be measured counts against
  the mark, though a snag or a yank is still a bad swipe.
- Under 1% of long smears make the marks seem the wrong distance apart.

### Blaming the speed
The speed can be wrongly blamed, or wrongly cleared, in these cases:
- A steady swipe is called too slow if wipes forge a margin and a mark whose cells take over 8 ms,
  and the far end is damaged or isn't reached.
- Jitter can't be told from a change of speed. With 3% of it, a swipe can be blamed if it's below 30
  or above 1,800 mm a second. A row of wipes can get one called too slow between those too, if the
  data doesn't show its speed.
- If no mark is found, a flip that makes seven ones in a row can get a swipe above 1,000 mm a second
  called too fast, if the data doesn't show its speed.
- A smear can get a swipe called too fast or too slow if it's within about a quarter of that limit.
- Hum can still be blamed if the closing mark is lost too, or if the data has a silence of 12 cells
  or over 8 ms, which may be a stop.
- A crawl or a dash over the first mark is taken for hum, if it's over when the data begins to show.
  That swipe is unsure, and is a strike even if the card is good. A jerk there is usually blamed.
- A failed final check may count against the card at any speed, even one outside the range.

### Blaming a jerk
The hand can be blamed for the card's damage in these cases:
- A scratch of 12 cells or more is taken for a stop, if noise makes up for the reversals it took.
- Very rarely, noise gives a scratched closing mark just the look of a snag.
- Rarely, a smear in the first margin costs a read from that end, and gets the hand blamed.

A fumble can go unblamed too. A good card can be called worn if two swipes go wrong in the same
slot, in any of these ways:
- A stray pulse hits that slot, or the card is lifted out there.
- The card snags there, and is then lifted out early, or noise or damage hides its closing mark.
- The card snags for less than a cell's time, or briefly in the closing mark.
- The card snags for less than 12 cells' time, and is tugged back.
- The card stops for any time after other trouble, or so gradually that the reader loses reversals.
- The hand lurches briefly or mildly, which is taken for a smear, or so wildly that reversals are
  lost.

If the later of the two stopped short, another swipe must also have gone through and found no start.
A good card can do that if it snags or picks up a stray pulse at its first mark, or is pulled back.

### At a desk
- A good card is unreadable after five swipes that are upside down, under 20 mm a second, lifted out
  before its first mark or pulled back out.
- A very shaky hand, with 12% of jitter, is hardly ever blamed, and nearly always loses a good card.
- A dead card that never gets a strike is never given up. Some cards with several flaws get a false
  place and stop short from both ends, and a few smears get a steady hand blamed from both.
- Three bad cards in a row put a clean reader in doubt, until a good card is read. So can one bad
  card, if it's given up three times with restarts between.
- A very noisy reader mostly gets guests told to slow down, which never counts against it.
- A reader that works one time in three may never be doubted, since each read clears the count.
- A device has to stay on between one guest's swipes, or it never gives up a card.
- A memo has no checksum. One with a flipped bit may well be another desk's, and can lift a doubt.

A dirty reader can cost more than three good cards before it's noticed, since a read among them
starts the count again. test/dirty.stet measures that at 2,000 new desks for each row, with and
without restarts. Each card is swiped from either end, with 3% of jitter, until it's read or given
up. A slow hand costs more, since the reader misses a pulse within 40 microseconds of another.

| Stray pulses a swipe | Speed, in mm a second | Good cards given up, on average | At the worst desk | Cards served, on average |
|-|-|-|-|-|
| 1 | 250 to 1,500 | 0.2 | 4 | 8.5 |
| 3 | 250 to 1,500 | 2.0 | 9 | 6.2 |
| 1 | 300 | 1.4 | 9 | 6.0 |
| 3 | 300 | 3.3 | 10 | 3.7 |

### How often a diagnosis is wrong
test/limits.stet counts these mistakes on 10,000 random swipes of each kind, with 3% of jitter, and
fails if a count grows.

| The mistake | In 10,000 |
|-|-|
| A faded first mark gets a place, and nothing else is wrong | 0 |
| The same, with the far end wiped or the card lifted out there | 215 |
| The same, with noise after the stripe | 60 |
| The same, with a broken first margin and a stray pulse, a snag or a scratch | up to 15 |
| A damaged card with a sound first mark gets no place | up to 6 |
| The same, when noise has passed for more of the first margin | 1,834 |
| A good card is called worn, when a wild swipe of up to 5,000 mm a second is repeated exactly | 17 |
| Such a swipe seems to go through, and isn't blamed, though the card is lifted out in its data | 3 |
| A snag isn't blamed on the hand, when the card has a scratch further on | 1,202 |
| A snag of one cell in the data isn't blamed on the hand, on a good card | 0 |
| A sudden change of speed isn't blamed on the hand, on a good card | 134 |
| A calm hand is blamed for a smear, in which four reversals have moved far | 71 |
| The same, when twenty in a row have each moved by up to a fifth of a cell | 122 |
| A calm hand is blamed for a scratch or a stray pulse | 2 |
