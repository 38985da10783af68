# Notes
README.md explains the terms, and has the rules that aren't here.

## What must always hold
1. A clean card gives the same text in either direction, from any smooth swipe at 25 to 2,000 mm a
   second.
2. Text is returned only when every character check and the final check pass.
3. A card is called worn only when two swipes have failed in one slot, and some swipe of it has gone
   through, all since it was last read. The two needn't be in a row, or in the same direction.
4. A swipe that's blamed on the hand never counts against the card or the reader.
5. No signal can crash the reader, or make it use more than its few hundred bytes. A desk takes at
   most 400, never allocates, even to give a memo or be made from one, and can serve any number of
   cards.
6. A failure points to where the trouble is, by the same numbers in either direction. If one end of
   a card is sound and the swipe goes all the way through, a place has the direction that the card
   really moved in, and wear over the first mark is never reported at a sound slot. The exceptions
   are those in README.md's "Wear over the first mark".
7. A steady swipe inside the range of speeds is never called too fast or too slow, whatever has been
   wiped from the card. The exceptions are wipes that forge a margin and a mark with cells of over
   8 ms when the far end is damaged or isn't reached, and jitter, either near the range's limits or
   over a row of wipes. The rule doesn't cover flipped bits.
8. A sudden stop or yank is blamed on the hand if lost, added or moved reversals can't explain it.
   - So a good card that stops in its data for a cell's time or more, and goes through, is a bad
     swipe, even with up to eight pulses before the stripe.
   - From 16 cells' time, that's also so if it's tugged back within its data, however far, or if the
     stop is in the closing mark. For that, a silence of 12 cells or more is taken for a stop, if
     the swipe goes through and isn't short of reversals.
   - A scratch of up to eight cells and noise beyond it can explain trouble in the closing mark. So
     a silence of under 12 cells there is taken for a scratch, unless the count of reversals is
     exact and the signal ends with just 32 intervals that are alike.
   - The stop has to be the swipe's first trouble, and the reader mustn't lose reversals around it.
     A snag at the first mark needn't be blamed.
9. A card that's wiped from anywhere in its data to one end is found worn by three calm swipes:
   sound end, wiped end, sound end. That's so with hum before each, or with any smooth change of
   speed in the far margin that still shows that end. A desk says so unless its reader is in doubt.
10. No card is given up while the reader is in doubt, and no more than three are given up without a
    read among them. That holds across restarts, and a restart never lifts a doubt.
11. A desk gives text, or calls a card worn, only where a new Reader would, given the swipes since
    the desk was made, next card or cleaned. No swipe from before a memo helps to make a card worn
    or unreadable at the desk that's made from it.

## Other rules
- A swipe is never refused for its speed alone. If it fails while outside the range, or while its
  speed is changing sharply, the hand is blamed, even if the card is damaged there too. README.md's
  "Blaming the speed" has the exceptions.
- If no mark is found, the speed is only blamed when no steady swipe of a wiped card could have
  given the signal. Nor is a swipe called too slow if it ends in a whole margin at a higher speed,
  and was never seen to change speed, since wipes can forge that. So a scrap of a swipe that really
  was too fast or too slow may be unsure, with no start found, and so is a real crawl that does all
  of its speeding up inside a wide wipe.
- A swipe that finds no start isn't blamed if its data and closing mark show cells in the range, and
  no stop. But a jerk in the first margin is blamed even then, unless the swipe goes through with
  part of its data missing. That spares a good card a strike.
- A missed mark isn't blamed on a hand that brakes, lurches or leaves the range in the far margin.
- A first mark is taken for false if the mark at the far end contradicts it, by its direction or its
  distance, and has a margin that looks at least as sound. Where the same signal could come from a
  sound first mark or a worn one with a sound far end, it gets no place, by rule 6. A swipe that
  began at a false mark is unsure, with no start found, unless the hand was at fault at that mark or
  where the data failed.
- Where timing can't tell a smear from a lurch, the hand isn't blamed, since a smear returns on
  every swipe. So if no reversal is lost or added, the hand has only jerked if the word with the
  trouble and its two neighbors differ in time by over a fifth, or the trouble was one long interval
  with no short one to make up for it. A calm hand is blamed for either of README.md's smears in at
  most 2 swipes in 100.
- If the signal ends within about a slot of the trouble, and the hand isn't to blame, the fault is
  that it ended early. That may be a wipe's ragged edge, or a hand that stopped for good.
- A swipe that shows the far end has shown it, whatever noise follows. Until a mark has been found,
  the first 32 intervals don't count toward the 28 that are alike, since they may be the first
  margin. Cells of under 90 microseconds are never margin, since such a hand loses the ones.
- A diagnosis gives the first trouble that the swipe met in the data. So a wide scuff fails at a
  different edge from each end, and takes a third swipe if the card is turned.
- Noise or damage in a margin is ignored, unless it's within 16 cells of the first mark. Then the
  mark may be missed, and the card still reads from its other end. README.md has a rare exception
  for a smear further out.
- When the final check fails, the place is the one slot whose character would explain it, or slot 41
  if there's none. If several characters are wrong, that may be a sound slot. Nothing is corrected.
- Text after padding is a bad character, even if the final check passes.
- A verdict of worn doesn't forget the earlier failures, as a read does.
- A strike that was answered check the reader can still make a read rough.
- A card that's given up still counts once if the reader is cleaned before the next card. If it's
  read first, it only counts if it's then given up again. A restart counts it as next card would, so
  a restart can begin a doubt, and a card that's given up both before and after one counts twice.
- Devices store memos, so a number must keep its meaning. Its high byte is the count of cards given
  up. Its low byte has a bit for each read, which is set if it was rough, with the latest lowest. No
  desk gives a count of over three, or any count but 0 with three rough reads or more.
