# Notes

## What must always hold
1. A clean card gives the same text in either direction, from any smooth swipe at 25 to 2,000 mm a
   second.
2. Text is returned only when every character check and the final check pass.
3. A card is called worn only when repeated swipes fail at the same place on the stripe. That's two
   swipes in one slot, which is 1.6 mm. They needn't be in a row, or in the same direction.
4. A swipe that's blamed on the hand never counts against the card or the reader.
5. A failure points to where the trouble is, by the same numbers in either direction.
6. No signal can crash the reader, or make it use more than its few hundred bytes. A desk takes at
   most 400, never allocates, even to give a memo or be made from one, and can serve any number of
   cards.
7. A steady swipe inside the range of speeds is never called too fast or too slow, whatever has been
   wiped from the card. The exceptions are wipes that forge a margin and a mark with cells of over
   8 ms when the far end is damaged or isn't reached, and jitter, either near the range's limits or
   over a row of wipes. The rule doesn't cover flipped bits.
8. If one end of a card is sound and the swipe goes all the way through, a place has the direction
   that the card really moved in, and wear over the first mark is never reported at a sound slot.
   The exceptions all give a wrong slot in the right direction: the first margin is broken too and
   the distance between the marks can't be measured, a snag or a wipe happens to make that distance
   look right, or wipes have forged a margin and a mark. And an end that's blurred by noise or a
   stopping hand isn't sound.
9. A card is never called worn unless some swipe of it, since it was last read, has gone through.
10. A card that's wiped from anywhere in its data to one end is found worn by three calm swipes:
    sound end, wiped end, sound end. That's so with hum before each, or with any smooth change of
    speed in the far margin that still shows that end. A desk says so unless its reader is in doubt
    (rule 11).
11. No card is given up while the reader is in doubt, and no more than three are given up without a
    read among them. That holds across restarts too.
12. A desk gives text, or calls a card worn, only where a new Reader would, given the swipes since
    the desk was made, next card or cleaned.
13. A reader that's in doubt when a memo is taken is in doubt at the desk that's made from it.
14. No swipe from before a memo helps to make a card worn or unreadable at the desk that's made
    from it.
15. A good card that stops in its data for 16 cells' time or more, and then goes through, is a bad
    swipe. That's so if it's tugged back within its data, and with up to eight pulses before the
    stripe. The stop has to be the swipe's first trouble, and the reader mustn't lose reversals
    around it.

## Other rules
- A swipe is never refused for its speed alone. If it fails while outside 25 to 2,000 mm a second,
  or while its speed is changing sharply, the hand is blamed, even if the card is damaged there too.
  But a failed final check may count against the card at any speed, and a swipe with no start goes
  by its data. A swipe that's too slow to be sensed, or very shaky, is hardly ever blamed.
- A swipe that finds no start isn't blamed if its data and closing mark pass smoothly and inside the
  range. What came before the data is taken for hum, even a crawl or a dash over the first mark.
- A jerk in the first margin is blamed even if all of the data then passes smoothly, unless the
  swipe goes through with part of its data missing.
- If no mark is found, the speed is only blamed when no steady swipe of a wiped card could have
  given the signal. So a scrap of a swipe that really was too fast or too slow may be unsure.
- Nor is a swipe called too slow if it ends in a whole margin at a higher speed, and was never seen
  to change speed, since wipes can forge that. It's unsure, with no start found. So is a real crawl
  that does all of its speeding up inside a wide wipe.
- A missed mark isn't blamed on a hand that brakes, lurches or leaves the range in the far margin.
- A swipe that began at a false mark has no place. It's unsure, with no start found, unless the hand
  was at fault at that mark or where the data failed.
- Noise before the stripe may cost a snag or a yank its place, but it's still a bad swipe.
- If the signal can't settle which mark is real, the first is believed, unless the far end looks at
  least as sound and contradicts it. Where the same signal could come from a sound first mark or a
  worn one with a sound far end, it gets no place, since rule 8 matters more than keeping a place.
- A card that never shows a mark, such as one that's wiped all over, has no place to fail at, so
  it's never called worn. A Reader's advice says what to try, and when to give up. A desk calls it
  unreadable.
- A sudden stop or yank is blamed on the hand if lost, added or moved reversals can't explain it.
  That takes in any snag of a cell or more in the data of a good card that goes through. A snag
  at the first mark, a brief one in the closing mark or one of under a cell needn't be blamed.
- Added reversals don't excuse a silence of 12 cells or more, if the swipe goes through and had at
  least a stripe's reversals between its marks. They may excuse a shorter one, even after a tug.
- Where a scratch of up to eight cells and noise beyond it could explain trouble in the closing
  mark, the hand isn't blamed. A good card that stops there for 16 cells' time or more is its fault.
- Where timing can't tell a smear from a lurch, the hand isn't blamed, since a smear returns on
  every swipe. A calm hand is blamed for either of README.md's smears in at most 2 swipes in 100.
  A few smears get a perfectly steady hand blamed every time.
- If the signal ends within about a slot of the trouble, and the hand isn't to blame, the fault is
  that it ended early. That may be a wipe's ragged edge, or a hand that stopped for good.
- A swipe has *gone through* if it shows the stripe's far end, whatever noise follows, and its fault
  isn't that it ended early. Any other swipe has *stopped short*. README.md says what shows that
  end. A card that's pushed in and pulled back shows it, and so has gone through.
- A swipe that has a place, isn't blamed on the hand and stopped short keeps its fault and its
  place. It makes the card worn only if one earlier swipe counted against that slot and another
  found no start. Otherwise it's unsure, and the advice is to swipe from the other end, all the way
  through. It still counts as the earlier failure for a later swipe that goes through.
- A swipe that found no start only backs up one that stopped short if it went through itself, as a
  half-wiped card's does from its wiped end. Its own verdict and advice are the same either way.
- A diagnosis gives the first trouble that the swipe met in the data. So a wide scuff fails at a
  different edge from each end, and takes a third swipe if the card is turned.
- Noise or damage in a margin is ignored, unless it's within 16 cells of the opening mark. Then the
  mark may be missed, and the card still reads from its other end. Rarely, a smear further out does
  that too, and gets the hand blamed.
- When the final check fails, the place is the one slot whose character would explain it, or slot 41
  if there's none. If several characters are wrong, that may be a sound slot. Nothing is corrected.
- Text after padding is a bad character, even if the final check passes.
- A good read forgets the earlier failures. A verdict of worn doesn't.

### At a desk
- A desk answers as a Reader would for the card in hand, but for *unreadable* and *check the
  reader*, which both carry the swipe's own diagnosis.
- A *strike* is a failed swipe that isn't blamed on the hand, unless it has a place and stopped
  short. A card's fifth strike, and each later one, is unreadable, or worn if it makes the card so.
- A card that never gets a strike is never given up, though it may be dead. A very noisy reader's
  swipes are mostly called too fast, and so aren't strikes.
- A card that's answered worn or unreadable has been *given up*. It can still be read.
- A read, next card and cleaned each forget the card's failures and strikes. Next card and cleaned
  also drop any swipe that's under way.
- A read is *rough* if one of the strikes that it forgets had a place. That takes in strikes that
  were answered check the reader.
- The reader is *in doubt* while three or more of the last eight reads since it was cleaned were
  rough, or three cards have been given up since the last read.
- A card that's given up counts once, from the next card on, even if the reader is cleaned in
  between. If it's read first, it only counts if it's then given up again.
- While the reader is in doubt, every strike, and any other swipe that would make the card worn, is
  answered check the reader. All other swipes are answered as usual.

### Memos
- A *memo* is a number from 0 to 65,535. It can be taken at any time, and that changes nothing. To
  *restart* is to take one, and go on with a desk that's made from it.
- That desk keeps which of the last eight reads were rough, in their order, and the count of cards
  given up. It has no card in hand, so no failures, strikes or swipe under way.
- A memo counts the card in hand if it's been given up, as next card would, or rule 11 would fail
  on a device that switches off without calling next card. So a restart can begin a doubt, and a
  card that's given up both before and after one counts twice.
- A new desk's memo is 0, and the desk that's made from 0 is like a new one.
- A number that no desk could have given is refused, and 65,535 always is. No desk has given up
  more than three cards since the last read, or any while three of its last eight reads were rough.
- Devices store memos, so a number must keep its meaning. Its high byte is the count of cards given
  up. Its low byte has a bit for each read, which is set if it was rough, with the latest lowest.
