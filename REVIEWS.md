# Reviews

## 2027-01-07, of commit 9764804
I tried the package from a separate program, on about three million generated swipes and cards.
Those had clean cards over the range of speeds, noise before and after the stripe, up to five wipes,
fades and flips, smears, snags, hands that stop, cards that are pulled back, and up to 800 stray
pulses. I also tried every half-wiped card for 150 texts, all 65,536 memos, restarts, and a signal
of 50 million intervals. I saw no wrong text, no panic and no bug in the memo.

Below, a card says "Room 412", and a swipe is `swipe(card)`, which is forward, steady, free of
jitter and at 300 mm a second.

### Bugs
1. **If the closing mark is scratched, noise or damage beyond it gets a steady hand blamed.**
   - Input: `card.erase(382, 383)`, and then `swipe(card) + [1500, 1500]`, again and again.
   - Right answer: unsure and then worn, with reversals missing at slot 43, as it is without the two
     pulses. NOTES.md says that noise or damage in a margin is ignored unless it's near the opening
     mark, and that a stop is blamed on the hand if lost reversals can't explain it.
   - What it did: "bad swipe: the swipe jerked or stopped at slot 43, going forward. Swipe again, in
     one smooth movement", 100 times in 100 at one desk. A guest who follows that advice never has
     the card given up.
   - It needs no noise: `erase(383, 384)` is found worn in two swipes, but with `flip(400)` and
     `flip(415)` as well it gets that same answer 100 times in 100.
   - With a scratch of two to four cells that begins in the closing mark, a calm hand was blamed in
     1,275 swipes of 10,000 when one to eight random pulses followed the stripe, and in none without
     them. README.md gives 2 in 10,000 for a scratch, and names no such exception.
2. **A smear far out in the first margin can stop a read, and get a steady hand blamed.** This is
   rare, at 1 in 400,000 cards with damage in cells 0 to 15, and the card reads from its other end.
   - Input: `card.smear(11, [0.29, 0.0, -0.21, 0.2])`, and then `swipe(card)`.
   - Right answer: read. The smear is over 16 cells from the mark, so NOTES.md says it's ignored.
   - What it did: "bad swipe: the swipe jerked or stopped, after 25 intervals", every time.

### For the owner to decide
Each of these follows from a rule or a limit in README.md or NOTES.md, and could hurt a user.
- **Some dead cards are never given up, even when they're turned.** Should a desk stop after so many
  failures of any kind?
  - Take `erase(14, 49)`, `erase(390, 392)`, and a fade of cells 351 to 372, which is `erase(k, k)`
    for each. From both ends, it gets a false place and has stopped short, so it's no strike. All
    100 swipes were told "Swipe from the other end, all the way through", and none of 1,000 calm
    guests had it given up in 20 swipes. Of 400,000 cards with three to five flaws, 24 were never
    given up.
  - `smear(177, [-0.13, 0.32, 0.04, 0.0, -0.04, -0.22])` gets a steady hand blamed from both ends,
    100 times in 100. So did 8 of 4,000 such smears. A hand with jitter nearly always gets past it.
- **A reader that works one time in three is never doubted.** I repeated this 300 times: two cards
  get no signal five times each, and a third gets none once and is then read. 600 cards were given
  up, and the reader wasn't in doubt at the end.
- **A good card can be given up for what the guest did.** Five swipes at 19 mm a second make it
  unreadable, and so does pushing it in for 200 intervals and pulling it back, five times. It's
  called worn after two swipes with `:spike(100)`, or two by this hand, which nearly stops:
  `Hand { direction: :backward, speeds: [870, 7, 1432, 633], jitter_percent: 3, seed: 372250565 }`.
- **One bad card can put a clean reader in doubt, if the device restarts between tries.** A card
  with `erase(130, 133)` that's found worn on three visits is answered check the reader on the
  fourth.
- **A device that restarts after every swipe never gives up a card.** That same card was unsure 100
  times in 100.
- **A flipped bit in a stored memo can lift a doubt without warning.** 7 is in doubt, and 6 is
  accepted and isn't.

## 2027-01-07, of commit 94e6c99
This is a second review of the same code, on about seven million swipes from a separate program. I
tried what the first didn't list: hands that back up, shake, or leave the range of speeds in the far
margin, hum, a reader that drops, doubles or skews pulses, and each kind of trouble with and without
noise at either end. I also tried how far a place is from the trouble, half-wiped cards in seven
bands of speed, wipes at the range's limits, odd arguments to the simulator, and README.md's
examples. I saw no wrong text, no panic and no bug in the desk's own rules.

Cards and swipes are as above. `back` is `Hand { direction: :backward }`, and `half` is a card with
`erase(200, 415)`.

### Bugs
1. **A good card that snags, is tugged back and then goes through is called worn.**
   - Input: with `s = swipe(card)`, swipe
     `s[..290] + [100_000] + s[245..290].reversed() + [100_000] + s[245..]` twice. That's a stop of
     0.1 s, 6 mm back, another stop, and on to the end. The simulator can't back up, so I built it.
   - Right answer: bad swipe, both times, as it is with the stop alone. NOTES.md blames the hand for
     "any snag of a cell or more in the data of a good card that goes through", and README.md's
     "Fumbles that look like wear" has no such case.
   - What it did: "unsure: reversals are missing at slot 21", and then "worn", with "Replace the
     card." No reversal is missing.
   - With a reader that catches cards at one spot, 2,681 good cards in 10,000 were called worn at
     the second swipe. Each swipe had its own hand at 100 to 500 mm a second, stops of 50 to 200 ms
     and a tug of 2 to 10 mm.
2. **One pulse of noise before the stripe makes a snag count against a good card.**
   - Input: `[667] + swipe(card, Hand { mishap: :snag(200, 20ms) })`, five times at a desk. The
     first interval can be from 486 to 889, and the snag can last a whole second.
   - Right answer: bad swipe each time, as it is without the pulse. NOTES.md blames the hand for any
     such snag, and ignores noise that's 32 cells from the mark. README.md lets that noise cost the
     place, but doesn't let it move the blame.
   - What it did: "the start of the data wasn't found" four times, and then "unreadable", with
     "Replace the card."
   - One such swipe is enough to back up a lift. `:lift(200)`, then that pulse with
     `:snag(100, 20ms)`, and then `:lift(200)` is worn. Without the pulse it's unsure.
   - After one to eight random pulses, 285 snags in 5,000 were no longer blamed on a calm hand, and
     282 yanks in 5,000.
3. **Hum before the stripe gets a steady hand's speed blamed, and a half-wiped card is never given
   up.**
   - Input: `List.filled(12, u32(10_000))`, which is 0.12 s of mains hum, before each swipe of
     `half`. Swipe it forward and back by turns, with `jitter_percent: 1`.
   - Right answer: ended early, no start, and then worn, by rule 10 and since noise in a margin is
     ignored. A clean card reads after that hum.
   - What it did: "the swipe was too slow, after 13 intervals" on every backward swipe, at 300 mm a
     second. The card wasn't given up in 100 swipes. With `List.filled(15, u32(60))` it's "too fast"
     instead, and needs no jitter.
4. **A missed mark is blamed on a hand that brakes or lurches in the far margin.** NOTES.md says
   that it isn't. In each input, the last stretch of the speeds is the far margin.
   - Input: `half`, by `Hand { ..back, speeds: List<Speed>.filled(13, 1200) + [2200] }`.
   - Right answer: unsure, with no start found, as it is when the last speed is 2,000.
   - What it did: "the swipe was too fast". Swiped forward and back by turns at those speeds, the
     card wasn't given up in 100 swipes.
   - Braking from 60 to 20 there, with 3% of jitter, was "too slow" on 5,000 half-wiped cards of
     5,000.
   - It can happen inside the range too. `erase(40, 415)`, swiped backward at 600 and braking to 50
     there, is "jerked or stopped".
5. **A failed final check isn't blamed on a hand that's outside the range.** This is minor, since
   the card really is bad, so NOTES.md may be what should change.
   - Input: `flip(104)` and `flip(107)`, swiped twice with `speeds: [21]`.
   - Right answer: too slow, as it is with `flip(104)` alone. NOTES.md says that outside the range
     "the hand is blamed, even if the card is damaged there too".
   - What it did: "unsure: the final check failed at slot 9", and then worn.

### For the owner to decide
- **A very shaky hand is hardly ever blamed, and costs the guest a good card.** README.md only
  promises reads up to 4% of jitter. At 12%, the hand was blamed in 38 swipes of 10,000, and a desk
  gave up 2,912 good cards in 3,000. At 10% it gave up one.
- **A very noisy reader gets guests told to slow down.** With 2,000 stray pulses a swipe, 22,980
  swipes of 33,323 by calm hands were bad swipes, which never count against the reader. Of 200 such
  desks, 12 weren't in doubt after 30 cards, though none was read.
