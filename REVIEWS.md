# Reviews

## 2027-01-07, of commit 9764804
I tried the package from a separate program, on about three million generated swipes and cards.
Those had clean cards over the range of speeds, noise before and after the stripe, up to five wipes,
fades and flips, smears, snags, hands that stop, cards that are pulled back, and up to 800 stray
pulses. I also tried every half-wiped card for 150 texts, all 65,536 memos, restarts, and a signal
of 50 million intervals. I saw no wrong text, no panic and no bug in the memo.

Below, a card says "Room 412", and a swipe is `swipe(card)`, which is forward, steady, free of
jitter and at 300 mm a second.

### Bugs
1. **If the closing mark is scratched, noise or damage beyond it gets a steady hand blamed.**
   - Input: `card.erase(382, 383)`, and then `swipe(card) + [1500, 1500]`, again and again.
   - Right answer: unsure and then worn, with reversals missing at slot 43, as it is without the two
     pulses. NOTES.md says that noise or damage in a margin is ignored unless it's near the opening
     mark, and that a stop is blamed on the hand if lost reversals can't explain it.
   - What it did: "bad swipe: the swipe jerked or stopped at slot 43, going forward. Swipe again, in
     one smooth movement", 100 times in 100 at one desk. A guest who follows that advice never has
     the card given up.
   - It needs no noise: `erase(383, 384)` is found worn in two swipes, but with `flip(400)` and
     `flip(415)` as well it gets that same answer 100 times in 100.
   - With a scratch of two to four cells that begins in the closing mark, a calm hand was blamed in
     1,275 swipes of 10,000 when one to eight random pulses followed the stripe, and in none without
     them. README.md gives 2 in 10,000 for a scratch, and names no such exception.
2. **A smear far out in the first margin can stop a read, and get a steady hand blamed.** This is
   rare, at 1 in 400,000 cards with damage in cells 0 to 15, and the card reads from its other end.
   - Input: `card.smear(11, [0.29, 0.0, -0.21, 0.2])`, and then `swipe(card)`.
   - Right answer: read. The smear is over 16 cells from the mark, so NOTES.md says it's ignored.
   - What it did: "bad swipe: the swipe jerked or stopped, after 25 intervals", every time.

### For the owner to decide
Each of these follows from a rule or a limit in README.md or NOTES.md, and could hurt a user.
- **Some dead cards are never given up, even when they're turned.** Should a desk stop after so many
  failures of any kind?
  - Take `erase(14, 49)`, `erase(390, 392)`, and a fade of cells 351 to 372, which is `erase(k, k)`
    for each. From both ends, it gets a false place and has stopped short, so it's no strike. All
    100 swipes were told "Swipe from the other end, all the way through", and none of 1,000 calm
    guests had it given up in 20 swipes. Of 400,000 cards with three to five flaws, 24 were never
    given up.
  - `smear(177, [-0.13, 0.32, 0.04, 0.0, -0.04, -0.22])` gets a steady hand blamed from both ends,
    100 times in 100. So did 8 of 4,000 such smears. A hand with jitter nearly always gets past it.
- **A reader that works one time in three is never doubted.** I repeated this 300 times: two cards
  get no signal five times each, and a third gets none once and is then read. 600 cards were given
  up, and the reader wasn't in doubt at the end.
- **A good card can be given up for what the guest did.** Five swipes at 19 mm a second make it
  unreadable, and so does pushing it in for 200 intervals and pulling it back, five times. It's
  called worn after two swipes with `:spike(100)`, or two by this hand, which nearly stops:
  `Hand { direction: :backward, speeds: [870, 7, 1432, 633], jitter_percent: 3, seed: 372250565 }`.
- **One bad card can put a clean reader in doubt, if the device restarts between tries.** A card
  with `erase(130, 133)` that's found worn on three visits is answered check the reader on the
  fourth.
- **A device that restarts after every swipe never gives up a card.** That same card was unsure 100
  times in 100.
- **A flipped bit in a stored memo can lift a doubt without warning.** 7 is in doubt, and 6 is
  accepted and isn't.
