# Notes

## Open questions
- **How many swipes are "repeated", and how near is "the same place"?** Two, in the same character,
  which is 1.6 mm of stripe.
- **What about a card that never shows a mark,** such as one that a magnet has wiped? It has no
  place to fail at, so it's never called worn. The advice says what to try, and when to give up.
- **How much text does a card hold?** 40 characters, so that a reader fits in a few hundred bytes.

## What must always hold
1. A clean card gives the same text in either direction, at any speed that a hand swipes it.
2. Text is returned only when every character check and the final check pass.
3. A card is called worn only when repeated swipes fail at the same place on the stripe.
4. A swipe that's blamed on the hand never counts against the card.
5. A failure points to where the trouble is, by the same numbers in either direction.
6. No signal can crash the reader, or make it use more than its few hundred bytes.
