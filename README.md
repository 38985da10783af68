# keycard
Decodes a magnetic key card that's swiped by hand, and says whether a failure came from the card or
the swipe. It's being built: SPEC.md says what it will do, and NOTES.md has its rules.
