// Decodes a magnetic key card that's swiped by hand.

pub module
