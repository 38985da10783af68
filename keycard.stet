// Decodes a magnetic key card that's swiped by hand.

pub module

import ./layout

pub type Direction = layout.Direction
pub type Slot = layout.Slot
pub type Unwritable = layout.Unwritable
