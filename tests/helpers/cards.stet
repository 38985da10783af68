// Cards with generated texts, and ways to damage them. test/limits.stet uses these too, and a
// script can't import a .tests file.

import keycard { Direction }
import keycard/simulator { Card, Cell }

pub const alphabet = " -/0123456789:ABCDEFGHIJKLMNOPQRSTUVWXYZabcdefghijklmnopqrstuvwxyz"

pub const sample = "Room 412/2027-01-06 15:00"

pub type Letter = Int where 0 <= it < 66
pub type Letters = List<Letter> where it.size <= 40

pub fn text_of(letters: Letters) -> Text {
  letters.map(letter => alphabet[letter..letter + 1]).join("")
}

pub fn card_of(letters: Letters) -> Card { Card.new(text_of(letters)) }

pub fn erased(first: Cell, last: Cell, text: Str = "Room 412") -> Card {
  var card = Card.new(text)
  card.erase(first, last)
  card
}

// Erasing one cell only takes the reversal in its middle.
pub fn fade(edit card: Card, first: Cell, last: Cell) {
  for cell in first..=last { card.erase(cell, cell) }
}

// Returns the cell that a swipe meets after so many others.
pub fn met(direction: Direction, cell: Cell) -> Cell {
  if direction is :forward { cell } else { 415 - cell }
}

pub fn fade_as_met(edit card: Card, direction: Direction, first: Cell, last: Cell) {
  (one, other) = (met(direction, first), met(direction, last))
  fade(edit card, min(one, other), max(one, other))
}

pub fn erase_as_met(edit card: Card, direction: Direction, first: Cell, last: Cell) {
  (one, other) = (met(direction, first), met(direction, last))
  card.erase(min(one, other), max(one, other))
}
