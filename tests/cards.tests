// Cards with generated texts, for the other tests.

import keycard/simulator { Card }

const alphabet = " -/0123456789:ABCDEFGHIJKLMNOPQRSTUVWXYZabcdefghijklmnopqrstuvwxyz"

pub type Letter = Int where 0 <= it < 66
pub type Letters = List<Letter> where it.size <= 40

pub fn card_of(letters: Letters) -> Card {
  Card.new(letters.map(letter => alphabet[letter..letter + 1]).join(""))
}
