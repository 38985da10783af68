// Cards with generated texts, for the other tests.

import keycard/simulator { Card }

const alphabet = " -/0123456789:ABCDEFGHIJKLMNOPQRSTUVWXYZabcdefghijklmnopqrstuvwxyz"

pub type Letter = Int where 0 <= it < 66
pub type Letters = List<Letter> where it.size <= 40

pub fn text_of(letters: Letters) -> Text {
  letters.map(letter => alphabet[letter..letter + 1]).join("")
}

pub fn card_of(letters: Letters) -> Card { Card.new(text_of(letters)) }
