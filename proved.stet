// The laws that tie a verdict to the card that was swiped. Each is about the real `Reader.swipe`,
// whatever swipes the reader has judged before. signal.stet says what a smooth passage is.

import ./decoder { Decoder }
import ./keycard { Place, Reader, Verdict }
import ./layout { Slot, Words, slot_count }
import ./signal { Passage }

// A clean card gives its text in either direction, whatever follows its closing mark.
pub proof fn reads_clean_card(reader: Reader, text: [u8], passage: Passage, intervals: [u32]) {
  require reader.is_between_swipes(), passage.begins(intervals), passage.slots() == slot_count
  require layout.write(text) returns words and words == passage.words

  claim if verdict_on(reader, intervals) returns verdict {
    verdict is :read(found) and found.bytes() == text
  }

  if Decoder.new().after(intervals) is some(ended) {
    decoder.decodes_sound_words(passage, intervals, ended)
    layout.reading_undoes_writing(passage.words, text)
  }
}

// A card with a sound opening mark is only read if what's on it passes every check.
pub proof fn reads_only_what_is_there(reader: Reader, passage: Passage, intervals: [u32]) {
  require reader.is_between_swipes(), passage.begins(intervals), passage.slots() == slot_count
  require passage.is_sound_for(1)

  claim if verdict_on(reader, intervals) returns :read(text) {
    layout.passes_every_check(passage.words) and layout.spells(passage.words, text.bytes())
  }

  if Decoder.new().after(intervals) is some(ended) {
    if passage.is_sound_for(slot_count) {
      decoder.decodes_sound_words(passage, intervals, ended)
    } else {
      decoder.stops_at_bad_word(
        passage,
        passage.slot_met(passage.sound_words(slot_count)),
        intervals,
        ended,
      )
    }
  }
}

// The first word that fails its own check ends a swipe, and no other place is ever given for it.
pub proof fn fails_at_bad_word(reader: Reader, passage: Passage, slot: Slot, intervals: [u32]) {
  require reader.is_between_swipes(), passage.begins(intervals), passage.first_breaks_at(slot)

  claim if verdict_on(reader, intervals) returns verdict {
    verdict is not :read(_)
      and (place_in(verdict) is none
        or place_in(verdict) == Place { slot, direction: passage.direction })
  }

  if Decoder.new().after(intervals) is some(ended) {
    decoder.stops_at_bad_word(passage, slot, intervals, ended)
  }
}

// One wrong character that passes its own check is always placed, in the same slot from either end.
pub proof fn finds_wrong_character(
  reader: Reader,
  written: Words,
  slot: Slot,
  passage: Passage,
  intervals: [u32],
) {
  require reader.is_between_swipes(), passage.begins(intervals), passage.slots() == slot_count
  require layout.passes_every_check(written), passage.is_sound_for(slot_count)
  require passage.words != written, layout.differs_only_at(passage.words, written, slot, slot)

  claim if verdict_on(reader, intervals) returns verdict {
    place_in(verdict) == Place { slot, direction: passage.direction }
  }

  if Decoder.new().after(intervals) is some(ended) {
    decoder.decodes_sound_words(passage, intervals, ended)
    layout.locates_one_wrong_word(written, ended.words, slot)
  }
}

// The harm: once a swipe has passed a sound mark and some sound words, nothing that follows gets it
// the wrong direction. Nor are those words blamed, unless it's by the checks on the whole card.
pub proof fn spares_sound_start(reader: Reader, passage: Passage, intervals: [u32]) {
  require reader.is_between_swipes(), passage.begins(intervals)
  require passage.slots() >= 1, passage.is_sound_for(passage.slots())

  claim if verdict_on(reader, intervals) returns verdict and place_in(verdict) is some(place) {
    place.direction == passage.direction
      and (passage.slot_met(place.slot) >= passage.slots() or reaches_closing_mark(intervals))
  }

  if Decoder.new().after(intervals) is some(ended) {
    decoder.fails_past_sound_words(passage, intervals, ended)
  }
}

// Whether all 44 words arrive, and pass their own checks.
spec fn reaches_closing_mark(intervals: [u32]) -> Bool {
  Decoder.new().after(intervals) is some(ended) and ended.completed() is not none
}

spec fn place_in(verdict: Verdict) -> Place? {
  match verdict {
    :read(_) => none
    :bad_swipe(failure) | :unsure(failure) | :worn(failure) => failure.place
  }
}

// A claim can't call a method that edits, so it calls this.
fn verdict_on(reader: Reader, intervals: [u32]) -> Verdict {
  var judging = reader
  judging.swipe(intervals)
}
