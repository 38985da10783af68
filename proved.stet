// The laws that tie a verdict to the card that was swiped. Each is about the real `Reader.swipe`,
// whatever swipes the reader has judged before. signal.stet says what a smooth passage is.

import ./decoder { Decoder }
import ./keycard { Reader, Verdict }
import ./layout { slot_count }
import ./signal { Passage }

// A clean card gives its text in either direction, whatever follows its closing mark.
pub proof fn reads_clean_card(reader: Reader, text: [u8], passage: Passage, intervals: [u32]) {
  require reader.is_between_swipes(), passage.begins(intervals), passage.slots() == slot_count
  require layout.write(text) returns words and words == passage.words

  claim if verdict_on(reader, intervals) returns verdict {
    verdict is :read(found) and found.bytes() == text
  }

  if Decoder.new().after(intervals) is some(ended) {
    decoder.decodes_sound_words(passage, intervals, ended)
    layout.reading_undoes_writing(passage.words, text)
  }
}

// A claim can't call a method that edits, so it calls this.
fn verdict_on(reader: Reader, intervals: [u32]) -> Verdict {
  var judging = reader
  judging.swipe(intervals)
}
