// Decodes a magnetic key card that's swiped by hand, in either direction and at a changing speed,
// and says whether a failure came from the card or the swipe.

pub module

// A release has to prove every index and sum here, and in the modules that this one imports.
must only panic explicitly

import ./answer
import ./decoder { Decoder }
import ./desk
import ./diagnosis
import ./layout
import ./wear { Wear }

pub type Answer = answer.Answer
pub type CardText = layout.CardText
pub type Desk = desk.Desk
pub type Diagnosis = diagnosis.Diagnosis
pub type Direction = layout.Direction
pub type Fault = diagnosis.Fault
pub type Place = diagnosis.Place
pub type Slot = layout.Slot

// `bad_swipe` is the hand's fault, and `worn` is the card's. `unsure` could be either, and another
// swipe will help to tell.
pub type Verdict = read(CardText) | bad_swipe(Diagnosis) | unsure(Diagnosis) | worn(Diagnosis)

// Returns what staff should do next.
pub fn Verdict.advice(self) -> Str {
  match self {
    :read(_) => diagnosis.good_card_advice
    :bad_swipe(failure) | :unsure(failure) => diagnosis.advice(failure)
    :worn(_) => diagnosis.bad_card_advice
  }
}

pub Verdict is Shown {
  fn text(self) -> Text {
    match self {
      :read(text) => "read: {text}"
      :bad_swipe(failure) => "bad swipe: {failure}"
      :unsure(failure) => "unsure: {failure}"
      :worn(failure) => "worn: {failure}"
    }
  }
}

// Judges the swipes of one card. It remembers where they've failed until one is read, and can't
// tell that the card has changed, so make a new Reader for each card, or use a Desk.
pub type Reader { decoder: Decoder, wear: Wear }

pub fn Reader.new() -> Reader {
  claim never allocates
  claim result.failures().is_empty() and result.is_between_swipes()

  Reader { decoder: Decoder.new(), wear: Wear.new() }
}

// Takes the microseconds from one reversal to the next.
pub fn Reader.push(edit self, interval: u32) {
  claim never allocates
  claim terminates
  claim @failures() == (old self).failures()
  claim identical((old @decoder).pushed(interval), @decoder)

  @decoder.push(interval)
}

// Ends a swipe, once the card has left the reader. The next `push` begins another.
pub fn Reader.finish(edit self) -> Verdict {
  claim never allocates
  claim terminates
  claim @has_judged(old self, old @decoder, result)

  // No swipe is judged twice, or mixed with the next.
  claim @is_between_swipes()

  // The harm: nobody loses a card to one bad swipe, or to swipes that were blamed on the hand.
  claim if result is :worn(latest) { (old self).has_seen_before(latest) }

  // Nor does anybody lose one that has only ever been lifted out.
  claim if result is :worn(_) { @has_gone_through() }

  text = replace(edit @decoder, Decoder.new()).finish() catch failure {
    if @wear.note(failure) { return :worn(failure) }
    return if failure.fault.is_the_hands { :bad_swipe(failure) } else { :unsure(failure) }
  }

  @wear = Wear.new()
  :read(text)
}

// Pushes all of a swipe's intervals, and finishes it.
pub fn Reader.swipe(edit self, intervals: [u32]) -> Verdict {
  claim never allocates
  claim terminates
  claim (old @decoder).after(intervals) is some(ended) and @has_judged(old self, ended, result)
  claim @is_between_swipes()
  claim if result is :worn(latest) { (old self).has_seen_before(latest) }
  claim if result is :worn(_) { @has_gone_through() }

  for at, interval in intervals {
    invariant identical((old @decoder).after(intervals[..at]), @decoder)

    @push(interval)
  }

  @finish()
}

// Whether the next `push` begins a swipe.
pub spec fn Reader.is_between_swipes(self) -> Bool { identical(@decoder, Decoder.new()) }

// The swipes that have failed since the card was last read.
spec fn Reader.failures(self) -> [Diagnosis] { @wear.failures }

// Whether a verdict is the one for a swipe that left the decoder as it `ended`, and this reader has
// noted it.
spec fn Reader.has_judged(self, before: Reader, ended: Decoder, verdict: Verdict) -> Bool {
  earlier = before.failures()
  match verdict {
    :read(text) => {
      ended.finish() returns decoded
        and decoded == text
        and layout.passes_every_check(ended.words)
        and layout.spells(ended.words, text.bytes())
        and @failures().is_empty()
    }
    :bad_swipe(failure) | :unsure(failure) | :worn(failure) => {
      ended.finish() fails found
        and found == failure
        and @failures() == earlier + [failure]
        and (verdict is :worn(_)) == wear.shows_wear(earlier, failure)
        and (verdict is :bad_swipe(_)) == failure.fault.is_the_hands
    }
  }
}

// Whether an earlier swipe failed in the same slot, and neither was blamed on the hand.
spec fn Reader.has_seen_before(self, latest: Diagnosis) -> Bool {
  latest.place is some(place) and not latest.fault.is_the_hands and any other in @failures() {
    other.place?.slot == place.slot and not other.fault.is_the_hands
  }
}

// Whether some swipe has gone through since the card was last read.
spec fn Reader.has_gone_through(self) -> Bool {
  any failure in @failures() { not failure.has_stopped_short }
}
