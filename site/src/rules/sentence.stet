// One sentence of a sequence. Only one copy is kept, and the other is worked out from it whenever
// it's needed, so the two can't drift apart.
import json { Json }
import unicode
import ./markup { notes }
import ./reading { Reading }
import ./retyping
import ./set_times { SetLine, SetTime }
import ./sides { Side }
import ./wording { Ruling, Wording, says_the_same }

pub data Sentence is Json {
  key id: Int,
  written_on: Side,
  wording: Wording = Wording {},
  is_one_sided: Bool = false,
  set_time: SetTime? = none,
}

pub fn Sentence.is_on(self, side: Side) -> Bool { side == @written_on or not @is_one_sided }

// Whether it's marked "check time".
pub fn Sentence.needs_check(self) -> Bool { @set_time is some(time) and time.needs_check() }

// What the sentence says in one side's passage.
pub fn Sentence.on(self, side: Side) -> Wording? {
  // A one-sided sentence is never copied across, and any other is always on both sides.
  claim (result is none) == (@is_one_sided and side != @written_on)
  claim if side == @written_on { result == @wording }
  claim if side != @written_on and not @is_one_sided { result == @wording.mirrored() }

  if side == @written_on { return @wording }
  if @is_one_sided { none } else { @wording.mirrored() }
}

pub fn Sentence.reading(self) -> Reading { Reading(@wording, @written_on) }

// The same sentence, in the same passages, with these words in one side's copy. A word in doubt
// reads the same in both copies, so until it's settled, the one that it was written in is still
// kept.
pub fn Sentence.reworded(self, side: Side, words: Wording) -> Sentence {
  proved require @is_on(side)
  claim result.id == @id and result.is_one_sided == @is_one_sided and result.is_on(side)
  claim if result.on(side) returns shown { shown is some(it) and says_the_same(it, words) }

  // A set time is kept unless the sentence is emptied. Other words mark it, and the same words
  // leave its mark as it was.
  claim result.set_time?.lines == if words.text.is_blank() { none } else { @set_time?.lines }
  claim if result.set_time is not none and @on(side) returns some(before) {
    if unicode.trim(words.text) == unicode.trim(before.text) {
      result.needs_check() == @needs_check()
    } else {
      result.needs_check() or @needs_check()
    }
  }

  proof wording.mirroring_twice_changes_nothing(words)
  set_time = if @set_time is some(time) and @on(side) is some(before) {
    time.reworded(side, before, words)
  } else {
    none
  }

  if side != @written_on and @leaves_doubt_in(words) {
    Sentence { ..self, wording: words.mirrored(), set_time }
  } else {
    Sentence { ..self, written_on: side, wording: words, set_time }
  }
}

// Whether a word that's in doubt here is still in doubt among these words.
pub fn Sentence.leaves_doubt_in(self, words: Wording) -> Bool {
  doubts = notes(@wording).filter(it => it.is_unsure())
  notes(words).any(note => note.is_unsure() and doubts.any(it => it.word == note.word))
}

// The same sentence, with new text typed into one side's copy.
pub fn Sentence.retyped(self, side: Side, text: Str) -> Sentence {
  claim result.id == @id and result.is_one_sided == @is_one_sided
  claim if @is_on(side) {
    result.is_on(side) and if result.on(side) returns shown { shown?.text == text }
  } else {
    result == self
  }

  before = @on(side) else return self
  @reworded(side, retyping.retyped(before, text))
}

// The copy in which a word is ruled on keeps its words, and the other copy follows.
pub fn Sentence.rule(edit self, side: Side, nth: Size, ruling: Ruling) {
  claim @is_on(:left) == (old self).is_on(:left) and @is_on(:right) == (old self).is_on(:right)

  // A ruling neither drops a set time, nor makes or clears its mark.
  claim if (old self).on(side) returns some(before) and not before.text.is_blank() {
    @set_time?.lines == (old @set_time)?.lines and @needs_check() == (old self).needs_check()
  }

  before = @on(side) else return
  self = @reworded(side, retyping.ruled(before, nth, ruling))
}

// Keeps the copy on this side as it reads now, and drops the other.
pub fn Sentence.keep_to(edit self, side: Side) {
  claim if (old self).on(side) returns some(before) {
    @is_on(side) and not @is_on(side.other()) and @wording == before
  }

  claim @set_time == old @set_time

  kept = @on(side) else return
  (@written_on, @wording, @is_one_sided) = (side, kept, true)
}

// Says what the sentence takes, or with none, leaves that to the page again.
pub fn Sentence.set_lines(edit self, lines: List<SetLine>?) {
  // No words change, and a one-sided sentence stays on its side.
  claim self == Sentence { ..old self, set_time: @set_time }
  claim lines is not none and @wording.text.is_blank() or @set_time?.lines == lines
  claim not @needs_check()

  @set_time = if lines is some(given) and not @wording.text.is_blank() {
    SetTime { lines: given }
  } else {
    none
  }
}

// Whichever copy was edited, each is the mirror of the other.
pub proof fn copies_mirror_each_other(sentence: Sentence, side: Side) {
  claim if sentence.on(side) returns some(here) {
    if sentence.on(side.other()) returns some(there) {
      if here.mirrored() returns image { says_the_same(image, there) }
    }
  }

  wording.mirroring_twice_changes_nothing(sentence.wording)
}

// Time is read from the copy that's kept. Reading the other would give just the same.
pub proof fn copies_read_alike(sentence: Sentence, side: Side) {
  claim if sentence.on(side) returns some(words) {
    if Reading(words, side) returns here {
      if sentence.reading() returns kept { here == kept }
    }
  }

  reading.mirror_reads_alike(sentence.wording, sentence.written_on)
}
