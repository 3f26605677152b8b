// One sentence of a sequence. Only the copy that was last edited is kept, and the other is worked
// out from it whenever it's needed, so the two can't drift apart.
import json { Json }
import ./reading { Reading }
import ./sides { Side }
import ./wording { Wording }

pub data Sentence is Json {
  key id: Int,
  written_on: Side,
  wording: Wording = Wording {},
  is_one_sided: Bool = false,
}

pub fn Sentence.is_on(self, side: Side) -> Bool { side == @written_on or not @is_one_sided }

// What the sentence says in one side's passage.
pub fn Sentence.on(self, side: Side) -> Wording? {
  // A one-sided sentence is never copied across, and any other is always on both sides.
  claim (result is none) == (@is_one_sided and side != @written_on)
  claim if side == @written_on { result == @wording }

  if side == @written_on { return @wording }
  if @is_one_sided { none } else { @wording.mirrored() }
}

pub fn Sentence.reading(self) -> Reading { Reading(@wording, @written_on) }

// Whichever copy was edited, each is the mirror of the other.
pub proof fn copies_mirror_each_other(sentence: Sentence, side: Side) {
  claim if sentence.on(side) returns some(here) {
    if sentence.on(side.other()) returns some(there) {
      if here.mirrored() returns image { image == there }
    }
  }

  wording.mirroring_twice_changes_nothing(sentence.wording)
}
