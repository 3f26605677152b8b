// The rows, timings and words that the tests of the rules and of the page are built from.
import ./anatomy { Area }
import ./credits { Place }
import ./mentions { Mention }
import ./reading { Reach, Reading }
import ./script { Sequence }
import ./sentence { Sentence }
import ./set_times { Length, SetLine }
import ./sides { Side }
import ./timing { Timing, time_sentence }
import ./wording { Wording }

// A row that's written on the left, and is in both passages.
pub fn shared(text: Str, id: Int = 0) -> Sentence {
  Sentence { id, written_on: :left, wording: Wording { text } }
}

// A row that's kept to one side.
pub fn only(side: Side, text: Str) -> Sentence {
  Sentence { ..shared(text), written_on: side, is_one_sided: true }
}

// A shared row for each text, with ids from 1.
pub fn sequence_of(texts: [Str]) -> Sequence {
  Sequence { id: 1, sentences: List.filled_by(texts.size, i => shared(texts[i], id: i + 1)) }
}

pub fn set_line(seconds: Length, area: Area, reach: Reach) -> SetLine {
  SetLine { seconds, place: Place { area, reach } }
}

// The same row, with its time set to these lines.
pub fn set_to(take sentence: Sentence, lines: List<SetLine>) -> Sentence {
  sentence.set_lines(lines)
  sentence
}

pub fn mirror(text: Str) -> Text { Wording { text }.mirrored().text }

// The timing of each of these sentences, as they follow one another in one side's passage.
pub fn timings(texts: [Str], side: Side = :left) -> List<Timing> {
  var focus = List<Mention>(), found = List<Timing>()
  for text in texts {
    found.push(time_sentence(Reading(Wording { text }, side), edit focus))
  }

  found
}

// The seconds that go to the client.
pub fn counted(timing: Timing) -> Int { timing.credits.sum(it => Int(it.seconds)) }

// Where the time in the last of these sentences goes, as in "near calf 10, uncounted 5".
pub fn spent(texts: [Str]) -> Text {
  timing = timings(texts)[texts.size - 1]
  var shares = timing.credits.map(it => "{it.place.reach.name} {it.place.area.name} {it.seconds}")
  if timing.uncounted > 0 { shares.push("uncounted {timing.uncounted}") }
  shares.join(", ")
}

// A word that's in none of the page's lists, and has no ending that it knows.
pub fn made_up_word(letters: [u8]) -> Text {
  "zq" + letters.map(it => "{Char('a' + it % 26)}").join("") + "k"
}
