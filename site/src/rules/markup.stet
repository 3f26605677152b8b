// Shows the teacher how a sentence has been read, so that she can see a mistake and put it right.
import ./crossings { crossings }
import ./directions { is_direction, is_reversible }
import ./durations { durations }
import ./mentions { Mention, mentions }
import ./owners { possessor }
import ./pieces { pieces_of }
import ./reading { Reading }
import ./sense { Kept, why_kept }
import ./sides { side_named }
import ./terms { Terms }
import ./wording { Ruling, Wording, ruling_at, turns_other_way }

// What a "left" or a "right" was taken to mean. It's swapped unless it's kept. The one in "turn
// left" is `unowned`.
pub type Meaning = client | student | unowned | kept(Kept)

// `nth` counts the sentence's lefts and rights, and `piece` is the word's place among all its
// pieces. `before` and `after` are the words next to it.
pub data Note {
  key nth: Size,
  piece: Size,
  word: Text,
  before: Text,
  after: Text,
  meaning: Meaning,
  ruling: Ruling,
}

pub fn Note.is_unsure(self) -> Bool { @meaning == :kept(:unsure) }

const loose_ends = ascii_set(" .,;:!?")

pub fn Note.in_context(self, word: Str) -> Text { "{@before}{word}{@after}".trim_chars(loose_ends) }

pub fn Meaning.description(self) -> Str {
  match self {
    :client => "the client’s side"
    :student => "the student’s side"
    :unowned => "a direction"
    :kept(:correct) => "“correct”"
    :kept(:remaining) => "“remaining”"
    :kept(:other) => "not a side"
    :kept(:unsure) => "unclear, so not swapped"
  }
}

pub fn notes(words: Wording) -> List<Note> {
  reading = Reading(words, :left)
  notes_on(pieces_of(words.text), words.rulings, reading, mentions(reading))
}

fn notes_on(pieces: [Text], rulings: [Ruling], reading: Reading, named: [Mention]) -> List<Note> {
  crossed = crossings(reading, named)
  var found = List<Note>()
  for piece, word in pieces {
    side = side_named(word) else continue
    (at, ruling) = (reading.terms.holding(piece), ruling_at(pieces, rulings, piece))
    meaning: Meaning = match ruling {
      :client => :client
      :student => :student
      :not_a_side => :kept(:other)
      :unruled if not reading.is_side(piece) => :kept(why_kept(reading.terms, at, side))
      :unruled if crossed.any(it => it.first <= at <= it.last) => :client
      :unruled => whose_side(reading.terms, at, named)
    }

    before = pieces[..piece].last_items(2).join("")
    after = pieces[piece + 1..].first_items(2).join("")
    found.push(Note { nth: found.size, piece, word, before, after, meaning, ruling })
  }

  found
}

fn whose_side(terms: Terms, at: Int, named: [Mention]) -> Meaning {
  match named.last_where(it => it.first <= at <= it.last)?.owner else possessor(terms.at(at - 1)) {
    some(:client) => :client
    some(:student) => :student
    none => :unowned
  }
}

pub type Ink = plain | client | student | time | kept | unsure

pub data Span { text: Text, ink: Ink, is_swapped: Bool }

// The sentence in colors. It's drawn under the field that she types in, so it has to match that.
pub fn spans(words: Wording) -> List<Span> {
  claim result.map(span => span.text).join("") == words.text

  (pieces, reading) = (pieces_of(words.text), Reading(words, :left))
  named = mentions(reading)
  var inks = List.filled(pieces.size, Ink.plain)
  for mention in named {
    paint(
      edit inks,
      reading.terms,
      mention.first,
      mention.last,
      if mention.owner == :client { :client } else { :student },
    )
  }

  for duration in durations(reading) {
    paint(edit inks, reading.terms, duration.first, duration.last, :time)
  }

  var is_swapped = List.filled(pieces.size, false)
  for note in notes_on(pieces, words.rulings, reading, named) {
    inks[note.piece] = ink_of(note.meaning)
    is_swapped[note.piece] = note.meaning is not :kept(_)
  }

  is_turned = turns_other_way(pieces, words.rulings)
  for piece, word in pieces {
    if not is_direction(word) { continue }
    is_swapped[piece] = is_turned and is_reversible(pieces, piece)
    inks[piece] = if is_swapped[piece] { :plain } else { :kept }
  }

  List.filled_by(pieces.size, i => Span {
    text: pieces[i],
    ink: inks[i],
    is_swapped: is_swapped[i],
  })
}

fn paint(edit inks: List<Ink>, terms: Terms, first: Int, last: Int, ink: Ink) {
  for piece in terms.all[first].first..=terms.all[last].last { inks[piece] = ink }
}

pub table ink_of(meaning: Meaning) -> Ink {
  :client        => :client
  :student       => :student
  :unowned       => :plain
  :kept(:unsure) => :unsure
  :kept(_)       => :kept
}
