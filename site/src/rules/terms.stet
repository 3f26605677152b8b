// A sentence as the rules read it: lowercase words, numbers and punctuation, with no spaces.
import unicode
import ./pieces { Kind, kind }

// A term came from the pieces `first..=last`.
pub data Term { text: Text, first: Int, last: Int }

pub type Terms { pub readonly all: List<Term> }

pub fn Terms.new(pieces: [Text]) -> Terms {
  var all = List<Term>()
  for i, piece in pieces {
    if (is_glue(pieces, i) or is_glue(pieces, i - 1)) and edit all.last() is some(term) {
      term.text.add(piece.lower_ascii().replace("’", "'"))
      term.last = i
    } else if piece == "band" and edit all.last() is some(term) and term.text == "it" {
      // The IT band is a part of the thigh, and its "it" isn't a pronoun.
      (term.text, term.last) = ("it band", i)
    } else if piece == "clients" and pieces.get(i + 1) is some("' " | "’ ") {
      // Quotes are dropped, and "your clients' feet" aren't the student's.
      all.push(Term { text: "client's", first: i, last: i })
    } else if is_bare_fraction(pieces, i) {
      all.push(Term { text: "0.{piece}", first: i, last: i })
    } else if kind(piece[0]) != :other {
      all.push(Term { text: piece.lower_ascii(), first: i, last: i })
    } else if is_range_dash(pieces, i) {
      all.push(Term { text: "-", first: i, last: i })
    } else if piece != "-" {
      for mark in piece.chars {
        if is_punctuation(mark) { all.push(Term { text: "{mark}", first: i, last: i }) }
      }
    }
  }

  Terms { all }
}

pub fn Terms.size(self) -> Int { @all.size }

// This is "" beyond either end, so that a rule can look at a word's neighbors without care.
pub fn Terms.at(self, i: Int) -> Str {
  if 0 <= i < @all.size { @all[i].text } else { "" }
}

// The position of the term that a piece went into.
pub fn Terms.holding(self, piece: Int) -> Int { @all.partition_point(term => term.last < piece) }

// Whether there's punctuation here, or nothing at all.
pub fn Terms.is_break(self, i: Int) -> Bool { kind(@at(i).get(0) else ' ') == :other }

// A list of words, which is written with spaces between them.
pub fn vocabulary(words: Str) -> Set<Text> { Set.of(words.words().list().map(word => "{word}")) }

// The positions `from..to`, as a list.
pub fn range(from: Int, to: Int) -> List<Int> { List.filled_by(to - from, i => from + i) }

fn is_between(pieces: [Text], i: Int, neighbors: Kind) -> Bool {
  0 < i < pieces.size - 1
    and kind(pieces[i - 1][0]) == neighbors
    and kind(pieces[i + 1][0]) == neighbors
}

// Glue holds "client's", "1.5" or "1:30" together as one term.
fn is_glue(pieces: [Text], i: Int) -> Bool {
  is_between(pieces, i, :letter) and pieces[i] is "'" | "’"
    or is_between(pieces, i, :digit) and pieces[i] is "." | ":" | "/" | ","
}

// Without its point, the number in "for .5 min" would be ten times too large.
fn is_bare_fraction(pieces: [Text], i: Int) -> Bool {
  if i == 0 or kind(pieces[i][0]) != :digit { return false }
  ahead = pieces[i - 1].strip_suffix(".") else return false
  if ahead.is_empty() { i == 1 } else { ahead.last_bytes(1) is " " | "(" | "~" }
}

// The hyphen in "left-hand" or "30-second" reads as a space, but the one in "20s-30s" is a range.
fn is_range_dash(pieces: [Text], i: Int) -> Bool {
  pieces[i] is "-" | "—" and i + 1 < pieces.size and kind(pieces[i + 1][0]) == :digit
}

// Quotes and the marks of emphasis are left out, since they can come anywhere in a phrase.
fn is_punctuation(mark: Char) -> Bool {
  not unicode.trim("{mark}").is_empty() and not "\"'“”‘’*_".contains("{mark}")
}

fn texts(sentence: Str) -> Text {
  Terms(pieces.pieces_of(sentence)).all.map(term => term.text).join("|")
}

expect texts("The client’s *left-hand* side.") == "the|client's|left|hand|side|."
expect texts("Hold 1.5 min, or 20-30s (1:30)") == "hold|1.5|min|,|or|20|-|30|s|(|1:30|)"
expect texts("left\u{a0}leg") == "left|leg"
