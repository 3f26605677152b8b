// Clockwise and counterclockwise, and the ways in which they're written.
import ./pieces { kind }

pub type Way = clockwise | counterclockwise

// The way that a piece says to turn, whatever its capitals.
pub fn way_named(piece: Str) -> Way? {
  if is_word(piece, "clockwise") { return :clockwise }
  is_closed = is_word(piece, "counterclockwise") or is_word(piece, "anticlockwise")
  if is_closed or is_compound(piece) { :counterclockwise } else { none }
}

pub fn is_direction(piece: Str) -> Bool { way_named(piece) is not none }

fn is_word(piece: [u8], word: [u8]) -> Bool { piece.equals_no_case_ascii(word) }

fn is_prefix(piece: [u8]) -> Bool { is_word(piece, "counter") or is_word(piece, "anti") }

// Spaces, hyphens or quotes, and nothing that ends a phrase.
fn is_gap(piece: [u8]) -> Bool {
  piece.size > 0
    and piece.all(it => kind(it) == :other and it is not '.' | ',' | ';' | ':' | '!' | '?' | '\n')
}

// "Counter", "-" and "clockwise".
pub fn is_spelled_apart(prefix: [u8], gap: [u8], word: [u8]) -> Bool {
  is_word(word, "clockwise") and is_prefix(prefix) and is_gap(gap)
}

// The same three as one piece.
pub fn is_compound(piece: [u8]) -> Bool {
  (gap, word) = (gap_start(piece), piece.size - "clockwise".size)
  gap < word and is_spelled_apart(piece[..gap], piece[gap..word], piece[word..])
}

fn gap_start(piece: [u8]) -> Int {
  if piece.first() is some('a' | 'A') { "anti".size } else { "counter".size }
}

// Whether there's an "a" or an "an" here, just ahead of a direction.
pub fn is_article(parts: [Text], at: Int) -> Bool {
  0 <= at < parts.size - 2
    and is_a_or_an(parts[at])
    and is_gap(parts[at + 1])
    and is_direction(parts[at + 2])
}

fn is_a_or_an(piece: Str) -> Bool { is_word(piece, "a") or is_word(piece, "an") }
