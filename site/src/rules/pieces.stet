// Cuts text into pieces without losing a byte, so that one word can be changed and the rest put
// back exactly as it was written.
import ./directions { gap_start, is_compound, is_prefix, is_spelled_apart }

pub type Kind = letter | digit | other

pub table kind(byte: u8) -> Kind {
  'a'..='z' or 'A'..='Z' => :letter
  '0'..='9'              => :digit
  else                   => :other
}

pub spec fn is_run(piece: [u8]) -> Bool {
  piece.size > 0 and every byte in piece { kind(byte) == kind(piece[0]) }
}

// Each piece is all of one kind, and goes on for as long as that kind does. The exception is that
// "counter-clockwise" is always one piece, like the word that it mirrors to.
pub spec fn is_cut(pieces: [Text]) -> Bool {
  (every piece in pieces { is_run(piece) or is_compound(piece) })
    and (every i in 1..pieces.size { kind(pieces[i - 1][0]) != kind(pieces[i][0]) })
    and every i in 2..pieces.size {
      not is_spelled_apart(pieces[i - 2], pieces[i - 1], pieces[i])
    }
}

// "Hold 30s." is cut into "Hold", " ", "30", "s" and ".".
pub fn pieces_of(text: Str) -> List<Text> {
  claim result.join("") == text
  claim is_cut(result)

  var pieces = List<Text>(), start = 0
  while start < text.size {
    // The pieces so far are the text up to `start`, which is where one kind gives way to another.
    invariant pieces.join("") == text[..start] and is_cut(pieces)
    invariant if pieces.size > 0 and start < text.size {
      kind(pieces[pieces.size - 1][0]) != kind(text[start])
    }

    end = end_of_run(text, start)
    pieces.push(text[start..end])
    start = end
    if pieces is [.., prefix, gap, word] and is_spelled_apart(prefix, gap, word) {
      whole = "{prefix}{gap}{word}"
      pieces.truncate(pieces.size - 3)
      pieces.push(whole)
    }
  }

  pieces
}

fn end_of_run(text: Str, start: Int) -> Int {
  require 0 <= start < text.size
  claim start < result <= text.size
  claim every i in start..result { kind(text[i]) == kind(text[start]) }
  claim result == text.size or kind(text[result]) != kind(text[start])

  var end = start + 1
  while end < text.size and kind(text[end]) == kind(text[start]) { end += 1 }
  end
}

// A text can be cut in only one way.
pub proof fn cut_is_unique(a: [Text], b: [Text]) {
  require is_cut(a), is_cut(b), a.join("") == b.join("")
  claim a == b

  if a.size > 0 and b.size > 0 {
    first_piece(a)
    first_piece(b)
    if is_compound(a[0]) {
      opens_with_compound(b, a[0], a[1..].join(""))
    } else if is_compound(b[0]) {
      opens_with_compound(a, b[0], b[1..].join(""))
    }

    cut_is_unique(a[1..], b[1..])
  }
}

// Whether a piece that opens with this byte would stop ahead of the rest.
spec fn stops_at(first: u8, rest: [u8]) -> Bool { rest.size == 0 or kind(rest[0]) != kind(first) }

proof fn first_piece(pieces: [Text]) {
  require is_cut(pieces), pieces.size > 0
  claim pieces.join("") == pieces[0] + pieces[1..].join("")
  claim is_cut(pieces[1..]) and stops_at(pieces[0][0], pieces[1..].join(""))
}

// The run that a text opens with is its first piece, or else the prefix of that.
proof fn opens_with_run(pieces: [Text], run: [u8], rest: [u8]) {
  require is_cut(pieces), pieces.join("") == run + rest, is_run(run), stops_at(run[0], rest)
  claim pieces.size > 0
  claim if is_compound(pieces[0]) {
    is_prefix(run) and run.size == gap_start(pieces[0])
  } else {
    pieces[0] == run and pieces[1..].join("") == rest
  }

  first_piece(pieces)
  directions.compound_is_three_runs(pieces[0])
}

proof fn opens_with_compound(pieces: [Text], compound: [u8], rest: [u8]) {
  require is_cut(pieces), pieces.join("") == compound + rest
  require is_compound(compound), stops_at(compound[0], rest)
  claim pieces.size > 0 and pieces[0] == compound

  (gap, word) = (gap_start(compound), compound.size - "clockwise".size)
  directions.compound_is_three_runs(compound)
  first_piece(pieces)
  opens_with_run(pieces, compound[..gap], compound[gap..] + rest)
  if is_compound(pieces[0]) {
    directions.compound_is_three_runs(pieces[0])
    prove pieces[0].size == compound.size
  } else {
    opens_with_run(pieces[1..], compound[gap..word], compound[word..] + rest)
    first_piece(pieces[1..])
    opens_with_run(pieces[1..][1..], compound[word..], rest)

    // Its three runs would have been left apart, which no cut allows.
    prove is_spelled_apart(pieces[0], pieces[1], pieces[2])
  }
}

expect pieces_of("Hold 30s.") == ["Hold", " ", "30", "s", "."]
expect pieces_of("left—ซ้าย leg") == ["left", "—ซ้าย ", "leg"]
expect pieces_of("Go anti-clockwise-ish") == ["Go", " ", "anti-clockwise", "-", "ish"]
expect pieces_of("counter-pressure") == ["counter", "-", "pressure"]
expect pieces_of("").is_empty()
