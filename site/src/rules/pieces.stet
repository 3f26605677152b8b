// Cuts text into pieces without losing a byte, so that one word can be changed and the rest put
// back exactly as it was written.
import ./directions { gap_start, is_compound, is_prefix, is_spelled_apart }

pub type Kind = letter | digit | other

pub table kind(byte: u8) -> Kind {
  'a'..='z' or 'A'..='Z' => :letter
  '0'..='9'              => :digit
  else                   => :other
}

pub spec fn is_run(piece: [u8]) -> Bool {
  piece.size > 0 and every byte in piece { kind(byte) == kind(piece[0]) }
}

// Each piece is all of one kind, and goes on for as long as that kind does. The exception is that
// "counter-clockwise" is always one piece, like the word that it mirrors to.
pub spec fn is_cut(parts: [Text]) -> Bool {
  (every part in parts { is_run(part) or is_compound(part) })
    and (every i in 1..parts.size { kind(parts[i - 1][0]) != kind(parts[i][0]) })
    and every i in 2..parts.size { not is_spelled_apart(parts[i - 2], parts[i - 1], parts[i]) }
}

// "Hold 30s." is cut into "Hold", " ", "30", "s" and ".".
pub fn pieces(text: Str) -> List<Text> {
  claim result.join("") == text
  claim is_cut(result)

  var parts = List<Text>(), start = 0
  while start < text.size {
    // The parts so far are the text up to `start`, which is where one kind gives way to another.
    invariant parts.join("") == text[..start] and is_cut(parts)
    invariant if parts.size > 0 and start < text.size {
      kind(parts[parts.size - 1][0]) != kind(text[start])
    }

    end = end_of_run(text, start)
    parts.push(text[start..end])
    start = end
    if parts is [.., prefix, gap, word] and is_spelled_apart(prefix, gap, word) {
      whole = "{prefix}{gap}{word}"
      parts.truncate(parts.size - 3)
      parts.push(whole)
    }
  }

  parts
}

fn end_of_run(text: Str, start: Int) -> Int {
  require 0 <= start < text.size
  claim start < result <= text.size
  claim every i in start..result { kind(text[i]) == kind(text[start]) }
  claim result == text.size or kind(text[result]) != kind(text[start])

  var end = start + 1
  while end < text.size and kind(text[end]) == kind(text[start]) { end += 1 }
  end
}

// A text can be cut in only one way.
pub proof fn cut_is_unique(a: [Text], b: [Text]) {
  require is_cut(a), is_cut(b), a.join("") == b.join("")
  claim a == b

  if a.size > 0 and b.size > 0 {
    first_piece(a)
    first_piece(b)
    if is_compound(a[0]) {
      opens_with_compound(b, a[0], a[1..].join(""))
    } else if is_compound(b[0]) {
      opens_with_compound(a, b[0], b[1..].join(""))
    }

    cut_is_unique(a[1..], b[1..])
  }
}

// Whether a piece that opens with this byte would stop ahead of the rest.
spec fn stops_at(first: u8, rest: [u8]) -> Bool { rest.size == 0 or kind(rest[0]) != kind(first) }

proof fn first_piece(parts: [Text]) {
  require is_cut(parts), parts.size > 0
  claim parts.join("") == parts[0] + parts[1..].join("")
  claim is_cut(parts[1..]) and stops_at(parts[0][0], parts[1..].join(""))
}

// The run that a text opens with is its first piece, or else the prefix of that.
proof fn opens_with_run(parts: [Text], run: [u8], rest: [u8]) {
  require is_cut(parts), parts.join("") == run + rest, is_run(run), stops_at(run[0], rest)
  claim parts.size > 0
  claim if is_compound(parts[0]) {
    is_prefix(run) and run.size == gap_start(parts[0])
  } else {
    parts[0] == run and parts[1..].join("") == rest
  }

  first_piece(parts)
  directions.compound_is_three_runs(parts[0])
}

proof fn opens_with_compound(parts: [Text], compound: [u8], rest: [u8]) {
  require is_cut(parts), parts.join("") == compound + rest
  require is_compound(compound), stops_at(compound[0], rest)
  claim parts.size > 0 and parts[0] == compound

  (gap, word) = (gap_start(compound), compound.size - "clockwise".size)
  directions.compound_is_three_runs(compound)
  first_piece(parts)
  opens_with_run(parts, compound[..gap], compound[gap..] + rest)
  if is_compound(parts[0]) {
    directions.compound_is_three_runs(parts[0])
    prove parts[0].size == compound.size
  } else {
    opens_with_run(parts[1..], compound[gap..word], compound[word..] + rest)
    first_piece(parts[1..])
    opens_with_run(parts[1..][1..], compound[word..], rest)

    // Its three runs would have been left apart, which no cut allows.
    prove is_spelled_apart(parts[0], parts[1], parts[2])
  }
}

expect pieces("Hold 30s.") == ["Hold", " ", "30", "s", "."]
expect pieces("left—ซ้าย leg") == ["left", "—ซ้าย ", "leg"]
expect pieces("Go anti-clockwise-ish") == ["Go", " ", "anti-clockwise", "-", "ish"]
expect pieces("counter-pressure") == ["counter", "-", "pressure"]
expect pieces("").is_empty()
