// Clockwise and counterclockwise, and the ways in which they're written.
import ./pieces { is_cut, is_run, kind }
import ./sides { side_named }

pub type Way = clockwise | counterclockwise

// The way that a piece says to turn, whatever its capitals.
pub fn way_named(piece: Str) -> Way? {
  if is_word(piece, "clockwise") { return :clockwise }
  is_closed = is_word(piece, "counterclockwise") or is_word(piece, "anticlockwise")
  if is_closed or is_compound(piece) { :counterclockwise } else { none }
}

pub fn is_direction(piece: Str) -> Bool { way_named(piece) is not none }

fn is_word(piece: [u8], word: [u8]) -> Bool { piece.equals_no_case_ascii(word) }

pub fn is_prefix(piece: [u8]) -> Bool { is_word(piece, "counter") or is_word(piece, "anti") }

// Spaces, hyphens, quotes or marks of emphasis, in their typeset forms too.
fn is_gap(piece: [u8]) -> Bool {
  piece.size > 0 and piece.all(it => it is ' ' | '-' | '"' | '\'' | '*' | '_' | 0x80..=0xff)
}

// "Counter", "-" and "clockwise".
pub fn is_spelled_apart(prefix: [u8], gap: [u8], word: [u8]) -> Bool {
  is_word(word, "clockwise") and is_prefix(prefix) and is_gap(gap)
}

// The same three as one piece.
pub fn is_compound(piece: [u8]) -> Bool {
  (gap, word) = (gap_start(piece), piece.size - "clockwise".size)
  gap < word and is_spelled_apart(piece[..gap], piece[gap..word], piece[word..])
}

pub fn gap_start(piece: [u8]) -> Int {
  if piece.first() is some('a' | 'A') { "anti".size } else { "counter".size }
}

pub proof fn compound_is_three_runs(piece: [u8]) {
  claim if is_compound(piece) {
    every i, byte in piece {
      kind(byte)
        == if gap_start(piece) <= i < piece.size - "clockwise".size { :other } else { :letter }
    }
  }
}

// Whether there's an "a" or an "an" here, just ahead of a direction.
pub fn is_article(parts: [Text], at: Int) -> Bool {
  0 <= at < parts.size - 2
    and is_a_or_an(parts[at])
    and is_gap(parts[at + 1])
    and is_direction(parts[at + 2])
}

fn is_a_or_an(piece: Str) -> Bool { is_word(piece, "a") or is_word(piece, "an") }

// A direction as one copy writes it, with any "a" or "an" that's just ahead of it. Either is
// empty if it isn't known.
pub data Direction { word: Text = "", article: Text = "" }

fn direction_at(parts: [Text], at: Int) -> Direction {
  Direction { word: parts[at], article: if is_article(parts, at - 2) { parts[at - 2] } else { "" } }
}

// A word that's typed just ahead of a direction runs into it at first, as in "slowclockwise". That
// still counts in turn, so that its counterpart isn't lost.
pub fn has_direction(piece: Str) -> Bool {
  is_direction(piece) or piece.size > "clockwise".size and piece.lower_ascii().contains("clockwise")
}

// How many directions come ahead of this place.
fn nth_at(parts: [Text], at: Int) -> Size { parts[..at].count(it => has_direction(it)) }

pub fn directions(parts: [Text]) -> List<Direction> {
  claim every at, part in parts {
    if has_direction(part) { result.get(nth_at(parts, at)) == direction_at(parts, at) }
  }

  var found = List<Direction>()
  for at, part in parts {
    invariant found.size == nth_at(parts, at)

    if has_direction(part) { found.push(direction_at(parts, at)) }
  }

  found
}

// Nobody can say which way "anti-counterclockwise" goes, so it's left alone.
pub fn is_reversible(parts: [Text], at: Int) -> Bool {
  is_direction(parts[at]) and not (at >= 2 and is_prefix(parts[at - 2]) and is_gap(parts[at - 1]))
}

pub spec fn are_reversed(image: [Text], parts: [Text]) -> Bool {
  image.size == parts.size and every i, part in parts {
    if is_reversible(parts, i) {
      is_reverse_of(image[i], part)
    } else if is_article(parts, i) {
      is_a_or_an(image[i])
    } else {
      image[i] == part
    }
  }
}

// `counterparts` says how the other copy wrote each direction in turn, as far as that's known.
pub fn reverse_directions(parts: [Text], counterparts: [Direction]) -> List<Text> {
  // Each direction turns the other way with its capitals, and only its article changes with it.
  claim are_reversed(result, parts)

  List.filled_by(parts.size, i => {
    if is_reversible(parts, i) {
      reversed_at(parts, counterparts, i).word
    } else if is_article(parts, i) {
      reversed_at(parts, counterparts, i + 2).article
    } else {
      parts[i]
    }
  })
}

fn reversed_at(parts: [Text], counterparts: [Direction], at: Int) -> Direction {
  direction_at(parts, at).reversed(counterparts.get(nth_at(parts, at)))
}

// Whether one word turns the other way from another, and has the same capitals.
pub fn is_reverse_of(image: Str, word: Str) -> Bool {
  is_direction(image)
    and way_named(image) != way_named(word)
    and capitals_of(image) == capitals_of(word)
}

// A counterpart only picks the spelling, so it's ignored once this copy's word has been turned
// round.
fn Direction.reversed(self, counterpart: Direction?) -> Direction {
  claim if is_direction(@word) { is_reverse_of(result.word, @word) }
  claim is_a_or_an(result.article)

  if counterpart is some(it) and is_reverse_of(it.word, @word) {
    if is_a_or_an(it.article) { return it }
    return Direction { word: it.word, article: fitted(@article, it.word) }
  }

  word = usual_opposite(way_named(@word) == :clockwise, capitals_of(@word))
  Direction { word, article: fitted(@article, word) }
}

type Capitals = no_capital | first_capital | all_capitals

fn capitals_of(word: Str) -> Capitals {
  if word == word.upper_ascii() { return :all_capitals }
  if word[0] is 'A'..='Z' { :first_capital } else { :no_capital }
}

table usual_opposite(is_clockwise: Bool, capitals: Capitals) -> Str {
  true  | :no_capital    => "counterclockwise"
  true  | :first_capital => "Counterclockwise"
  true  | :all_capitals  => "COUNTERCLOCKWISE"
  false | :no_capital    => "clockwise"
  false | :first_capital => "Clockwise"
  false | :all_capitals  => "CLOCKWISE"
}

// Whichever of "a" and "an" goes ahead of this word, with the capital that the article had.
fn fitted(article: Str, word: Str) -> Str {
  is_capital = article.starts_with("A")
  if word[0] is not 'a' | 'A' {
    return if is_capital { "A" } else { "a" }
  }

  if not is_capital { "an" } else if capitals_of(word) == :all_capitals { "AN" } else { "An" }
}

// What a piece can be in a direction. Nothing else about it decides where one is found.
pub spec fn is_like(a: Str, b: Str) -> Bool {
  is_direction(a) == is_direction(b)
    and has_direction(a) == has_direction(b)
    and is_prefix(a) == is_prefix(b)
    and is_gap(a) == is_gap(b)
    and is_a_or_an(a) == is_a_or_an(b)
}

pub spec fn are_alike(a: [Text], b: [Text]) -> Bool {
  a.size == b.size and every i, it in a { is_like(it, b[i]) }
}

spec fn is_letters(word: Str) -> Bool {
  (is_run(word) or is_compound(word)) and kind(word[0]) == :letter
}

// No word is two of these things, and each is a whole piece.
pub proof fn words_differ(word: Str) {
  claim if is_direction(word) {
    is_letters(word) and not (is_prefix(word) or is_gap(word) or is_a_or_an(word))
  }

  claim if is_a_or_an(word) {
    is_letters(word) and not (is_prefix(word) or is_gap(word) or has_direction(word))
  }

  claim if side_named(word) is not none {
    is_letters(word)
      and not (is_prefix(word) or is_gap(word) or has_direction(word) or is_a_or_an(word))
  }
}

pub proof fn reversing_keeps_the_cut(image: [Text], parts: [Text]) {
  require are_reversed(image, parts)
  claim are_alike(image, parts)
  claim if is_cut(parts) { is_cut(image) }

  prove every i, part in parts {
    is_like(image[i], part) and (image[i] == part or is_letters(image[i]) and is_letters(part))
  } by {
    words_differ(part)
    words_differ(image[i])
  }
}

pub proof fn reversing_twice_changes_nothing(
  image: [Text],
  parts: [Text],
  counterparts: [Direction],
) {
  require are_reversed(image, parts)
  require every at, part in parts {
    if has_direction(part) {
      counterparts.get(nth_at(parts, at)) == direction_at(parts, at)
    }
  }

  claim if reverse_directions(image, counterparts) returns back { back == parts }

  reversing_keeps_the_cut(image, parts)
  prove every at in 0..parts.size { nth_at(image, at) == nth_at(parts, at) } by {
    counted_alike(image, parts, at)
  }
}

proof fn counted_alike(a: [Text], b: [Text], at: Int) {
  require are_alike(a, b), 0 <= at <= a.size
  claim nth_at(a, at) == nth_at(b, at)

  if at > 0 { counted_alike(a, b, at - 1) }
}
