// Clockwise and counterclockwise, and the ways in which they're written.
import ./pieces { is_cut, is_run, kind }
import ./sides { side_named }

pub type Way = clockwise | counterclockwise

// The way that a piece says to turn, whatever its capitals.
pub fn way_named(piece: Str) -> Way? {
  if is_word(piece, "clockwise") { return :clockwise }
  is_closed = is_word(piece, "counterclockwise") or is_word(piece, "anticlockwise")
  if is_closed or is_compound(piece) { :counterclockwise } else { none }
}

pub fn is_direction(piece: Str) -> Bool { way_named(piece) is not none }

fn is_word(piece: [u8], word: [u8]) -> Bool { piece.equals_no_case_ascii(word) }

pub fn is_prefix(piece: [u8]) -> Bool { is_word(piece, "counter") or is_word(piece, "anti") }

// Spaces, hyphens, quotes or marks of emphasis, in their typeset forms too.
fn is_gap(piece: [u8]) -> Bool {
  piece.size > 0 and piece.all(it => it is ' ' | '-' | '"' | '\'' | '*' | '_' | 0x80..=0xff)
}

// "Counter", "-" and "clockwise".
pub fn is_spelled_apart(prefix: [u8], gap: [u8], word: [u8]) -> Bool {
  is_word(word, "clockwise") and is_prefix(prefix) and is_gap(gap)
}

// The same three as one piece.
pub fn is_compound(piece: [u8]) -> Bool {
  (gap, word) = (gap_start(piece), piece.size - "clockwise".size)
  gap < word and is_spelled_apart(piece[..gap], piece[gap..word], piece[word..])
}

pub fn gap_start(piece: [u8]) -> Int {
  if piece.first() is some('a' | 'A') { "anti".size } else { "counter".size }
}

pub proof fn compound_is_three_runs(piece: [u8]) {
  claim if is_compound(piece) {
    every i, byte in piece {
      kind(byte)
        == if gap_start(piece) <= i < piece.size - "clockwise".size { :other } else { :letter }
    }
  }
}

// Whether there's an "a" or an "an" here, just ahead of a direction.
pub fn is_article(pieces: [Text], at: Int) -> Bool {
  0 <= at < pieces.size - 2
    and is_a_or_an(pieces[at])
    and is_gap(pieces[at + 1])
    and is_direction(pieces[at + 2])
}

fn is_a_or_an(piece: Str) -> Bool { is_word(piece, "a") or is_word(piece, "an") }

// A direction as one copy writes it, with any "a" or "an" that's just ahead of it. Either is
// empty if it isn't known.
pub data Direction { word: Text = "", article: Text = "" }

fn direction_at(pieces: [Text], at: Int) -> Direction {
  Direction {
    word: pieces[at],
    article: if is_article(pieces, at - 2) { pieces[at - 2] } else { "" },
  }
}

// A word that's typed just ahead of a direction runs into it at first, as in "slowclockwise". That
// still counts in turn, so that its counterpart isn't lost.
pub fn has_direction(piece: Str) -> Bool {
  is_direction(piece) or piece.size > "clockwise".size and piece.lower_ascii().contains("clockwise")
}

// How many directions come ahead of this place.
fn nth_at(pieces: [Text], at: Int) -> Size { pieces[..at].count(it => has_direction(it)) }

pub fn directions(pieces: [Text]) -> List<Direction> {
  claim every at, piece in pieces {
    if has_direction(piece) { result.get(nth_at(pieces, at)) == direction_at(pieces, at) }
  }

  var found = List<Direction>()
  for at, piece in pieces {
    invariant found.size == nth_at(pieces, at)

    if has_direction(piece) { found.push(direction_at(pieces, at)) }
  }

  found
}

// Nobody can say which way "anti-counterclockwise" goes, so it's left alone.
pub fn is_reversible(pieces: [Text], at: Int) -> Bool {
  is_direction(pieces[at])
    and not (at >= 2 and is_prefix(pieces[at - 2]) and is_gap(pieces[at - 1]))
}

pub spec fn are_reversed(image: [Text], pieces: [Text]) -> Bool {
  image.size == pieces.size and every i, piece in pieces {
    if is_reversible(pieces, i) {
      is_reverse_of(image[i], piece)
    } else if is_article(pieces, i) {
      is_a_or_an(image[i])
    } else {
      image[i] == piece
    }
  }
}

// `counterparts` says how the other copy wrote each direction in turn, as far as that's known.
pub fn reverse_directions(pieces: [Text], counterparts: [Direction]) -> List<Text> {
  // Each direction turns the other way with its capitals, and only its article changes with it.
  claim are_reversed(result, pieces)

  List.filled_by(pieces.size, i => {
    if is_reversible(pieces, i) {
      reversed_at(pieces, counterparts, i).word
    } else if is_article(pieces, i) {
      reversed_at(pieces, counterparts, i + 2).article
    } else {
      pieces[i]
    }
  })
}

fn reversed_at(pieces: [Text], counterparts: [Direction], at: Int) -> Direction {
  direction_at(pieces, at).reversed(counterparts.get(nth_at(pieces, at)))
}

// Whether one word turns the other way from another, and has the same capitals.
pub fn is_reverse_of(image: Str, word: Str) -> Bool {
  is_direction(image)
    and way_named(image) != way_named(word)
    and capitals_of(image) == capitals_of(word)
}

// A counterpart only picks the spelling, so it's ignored once this copy's word has been turned
// round.
fn Direction.reversed(self, counterpart: Direction?) -> Direction {
  claim if is_direction(@word) { is_reverse_of(result.word, @word) }
  claim is_a_or_an(result.article)

  if counterpart is some(it) and is_reverse_of(it.word, @word) {
    if is_a_or_an(it.article) { return it }
    return Direction { word: it.word, article: fitted(@article, it.word) }
  }

  word = usual_opposite(way_named(@word) == :clockwise, capitals_of(@word))
  Direction { word, article: fitted(@article, word) }
}

type Capitals = no_capital | first_capital | all_capitals

fn capitals_of(word: Str) -> Capitals {
  if word == word.upper_ascii() { return :all_capitals }
  if word[0] is 'A'..='Z' { :first_capital } else { :no_capital }
}

table usual_opposite(is_clockwise: Bool, capitals: Capitals) -> Str {
  true  | :no_capital    => "counterclockwise"
  true  | :first_capital => "Counterclockwise"
  true  | :all_capitals  => "COUNTERCLOCKWISE"
  false | :no_capital    => "clockwise"
  false | :first_capital => "Clockwise"
  false | :all_capitals  => "CLOCKWISE"
}

// Whichever of "a" and "an" goes ahead of this word, with the capital that the article had.
fn fitted(article: Str, word: Str) -> Str {
  is_capital = article.starts_with("A")
  if word[0] is not 'a' | 'A' {
    return if is_capital { "A" } else { "a" }
  }

  if not is_capital { "an" } else if capitals_of(word) == :all_capitals { "AN" } else { "An" }
}

// What a piece can be in a direction. Nothing else about it decides where one is found.
pub spec fn is_like(a: Str, b: Str) -> Bool {
  is_direction(a) == is_direction(b)
    and has_direction(a) == has_direction(b)
    and is_prefix(a) == is_prefix(b)
    and is_gap(a) == is_gap(b)
    and is_a_or_an(a) == is_a_or_an(b)
}

pub spec fn are_alike(a: [Text], b: [Text]) -> Bool {
  a.size == b.size and every i, it in a { is_like(it, b[i]) }
}

spec fn is_letters(word: Str) -> Bool {
  (is_run(word) or is_compound(word)) and kind(word[0]) == :letter
}

// No word is two of these things, and each is a whole piece.
pub proof fn words_differ(word: Str) {
  claim if is_direction(word) {
    is_letters(word) and not (is_prefix(word) or is_gap(word) or is_a_or_an(word))
  }

  claim if is_a_or_an(word) {
    is_letters(word) and not (is_prefix(word) or is_gap(word) or has_direction(word))
  }

  claim if side_named(word) is not none {
    is_letters(word)
      and not (is_prefix(word) or is_gap(word) or has_direction(word) or is_a_or_an(word))
  }
}

pub proof fn reversing_keeps_the_cut(image: [Text], pieces: [Text]) {
  require are_reversed(image, pieces)
  claim are_alike(image, pieces)
  claim if is_cut(pieces) { is_cut(image) }

  prove every i, piece in pieces {
    is_like(image[i], piece) and (image[i] == piece or is_letters(image[i]) and is_letters(piece))
  } by {
    words_differ(piece)
    words_differ(image[i])
  }
}

pub proof fn reversing_twice_changes_nothing(
  image: [Text],
  pieces: [Text],
  counterparts: [Direction],
) {
  require are_reversed(image, pieces)
  require every at, piece in pieces {
    if has_direction(piece) {
      counterparts.get(nth_at(pieces, at)) == direction_at(pieces, at)
    }
  }

  claim if reverse_directions(image, counterparts) returns back { back == pieces }

  reversing_keeps_the_cut(image, pieces)
  prove every at in 0..pieces.size { nth_at(image, at) == nth_at(pieces, at) } by {
    counted_alike(image, pieces, at)
  }
}

proof fn counted_alike(a: [Text], b: [Text], at: Int) {
  require are_alike(a, b), 0 <= at <= a.size
  claim nth_at(a, at) == nth_at(b, at)

  if at > 0 { counted_alike(a, b, at - 1) }
}
