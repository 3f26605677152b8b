// Clockwise and counterclockwise, and the ways in which they're written.

pub type Way = clockwise | counterclockwise

// The way that a piece says to turn, whatever its capitals.
pub fn way_named(piece: Str) -> Way? {
  if is_word(piece, "clockwise") { return :clockwise }
  is_closed = is_word(piece, "counterclockwise") or is_word(piece, "anticlockwise")
  if is_closed or is_compound(piece) { :counterclockwise } else { none }
}

pub fn is_direction(piece: Str) -> Bool { way_named(piece) is not none }

fn is_word(piece: [u8], word: [u8]) -> Bool { piece.equals_no_case_ascii(word) }

fn is_prefix(piece: [u8]) -> Bool { is_word(piece, "counter") or is_word(piece, "anti") }

// Spaces, hyphens, quotes or marks of emphasis, in their typeset forms too.
fn is_gap(piece: [u8]) -> Bool {
  piece.size > 0 and piece.all(it => it is ' ' | '-' | '"' | '\'' | '*' | '_' | 0x80..=0xff)
}

// "Counter", "-" and "clockwise".
pub fn is_spelled_apart(prefix: [u8], gap: [u8], word: [u8]) -> Bool {
  is_word(word, "clockwise") and is_prefix(prefix) and is_gap(gap)
}

// The same three as one piece.
pub fn is_compound(piece: [u8]) -> Bool {
  (gap, word) = (gap_start(piece), piece.size - "clockwise".size)
  gap < word and is_spelled_apart(piece[..gap], piece[gap..word], piece[word..])
}

fn gap_start(piece: [u8]) -> Int {
  if piece.first() is some('a' | 'A') { "anti".size } else { "counter".size }
}

// Whether there's an "a" or an "an" here, just ahead of a direction.
pub fn is_article(parts: [Text], at: Int) -> Bool {
  0 <= at < parts.size - 2
    and is_a_or_an(parts[at])
    and is_gap(parts[at + 1])
    and is_direction(parts[at + 2])
}

fn is_a_or_an(piece: Str) -> Bool { is_word(piece, "a") or is_word(piece, "an") }

// A direction as one copy writes it, with any "a" or "an" that's just ahead of it. Either is
// empty if it isn't known.
pub data Direction { word: Text = "", article: Text = "" }

fn direction_at(parts: [Text], at: Int) -> Direction {
  Direction { word: parts[at], article: if is_article(parts, at - 2) { parts[at - 2] } else { "" } }
}

// A word that's typed just ahead of a direction runs into it at first, as in "slowclockwise". That
// still counts in turn, so that its counterpart isn't lost.
pub fn has_direction(piece: Str) -> Bool {
  is_direction(piece) or piece.size > "clockwise".size and piece.lower_ascii().contains("clockwise")
}

pub fn directions(parts: [Text]) -> List<Direction> {
  var found = List<Direction>()
  for at, part in parts {
    if has_direction(part) { found.push(direction_at(parts, at)) }
  }

  found
}

// Nobody can say which way "anti-counterclockwise" goes, so it's left alone.
pub fn is_reversible(parts: [Text], at: Int) -> Bool {
  is_direction(parts[at]) and not (at >= 2 and is_prefix(parts[at - 2]) and is_gap(parts[at - 1]))
}

// `counterparts` says how the other copy wrote each direction in turn, as far as that's known.
pub fn reverse_directions(parts: [Text], counterparts: [Direction]) -> List<Text> {
  List.filled_by(parts.size, i => {
    if is_reversible(parts, i) {
      reversed_at(parts, counterparts, i).word
    } else if is_article(parts, i) {
      reversed_at(parts, counterparts, i + 2).article
    } else {
      parts[i]
    }
  })
}

fn reversed_at(parts: [Text], counterparts: [Direction], at: Int) -> Direction {
  direction_at(parts, at).reversed(counterparts.get(parts[..at].count(it => has_direction(it))))
}

// Whether one word turns the other way from another, and has the same capitals.
pub fn is_reverse_of(image: Str, word: Str) -> Bool {
  is_direction(image)
    and way_named(image) != way_named(word)
    and capitals_of(image) == capitals_of(word)
}

// A counterpart only picks the spelling, so it's ignored once this copy's word has been turned
// round.
fn Direction.reversed(self, counterpart: Direction?) -> Direction {
  if counterpart is some(it) and is_reverse_of(it.word, @word) {
    if is_a_or_an(it.article) { return it }
    return Direction { word: it.word, article: fitted(@article, it.word) }
  }

  word = usual_opposite(way_named(@word) == :clockwise, capitals_of(@word))
  Direction { word, article: fitted(@article, word) }
}

type Capitals = no_capital | first_capital | all_capitals

fn capitals_of(word: Str) -> Capitals {
  if word == word.upper_ascii() { return :all_capitals }
  if word[0] is 'A'..='Z' { :first_capital } else { :no_capital }
}

table usual_opposite(is_clockwise: Bool, capitals: Capitals) -> Str {
  true  | :no_capital    => "counterclockwise"
  true  | :first_capital => "Counterclockwise"
  true  | :all_capitals  => "COUNTERCLOCKWISE"
  false | :no_capital    => "clockwise"
  false | :first_capital => "Clockwise"
  false | :all_capitals  => "CLOCKWISE"
}

// Whichever of "a" and "an" goes ahead of this word, with the capital that the article had.
fn fitted(article: Str, word: Str) -> Str {
  is_capital = article.starts_with("A")
  if word[0] is not 'a' | 'A' {
    return if is_capital { "A" } else { "a" }
  }

  if not is_capital { "an" } else if capitals_of(word) == :all_capitals { "AN" } else { "An" }
}
