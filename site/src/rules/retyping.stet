// What an edit does to the words of a sentence, to the teacher's rulings on them, and to how the
// other copy spells their directions.
import unicode
import ./directions { Direction, directions, has_direction }
import ./pieces { pieces }
import ./terms { Terms }
import ./wording { Ruling, Wording, blinded, is_side_word }

// A ruling was made about a word among its neighbors, so it lapses if one of those changes.
// Otherwise "the right one" could be edited to "the right pressure" and still be swapped.
pub fn retyped(before: Wording, text: Str) -> Wording {
  claim result.text == text

  (old_parts, new_parts) = (pieces(before.text), pieces(text))
  same_start = old_parts.common_prefix(new_parts)
  same_end = old_parts[same_start.size..].common_suffix(new_parts[same_start.size..])
  (was, now) = (neighbors(old_parts), neighbors(new_parts))

  rulings = List.filled_by(now.size, nth => {
    is_early = nth < side_words(same_start)
    is_late = nth >= now.size - side_words(same_end)
    former = if is_early { nth } else { nth + was.size - now.size }
    is_same = (is_early or is_late) and was[former] == now[nth]
    if is_same { before.rulings.get(former) else :unruled } else { Ruling.unruled }
  })

  counterparts = lasting_counterparts(before, old_parts, new_parts, same_start, same_end)
  Wording { text, rulings, counterparts }
}

// The other copy keeps its spelling of a direction until that's deleted here, and its "a" or "an"
// until that's changed.
fn lasting_counterparts(
  before: Wording,
  old_parts: [Text],
  new_parts: [Text],
  same_start: [Text],
  same_end: [Text],
) -> List<Direction> {
  (was, now) = (directions(old_parts), directions(new_parts))
  (early, late) = (direction_words(same_start), direction_words(same_end))
  List.filled_by(now.size, nth => {
    is_in_place = nth < early or was.size == now.size
    if not is_in_place and nth < now.size - late { return Direction {} }
    former = if is_in_place { nth } else { nth + was.size - now.size }
    known = before.counterparts.get(former) else return Direction {}
    if was[former].article == now[nth].article { known } else { Direction { word: known.word } }
  })
}

// Gives another text these words' rulings, each on a word that has the same neighbors. The
// text may be the other copy's, so they're compared blind.
pub fn ruled_like(words: Wording, text: Str) -> Wording {
  var places = neighbors(blinded(pieces(words.text))), unused = all_rulings(words)
  var rulings = List<Ruling>()
  for place in neighbors(blinded(pieces(text))) {
    if places.find(place) is some(at) {
      _ = places.remove(at)
      rulings.push(unused.remove(at))
    } else {
      rulings.push(:unruled)
    }
  }

  Wording { text, rulings }
}

// The word on each side of every left and right. Punctuation counts as no word.
fn neighbors(parts: [Text]) -> List<(Text, Text)> {
  terms = Terms(parts)
  var found = List<(Text, Text)>()
  for piece, part in parts {
    if not is_side_word(part) { continue }
    at = terms.holding(piece)
    found.push((word_at(terms, at - 1), word_at(terms, at + 1)))
  }

  found
}

fn word_at(terms: Terms, at: Int) -> Text {
  if terms.is_break(at) { "" } else { terms.at(at) }
}

// `nth` counts the sentence's lefts and rights from 0.
pub fn ruled(before: Wording, nth: Size, ruling: Ruling) -> Wording {
  claim result.text == before.text

  var rulings = all_rulings(before)
  if nth < rulings.size { rulings[nth] = ruling }
  Wording { ..before, rulings }
}

pub fn joined(first: Wording, second: Wording) -> Wording {
  space = if first.text.is_blank() or second.text.is_blank() { "" } else { " " }
  Wording {
    text: "{first.text}{space}{second.text}",
    rulings: all_rulings(first) + second.rulings,
    counterparts: all_counterparts(first) + second.counterparts,
  }
}

fn side_words(parts: [Text]) -> Size { parts.count(part => is_side_word(part)) }

fn all_rulings(wording: Wording) -> List<Ruling> {
  List.filled_by(side_words(pieces(wording.text)), i => wording.rulings.get(i) else :unruled)
}

fn direction_words(parts: [Text]) -> Size { parts.count(part => has_direction(part)) }

fn all_counterparts(wording: Wording) -> List<Direction> {
  count = direction_words(pieces(wording.text))
  List.filled_by(count, i => wording.counterparts.get(i) else Direction {})
}

// One sentence of a longer text. It begins `start` bytes in.
pub data Part { start: Size, wording: Wording }

// Cuts typed or pasted text into sentences. A blank line is dropped, unless it's the first or the
// last, as when Enter has just been pressed.
pub fn split(whole: Wording) -> List<Part> {
  claim result.size > 0

  var parts = List<Part>(), start = 0
  var rulings = all_rulings(whole), counterparts = all_counterparts(whole)
  for (end, next) in breaks(whole.text) {
    text = unicode.trim(whole.text[start..end])
    words = pieces(text)
    (sides, turns) = (side_words(words), direction_words(words))
    if parts.is_empty() or not text.is_empty() {
      wording = Wording {
        text,
        rulings: rulings.first_items(sides),
        counterparts: counterparts.first_items(turns),
      }

      parts.push(Part { start, wording })
    }

    rulings.remove_range(0, sides)
    counterparts.remove_range(0, turns)
    start = next
  }

  parts.push(Part { start, wording: Wording { text: whole.text[start..], rulings, counterparts } })
  parts
}

// A word processor often puts in a no-break space, of one width or another.
fn is_space(mark: Char) -> Bool { mark is ' ' | '\u{a0}' | '\u{2007}' | '\u{202f}' }

// Where each sentence but the last ends, and where the next one starts.
fn breaks(text: Str) -> List<(Size, Size)> {
  var found = List<(Size, Size)>(), start = 0, rest = text
  loop {
    at = text.size - rest.size
    mark = rest.next_char() else break
    if mark != '\n' and not is_space(mark) { continue }
    rest = unicode.split_prefix_where(rest, it => is_space(it) or it == '\t').1
    if mark == '\n' or ends_sentence(text[start..at]) and starts_sentence(rest) {
      start = text.size - rest.size
      found.push((at, start))
    }
  }

  found
}

// The full stop in "2. Press" or "e.g. Sen" doesn't end anything.
fn ends_sentence(text: Str) -> Bool {
  closed = unicode.split_suffix_where(text, mark => "\"')]”’»".contains("{mark}")).0
  last_word = without_openers(unicode.split_suffix_where(closed, mark => not is_space(mark)).1)
  is_short_form =
    last_word.lower_ascii() is "e.g." | "i.e." | "dr." | "mr." | "ms." | "mrs." | "l." | "r."
  is_number = closed.trim_suffix(".").to_int() is not none
  closed.last_bytes(1) is "." | "!" | "?" and not is_short_form and not is_number
}

fn starts_sentence(text: Str) -> Bool {
  var rest = without_openers(text)
  if rest.next_char() is some(first) { unicode.is_upper(first) } else { false }
}

fn without_openers(text: Str) -> Str {
  unicode.split_prefix_where(text, mark => "\"'([“‘«".contains("{mark}")).1
}
