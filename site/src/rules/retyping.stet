// What an edit does to the words of a sentence, to the teacher's rulings on them, and to how the
// other copy spells their directions.
import unicode
import ./directions { Direction, directions, has_direction }
import ./pieces { pieces_of }
import ./sides { side_named }
import ./terms { Terms }
import ./wording { Precedent, Ruling, Setting, Wording, blinded, is_side_word }

// What an edit did to the words of one kind, such as the lefts and rights. There `were` so many,
// and now there `are` so many. It left the first `early` and the last `late` of them untouched.
data Shift { were: Size, are: Size, early: Size, late: Size }

// Where the nth of those words has gone. If as many are left as there were, each is taken to be in
// its old place, even if it was typed over.
fn Shift.place_of(self, nth: Size) -> Size? {
  if nth < @early or @were == @are { return nth }
  if nth >= @were - @late { Size.of(nth + @are - @were) } else { none }
}

fn Shift.undone(self) -> Shift { Shift { ..self, were: @are, are: @were } }

// A ruling was made about a word among its neighbors, so it lapses if one of those changes.
// Otherwise "the right one" could be edited to "the right pressure" and still be swapped. But any
// key may change a neighbor for a moment, so the ruling is kept, to hold again once they're back.
pub fn retyped(before: Wording, text: Str) -> Wording {
  claim result.text == text

  (old_pieces, new_pieces) = (pieces_of(before.text), pieces_of(text))
  same_start = old_pieces.common_prefix(new_pieces)
  same_end = old_pieces[same_start.size..].common_suffix(new_pieces[same_start.size..])
  (was, now) = (settings(old_pieces), settings(new_pieces))
  (early, late) = (count_side_words(same_start), count_side_words(same_end))
  shift = Shift { were: was.size, are: now.size, early, late }

  // The unruled words are among these too, so that none of them takes a twin's ruling.
  standing = List.filled_by(was.size, nth => {
    Precedent { ruling: before.rulings.get(nth) else :unruled, setting: was[nth], nth }
  })

  moved = (standing + before.lapsed).map(it => {
    nth = it.nth else return copy it
    Precedent { ..it, nth: shift.place_of(nth) }
  })

  (rulings, lapsed) = apply_precedents(moved, now)
  counterparts = lasting_counterparts(before, old_pieces, new_pieces, same_start, same_end)
  Wording { text, rulings, counterparts, lapsed }
}

// The ruling on each word, and the rulings that are left over. Each goes to its own word if that's
// in its setting, and otherwise to the first such word that has no precedent of its own.
fn apply_precedents(precedents: [Precedent], words: [Setting]) -> (List<Ruling>, List<Precedent>) {
  var rulings = List.filled(words.size, Ruling.unruled), is_taken = List.filled(words.size, false)
  var displaced = List<Precedent>(), lapsed = List<Precedent>()
  for it in precedents {
    if it.nth is some(nth) and words.get(nth) == it.setting {
      if rulings[nth] == :unruled { rulings[nth] = it.ruling }
      is_taken[nth] = true
    } else {
      displaced.push(it)
    }
  }

  for it in displaced {
    is_free = List.filled_by(words.size, nth => not is_taken[nth] and words[nth] == it.setting)
    if is_free.find(true) is some(nth) {
      (rulings[nth], is_taken[nth]) = (it.ruling, true)
    } else if it.ruling != :unruled {
      lapsed.push(it)
    }
  }

  (rulings, lapsed)
}

// The other copy keeps its spelling of a direction until that's deleted here, and its "a" or "an"
// until that's changed.
fn lasting_counterparts(
  before: Wording,
  old_pieces: [Text],
  new_pieces: [Text],
  same_start: [Text],
  same_end: [Text],
) -> List<Direction> {
  (was, now) = (directions(old_pieces), directions(new_pieces))
  (early, late) = (count_directions(same_start), count_directions(same_end))
  shift = Shift { were: was.size, are: now.size, early, late }
  List.filled_by(now.size, nth => {
    former = shift.undone().place_of(nth) else return Direction {}
    known = before.counterparts.get(former) else return Direction {}
    if was[former].article == now[nth].article { known } else { Direction { word: known.word } }
  })
}

// Gives another text these words' rulings, each on a word that has the same neighbors. The
// text may be the other copy's, so the word itself isn't compared.
pub fn ruled_like(words: Wording, text: Str) -> Wording {
  var places = settings(pieces_of(words.text)), unused = all_rulings(words)
  var rulings = List<Ruling>()
  for place in settings(pieces_of(text)) {
    if places.find_where(it => it.before == place.before and it.after == place.after) is some(at) {
      _ = places.remove(at)
      rulings.push(unused.remove(at))
    } else {
      rulings.push(:unruled)
    }
  }

  Wording { text, rulings }
}

// Every left and right, with the word on each side of it. Punctuation counts as no word.
fn settings(pieces: [Text]) -> List<Setting> {
  terms = Terms(blinded(pieces))
  var found = List<Setting>()
  for piece, word in pieces {
    side = side_named(word) else continue
    at = terms.holding(piece)
    (before, after) = (word_at(terms, at - 1), word_at(terms, at + 1))
    found.push(Setting { before, word: word_at(terms, at), after, side })
  }

  found
}

fn word_at(terms: Terms, at: Int) -> Text {
  if terms.is_break(at) { "" } else { terms.at(at) }
}

// `nth` counts the sentence's lefts and rights from 0.
pub fn ruled(before: Wording, nth: Size, ruling: Ruling) -> Wording {
  claim result.text == before.text

  var rulings = all_rulings(before)
  if nth < rulings.size { rulings[nth] = ruling }
  Wording { ..before, rulings }
}

pub fn joined(first: Wording, second: Wording) -> Wording {
  space = if first.text.is_blank() or second.text.is_blank() { "" } else { " " }
  ahead = all_rulings(first)
  whole = Wording {
    text: "{first.text}{space}{second.text}",
    rulings: ahead + second.rulings,
    counterparts: all_counterparts(first) + second.counterparts,
    lapsed: first.lapsed + second.lapsed.map(it => it.moved_by(ahead.size)),
  }

  // The join may have put a word back between its neighbors.
  if whole.lapsed.is_empty() { whole } else { retyped(whole, whole.text) }
}

fn count_side_words(pieces: [Text]) -> Size { pieces.count(piece => is_side_word(piece)) }

fn all_rulings(wording: Wording) -> List<Ruling> {
  List.filled_by(
    count_side_words(pieces_of(wording.text)),
    i => wording.rulings.get(i) else :unruled,
  )
}

fn count_directions(pieces: [Text]) -> Size { pieces.count(piece => has_direction(piece)) }

fn all_counterparts(wording: Wording) -> List<Direction> {
  count = count_directions(pieces_of(wording.text))
  List.filled_by(count, i => wording.counterparts.get(i) else Direction {})
}

// One sentence of a longer text. It begins `start` bytes in.
pub data Excerpt { start: Size, wording: Wording }

// Cuts typed or pasted text into sentences. A blank line is dropped, unless it's the first or the
// last, as when Enter has just been pressed.
pub fn split(whole: Wording) -> List<Excerpt> {
  claim result.size > 0

  var excerpts = List<Excerpt>(), start = 0
  var rulings = all_rulings(whole), counterparts = all_counterparts(whole)
  for (end, next) in breaks(whole.text) {
    text = unicode.trim(whole.text[start..end])
    pieces = pieces_of(text)
    (side_count, direction_count) = (count_side_words(pieces), count_directions(pieces))
    if excerpts.is_empty() or not text.is_empty() {
      wording = Wording {
        text,
        rulings: rulings.first_items(side_count),
        counterparts: counterparts.first_items(direction_count),
      }

      excerpts.push(Excerpt { start, wording })
    }

    rulings.remove_range(0, side_count)
    counterparts.remove_range(0, direction_count)
    start = next
  }

  last = Wording { text: whole.text[start..], rulings, counterparts, lapsed: [] }
  excerpts.push(Excerpt { start, wording: last })
  for it in whole.lapsed { pass_on(it, edit excerpts) }
  excerpts
}

// A lapsed ruling goes with its word, or if that's gone, to the first sentence with words.
fn pass_on(lapsed: Precedent, edit excerpts: List<Excerpt>) {
  claim excerpts.size == old excerpts.size

  var ahead = 0
  for edit excerpt in excerpts {
    through = ahead + excerpt.wording.rulings.size
    if not excerpt.wording.text.is_blank() and (lapsed.nth else -1) < through {
      return excerpt.wording.lapsed.push(lapsed.moved_by(-ahead))
    }

    ahead = through
  }
}

// A word processor often puts in a no-break space, of one width or another.
fn is_space(mark: Char) -> Bool { mark is ' ' | '\u{a0}' | '\u{2007}' | '\u{202f}' }

// Where each sentence but the last ends, and where the next one starts.
fn breaks(text: Str) -> List<(Size, Size)> {
  var found = List<(Size, Size)>(), start = 0, rest = text
  loop {
    at = text.size - rest.size
    mark = rest.next_char() else break
    if mark != '\n' and not is_space(mark) { continue }
    rest = unicode.split_prefix_where(rest, it => is_space(it) or it == '\t').1
    if mark == '\n' or ends_sentence(text[start..at]) and starts_sentence(rest) {
      start = text.size - rest.size
      found.push((at, start))
    }
  }

  found
}

// The full stop in "2. Press" or "e.g. Sen" doesn't end anything.
fn ends_sentence(text: Str) -> Bool {
  closed = unicode.split_suffix_where(text, mark => "\"')]”’»".contains("{mark}")).0
  last_word = without_openers(unicode.split_suffix_where(closed, mark => not is_space(mark)).1)
  is_short_form =
    last_word.lower_ascii() is "e.g." | "i.e." | "dr." | "mr." | "ms." | "mrs." | "l." | "r."
  is_number = closed.trim_suffix(".").to_int() is not none
  closed.last_bytes(1) is "." | "!" | "?" and not is_short_form and not is_number
}

fn starts_sentence(text: Str) -> Bool {
  var rest = without_openers(text)
  if rest.next_char() is some(first) { unicode.is_upper(first) } else { false }
}

fn without_openers(text: Str) -> Str {
  unicode.split_prefix_where(text, mark => "\"'([“‘«".contains("{mark}")).1
}
