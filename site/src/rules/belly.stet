// Tells whether a sentence is about the client's belly, which is always circled the same way.
import ./anatomy { areas_named }
import ./mentions { Mention, mentions }
import ./reading { Reading }
import ./terms { Terms }

// Circling a belly the wrong way does the more harm, so a word for it counts unless there's a
// reason that it shouldn't.
pub fn is_about_belly(reading: Reading) -> Bool {
  terms = reading.terms
  if not terms.all.any(it => is_belly_word(it.text)) { return false }
  named = mentions(reading)
  for at in 0..terms.size() {
    if is_belly_word(terms.at(at)) and not named.any(it => rules_out(terms, it, at)) { return true }
  }

  false
}

fn is_belly_word(word: Str) -> Bool { areas_named(word.trim_suffix("'s")) == [:belly] }

// Whether this phrase shows that the word at `at` is a muscle's belly, the student's, or only lain
// on.
fn rules_out(terms: Terms, part: Mention, at: Int) -> Bool {
  if not part.first <= at <= part.head { return false }
  if at < part.head { return (terms.at(at), terms.at(at + 1)) == ("belly", "of") }

  // "Your belly strokes" are on hers.
  is_students = part.owner == :student
    and terms.at(at + 1) is not "circle" | "circles" | "stroke" | "strokes" | "massage" | "work"

  // The belly in "on her back and her belly bare" only takes its role from the back.
  is_lain_on = part.role == :lain_on and terms.at(part.first - 1) is "on" | "onto" | "to" | "or"
  is_students or is_lain_on
}
