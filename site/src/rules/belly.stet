// Tells whether a sentence is about the client's belly, which is always circled the same way.
import ./anatomy { areas_named }
import ./followers
import ./grammar
import ./manner { after_manner }
import ./mentions { Mention, is_owned_as_said, mentions }
import ./owners { is_called_hers }
import ./reading { Reading }
import ./terms { Terms }

// Circling a belly the wrong way does the more harm, so a word for it counts unless there's a
// reason that it shouldn't.
pub fn is_about_belly(reading: Reading) -> Bool {
  // It takes a word for the belly to keep a direction.
  claim if result {
    any it in reading.terms.all { is_belly_word(it.text) }
  }

  // Any name for the belly counts, whoever's it's said to be, unless there's a sign that it may be
  // lain on, a muscle's or the student's.
  claim if any at in 0..reading.terms.size() { has_no_excuse(reading, at) } { result }

  // "Her belly" always counts, unless she could be lying on it, or it could be a muscle's or a
  // student's.
  claim if any at in 1..reading.terms.size() { is_plainly_hers(reading, at) } { result }

  terms = reading.terms
  if not terms.all.any(it => is_belly_word(it.text)) { return false }
  named = mentions(reading)
  prove every it in named { is_owned_as_said(reading, it) }
  prove every it in named {
    if 1 <= it.head < terms.size() and is_plainly_hers(reading, it.head) { it.owner == :client }
  } by {
    nobody_else_owns(reading, it)
  }

  for at in 0..terms.size() {
    if not is_belly_word(terms.at(at)) { continue }
    if not named.any(
      it => rules_out(reading, named, it, at) or sets_scene_for(terms, named, it, at)
    ) {
      return true
    }
  }

  false
}

// This is kept apart from the table of areas, so that a slip there breaks the proofs.
spec fn names_belly(word: Str) -> Bool {
  word is "belly" | "bellies" | "abdomen" | "abdominal" | "abdominals" | "abs" | "stomach" | "tummy"
    | "tummies" | "navel" | "waist" | "hara" | "colon"
}

spec fn has_no_excuse(reading: Reading, at: Int) -> Bool {
  terms = reading.terms
  names_belly(terms.at(at)) and terms.at(at + 1) != "of" and every ahead in 0..at {
    terms.at(ahead) is not "on" | "onto" | "to" | "or" | "from" | "against"
      and reading.side_at(ahead)?.ruling != :student
  }
}

spec fn is_plainly_hers(reading: Reading, at: Int) -> Bool {
  terms = reading.terms
  names_belly(terms.at(at))
    and terms.at(at + 1) != "of"
    and is_called_hers(terms, at)
    and every ahead in 0..at {
      terms.at(ahead) is not "on" | "onto" | "to" | "or"
        and reading.side_at(ahead)?.ruling != :student
    }
}

proof fn nobody_else_owns(reading: Reading, part: Mention) {
  claim if is_owned_as_said(reading, part)
      and part.first >= 0
      and 1 <= part.head < reading.terms.size()
      and is_plainly_hers(reading, part.head) {
    part.owner == :client
  }
}

fn is_belly_word(word: Str) -> Bool {
  claim if names_belly(word) { result }

  areas_named(word.trim_suffix("'s")) == [:belly]
}

// Whether this phrase shows that the word at `at` is a muscle's belly, the student's, or only lain
// on.
fn rules_out(reading: Reading, named: [Mention], part: Mention, at: Int) -> Bool {
  terms = reading.terms
  if not part.lead < part.first <= at <= part.head { return false }
  if at < part.head {
    return terms.at(at) is "belly" | "bellies" and terms.at(at + 1) == "of"
  }

  // The belly in "on her back and her belly bare" only takes its role from the back, and
  // "clockwise on her belly" says where the circle goes.
  is_lain_on = part.role == :lain_on
    and terms.at(part.first - 1) is "on" | "onto" | "to" | "or"
    and terms.at(part.first - 2) != "clockwise"
    and (not may_be_things(terms, part) or circles_a_limb(terms, named))
  is_lain_on or is_students(reading, part)
}

// "Your belly routine" is done on hers, and no list of such nouns could be complete.
fn is_students(reading: Reading, part: Mention) -> Bool {
  for at in part.first..part.head {
    if reading.side_at(at)?.ruling == :student { return true }
  }

  (terms, next) = (reading.terms, followers.after_part(reading.terms, part.head))
  is_next_step = grammar.is_action(terms.at(next)) and grammar.is_determiner(terms.at(next + 1))
  part.owner == :student
    and terms.at(part.lead) is "from" | "against"
    and (followers.is_known(terms, next) or is_next_step)
}

// In "place them on their belly", it may not be the client who is on it.
fn may_be_things(terms: Terms, part: Mention) -> Bool {
  ahead = terms.all[..part.first].map(it => it.text)
  at = ahead.find_last_where(it => it is "they" | "them") else return false
  terms.at(part.first) == "their"
    and (terms.at(at - 1) == "let" or not ahead[at..].any(it => it is "lie" | "lying"))
}

// "On her stomach, rotate her left ankle" says how she lies, since the very next verb is done to a
// limb of hers.
fn sets_scene_for(terms: Terms, named: [Mention], part: Mention, at: Int) -> Bool {
  part.lead == at + 2
    and at >= 2
    and (terms.at(at - 2), terms.at(at + 1)) == ("on", ",")
    and grammar.opens_clause(terms, at - 2)
    and grammar.is_verb(terms.at(part.lead))
    and terms.at(part.first) is "her" | "his" | "their"
    and is_limb(part)
    and circles_a_limb(terms, named)
}

// Her hand doesn't count, as it may be guided over her belly.
fn is_limb(part: Mention) -> Bool { part.areas.all(it => not it.is_midline and it != :hand) }

// Whether the first direction, if there is one, is said of a limb of hers. It is in "take her ankle
// and rotate it clockwise", and may not be in "bend her knees and circle clockwise".
fn circles_a_limb(terms: Terms, named: [Mention]) -> Bool {
  direction = terms.all.find_where(it => it.text == "clockwise") else return true
  limb = named.last_where(
    it => it.head < direction and it.owner == :client and it.role == :worked and is_limb(it)
  ) else return false

  for at in reverse after_manner(terms, limb.head + 1)..direction {
    if terms.at(at) == "it" { return true }
    if terms.at(at) is "and" | "then" or grammar.is_doing(terms, at) { return false }
  }

  true
}
