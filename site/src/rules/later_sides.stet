// Reads the side that's named after a part, as in "her back on the left side".
import ./followers { after_part }
import ./grammar { is_determiner }
import ./manner { after_manner }
import ./mentions { Mention }
import ./owners { possessor }
import ./reading { Reach, Reading }
import ./terms { Terms }

// The words that name a side, which end at the term `last`.
pub data NamedSide { reach: Reach, last: Int }

// The side that's named after a part, if it's the side that's worked.
pub fn side_after_part(reading: Reading, part: Mention) -> NamedSide? {
  terms = reading.terms
  end = after_manner(terms, after_part(terms, part.head)) - 1
  side = try side_after(reading, end)
  if is_one_of_two_hands(reading, end, side) { return none }

  // "Kneeling at her head on the left" says where the student is.
  if verb_of(terms, part) is "kneel" | "sit" | "stand" and part.role != :worked { return none }

  // "Knead her shoulders on the left" is one of them, but "rest her hands on the left" is both.
  is_limbs =
    is_massaged(terms, part) and terms.at(part.first) != "both" and terms.at(side.last + 1) != "of"
  if not part.areas[0].is_midline and not is_limbs { return none }

  // "Rotate her ankle, left and right" says which way.
  if part.reach == :near and not terms.all[end..=side.last].any(it => it.text is "on" | "side") {
    return none
  }

  side
}

fn verb_of(terms: Terms, part: Mention) -> Text {
  grammar.plain_form(terms.at(grammar.governing_verb(terms, part.lead) else -1))
}

pub fn is_massaged(terms: Terms, part: Mention) -> Bool {
  verb = verb_of(terms, part)
  part.role == :worked and grammar.techniques.has(verb) and verb != "hold"
}

// "On the left", ", left side," or "(left)", straight after the term at `end`.
fn side_after(reading: Reading, end: Int) -> NamedSide? {
  terms = reading.terms
  is_set_off = terms.at(end + 1) is "," | "("
  from = if is_set_off { end + 2 } else { end + 1 }
  if terms.at(from) == "on" { return side_from(reading, from) }
  if not is_set_off { return none }
  side = try side_from(reading, from)
  next = side.last + 1
  if terms.is_break(next) or terms.at(next) is "only" | "for" | "and" { side } else { none }
}

// "With one hand on the left and one hand on the right" works both sides.
fn is_one_of_two_hands(reading: Reading, end: Int, side: NamedSide) -> Bool {
  terms = reading.terms
  hand = grammar.phrase_head(terms, side.last + 3)
  terms.at(end) is "hand" | "palm" | "thumb"
    and terms.at(side.last + 1) is "and" | ","
    and side_from(reading, if terms.at(hand) == terms.at(end) { hand + 1 } else { hand })
      is not none
}

// "On her left side", or as little as "left".
pub fn side_from(reading: Reading, from: Int) -> NamedSide? {
  terms = reading.terms
  var at = if terms.at(from) == "on" { from + 1 } else { from }
  while is_determiner(terms.at(at)) { at += 1 }
  if at >= terms.size() { return none }
  word = try reading.side_at(at)
  is_students =
    word.ruling == :student or word.ruling == :unruled and possessor(terms.at(at - 1)) == :student
  if is_students { return none }

  noun = if terms.at(at + 1) == "hand" { at + 2 } else { at + 1 }
  if terms.at(noun) is "side" | "sides" { return NamedSide { reach: word.reach, last: noun } }

  // The side in "her head on the left knee" is the knee's, and so is "the left and right knees".
  next = if (terms.at(at + 1), terms.at(at + 2)) == ("and", "left") { at + 2 } else { at + 1 }
  is_of_a_part = grammar.could_be_part(terms, grammar.phrase_head(terms, next))
  if is_of_a_part { none } else { NamedSide { reach: word.reach, last: at } }
}
