// Finds the phrase that names a part of the body, such as "the sole of her tired left foot". It's
// the terms `first..=head`.
import ./anatomy { Area, areas_named, is_body_part }
import ./grammar { is_determiner }
import ./owners { has_its_possessive }
import ./postures { is_posture }
import ./terms { Terms }

// Whether the word here is a part of the body, and is the one that its phrase is about.
pub fn is_head(terms: Terms, at: Int) -> Bool {
  grammar.could_be_part(terms, at)
    and not (describes_next_word(terms, at)
      or has_other_sense(terms, at)
      or is_of_a_part(terms, at))
}

// "The left-hand side", "thumb circles", "the neck pillow", "abdominal breathing" or "back thigh".
fn describes_next_word(terms: Terms, at: Int) -> Bool {
  (word, next) = (terms.at(at), terms.at(at + 1))
  word == "hand" and next == "side" and terms.at(at - 1) == "left"
    or word is "thumb" | "palm" | "elbow"
      and next is "pressure" | "press" | "presses" | "circle" | "circles"
    or grammar.thing_described(terms, at) is not none
    or next is "breathing" | "breath" | "breaths" and areas_named(word) == [:belly]
    or word == "back" and is_body_part(next)
}

// "The muscle bellies", "elbow her hip" or "back onto the mat".
fn has_other_sense(terms: Terms, at: Int) -> Bool {
  (word, next) = (terms.at(at), terms.at(at + 1))
  terms.at(at - 1) == "muscle" and areas_named(word) == [:belly]
    or word == "elbow" and is_determiner(next) and grammar.opens_clause(terms, at)
    or word == "back" and next == "onto"
}

// "The back of her knee" is one phrase, whose head is the knee.
fn is_of_a_part(terms: Terms, at: Int) -> Bool {
  if terms.at(at + 1) != "of" { return false }
  var after = at + 2
  while is_determiner(terms.at(after)) { after += 1 }
  is_owned = grammar.is_possessive(terms.at(after - 1))
  while is_owned and grammar.is_in_description(terms, after) { after += 1 }
  is_body_part(terms.at(grammar.phrase_head(terms, after)))
}

// Goes back over "her tired left", and on through "the sole of" or "left and".
pub fn phrase_first(terms: Terms, head: Int) -> Int {
  claim result <= head
  claim if head >= 0 { result >= 0 }
  claim has_its_possessive(terms, result, head)
    or result == head and grammar.is_double_agent(terms.at(head))

  var first = grammar.phrase_start(terms, head)
  if terms.at(first) == "left" and terms.at(first - 1) == "and" and terms.at(first - 2) == "left" {
    first = grammar.phrase_start(terms, first - 2)
  }

  // "Her sore back" is a back, but "your weight back" isn't.
  is_described =
    grammar.is_quality(terms.at(head - 1)) and grammar.possessive_ahead(terms, head) is not none
  if first < head or is_described or not grammar.is_double_agent(terms.at(head)) {
    while is_posture(terms.at(first - 1)) { first -= 1 }
    first = grammar.possessive_ahead(terms, first) else first
  }

  while is_determiner(terms.at(first - 1)) { first -= 1 }
  is_nested = terms.at(first - 1) == "of" and not terms.is_break(first - 2)
  if is_nested { phrase_first(terms, first - 2) } else { first }
}

// The part that's named last counts, except that "the thigh of her left leg" isn't the whole leg.
pub fn areas_of(terms: Terms, first: Int, head: Int) -> List<Area> {
  areas = areas_named(terms.at(head), before: terms.at(head - 1))
  for at in first..head {
    outer = areas_named(terms.at(at))
    if areas.size > 1 and outer.size == 1 and not outer[0].is_midline { return outer }
  }

  areas
}
