// The little English that the rules need: which words can do what in an instruction.
import ./anatomy { is_body_part }
import ./pieces
import ./placings { placings }
import ./terms { Terms, vocabulary }

// The things that are done to a part of the body.
pub const techniques = vocabulary("""
  press palm thumb knead massage work stretch squeeze roll rock circle rotate twist pull push
  flex extend bend lift raise lower shake jiggle rub stroke chop tap pound compress walk hold
  loosen warm crack sweep brush cup pinch elbow continue repeat stay lean sink traction
  """)

pub const watchings = vocabulary("watch look observe monitor notice glance")

pub const holds = vocabulary("""
  hold steady stabilize stabilise support cradle cup anchor brace pin grip grasp keep
  """)

const other_verbs = vocabulary("""
  kneel sit stand step turn shift tilt look face take let release support cradle grasp grip
  straighten open cross find check feel avoid ask tell wait pause breathe relax begin start
  finish end cover drape swing draw wash
  """)

pub const prepositions = vocabulary("""
  of on onto in into to toward towards from at with without by for under underneath beneath over
  above below behind beside near around across along against between past up down through inside
  outside until
  """)

pub const conjunctions = vocabulary("and or but then while as so when if now not before after")

// A proof can't read a vocabulary, so the build works this out.
const has_joiners = conjunctions.has("and") and conjunctions.has("or")

const articles = vocabulary("the a an each both either one")

const contractions = vocabulary("that's it's what's there's here's she's he's let's who's one's")

// These parts of the body are verbs or directions too, as in "palm the thigh" and "lean back".
const double_agents = vocabulary("palm thumb back face head")

pub fn is_verb(word: Str) -> Bool {
  techniques.has(word) or placings.has(word) or other_verbs.has(word)
}

// A verb that matters to timing. Fewer than these are evidence that a "left" is a side.
pub fn is_action(word: Str) -> Bool { is_verb(word) or watchings.has(word) or holds.has(word) }

// A word that only says how something is done. Every direction is "clockwise" by now.
pub fn is_adverb(word: Str) -> Bool {
  word.ends_with("ly") and not is_body_part(word) or word == "clockwise"
}

// Steps over one adverb, if there's one here, as there is in "gently press".
pub fn after_adverb(terms: Terms, at: Int) -> Int {
  if is_adverb(terms.at(at)) { at + 1 } else { at }
}

// What's said after one of these is done after what's said ahead of it.
pub fn ends_step(word: Str) -> Bool { word is "then" | ";" | "." | "!" | "?" }

// "Press", given "presses", "pressing" or "pressed". Any word but a known verb stays as it is.
pub fn plain_form(word: Str) -> Text {
  if word is "steadies" | "steadied" { return "steady" }
  for ending in ["s", "es", "ed", "ing"] {
    stem = word.strip_suffix(ending) else continue
    shorter = stem.first_bytes(max(stem.size - 1, 0))
    if is_action(stem) { return stem }
    if is_action("{stem}e") { return "{stem}e" }
    if is_action(shorter) and shorter.ends_with(stem.last_bytes(1)) { return shorter }
  }

  word
}

// The words that can come between "her" and "thigh". A side is always "left" or "l" by now.
pub table is_modifier(word: Str) -> Bool {
  "left" or "l" or "inner" or "outer" or "upper" or "lower" or "inside" or "outside" => true
  "whole" or "entire" or "own" or "other" or "opposite" or "same" or "near" or "far" => true
  "top" or "bottom" or "front" or "middle" or "mid" or "big" or "little" or "index" => true
  "ring" or "bent" or "straight" or "raised" or "extended" or "free" or "bare" or "low" => true
  else => false
}

pub fn is_possessive(word: Str) -> Bool {
  word is "her" | "his" | "their" | "your" | "my" | "our"
    or word.ends_with("'s") and not contractions.has(word)
}

pub fn is_determiner(word: Str) -> Bool { articles.has(word) or is_possessive(word) }

pub fn is_double_agent(word: Str) -> Bool { double_agents.has(word) }

// Where the modifiers ahead of a word begin, which is at the word itself if it has none.
pub fn phrase_start(terms: Terms, at: Int) -> Int {
  claim result <= at and not is_modifier(terms.at(result - 1))
  claim every i in result..at { is_modifier(terms.at(i)) }

  var start = at
  while is_modifier(terms.at(start - 1)) { start -= 1 }
  start
}

// The first word from here on that isn't a modifier.
pub fn phrase_head(terms: Terms, from: Int) -> Int {
  claim result >= from and not is_modifier(terms.at(result))
  claim every i in from..result { is_modifier(terms.at(i)) }

  var head = from
  while is_modifier(terms.at(head)) { head += 1 }
  head
}

// Whether the word here could describe a part, as "tired" does in "your tired arms". No list of
// such words could be complete, so this takes any that can't end the phrase.
pub fn is_describing(terms: Terms, at: Int) -> Bool {
  claim if result { not is_determiner(terms.at(at)) and 0 <= at < terms.size() }
  claim if is_modifier(terms.at(at)) { result }
  claim if terms.at(at) is "," | "and" | "or" { not result }

  prove has_joiners
  word = terms.at(at)
  if is_modifier(word) { return true }
  if terms.is_break(at) or is_determiner(word) or is_body_part(word) { return false }

  // There's no verb in "your warm hands", but there is in "your weight presses".
  is_its_verb = (is_action(word) or word.ends_with("s")) and not is_possessive(terms.at(at - 1))
  not (prepositions.has(word)
    or conjunctions.has(word)
    or is_its_verb
    or word is "using" | "keeping")
}

// The describing words that can't be taken for a noun.
const qualities = vocabulary("""
  strong steady firm gentle soft loose warm cold cool dry clean open flat heavy light tight tense
  stiff sore tender weak aching bent straight upper lower inner outer
  """)

pub fn is_quality(word: Str) -> Bool {
  qualities.has(word) or word.size > 4 and word.ends_with("ed")
}

fn is_link(word: Str) -> Bool { word is "," | "/" | "and" | "or" | "but" | "then" }

// Whether the word here adds to a list of describing words, as in "her cold, tired hand".
fn adds_description(terms: Terms, at: Int) -> Bool {
  claim if result {
    not is_determiner(terms.at(at)) and not is_double_agent(terms.at(at))
  }

  word = terms.at(at)
  if not is_link(terms.at(at - 1)) or is_determiner(word) or is_double_agent(word) { return false }
  earlier = if is_link(terms.at(at - 2)) { at - 3 } else { at - 2 }

  // The hand in "keep her warm, left hand on her belly" isn't hers.
  if terms.at(earlier - 1) == "her" and plain_form(terms.at(earlier - 2)) == "keep" { return false }

  // The student's time mustn't reach the client, so after "your" an unknown word counts too.
  is_students = terms.at(earlier - 1) == "your"
    and (terms.at(earlier) != "left" or word == "left")
    and terms.at(earlier) is not "weight" | "body" | "breath" | "balance" | "time" | "grip" | "lap"
      | "side"
  (is_students or is_quality(terms.at(earlier))) and (is_quality(word) or is_describing(terms, at))
}

// Whether the term here is a describing word, or a part of a list of them.
pub fn is_in_description(terms: Terms, at: Int) -> Bool {
  claim if result { not is_possessive(terms.at(at)) and 0 <= at < terms.size() }
  claim if is_describing(terms, at) { result }
  claim if terms.at(at) is "," | "and" | "or" and is_double_agent(terms.at(at + 1)) { not result }

  if is_describing(terms, at) { return true }
  if terms.at(at) == "" or is_possessive(terms.at(at)) { return false }
  if not is_link(terms.at(at)) { return adds_description(terms, at) }
  not is_double_agent(terms.at(at + 1))
    and adds_description(terms, if is_link(terms.at(at + 1)) { at + 2 } else { at + 1 })
}

// The "your" of "your tired left arm", given any later word of the phrase.
pub fn possessive_ahead(terms: Terms, at: Int) -> Int? {
  claim every it in 0..at {
    if is_possessive(terms.at(it))
        and (every between in it + 1..at { is_in_description(terms, between) }) {
      result == it
    }
  }

  claim if result is some(it) { it < at }

  var start = at
  while is_in_description(terms, start - 1) { start -= 1 }
  if is_possessive(terms.at(start - 1)) { start - 1 } else { none }
}

// Whether the word here is a part of the body, and isn't a verb with an object of its own.
pub fn could_be_part(terms: Terms, at: Int) -> Bool {
  (word, next) = (terms.at(at), terms.at(at + 1))
  has_object = next == "the" or is_possessive(next)

  // There's no verb in "her left lower back the same way".
  is_lower_back = word == "back"
    and is_level(terms.at(at - 1))
    and (terms.at(at - 2) == "left" or is_determiner(terms.at(at - 2)))
  is_body_part(word) and (is_lower_back or not (is_double_agent(word) and has_object))
}

// The noun that the part here only describes, as in "forearm pressure" or "the neck and shoulder
// pillow".
pub fn thing_described(terms: Terms, at: Int) -> Int? {
  if not is_body_part(terms.at(at)) { return none }
  is_listed = terms.at(at + 1) is "and" | "or" and is_body_part(terms.at(at + 2))
  (start, noun) = (phrase_start(terms, at), if is_listed { at + 3 } else { at + 1 })
  if terms.at(noun) is "pillow" | "pillows" { return noun }

  // The foot is worked in "her foot pressure points" and in "give her left foot pressure".
  is_worked = terms.at(noun + 1) is "point" | "points"
    or start < at and terms.at(start - 2) == "give"
    or is_listed and terms.at(start - 1) is "her" | "his" | "their"
  if terms.at(noun) == "pressure" and not is_worked { noun } else { none }
}

pub fn is_level(word: Str) -> Bool { word is "low" | "lower" | "upper" | "mid" | "middle" }

// Whether a new instruction could begin here. An adverb may come first, as in "gently press".
pub fn opens_clause(terms: Terms, at: Int) -> Bool {
  before = if is_adverb(terms.at(at - 1)) { at - 2 } else { at - 1 }
  terms.is_break(before) or conjunctions.has(terms.at(before))
}

// Whether there's a verb here in any form, and not a noun such as "the stretch".
pub fn is_doing(terms: Terms, at: Int) -> Bool {
  if terms.at(at) == "steady" and not is_determiner(terms.at(at + 1)) { return false }
  is_action(plain_form(terms.at(at))) and not is_determiner(terms.at(phrase_start(terms, at) - 1))
}

// The verb that a phrase belongs to, given the term ahead of the phrase.
pub fn governing_verb(terms: Terms, lead: Int) -> Int? {
  for at in reverse 0..=lead {
    if is_doing(terms, at) { return at }
    is_joined = at == lead and terms.at(at) == "and"
    if terms.is_break(at) or conjunctions.has(terms.at(at)) and not is_joined { return none }
  }

  none
}

// Whether no punctuation, conjunction or verb comes between two terms.
pub fn is_unbroken(terms: Terms, first: Int, last: Int) -> Bool {
  for at in first + 1..last {
    if terms.is_break(at) or conjunctions.has(terms.at(at)) or is_doing(terms, at) { return false }
  }

  true
}

// Whether this is within a warning, as the knee is in "do not press directly on her knee".
pub fn is_forbidden(terms: Terms, at: Int) -> Bool {
  warning = warning_ahead(terms, at) else return false
  var verb = warning + 1
  while is_adverb(terms.at(verb)) or terms.at(verb) is "ever" | "try" | "to" { verb += 1 }

  // It ends at the next verb, as in "without lifting your hands press her calf".
  for next in verb..at {
    is_next_verb = next > verb and is_doing(terms, next) and terms.at(next - 1) != "or"
    if is_next_verb or terms.at(next) is "forget" | "afraid" | "rush" | "hurry" { return false }
  }

  // With no verb of its own, as in "not too hard on her calf", it doesn't reach far.
  at - warning <= 3 or match terms.at(warning) {
    "not" => terms.at(warning - 1) is "do" | "should" | "must" or terms.at(warning + 1) == "to"
    "without" => terms.at(verb).ends_with("ing")
    else => true
  }
}

fn warning_ahead(terms: Terms, at: Int) -> Int? {
  for before in reverse 0..at {
    word = terms.at(before)
    is_warning = word is "not" | "never" | "don't" | "without" | "avoid" | "avoiding"
      or word == "no" and terms.at(before + 1) is "pressure" | "weight"
    if is_warning { return before }
    if terms.is_break(before) or conjunctions.has(word) and word != "or" { break }
  }

  none
}

fn terms_of(text: Str) -> Terms { Terms(pieces.pieces_of(text)) }

expect ["rocks", "presses", "rotated", "rubbing", "swing", "spacing"].map(it => plain_form(it))
  == ["rock", "press", "rotate", "rub", "swing", "spacing"]

expect is_possessive("client's") and not is_possessive("that's")
expect phrase_start(terms_of("press her left inner thigh"), 4) == 2

expect could_be_part(terms_of("press her palm"), 2)
  and not could_be_part(terms_of("palm her leg"), 0)

expect opens_clause(terms_of("and gently press"), 2)
  and not opens_clause(terms_of("a firm press"), 2)
