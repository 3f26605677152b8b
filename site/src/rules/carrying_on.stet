// Decides whether a clause that names no part of the client goes on with the one last worked.
import ./anatomy { is_body_part, singular }
import ./clauses { Clause }
import ./durations { duration_at }
import ./followers
import ./grammar { is_adverb, is_determiner, plain_form, techniques }
import ./manner { after_manner }
import ./numbers
import ./terms { Terms, vocabulary }

// The words that can stand for whatever is being worked, as in "hold the stretch", or say when.
const stand_ins = vocabulary("""
  it this that there here again back forward deeper stretch pressure position pose twist weight
  point points line lines sen spot area muscle muscles first second third more still steady
  edge knot tendon joint bone end length fibres fibers limit way bit time inhale exhale
  """)

const breaths = vocabulary("inhalation exhalation breath")

// These lead from a verb to what it's done to. "Into the mat" only says which way.
const ways = vocabulary("up down out back forward over on onto to against around across")

// "Hold the stretch" goes on, and "Warm the oil" or "Lean back against the wall" doesn't.
pub fn carries_on(terms: Terms, clause: Clause) -> Bool {
  verb = clause.verb else return is_only_a_time(terms, clause) or only_says_how(terms, clause)
  if not techniques.has(plain_form(terms.at(verb))) or grammar.is_forbidden(terms, verb) {
    return false
  }

  var at = verb + 1
  while ways.has(terms.at(at)) or is_adverb(terms.at(at)) {
    at += if is_to_the_floor(terms, at) { 3 } else { 1 }
  }

  // An article opens whatever the verb is done to, except in "hold a minute".
  if is_determiner(terms.at(at)) and duration_at(terms, at) is none {
    return is_the_work(terms, at)
  }

  // The "up" of "warm up" is part of its verb, and says no way. With no object it's the student who
  // warms up, so this goes on only if a word points back to the work, as in "warm up there".
  if (terms.at(verb), terms.at(verb + 1)) == ("warm", "up") { return stand_ins.has(terms.at(at)) }

  // Once a way or an adverb has come, a bare word is no object: "press down hard".
  at > verb + 1 or has_no_new_object(terms, at)
}

// Whether the words that come straight after a verb name nothing else for it to be done to. Any
// word that isn't known may be a thing, as in "warm towels".
fn has_no_new_object(terms: Terms, at: Int) -> Bool {
  // "Hold." or "Hold with both hands."
  if terms.is_break(at) or grammar.prepositions.has(terms.at(at)) { return true }

  // "Hold 10 seconds" or "press three times".
  if numbers.number_at(terms, at) is not none or duration_at(terms, at) is not none { return true }

  // "Hold and breathe", "press twice" or "hold forearm pressure", past any word such as "lower".
  head = grammar.phrase_head(terms, at)
  word = terms.at(grammar.thing_described(terms, head) else head)
  grammar.conjunctions.has(word) or word == "twice" or stand_ins.has(word)
}

// "To the mat" only says which way, but "to the floor cushion" names a thing.
fn is_to_the_floor(terms: Terms, at: Int) -> Bool {
  (terms.at(at), terms.at(at + 1), terms.at(at + 2)) is ("to", "the", "mat" | "floor")
    and followers.is_known(terms, at + 3)
}

// Whether the phrase that this article opens is about the work, as "the tender spot" is.
fn is_the_work(terms: Terms, article: Int) -> Bool {
  var end = article + 1
  while grammar.is_describing(terms, end) { end += 1 }
  if grammar.thing_described(terms, end) is some(thing) { return stand_ins.has(terms.at(thing)) }
  if terms.at(end) == "of" {
    return not is_determiner(terms.at(end + 1)) or is_the_work(terms, end + 1)
  }

  // There's no noun in "on the inside" or "rock her gently".
  noun = grammar.phrase_head(terms, article + 1)
  if terms.at(noun) is "side" | "sides" { return terms.at(article - 1) == "on" }
  has_no_noun = noun == end
      and not grammar.is_action(terms.at(end))
      and not terms.at(end).ends_with("s")
    or is_adverb(terms.at(noun))
  words = terms.all[article + 1..min(end + 1, terms.size())]

  // "Hold on the exhalation" says when, but "hold your exhalation" isn't work.
  is_when = terms.at(article - 1) == "on" and words.any(it => breaths.has(singular(it.text)))
  has_no_noun or is_when or words.any(it => stand_ins.has(it.text) or is_body_part(it.text))
}

// "Press her calf. 30 seconds."
fn is_only_a_time(terms: Terms, clause: Clause) -> Bool {
  var at = clause.from
  while at < clause.to
      and (not clause.has(at) or terms.is_break(at) or terms.at(at) is "for" | "about" | "then") {
    at += 1
  }

  numbers.number_at(terms, at) is some(number) and number.next + 2 >= clause.to
}

// "Then counterclockwise for 20 seconds."
fn only_says_how(terms: Terms, clause: Clause) -> Bool {
  var at = clause.from
  while at < clause.to {
    next = after_manner(terms, at)
    is_link = terms.is_break(at) or terms.at(at) is "and" | "then" | "now" | "each"
    if next == at and clause.has(at) and not is_link { return false }
    at = max(next, at + 1)
  }

  terms.all[clause.from..clause.to].any(it => is_adverb(it.text))
}
