// Finds what a sentence only says to come before or after its instruction, such as "before touching
// her feet". Each such phrase is a clause of its own, so it gets none of the instruction's time.
import ./clauses { Clause, is_instruction, starts_next_item }
import ./durations { Amount }
import ./grammar { is_action, is_determiner, plain_form }
import ./mentions { Mention }
import ./terms { Terms }

pub fn before_or_after_clauses(terms: Terms, named: [Mention], stated: [Amount]) -> List<Clause> {
  // No two of them overlap.
  claim every it in result { 0 <= it.from < it.to <= terms.size() and it.gaps.is_empty() }
  claim every at in 0..terms.size() { clauses.holders(result, at) <= 1 }

  var found = List<Clause>()
  for at in 0..terms.size() {
    invariant every it in found {
      0 <= it.from < it.to <= found[found.size - 1].to <= terms.size() and it.gaps.is_empty()
    }

    if found.last() is some(last) and at < last.to { continue }
    if opening_end(terms, at, named) is some(start) {
      found.push(read_phrase(terms, at, start, named, stated))
    }
  }

  found
}

// If the words here open such a phrase, this is the term after them.
fn opening_end(terms: Terms, at: Int, named: [Mention]) -> Int? {
  (before, next) = (terms.at(at - 1), terms.at(at + 1))
  match terms.at(at) {
    "before" | "after" => {
      // "Just before her knee" is a place, and "as before" has nothing after it.
      is_place = (before is "just" | "point" or grammar.techniques.has(before))
        and named.any(it => it.first == at + 1 and not is_action(terms.at(it.head + 1)))
      is_empty = terms.is_break(at + 1) or grammar.conjunctions.has(next) or next == "for"
      if is_place or is_empty { none } else { at + 1 }
    }
    "having" if is_done(terms, at + 1) => at + 1
    "prior" if next == "to" => at + 2
    "once" if is_subject(terms, at + 1) => at + 1
    "once" if is_determiner(next) and grammar.opens_clause(terms, at) => at + 1
    else => none
  }
}

// "Warmed", or "gently stretched".
fn is_done(terms: Terms, at: Int) -> Bool {
  verb = terms.at(grammar.after_adverb(terms, at))
  verb.ends_with("ed") or verb is "held" | "done" | "bent" | "shaken"
}

fn is_subject(terms: Terms, at: Int) -> Bool {
  terms.at(at).cut('\'').0 is "you" | "she" | "he" | "they" | "we"
    or is_determiner(terms.at(at)) and terms.at(at + 1) is "client" | "student"
}

fn read_phrase(terms: Terms, from: Int, start: Int, named: [Mention], stated: [Amount]) -> Clause {
  first = grammar.after_adverb(terms, start)
  is_event =
    terms.at(first).ends_with("ing") or is_subject(terms, first) or terms.at(from) == "having"
  var verb: Int? = if terms.at(first).ends_with("ing") { first } else { none }
  for at in start..terms.size() {
    if is_event and verb is none and is_action(plain_form(terms.at(at))) { verb = at }

    // In "Press her calf before her thigh for 20 seconds", the time is the instruction's own.
    is_given_back = not is_event and stated.first()?.first == at
    if at != verb and (is_given_back or is_end(terms, from, at, named, stated)) {
      return Clause { from, to: at, verb }
    }
  }

  Clause { from, to: terms.size(), verb }
}

fn is_end(terms: Terms, from: Int, at: Int, named: [Mention], stated: [Amount]) -> Bool {
  (before, word) = (terms.at(at - 1), terms.at(at))
  if word == "," and starts_next_item(terms, 0, at + 1, named, stated) { return true }
  if named.any(it => it.lead < at <= it.head) { return false }

  // Teachers often leave out the comma in "Right after warming her foot, press".
  opening = if terms.at(from - 1) is "just" | "left" { from - 1 } else { from }
  is_run_on = is_action(word)
    and grammar.opens_clause(terms, opening)
    and not (is_determiner(before) or before is "to" | "any")
  grammar.ends_step(word)
    or word is "," | ":" | ")" | "–" | "—"
    or is_run_on
    or is_instruction(terms, at, named)
}
