// Tells a time that's spent waiting from one that's spent on the work.
import ./anatomy
import ./durations { Amount }
import ./grammar { plain_form }
import ./terms { Terms }

// "Wait 30 seconds for her calf to soften" is a pause, but "pause 5 seconds on her calf" is work.
pub fn is_pause(terms: Terms, duration: Amount) -> Bool {
  var lead = duration.first - 1
  while terms.at(lead) is "for" | "about" | "another" { lead -= 1 }
  next = terms.at(duration.last + 1)
  is_led = terms.at(lead) is "with" | "a"
  if is_led and next is "rest" | "pause" | "break" { return true }
  may_describe = is_led or terms.at(lead - 1) == "a" or grammar.opens_clause(terms, duration.first)
  if may_describe and names_pause(terms, duration.last + 1) { return true }
  is_placed = grammar.prepositions.has(next) and next is not "for" | "until" | "to" | "between"
  says_to_wait =
    plain_form(terms.at(lead)) is "wait" | "pause" | "rest" and terms.at(lead - 1) != "the"
  (says_to_wait or takes_break(terms, lead)) and not is_placed
}

// What follows the time in "5 minute water break" or "2 minutes of rest".
fn names_pause(terms: Terms, at: Int) -> Bool {
  has_word_ahead = terms.at(at) == "of" or grammar.is_describing(terms, at) and terms.at(at) != "no"
  is_pause_at(terms, at) or has_word_ahead and is_pause_at(terms, at + 1)
}

// There's a verb in "rest your hands" and in "break up the knot".
fn is_pause_at(terms: Terms, at: Int) -> Bool {
  next = terms.at(at + 1)
  anatomy.singular(terms.at(at)) is "rest" | "pause" | "break"
    and not (grammar.is_determiner(next) or next is "up" | "down" | "on")
}

// "Break" or "take a short break", but not "without a break" or "after a break".
fn takes_break(terms: Terms, at: Int) -> Bool {
  if terms.at(at) != "break" or grammar.is_forbidden(terms, at) { return false }
  var start = at
  while grammar.is_describing(terms, start - 1) and terms.at(start - 1) != "no" { start -= 1 }
  if terms.at(start - 1) == "a" { start -= 1 }
  lead = plain_form(terms.at(start - 1))
  lead is "take" | "have" | "with" | "and" | "then" | "now"
    or terms.is_break(start - 1)
    or terms.at(start) == "a" and anatomy.is_body_part(lead)
}
