// Tells a time that's spent waiting from one that's spent on the work.
import ./anatomy { singular }
import ./durations { Amount }
import ./grammar { plain_form }
import ./terms { Terms }

// A time is a pause's if it describes one, or if it's how long the student is told to wait.
pub fn is_pause(terms: Terms, duration: Amount) -> Bool {
  var lead = duration.first - 1
  while terms.at(lead) is "for" | "about" | "another" { lead -= 1 }
  describes_pause(terms, duration, lead) or is_wait(terms, duration, lead)
}

// "A 5 minute water break" or "2 minutes of rest". `lead` is the word ahead of the time.
fn describes_pause(terms: Terms, duration: Amount, lead: Int) -> Bool {
  is_noun_due = terms.at(lead) is "with" | "a"
  if not (is_noun_due or terms.at(lead - 1) == "a" or grammar.opens_clause(terms, duration.first)) {
    return false
  }

  at = duration.last + 1
  has_word_ahead = terms.at(at) == "of" or grammar.is_describing(terms, at) and terms.at(at) != "no"
  names_pause(terms, at, is_noun_due) or has_word_ahead and names_pause(terms, at + 1, false)
}

// Whether there's a "rest", a "pause" or a "break" here that isn't a verb, as it is in "rest your
// hands" and "break up the knot". Where one noun is due, as in "a 9-second pause each time", the
// next word doesn't matter.
fn names_pause(terms: Terms, at: Int, is_noun_due: Bool) -> Bool {
  (word, next) = (terms.at(at), terms.at(at + 1))
  if singular(word) is not "rest" | "pause" | "break" { return false }
  is_noun_due and word == singular(word)
    or not (grammar.is_determiner(next) or next is "up" | "down" | "on")
}

// "Wait 30 seconds for her calf to soften" is a pause, but "pause 5 seconds on her calf" is work.
fn is_wait(terms: Terms, duration: Amount, lead: Int) -> Bool {
  next = terms.at(duration.last + 1)
  is_placed = grammar.prepositions.has(next) and next is not "for" | "until" | "to" | "between"
  says_to_wait =
    plain_form(terms.at(lead)) is "wait" | "pause" | "rest" and terms.at(lead - 1) != "the"
  (says_to_wait or takes_break(terms, lead)) and not is_placed
}

// "Break" or "take a short break", but not "without a break" or "after a break".
fn takes_break(terms: Terms, at: Int) -> Bool {
  if terms.at(at) != "break" or grammar.is_forbidden(terms, at) { return false }
  var start = at
  while grammar.is_describing(terms, start - 1) and terms.at(start - 1) != "no" { start -= 1 }
  if terms.at(start - 1) == "a" { start -= 1 }
  lead = plain_form(terms.at(start - 1))
  lead is "take" | "have" | "with" | "and" | "then" | "now"
    or terms.is_break(start - 1)
    or terms.at(start) == "a" and anatomy.is_body_part(lead)
}
