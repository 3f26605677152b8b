// Steps over the words that only say how work is done, so that a rule can see what comes next.
import ./durations { count_at, duration_at }
import ./grammar { is_adverb }
import ./terms { Terms }

// The term after any words that say how work is done: "gently", "with your palms", "for 30
// seconds".
pub fn after_manner(terms: Terms, from: Int) -> Int {
  var at = from
  while manner_at(terms, at) is some(last) { at = last + 1 }
  at
}

// The last term of one such phrase, if it begins here.
fn manner_at(terms: Terms, at: Int) -> Int? {
  word = terms.at(at)
  if (duration_at(terms, at) else count_at(terms, at)) is some(amount) { return amount.last }
  if word is "with" | "using" and terms.at(at + 1) is "your" | "both" | "one" {
    return grammar.phrase_head(terms, at + 2)
  }

  // "In a clockwise direction."
  noun = if terms.at(at + 1) == "a" { at + 3 } else { at + 2 }
  is_way = terms.at(noun) is "direction" | "motion" | "circle" | "circles"
  if word == "in" and is_adverb(terms.at(noun - 1)) and is_way { return noun }

  is_manner = is_adverb(word)
    or word is "very" | "again" | "for" | "about" | "another"
    or word == "and" and is_adverb(terms.at(at - 1)) and is_adverb(terms.at(at + 1))
  if is_manner { at } else { none }
}
