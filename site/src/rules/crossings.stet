// Finds where work goes on to another side without its part being named again, as in "Repeat on the
// right for 20 seconds".
import ./grammar { conjunctions, is_determiner, techniques }
import ./later_sides { side_from }
import ./manner { after_manner }
import ./mentions { Mention }
import ./reading { Reach, Reading }
import ./terms { Terms }

// The side is named in the terms `first..=last`, and `reach` is none if it's "the other side" or
// "switch sides". `opening` is the comma or conjunction ahead of the step, or -1 at the start of a
// sentence.
pub data Crossing { reach: Reach?, opening: Int, first: Int, last: Int }

// The same part, on the side that's crossed to.
pub fn Crossing.applied_to(self, part: Mention) -> Mention {
  other_side = if part.is_one_side_of_limb { part.reach } else { across_from(part.reach) }
  Mention { ..part, reach: @reach else other_side }
}

table across_from(reach: Reach) -> Reach {
  :near => :far
  :far  => :near
  :both => :both
}

pub fn crossings(reading: Reading, named: [Mention]) -> List<Crossing> {
  terms = reading.terms
  var found = List<Crossing>()
  for opening in -1..terms.size() {
    if not (terms.is_break(opening) or terms.at(opening) is "and" | "then" | "now") { continue }

    // No step begins in "slowly and firmly".
    if after_manner(terms, opening) > opening { continue }
    from = after_verb(terms, opening + 1)
    crossing =
      crossing_at(reading, opening, after_manner(terms, from else opening + 1)) else continue

    // "The other side of the tendon" is on the same limb.
    if terms.at(crossing.last + 1) == "of" { continue }
    if named.any(it => it.first <= crossing.last <= it.last) { continue }
    if found.last() is some(last) and restates_switch(terms, last, crossing) { continue }
    if from is not none or goes_on_from_work(reading, crossing, named, found) {
      found.push(crossing)
    }
  }

  found
}

fn is_switch(terms: Terms, at: Int) -> Bool {
  (terms.at(at), terms.at(at + 1)) == ("switch", "sides")
}

// "Switch sides, then repeat on the other side" crosses just once.
fn restates_switch(terms: Terms, earlier: Crossing, crossing: Crossing) -> Bool {
  is_switch(terms, earlier.first)
    and crossing.opening <= earlier.last + 2
    and crossing.reach is none
}

// Where a side may be named, after a verb that goes on with the work. "Stay on her right" says
// where the student is.
fn after_verb(terms: Terms, from: Int) -> Int? {
  at = grammar.after_adverb(terms, from)
  verb = terms.at(at)
  if is_switch(terms, at) { return at }
  if verb == "do" and terms.at(at + 2) == "same" { return at + 3 }
  is_work = techniques.has(verb) and verb is not "stay" | "lean" | "roll" | "walk"
  if not is_work { return none }
  if terms.at(at + 1) is "it" | "this" { at + 2 } else { at + 1 }
}

fn crossing_at(reading: Reading, opening: Int, first: Int) -> Crossing? {
  terms = reading.terms
  if is_switch(terms, first) {
    return Crossing { reach: none, opening, first, last: first + 1 }
  }

  article = if terms.at(first) == "on" { first + 1 } else { first }
  if not is_determiner(terms.at(article)) { return none }
  if terms.at(article + 1) is "other" | "opposite" and terms.at(article + 2) == "side" {
    return Crossing { reach: none, opening, first, last: article + 2 }
  }

  side = try side_from(reading, first)
  Crossing { reach: side.reach, opening, first, last: side.last }
}

// With no verb, "then the right" is about whatever last had a side, which may be the student's
// hand.
fn goes_on_from_work(
  reading: Reading,
  crossing: Crossing,
  named: [Mention],
  earlier: [Crossing],
) -> Bool {
  terms = reading.terms
  end = after_manner(terms, crossing.last + 1)
  if not (terms.is_break(end) or conjunctions.has(terms.at(end)) or terms.at(end) == "each") {
    return false
  }

  // "Her left calf, on the right side" only says more of where.
  is_bare = crossing.first == crossing.opening + 1 and end == crossing.last + 1
  if is_bare and terms.at(crossing.opening) is "," | "(" { return false }
  if crossing.opening <= 0 { return true }
  part =
    named.last_where(it => it.last < crossing.opening and it.owner == :client) else return false
  for at in max(part.last, earlier.last()?.last else 0) + 1..crossing.opening {
    if reading.side_at(at) is not none { return false }
  }

  part.role == :worked
}
