// Reads the side that's named after a part that would otherwise count for both, as in "her back on
// the left side".
import ./durations { duration_at }
import ./grammar { is_determiner }
import ./mentions { Mention }
import ./owners { possessor }
import ./reading { Reach, Reading }

// The words that name a side, which end at the term `last`.
data NamedSide { reach: Reach, last: Int }

// Gives a part the side that's named after it, if one is.
pub fn take_side_after(reading: Reading, edit part: Mention) {
  claim part == Mention { ..old part, reach: part.reach, last: part.last }
  claim old part.reach == :both or part.reach == old part.reach

  terms = reading.terms
  if part.reach != :both { return }
  side = side_after(reading, part.head) else side_after_time(reading, part.head) else return

  // "Kneeling at her head on the left" says where the student is.
  verb = grammar.plain_form(terms.at(grammar.governing_verb(terms, part.lead) else -1))
  if verb is "kneel" | "sit" | "stand" and part.role != :worked { return }

  // "Knead her shoulders on the left" is one of them, but "rest her hands on the left" is both.
  is_massaged = part.role == :worked and grammar.techniques.has(verb) and verb != "hold"
  if not part.areas[0].is_midline and (not is_massaged or terms.at(part.first) == "both") { return }
  (part.reach, part.last) = (side.reach, side.last)

  // "On the left and on the right."
  var next = side.last + 1
  while terms.at(next) is "," | "and" | "or" | "then" { next += 1 }
  if side_from(reading, next) is some(second) and second.reach != side.reach {
    (part.reach, part.last) = (:both, second.last)
  }
}

// "On the left", ", left side," or "(left)", straight after the term at `end`.
fn side_after(reading: Reading, end: Int) -> NamedSide? {
  terms = reading.terms
  is_set_off = terms.at(end + 1) is "," | "("
  from = if is_set_off { end + 2 } else { end + 1 }
  if terms.at(from) == "on" { return side_from(reading, from) }
  if not is_set_off { return none }
  side = try side_from(reading, from)
  next = side.last + 1
  if terms.is_break(next) or terms.at(next) is "only" | "for" | "and" { side } else { none }
}

// "For 30 seconds on the left", unless the sentence goes on to "and 30 seconds on the right".
fn side_after_time(reading: Reading, head: Int) -> NamedSide? {
  terms = reading.terms
  if terms.at(head + 1) != "for" { return none }
  side = try side_after(reading, try duration_at(terms, head + 2)?.last)
  for at in side.last + 1..terms.size() {
    if side_from(reading, at) is some(later) and later.reach != side.reach { return none }
  }

  side
}

// In "her neck on the left for 10s, then on the right for 10s", the neck is worked a second time.
pub fn other_side(reading: Reading, at: Int, earlier: [Mention]) -> Mention? {
  claim if result is some(again) {
    (reading.terms.at(again.head) is "side" | "sides" or reading.side_at(again.head) is not none)
      and any it in earlier {
        (it.owner, it.areas, it.role) == (again.owner, again.areas, again.role)
      }
  }

  if reading.terms.at(at - 1) is not "and" | "then" | "repeat" { return none }
  part = try earlier.last_where(it => it.owner == :client)
  if not part.head < part.last < at { return none }
  side = try side_from(reading, at)
  Mention { ..part, reach: side.reach, first: at, head: side.last, last: side.last }
}

// "On her left side", or as little as "left".
fn side_from(reading: Reading, from: Int) -> NamedSide? {
  terms = reading.terms
  var at = if terms.at(from) == "on" { from + 1 } else { from }
  while is_determiner(terms.at(at)) { at += 1 }
  if at >= terms.size() { return none }
  word = try reading.side_at(at)
  is_students =
    word.ruling == :student or word.ruling == :unruled and possessor(terms.at(at - 1)) == :student
  if is_students { return none }

  noun = if terms.at(at + 1) == "hand" { at + 2 } else { at + 1 }
  if terms.at(noun) is "side" | "sides" { return NamedSide { reach: word.reach, last: noun } }

  // The side in "her head on the left knee" is the knee's.
  is_of_a_part = grammar.could_be_part(terms, grammar.phrase_head(terms, at + 1))
  if is_of_a_part { none } else { NamedSide { reach: word.reach, last: at } }
}
