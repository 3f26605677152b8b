// Finds a second side for a part that has just been given one. Its wordings are seen at different
// stages of reading a sentence, so each has a function here, and they're tried in this order.
//
//   "her back on the left and on the right"             `second_side_after`
//   "the calf on her right leg, then on her left leg"   `is_second_limb`
//   "her left calf, then her right calf, for 30s"       `is_second_clause`
//   "her left calf, then her right, for 30s"            `is_second_clause`, `is_second_crossing`
//   "her left calf and her right"                       `is_second_crossing`
//
// None of them takes "her left and right calves", which is one phrase, or "her left calf and her
// right calf", which is a list. Any other side that's named without its part is left as a
// crossing, as in "her left calf, then repeat on the right". That moves the focus, in focus.stet.
import ./clauses { Clause }
import ./crossings { Crossing }
import ./durations { Amount }
import ./later_sides { NamedSide, side_from }
import ./manner { after_manner }
import ./mentions { Mention }
import ./reading { Reading }
import ./terms { Terms }

// "And on the right", where the `first` side was named after its part too. The part is then on both
// sides for the whole time. If each side has a time of its own, the second is left as a crossing.
pub fn second_side_after(reading: Reading, part: Mention, first: NamedSide) -> NamedSide? {
  terms = reading.terms
  var next = first.last + 1
  while terms.at(next) is "," | "and" | "or" | "then" | "repeat" { next += 1 }
  second = try side_from(reading, next)
  has_own_time = terms.at(second.last + 1) == "for"
    and terms.all[part.head..first.last].any(it => it.text == "for")
  if second.reach == first.reach or has_own_time { none } else { second }
}

// Whether `next` is the other of a pair, after a `limb` that only named a part's side. It then
// stands for that part again, whether or not it has a time of its own.
pub fn is_second_limb(terms: Terms, limb: Mention, next: Mention) -> Bool {
  var at = after_manner(terms, limb.last + 1)
  while terms.at(at) is "," | "and" | "then" | "on" { at += 1 }
  next.first == at and terms.at(next.head) == terms.at(limb.head)
}

// Whether the second clause is only "then her right" or "then her right calf", and shares a time
// with the first. The two are then one clause. A part that's named again needs nothing more, and a
// bare side is left to `is_second_crossing`.
pub fn is_second_clause(
  terms: Terms,
  first: Clause,
  second: Clause,
  named: [Mention],
  stated: [Amount],
  crossed: [Crossing],
) -> Bool {
  terms.at(second.from) == "then"
    and opens_with_other_side(first, second, named, crossed)
    and has_shared_time(terms, first, second, stated)
}

fn opens_with_other_side(
  first: Clause,
  second: Clause,
  named: [Mention],
  crossed: [Crossing],
) -> Bool {
  parts = named.filter(it => first.has(it.head) and it.owner == :client and it.role == :worked)
  again = named.filter(it => second.has(it.head) and it.role == :worked)
  next = again.first()
    else return not parts.is_empty() and crossed.any(it => it.first == second.from + 1)

  next.first == second.from + 1 and again.all(it => {
    it.owner == :client and parts.any(part => part.areas == it.areas and part.reach != it.reach)
  })
}

// Whether two clauses have a time that comes ahead of both or after both, and is neither's own.
fn has_shared_time(terms: Terms, first: Clause, second: Clause, stated: [Amount]) -> Bool {
  (early, late) =
    (stated.filter(it => first.has(it.first)), stated.filter(it => second.has(it.first)))
  if early.is_empty() == late.is_empty() { return false }
  early.all(it => it.first < (first.verb else -1))
    and (second.verb is none or late.any(it => terms.at(it.last + 1) == "each"))
}

// Whether a crossing is "and her right" or "then her right", after a part in its own clause. The
// clause then works its parts on each of the two sides, which share the time.
pub fn is_second_crossing(terms: Terms, part: Mention, crossing: Crossing) -> Bool {
  terms.at(crossing.opening) is "and" | "then" and part.last < crossing.opening
}
