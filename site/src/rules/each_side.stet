// Reads "on each side", which is said of a clause and not of one part.
import ./clauses { Clause }
import ./terms { Terms }

// Whether "on each side" is in this clause, or opens its sentence.
pub fn says_each_side(terms: Terms, clause: Clause) -> Bool {
  for at in clause.from..clause.to {
    if is_each_side(terms, at) and clause.has(at) { return true }
  }

  is_each_side(terms, 0)
}

// "On each side of the bone" and "with one hand on each side" are within the same limb.
fn is_each_side(terms: Terms, at: Int) -> Bool {
  terms.at(at) == "on"
    and terms.at(at + 1) == "each"
    and terms.at(at + 2) == "side"
    and terms.at(at + 3) != "of"
    and not (terms.at(at - 2) is "one" | "a"
      and terms.at(at - 1) is "hand" | "palm" | "thumb" | "finger")
}
