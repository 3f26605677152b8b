// Reads the sides that a sentence names ahead of a part: with another part, or in its opening.
import ./anatomy { limb_of }
import ./grammar { is_action }
import ./later_sides { NamedSide, side_from }
import ./mentions { Mention }
import ./reading { Reach, Reading }
import ./terms { Terms }

// The sole in "take her right foot and press the sole" is on the same leg. Only a part after the
// term at `from` can lend its side.
pub fn side_of_same_limb(part: Mention, ahead: [Mention], from: Int) -> Reach? {
  limb = try limb_of(part.areas[0])

  // "Kneel at her feet" says nothing of which leg comes next.
  ahead.last_where(it => {
    it.owner == :client and limb_of(it.areas[0]) == limb and it.reach != :both and it.first > from
  })?.reach
}

// "On the left side," at the start of the sentence, and any later "then on the right, press".
pub fn openings(reading: Reading, named: [Mention]) -> List<NamedSide> {
  terms = reading.terms
  var start = 0
  while start < terms.size() and is_preamble(terms, start) { start += 1 }

  var found = List<NamedSide>()
  for at in start..terms.size() {
    if terms.at(at) != "on" { continue }
    side = side_from(reading, at) else continue
    is_set_off = terms.at(side.last + 1) is "," | ":"
    next = side.last + if is_set_off { 2 } else { 1 }
    has_verb = is_action(terms.at(grammar.after_adverb(terms, next)))
    is_opening = if at == start {
      // "On the left, then on the right, press" isn't about either side alone.
      has_verb or is_set_off and terms.at(next) is not "then" | "and" | "or"
    } else {
      lead = terms.at(if terms.at(at - 1) == "," { at - 2 } else { at - 1 })
      has_verb and lead is "then" | "and" | ";" and named.any(it => it.head < at)
    }

    if is_opening { found.push(side) }
  }

  found
}

// The "2. Now," ahead of a step.
fn is_preamble(terms: Terms, at: Int) -> Bool {
  terms.is_break(at)
    or terms.at(at).to_int() is not none
    or terms.at(at) is "first" | "next" | "now" | "then"
}
