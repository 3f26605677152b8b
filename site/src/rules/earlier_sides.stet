// Gives a part with no side of its own the one that its sentence named earlier.
import ./anatomy { is_pair, limb_of }
import ./grammar { is_action }
import ./later_sides { NamedSide, is_massaged, side_from }
import ./mentions { Mention }
import ./reading { Reach, Reading }
import ./terms { Terms }

pub fn take_sides_ahead(reading: Reading, edit named: List<Mention>) {
  // Only sides change, and never one that's a part's own.
  claim named.size == old named.size
  claim every i, it in old named {
    named[i] == if it.has_own_side { it } else { Mention { ..it, reach: named[i].reach } }
  }

  opened = openings(reading, named)
  for i in 0..named.size {
    if named[i].owner != :client or named[i].has_own_side { continue }
    if side_ahead(reading.terms, named[i], named[..i], opened) is some(reach) {
      named[i].reach = reach
    }
  }
}

// The sole in "take her right foot and press the sole" is on the same leg. Failing such a part,
// it's on the side that opens its step.
fn side_ahead(terms: Terms, part: Mention, ahead: [Mention], opened: [NamedSide]) -> Reach? {
  opening = opened.last_where(it => it.last < part.first)
  limb = limb_of(part.areas[0]) else return opening?.reach

  // "Knead her shoulders" can be narrowed to one of them, but "rest her hands" can't.
  if is_pair(terms.at(part.head)) {
    return if is_massaged(terms, part) { opening?.reach } else { none }
  }

  // "Kneel at her feet" says nothing of which leg comes next.
  ahead.last_where(it => {
    it.owner == :client
      and limb_of(it.areas[0]) == limb
      and it.reach != :both
      and it.first > (opening?.last else -1)
  })?.reach else opening?.reach
}

// "On the left side," at the start of the sentence, and any later "then on the right, press".
fn openings(reading: Reading, named: [Mention]) -> List<NamedSide> {
  terms = reading.terms
  var start = 0
  while start < terms.size() and is_preamble(terms, start) { start += 1 }

  var found = List<NamedSide>()
  for at in start..terms.size() {
    if terms.at(at) != "on" { continue }
    side = side_from(reading, at) else continue
    is_set_off = terms.at(side.last + 1) is "," | ":"
    next = side.last + if is_set_off { 2 } else { 1 }
    has_verb = is_action(terms.at(grammar.after_adverb(terms, next)))
    is_opening = if at == start {
      // "On the left, then on the right, press" isn't about either side alone.
      has_verb or is_set_off and terms.at(next) is not "then" | "and" | "or"
    } else {
      lead = terms.at(if terms.at(at - 1) == "," { at - 2 } else { at - 1 })
      has_verb and lead is "then" | "and" | ";" and named.any(it => it.head < at)
    }

    if is_opening { found.push(side) }
  }

  found
}

// The "2. Now," ahead of a step.
fn is_preamble(terms: Terms, at: Int) -> Bool {
  terms.is_break(at)
    or terms.at(at).to_int() is not none
    or terms.at(at) is "first" | "next" | "now" | "then"
}
