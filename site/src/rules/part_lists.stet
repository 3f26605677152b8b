// Tells whether a part goes on with a list, as the thigh does in "her left calf and thigh". It then
// has the owner, the role and the side of the part ahead of it.
import ./anatomy { areas_named, limb_of }
import ./grammar
import ./mentions { Mention }
import ./owners { is_placed_on_her, possessor }
import ./terms { Terms, range }

// Whether a phrase goes on with a list. It doesn't in "press her calf, hands soft", or in "hold the
// ankle with your hand and the knee with your foot".
pub fn is_listed(terms: Terms, last: Mention, first: Int, head: Int) -> Bool {
  claim if result and grammar.is_double_agent(terms.at(head)) {
    terms.at(first - 1) is "," | "and" | "or"
  }

  // Both words of "your thigh adductors" are about the same part.
  if head == last.head + 1 { return not grammar.is_double_agent(terms.at(head)) }
  between = range(last.head + 1, max(first, last.head + 1))
  if between.is_empty() or not between.all(at => terms.at(at) is "," | "and" | "or") {
    return false
  }

  if terms.at(first - 1) == "," and terms.at(head + 1) is not "," | "and" | "or" { return false }

  // Nor does it in "presses her thigh and the left hand holds her ankle".
  next = terms.at(head + 1)
  if terms.at(first) == "the" and next.ends_with("s") and grammar.is_doing(terms, head + 1) {
    return false
  }

  if is_placed_on_her(terms, first, head) { return last.owner == :student }
  if terms.at(first) == "the" {
    return last.owner == :client or is_also_yours(terms, last, head)
  }

  (possessor(terms.at(first)) else last.owner) == last.owner
}

// The forearm in "your wrist and the forearm". After "with" or "on", it has to be on the same limb,
// and have no "with", "on" or time of its own.
fn is_also_yours(terms: Terms, last: Mention, head: Int) -> Bool {
  if not range(last.lead + 1, last.head).any(at => possessor(terms.at(at)) == :student) {
    return false
  }

  (lead, next) = (terms.at(last.lead), terms.at(head + 1))
  if last.role == :worked and (lead == "up" or not grammar.prepositions.has(lead)) { return true }
  has_own_time = next == "for" and terms.all[..last.first].any(it => it.text == "for")
  limb_of(last.areas[0]) == limb_of(areas_named(terms.at(head))[0])
    and next != lead
    and not has_own_time
}

// With no article, "palm" is a verb unless it's in a list such as "her wrist and palm".
pub fn is_acting_as_verb(terms: Terms, at: Int, listed_after: Mention?) -> Bool {
  if not grammar.is_double_agent(terms.at(at)) { return false }
  last = listed_after else return true
  terms.at(at) is "palm" | "thumb" and not last.areas.has(:hand)
    or terms.at(at) == "back" and is_way_back(terms, at, last)
}

// "Down her neck and back" names two parts, and "up her thigh and back" names one. It takes two of
// these three signs to make "back" a direction.
fn is_way_back(terms: Terms, at: Int, last: Mention) -> Bool {
  has_set_out = terms.all[..last.first].any(
    it => it.text is "up" | "down" | "along" | "across" | "from" | "out"
  )
  is_returning = terms.at(at + 1) is "up" | "down" | "again" | "to" | "toward" | "towards"
  is_by_the_back = last.areas.any(it => it.is_midline or it is :shoulder | :hip)
  is_far_off = last.role == :passed or not is_by_the_back
  [has_set_out, is_returning, is_far_off].count(it => it) >= 2
}
