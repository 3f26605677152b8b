// Reads a limb that's named only to give a part its side, as in "the sole on her right foot".
import ./anatomy { limb_of, singular }
import ./followers { after_part }
import ./grammar
import ./manner { after_manner }
import ./mentions { Mention }
import ./placings
import ./second_sides { is_second_limb }
import ./terms { Terms }

// The same phrase with the same owner and role, and the same side if it had one of its own.
spec fn is_from(part: Mention, original: Mention) -> Bool {
  (part.owner, part.role, part.first, part.head)
      == (original.owner, original.role, original.first, original.head)
    and if original.has_own_side { part.has_own_side and part.reach == original.reach }
}

// Leaves out each such limb, and gives its side to the parts that are listed ahead of it.
pub fn with_limbs_as_sides(terms: Terms, named: [Mention]) -> List<Mention> {
  claim every part in result {
    any it in named { is_from(part, it) }
  }

  var found = List<Mention>()
  var last_limb: Mention? = none
  for next in named {
    at = found.find_last_where(it => it.owner == :client) else {
      found.push(next)
      continue
    }

    part = copy found[at]
    if names_side_of(terms, next, part) {
      for edit it in found {
        if it.lead == part.lead
            and takes_side(terms, it, next)
            and (next.has_own_side or next.reach == :both) {
          (it.reach, it.has_own_side) = (next.reach, true)
        }
      }

      found[at].last = next.last
      last_limb = copy next
    } else if last_limb is some(limb) and is_second_limb(terms, limb, next) {
      areas = found.filter(it => it.lead == part.lead).flat_map(it => it.areas)
      found.push(Mention { ..next, areas })
    } else {
      found.push(next)
    }
  }

  found
}

fn names_side_of(terms: Terms, limb: Mention, part: Mention) -> Bool {
  // "Rest her foot on her right leg" puts one on the other, and "beside the knee" isn't at the
  // knee.
  lead = grammar.plain_form(terms.at(part.lead))
  is_apart = placings.for_part_on_part.has(lead) or lead is "with" | "beside" | "by" | "near"
  end = after_manner(terms, after_part(terms, part.head))
  is_set_off = terms.at(end) == "," and terms.is_break(after_manner(terms, limb.last + 1))
  terms.at(limb.lead) == "on"
    and limb.first == end + (if is_set_off { 2 } else { 1 })
    and takes_side(terms, part, limb)
    and not is_apart
}

// Whether a part of the client has no side yet, and belongs to this foot, hand, leg or arm of hers.
fn takes_side(terms: Terms, part: Mention, limb: Mention) -> Bool {
  noun = singular(terms.at(limb.head))
  belongs = match noun {
    "foot" | "hand" => part.areas == limb.areas
    "leg" | "arm" => limb_of(part.areas[0]) == limb_of(limb.areas[0])
    else => false
  }

  belongs
    and singular(terms.at(part.head)) != noun
    and (part.owner, limb.owner) == (:client, :client)
    and not part.has_own_side
}
