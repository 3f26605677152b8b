// Reads a limb that's named only to give a part its side, as in "the sole on her right foot".
import ./anatomy { limb_of, singular }
import ./followers { after_part }
import ./grammar
import ./manner { after_manner }
import ./mentions { Mention }
import ./placings
import ./terms { Terms }

// Whether a limb comes straight after a part and "on", only to say which side that part is on.
pub fn names_side_of(terms: Terms, limb: Mention, part: Mention) -> Bool {
  // "Rest her foot on her right leg" puts one on the other, and "beside the knee" isn't at the
  // knee.
  lead = grammar.plain_form(terms.at(part.lead))
  is_apart = placings.for_part_on_part.has(lead) or lead is "with" | "beside" | "by" | "near"
  end = after_manner(terms, after_part(terms, part.head))
  is_set_off = terms.at(end) == "," and terms.is_break(after_manner(terms, limb.last + 1))
  terms.at(limb.lead) == "on"
    and limb.first == end + (if is_set_off { 2 } else { 1 })
    and takes_side(terms, part, limb)
    and not is_apart
}

// Whether a part of the client has no side yet, and belongs to this foot, hand, leg or arm of hers.
pub fn takes_side(terms: Terms, part: Mention, limb: Mention) -> Bool {
  noun = singular(terms.at(limb.head))
  belongs = match noun {
    "foot" | "hand" => part.areas == limb.areas
    "leg" | "arm" => limb_of(part.areas[0]) == limb_of(limb.areas[0])
    else => false
  }

  belongs
    and singular(terms.at(part.head)) != noun
    and (part.owner, limb.owner) == (:client, :client)
    and not part.has_own_side
}
