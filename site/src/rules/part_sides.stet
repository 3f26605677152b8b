// Settles which side a part is on. The files named here only read the wordings, and this one says
// which of them wins. That's the first of these that applies:
//
//   1. A side in its name     "her left calf", "the other leg"        name_sides.stet
//   2. A side after it        "her back on the left"                  later_sides.stet
//   3. Its list's side        "her right calf and thigh"              part_lists.stet
//   4. Its limb, after it     "the sole on her right foot"            limb_sides.stet
//   5. Each side              "the calf on each side"                 each_side.stet
//   6. The same limb, ahead   "take her right foot, press the sole"   earlier_sides.stet
//   7. The opening            "on the left, press her back"           earlier_sides.stet
//   8. The usual side         the passage's, or both on the midline
//
// `take_side_after` has the exceptions to the order of the first three. The first four give a part
// a side of its own, which the later rules leave alone, though a mere plural such as "her feet" has
// none. The functions are in the same order, but 5 is applied last, once focus.stet knows the
// clause.
//
// After that, a part can gain a second side (second_sides.stet), and a later step such as "repeat
// on the right" can carry the work across (crossings.stet).
import ./anatomy { Area, is_pair }
import ./earlier_sides { openings, side_of_same_limb }
import ./later_sides { NamedSide, is_massaged, side_after_part }
import ./limb_sides { names_side_of, takes_side }
import ./mentions { Mention }
import ./name_sides { is_only_plural, side_in_name }
import ./reading { Reach, Reading, SideWord }
import ./second_sides { is_second_limb, second_side_after }
import ./terms { Terms }

// Rules 1 to 3. `side_words` are the lefts and rights in its name, and `listed_after` is the part
// ahead of it, if it's in a list.
pub fn take_own_side(
  reading: Reading,
  edit part: Mention,
  side_words: [SideWord],
  listed_after: Mention?,
) {
  (terms, first, head) = (reading.terms, part.first, part.head)

  // Only a limb's part with no "her" of its own takes its list's side.
  is_bare = first == head or terms.at(first) == "the"
  if side_in_name(terms, first, head, side_words) is some(reach) {
    (part.reach, part.has_own_side) = (reach, not is_only_plural(terms, first, head, side_words))
  } else if listed_after is some(last) and is_bare and not part.areas[0].is_midline {
    (part.reach, part.has_own_side) = (last.reach, last.has_own_side)
  }

  take_side_after(reading, edit part)
}

// Rule 2 overrules a name that has no "left" or "right", so "her shoulders on the left" are one.
// But it never overrules the far side, even where that came from a list.
fn take_side_after(reading: Reading, edit part: Mention) {
  claim part
    == Mention { ..old part, reach: part.reach, last: part.last, has_own_side: part.has_own_side }
  claim if any at in part.first..part.head { reading.side_at(at) is not none } { part == old part }

  if part.reach == :far { return }
  for at in part.first..part.head {
    if reading.side_at(at) is not none { return }
  }

  side = side_after_part(reading, part) else return
  (part.reach, part.last, part.has_own_side) = (side.reach, side.last, true)
  if second_side_after(reading, part, side) is some(second) {
    (part.reach, part.last) = (:both, second.last)
  }
}

// The same phrase with the same owner and role, and the same side if it had one of its own.
spec fn is_from(part: Mention, original: Mention) -> Bool {
  (part.owner, part.role, part.first, part.head)
      == (original.owner, original.role, original.first, original.head)
    and if original.has_own_side { part.has_own_side and part.reach == original.reach }
}

// Rule 4 leaves out each limb that only names a side, and gives that side to the parts that are
// listed ahead of it.
pub fn with_limbs_as_sides(terms: Terms, named: [Mention]) -> List<Mention> {
  claim every part in result {
    any it in named { is_from(part, it) }
  }

  var found = List<Mention>()
  var last_limb: Mention? = none
  for next in named {
    at = found.find_last_where(it => it.owner == :client) else {
      found.push(next)
      continue
    }

    part = copy found[at]
    if names_side_of(terms, next, part) {
      for edit it in found {
        if it.lead == part.lead
            and takes_side(terms, it, next)
            and (next.has_own_side or next.reach == :both) {
          (it.reach, it.has_own_side) = (next.reach, true)
        }
      }

      found[at].last = next.last
      last_limb = copy next
    } else if last_limb is some(limb) and is_second_limb(terms, limb, next) {
      areas = found.filter(it => it.lead == part.lead).flat_map(it => it.areas)
      found.push(Mention { ..next, areas })
    } else {
      found.push(next)
    }
  }

  found
}

// Rule 5 puts a part on both sides, unless it has a side of its own.
pub fn on_each_side(part: Mention) -> Mention {
  if part.has_own_side { part } else { Mention { ..part, reach: :both } }
}

// Rules 6 and 7 give a part of the client a side that its sentence named earlier.
pub fn take_sides_ahead(reading: Reading, edit named: List<Mention>) {
  // Only sides change, and never one that's a part's own.
  claim named.size == old named.size
  claim every i, it in old named {
    named[i] == if it.has_own_side { it } else { Mention { ..it, reach: named[i].reach } }
  }

  opened = openings(reading, named)
  for i in 0..named.size {
    if named[i].owner != :client or named[i].has_own_side { continue }
    if side_ahead(reading.terms, named[i], named[..i], opened) is some(reach) {
      named[i].reach = reach
    }
  }
}

fn side_ahead(terms: Terms, part: Mention, ahead: [Mention], opened: [NamedSide]) -> Reach? {
  opening = opened.last_where(it => it.last < part.first)

  // No one limb lends its side to a pair. An opening can narrow "knead her shoulders" to one of
  // them, but not "rest her hands".
  if is_pair(terms.at(part.head)) and not part.areas[0].is_midline {
    return if is_massaged(terms, part) { opening?.reach } else { none }
  }

  side_of_same_limb(part, ahead, opening?.last else -1) else opening?.reach
}

// Rule 8 gives the side that every part starts out on.
pub fn usual_side(area: Area) -> Reach {
  if area.is_midline { :both } else { :near }
}
