// Finds the parts of the body that a sentence names, and what it says of each. The rules are in
// part_phrases.stet, part_lists.stet, owners.stet, roles.stet and part_sides.stet.
import ./anatomy { Area }
import ./bystanders { mark_bystanders }
import ./owners {
  Owner, has_its_possessive, is_called_hers, is_called_yours, likely_owner, stated_owner,
}
import ./part_lists { is_acting_as_verb, is_listed }
import ./part_phrases { areas_of, is_head, phrase_first }
import ./part_sides { take_own_side, take_sides_ahead, usual_side, with_limbs_as_sides }
import ./postures { is_posed, is_stance }
import ./reading { Reach, Reading, SideWord }
import ./roles { Role, role_of }
import ./terms { Terms, range }
import ./wording { Ruling }

// A phrase such as "the sole of her left foot", which is the terms `first..=head`. `lead` is the
// term ahead of it, or ahead of the whole list if it's in one. It runs on to `last` if a side is
// named after it. `has_own_side` is false if its side was only assumed, or came from elsewhere in
// the sentence. `is_one_side_of_limb` marks "one side of her ankle", whose other side is on the
// same limb.
pub data Mention {
  owner: Owner,
  areas: List<Area>,
  reach: Reach,
  role: Role,
  lead: Int,
  first: Int,
  head: Int,
  last: Int,
  has_own_side: Bool,
  is_one_side_of_limb: Bool,
}

spec fn is_ruled(reading: Reading, part: Mention, ruling: Ruling) -> Bool {
  any at in part.first..part.head { reading.side_at(at)?.ruling == ruling }
}

// The teacher's ruling says whose a part is. Without one, "your" and "her" do.
pub spec fn is_owned_as_said(reading: Reading, part: Mention) -> Bool {
  if is_ruled(reading, part, :student) {
    part.owner == :student
  } else if is_ruled(reading, part, :client) {
    part.owner == :client
  } else {
    (if is_called_yours(reading.terms, part.head) { part.owner == :student })
      and (if is_called_hers(reading.terms, part.head) { part.owner == :client })
  }
}

// If its phrase names just one side, then that's the side that it's on.
spec fn is_sided_as_said(reading: Reading, part: Mention) -> Bool {
  every at in part.first..part.head {
    if reading.side_at(at) is some(word) and word.reach != :both {
      part.has_own_side
        and (part.reach == word.reach or any other in part.first..part.head {
          reading.side_at(other) is some(it) and it.reach != word.reach
        })
    }
  }
}

// A part that's only said to be in a posture isn't worked, whoever's it is.
spec fn is_posed_as_said(terms: Terms, part: Mention) -> Bool {
  is_idle = part.role is not :worked | :passed
  (if is_posed(terms, part.first, part.head) returns true { is_idle })
    and (if is_stance(terms, part.first, part.head) returns true { is_idle })
}

spec fn is_read_as_said(reading: Reading, part: Mention) -> Bool {
  is_owned_as_said(reading, part)
    and is_sided_as_said(reading, part)
    and is_posed_as_said(reading.terms, part)
}

pub fn mentions(reading: Reading) -> List<Mention> {
  claim every it in result { is_read_as_said(reading, it) }

  // This part is stated again for proofs that know nothing of postures.
  claim every it in result { it.first >= 0 and is_owned_as_said(reading, it) }

  terms = reading.terms
  var found = List<Mention>()
  for head in 0..terms.size() {
    invariant every it in found { is_read_as_said(reading, it) }

    if not is_head(terms, head) { continue }
    first = phrase_first(terms, head)
    listed_after = if found.last() is some(last) and is_listed(terms, last, first, head) {
      some(copy last)
    } else {
      none
    }

    is_bare = first == head or terms.at(first) == "left" and reading.side_at(first) is none
    if is_bare and is_acting_as_verb(terms, head, listed_after) { continue }
    prove has_its_possessive(terms, first, head)
    found.push(describe(reading, first, head, listed_after))
  }

  // A limb that only names a side is no part to be steadied, and whether a pair takes the opening's
  // side depends on its role. So the roles are settled between these two.
  found = with_limbs_as_sides(terms, found)
  mark_bystanders(reading, edit found)
  take_sides_ahead(reading, edit found)
  found
}

// "Her left calf and thigh" says just once whose they are, and what's done to them.
fn describe(reading: Reading, first: Int, head: Int, listed_after: Mention?) -> Mention {
  claim result.first == first and result.head == head
  claim if has_its_possessive(reading.terms, first, head) { is_read_as_said(reading, result) }

  terms = reading.terms
  side_words = side_words_in(reading, first, head)
  areas = areas_of(terms, first, head)
  is_advice = is_stance(terms, first, head)
  usual_owner: Owner = if is_advice {
    :student
  } else {
    listed_after?.owner else likely_owner(terms, first, head)
  }

  is_held_so = is_advice or is_posed(terms, first, head)
  is_one_side = listed_after?.is_one_side_of_limb == true
    or range(first, head)
      .any(at => (terms.at(at), terms.at(at + 1), terms.at(at + 2)) is ("one", "side", "of"))

  var part = Mention {
    owner: stated_owner(terms, first, head, side_words) else usual_owner,
    areas,
    reach: usual_side(areas[0]),
    role: if is_held_so { :aside } else { listed_after?.role else role_of(terms, first, head) },
    lead: listed_after?.lead else first - 1,
    first,
    head,
    last: head,
    has_own_side: false,
    is_one_side_of_limb: is_one_side and not areas[0].is_midline,
  }

  take_own_side(reading, edit part, side_words, listed_after)
  part
}

fn side_words_in(reading: Reading, from: Int, to: Int) -> List<SideWord> {
  claim every word in result {
    any at in from..to { reading.side_at(at) == word }
  }

  claim every at in from..to {
    if reading.side_at(at) is some(word) { result.has(word) }
  }

  var words = List<SideWord>()
  for at in from..to {
    if reading.side_at(at) is some(word) { words.push(word) }
  }

  words
}
