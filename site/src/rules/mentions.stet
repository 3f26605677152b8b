// Finds the parts of the body that a sentence names, and what it says of each.
import ./anatomy { Area, areas_named, is_pair, limb_of }
import ./bystanders { mark_bystanders }
import ./earlier_sides { take_sides_ahead }
import ./followers
import ./grammar { is_determiner }
import ./later_sides { take_side_after }
import ./limb_sides { with_limbs_as_sides }
import ./owners {
  Owner, has_its_possessive, is_called_hers, is_called_yours, likely_owner, possessor, stated_owner,
}
import ./postures { is_posed, is_posture, is_stance }
import ./reading { Reach, Reading, SideWord }
import ./terms { Terms }
import ./wording { Ruling }

// In "Press her thigh down to the knee, avoiding the hip", the thigh is worked, the knee is passed
// and the hip is aside.
pub type Role = worked | passed | aside | lain_on | watched | steadied

pub fn Role.is_bystander(self) -> Bool { self is :lain_on | :watched | :steadied }

// A phrase such as "the sole of her left foot", which is the terms `first..=head`. `lead` is the
// term ahead of it, or ahead of the whole list if it's in one. It runs on to `last` if a side is
// named after it. `has_own_side` is false if its side was only assumed, or came from elsewhere in
// the sentence. `is_one_side_of_limb` marks "one side of her ankle", whose other side is on the
// same limb.
pub data Mention {
  owner: Owner,
  areas: List<Area>,
  reach: Reach,
  role: Role,
  lead: Int,
  first: Int,
  head: Int,
  last: Int,
  has_own_side: Bool,
  is_one_side_of_limb: Bool,
}

spec fn is_ruled(reading: Reading, part: Mention, ruling: Ruling) -> Bool {
  any at in part.first..part.head { reading.side_at(at)?.ruling == ruling }
}

// The teacher's ruling says whose a part is. Without one, "your" and "her" do.
pub spec fn is_owned_as_said(reading: Reading, part: Mention) -> Bool {
  if is_ruled(reading, part, :student) {
    part.owner == :student
  } else if is_ruled(reading, part, :client) {
    part.owner == :client
  } else {
    (if is_called_yours(reading.terms, part.head) { part.owner == :student })
      and (if is_called_hers(reading.terms, part.head) { part.owner == :client })
  }
}

// If its phrase names just one side, then that's the side that it's on.
spec fn is_sided_as_said(reading: Reading, part: Mention) -> Bool {
  every at in part.first..part.head {
    if reading.side_at(at) is some(word) and word.reach != :both {
      part.has_own_side
        and (part.reach == word.reach or any other in part.first..part.head {
          reading.side_at(other) is some(it) and it.reach != word.reach
        })
    }
  }
}

// A part that's only said to be in a posture isn't worked, whoever's it is.
spec fn is_posed_as_said(terms: Terms, part: Mention) -> Bool {
  is_idle = part.role is not :worked | :passed
  (if is_posed(terms, part.first, part.head) returns true { is_idle })
    and (if is_stance(terms, part.first, part.head) returns true { is_idle })
}

spec fn is_read_as_said(reading: Reading, part: Mention) -> Bool {
  is_owned_as_said(reading, part)
    and is_sided_as_said(reading, part)
    and is_posed_as_said(reading.terms, part)
}

pub fn mentions(reading: Reading) -> List<Mention> {
  claim every it in result { is_read_as_said(reading, it) }

  // This part is stated again for proofs that know nothing of postures.
  claim every it in result { it.first >= 0 and is_owned_as_said(reading, it) }

  terms = reading.terms
  var found = List<Mention>()
  for head in 0..terms.size() {
    invariant every it in found { is_read_as_said(reading, it) }

    if not grammar.could_be_part(terms, head) or is_inside_phrase(terms, head) { continue }
    first = phrase_first(terms, head)
    listed_after = if found.last() is some(last) and is_listed(terms, last, first, head) {
      some(copy last)
    } else {
      none
    }

    is_bare = first == head or terms.at(first) == "left" and reading.side_at(first) is none
    if is_bare and is_acting_as_verb(terms, head, listed_after) { continue }
    prove has_its_possessive(terms, first, head)
    var mention = describe(reading, first, head, listed_after)
    take_side_after(reading, edit mention)
    found.push(mention)
  }

  found = with_limbs_as_sides(terms, found)
  mark_bystanders(reading, edit found)
  take_sides_ahead(reading, edit found)
  found
}

// "Her left calf and thigh" says just once whose they are, and on which side.
fn describe(reading: Reading, first: Int, head: Int, listed_after: Mention?) -> Mention {
  claim result.first == first and result.head == head
  claim if has_its_possessive(reading.terms, first, head) { is_read_as_said(reading, result) }

  terms = reading.terms
  side_words = side_words_in(reading, first, head)
  areas = areas_of(terms, first, head)
  is_bare = first == head or terms.at(first) == "the"
  shared_reach = if is_bare and not areas[0].is_midline { listed_after?.reach } else { none }
  usual_reach: Reach = if areas[0].is_midline { :both } else { :near }
  own_reach = stated_reach(terms, first, head, side_words)

  // "Her shoulders" can still be given one side, unlike "both shoulders".
  is_only_plural = side_words.is_empty()
    and is_pair(terms.at(head))
    and not range(first, head).any(at => terms.at(at) == "both")
  is_advice = is_stance(terms, first, head)
  usual_owner: Owner = if is_advice {
    :student
  } else {
    listed_after?.owner else likely_owner(terms, first, head)
  }

  is_held_so = is_advice or is_posed(terms, first, head)
  is_one_side = listed_after?.is_one_side_of_limb == true
    or range(first, head)
      .any(at => (terms.at(at), terms.at(at + 1), terms.at(at + 2)) is ("one", "side", "of"))

  Mention {
    owner: stated_owner(terms, first, head, side_words) else usual_owner,
    areas,
    reach: own_reach else shared_reach else usual_reach,
    role: if is_held_so { :aside } else { listed_after?.role else role_of(terms, first, head) },
    lead: listed_after?.lead else first - 1,
    first,
    head,
    last: head,
    has_own_side: if own_reach is none {
      shared_reach is not none and listed_after?.has_own_side == true
    } else {
      not is_only_plural
    },
    is_one_side_of_limb: is_one_side and not areas[0].is_midline,
  }
}

fn side_words_in(reading: Reading, from: Int, to: Int) -> List<SideWord> {
  claim every word in result {
    any at in from..to { reading.side_at(at) == word }
  }

  claim every at in from..to {
    if reading.side_at(at) is some(word) { result.has(word) }
  }

  var words = List<SideWord>()
  for at in from..to {
    if reading.side_at(at) is some(word) { words.push(word) }
  }

  words
}

fn range(from: Int, to: Int) -> List<Int> { List.filled_by(to - from, i => from + i) }

// Goes back over "her tired left", and on through "the sole of" or "left and".
fn phrase_first(terms: Terms, head: Int) -> Int {
  claim result <= head
  claim if head >= 0 { result >= 0 }
  claim has_its_possessive(terms, result, head)
    or result == head and grammar.is_double_agent(terms.at(head))

  var first = grammar.phrase_start(terms, head)
  if terms.at(first) == "left" and terms.at(first - 1) == "and" and terms.at(first - 2) == "left" {
    first = grammar.phrase_start(terms, first - 2)
  }

  // "Her sore back" is a back, but "your weight back" isn't.
  is_described =
    grammar.is_quality(terms.at(head - 1)) and grammar.possessive_ahead(terms, head) is not none
  if first < head or is_described or not grammar.is_double_agent(terms.at(head)) {
    while is_posture(terms.at(first - 1)) { first -= 1 }
    first = grammar.possessive_ahead(terms, first) else first
  }

  while is_determiner(terms.at(first - 1)) { first -= 1 }
  is_nested = terms.at(first - 1) == "of" and not terms.is_break(first - 2)
  if is_nested { phrase_first(terms, first - 2) } else { first }
}

// No part is worked in "the back of", "thumb circles", "the neck pillow", "abdominal breathing" or
// "the left-hand side", and the "elbow" in "elbow her hip" is a verb.
fn is_inside_phrase(terms: Terms, at: Int) -> Bool {
  next = terms.at(at + 1)
  is_technique = next is "pressure" | "press" | "presses" | "circle" | "circles"
  if terms.at(at) == "hand" and next == "side" and terms.at(at - 1) == "left" { return true }
  if is_technique and terms.at(at) is "thumb" | "palm" | "elbow" { return true }
  if grammar.thing_described(terms, at) is not none { return true }
  is_not_her_belly = next is "breathing" | "breath" | "breaths" or terms.at(at - 1) == "muscle"
  if is_not_her_belly and areas_named(terms.at(at)) == [:belly] { return true }

  if terms.at(at) == "elbow" and is_determiner(next) and grammar.opens_clause(terms, at) {
    return true
  }

  if next != "of" {
    return terms.at(at) == "back" and (anatomy.is_body_part(next) or next == "onto")
  }

  var after = at + 2
  while is_determiner(terms.at(after)) { after += 1 }
  is_owned = grammar.is_possessive(terms.at(after - 1))
  while is_owned and grammar.is_in_description(terms, after) { after += 1 }
  anatomy.is_body_part(terms.at(grammar.phrase_head(terms, after)))
}

// Whether a phrase goes on with a list. It doesn't in "press her calf, hands soft", or in "hold the
// ankle with your hand and the knee with your foot".
fn is_listed(terms: Terms, last: Mention, first: Int, head: Int) -> Bool {
  claim if result and grammar.is_double_agent(terms.at(head)) {
    terms.at(first - 1) is "," | "and" | "or"
  }

  // Both words of "your thigh adductors" are about the same part.
  if head == last.head + 1 { return not grammar.is_double_agent(terms.at(head)) }
  between = range(last.head + 1, max(first, last.head + 1))
  if between.is_empty() or not between.all(at => terms.at(at) is "," | "and" | "or") {
    return false
  }

  if terms.at(first - 1) == "," and terms.at(head + 1) is not "," | "and" | "or" { return false }

  // Nor does it in "presses her thigh and the left hand holds her ankle".
  next = terms.at(head + 1)
  if terms.at(first) == "the" and next.ends_with("s") and grammar.is_doing(terms, head + 1) {
    return false
  }

  if owners.is_placed_on_her(terms, first, head) { return last.owner == :student }
  if terms.at(first) == "the" {
    return last.owner == :client or is_also_yours(terms, last, head)
  }

  (possessor(terms.at(first)) else last.owner) == last.owner
}

// The forearm in "your wrist and the forearm". After "with" or "on", it has to be on the same limb,
// and have no "with", "on" or time of its own.
fn is_also_yours(terms: Terms, last: Mention, head: Int) -> Bool {
  if not range(last.lead + 1, last.head).any(at => possessor(terms.at(at)) == :student) {
    return false
  }

  (lead, next) = (terms.at(last.lead), terms.at(head + 1))
  if last.role == :worked and (lead == "up" or not grammar.prepositions.has(lead)) { return true }
  has_own_time = next == "for" and terms.all[..last.first].any(it => it.text == "for")
  limb_of(last.areas[0]) == limb_of(areas_named(terms.at(head))[0])
    and next != lead
    and not has_own_time
}

// With no article, "palm" is a verb unless it's in a list such as "her wrist and palm".
fn is_acting_as_verb(terms: Terms, at: Int, listed_after: Mention?) -> Bool {
  if not grammar.is_double_agent(terms.at(at)) { return false }
  last = listed_after else return true
  terms.at(at) is "palm" | "thumb" and not last.areas.has(:hand)
    or terms.at(at) == "back" and is_way_back(terms, at, last)
}

// "Down her neck and back" names two parts, and "up her thigh and back" names one. It takes two of
// these three signs to make "back" a direction.
fn is_way_back(terms: Terms, at: Int, last: Mention) -> Bool {
  has_set_out = terms.all[..last.first].any(
    it => it.text is "up" | "down" | "along" | "across" | "from" | "out"
  )
  is_returning = terms.at(at + 1) is "up" | "down" | "again" | "to" | "toward" | "towards"
  is_by_the_back = last.areas.any(it => it.is_midline or it is :shoulder | :hip)
  is_far_off = last.role == :passed or not is_by_the_back
  [has_set_out, is_returning, is_far_off].count(it => it) >= 2
}

// The part that's named last counts, except that "the thigh of her left leg" isn't the whole leg.
fn areas_of(terms: Terms, first: Int, head: Int) -> List<Area> {
  areas = areas_named(terms.at(head), before: terms.at(head - 1))
  for at in first..head {
    outer = areas_named(terms.at(at))
    if areas.size > 1 and outer.size == 1 and not outer[0].is_midline { return outer }
  }

  areas
}

fn stated_reach(terms: Terms, first: Int, head: Int, side_words: [SideWord]) -> Reach? {
  if side_words.last() is some(last) {
    is_pair_of_sides = side_words.any(word => word.reach != last.reach)
      and range(first, head).any(at => terms.at(at) == "and")
    return if is_pair_of_sides { :both } else { last.reach }
  }

  noun = terms.at(head)
  if is_pair(noun) or terms.at(head - 1) == "each" and anatomy.comes_in_pairs(noun) { return :both }

  // "Both of her hamstrings" are a pair, but "both sides of her calf" aren't.
  has_outer_noun = first + 2 < head and range(first + 2, head).any(at => terms.at(at) == "of")
  if terms.at(first) == "both"
      and not has_outer_noun
      and terms.at(followers.after_part(terms, head) - 1).ends_with("s") {
    return :both
  }

  // "The other side of her shin" is on the same leg.
  from = if areas_named(noun)[0].is_midline { first } else { grammar.phrase_start(terms, head) }
  if range(from, head).any(at => terms.at(at) is "other" | "opposite") { :far } else { none }
}

fn role_of(terms: Terms, first: Int, head: Int) -> Role {
  lead = terms.at(first - 1)
  is_own_step = terms.at(first - 2) is "before" | "after" and lead is "holding" | "cradling"
  if is_own_step { return :worked }

  // "On her back, press" may say how she lies, so the back gets time only if nothing else does.
  is_scene = lead == "on" and grammar.opens_clause(terms, first - 1) and terms.at(head + 1) == ","
  if is_scene and anatomy.can_be_lain_on(terms.at(head)) { return :passed }

  if grammar.is_forbidden(terms, first) or is_kept_off(terms, first, head) {
    :aside
  } else {
    role_after(lead)
  }
}

// "Staying off her knee". After "clear of", the phrase reaches back over those words.
pub fn is_kept_off(terms: Terms, first: Int, head: Int) -> Bool {
  range(first - 1, head).any(at => {
    is_off = terms.at(at) == "off"
      or (terms.at(at - 1), terms.at(at)) is ("clear", "of") | ("away", "from")
    is_off
      and grammar.plain_form(terms.at(grammar.governing_verb(terms, at) else -1)) is "stay" | "keep"
  })
}

table role_after(lead: Str) -> Role {
  "from" or "to" or "toward" or "towards" or "between" or "past" or "at" => :passed
  "above" or "below" or "behind" or "under" or "beneath" or "against" => :passed
  "before" or "after"              => :passed
  "with" or "using" or "use" or "beside" or "by" or "near" or "facing" => :aside
  "holding" or "supporting" or "keeping" or "cradling" => :aside
  "skip" or "skipping" or "except" => :aside
  else                             => :worked
}
