// Reads what a sentence says of how a body is held, as in "keep the back straight and the arms
// locked". That's advice to the student or a position for the client, and neither is work.
import ./anatomy { is_body_part, singular }
import ./grammar { could_be_part, is_determiner, is_modifier }
import ./terms { Terms }

// "With the left knee bent."
pub fn is_position(word: Str) -> Bool {
  word is "bent" | "straight" | "raised" | "flat" | "flexed" | "relaxed" | "turned" | "resting"
}

pub fn is_posture(word: Str) -> Bool {
  is_position(word) or word is "locked" | "unlocked" | "extended" | "soft" | "loose" | "upright"
}

// These can be where a part is pressed to as well, so they count only after "keep the".
fn is_level_kept(word: Str) -> Bool { word is "down" | "low" | "level" | "long" | "tall" }

// Whether the phrase `first..=head` only says how its part is held.
pub fn is_posed(terms: Terms, first: Int, head: Int) -> Bool {
  end = list_end(terms, head)
  state = terms.at(end)
  if keep_ahead(terms, first, head) is some(keep) {
    // The first part may be held instead, as in "keep her knee still".
    is_later = keep + 1 < first and not is_body_part(terms.at(first - 2))
    return is_posture(state)
      or is_level_kept(state) and terms.at(first) == "the"
      or is_later and could_be_state(terms, end)
  }

  if not is_posture(state) { return false }
  if terms.at(first - 1) == "," and end == head + 1 { return true }

  // "Arms locked, press" only sets the scene, but "Left leg raised: 30 seconds" is a stretch.
  lead = list_lead(terms, first, head, at => is_posture(terms.at(at)))
  terms.at(lead) == "with"
    or terms.is_break(lead) and (lead >= 0 or terms.at(end + 1) is "," | "and")
}

// Whether it's advice on the student's own stance. Such advice names no side, and not the client.
pub fn is_stance(terms: Terms, first: Int, head: Int) -> Bool {
  (earlier, lead, noun) = (terms.at(first - 2), terms.at(first - 1), singular(terms.at(head)))
  if not terms.all[first..head].all(it => it.text is "the" | "both" | "your") { return false }
  is_braced = noun is "back" | "spine" | "shoulder" | "arm" | "elbow" | "wrist"
    and is_posed(terms, first, head)
    and (keep_ahead(terms, first, head) is not none or terms.at(list_end(terms, head)) == "locked")
  is_while_working = terms.at(head + 1) is "as" | "while" and terms.at(head + 2) == "you"
  is_braced
    or is_while_working
      and (lead, terms.at(head)) is ("relax" | "drop", "shoulders") | ("bend" | "soften", "knees")
    or noun is "arm" | "elbow" and lead is "lock" | "locking"
    or noun is "ab" | "abdominal" and lead is "engage" | "engaging"
    or noun is "hip" | "waist" | "shoulder" and lead == "from" and earlier is "lean" | "leaning"
}

// The "keep" that opens the run of postures that a part is in.
fn keep_ahead(terms: Terms, first: Int, head: Int) -> Int? {
  lead = list_lead(terms, first, head, at => could_be_state(terms, at))
  if terms.at(lead) is "keep" | "keeps" | "keeping" { lead } else { none }
}

// The term ahead of a run of postures, such as "the back straight, the neck long and".
fn list_lead(terms: Terms, first: Int, head: Int, is_state: fn(Int) -> Bool) -> Int {
  var start = first, is_stated = terms.at(head + 1) is not "and" | ","
  while terms.at(start - 1) is "," | "and" | "but" {
    end = if terms.at(start - 2) == "," { start - 2 } else { start - 1 }
    var at = end - 1
    while at > end - 3 and is_state(at) { at -= 1 }

    // The calf in "press her calf, arms locked" isn't one of them.
    is_apart = at + 1 == end and is_stated and terms.at(start - 1) == ","
    if is_apart or not could_be_part(terms, at) { break }
    (start, is_stated) = (grammar.phrase_start(terms, at), at + 1 < end)
    while is_determiner(terms.at(start - 1)) { start -= 1 }
  }

  start - 1
}

// No list of postures could be complete, so after "keep" this takes "neutral", "up" and the like.
fn could_be_state(terms: Terms, at: Int) -> Bool {
  word = terms.at(at)
  is_posture(word)
    or word is "up" | "down"
    or grammar.is_describing(terms, at) and not word[0].is_digit()
}

// The term after "the back and arms", given its first part.
fn list_end(terms: Terms, head: Int) -> Int {
  var next = head + 2
  while is_determiner(terms.at(next)) or is_modifier(terms.at(next)) { next += 1 }
  if terms.at(head + 1) == "and" and could_be_part(terms, next) { next + 1 } else { head + 1 }
}
