// Reads what a sentence says of how a body is held, as in "keep the back straight and the arms
// locked". That's advice to the student or a position for the client, and neither is work.
import ./anatomy { singular }
import ./grammar { could_be_part, is_determiner, is_modifier }
import ./terms { Terms }

// "With the left knee bent."
pub fn is_position(word: Str) -> Bool {
  word is "bent" | "straight" | "raised" | "flat" | "flexed" | "relaxed" | "turned" | "resting"
}

fn is_posture(word: Str) -> Bool {
  is_position(word) or word is "locked" | "unlocked" | "extended" | "soft" | "loose" | "upright"
}

// These can be where a part is pressed to as well, so they count only after "keep the".
fn is_level_kept(word: Str) -> Bool { word is "down" | "low" | "level" | "long" | "tall" }

// Whether the phrase `first..=head` only says how its part is held.
pub fn is_posed(terms: Terms, first: Int, head: Int) -> Bool {
  end = list_end(terms, head)
  state = terms.at(end)
  if not is_posture(state) and not is_level_kept(state) { return false }
  lead = list_lead(terms, first)
  if is_keeping(terms.at(lead)) { return is_posture(state) or terms.at(first) == "the" }

  // "Arms locked, press" only sets the scene, but "Left leg raised: 30 seconds" is a stretch.
  is_apart = terms.is_break(lead) and (lead >= 0 or terms.at(end + 1) is "," | "and")
  is_posture(state) and (is_apart or terms.at(lead) == "with")
}

// Whether it's advice on the student's own stance. Such advice names no side, and not the client.
pub fn is_stance(terms: Terms, first: Int, head: Int) -> Bool {
  (earlier, lead, noun) = (terms.at(first - 2), terms.at(first - 1), singular(terms.at(head)))
  if not terms.all[first..head].all(it => it.text is "the" | "both" | "your") { return false }
  is_braced = noun is "back" | "spine" | "shoulder" | "arm" | "elbow" | "wrist"
    and is_posed(terms, first, head)
    and (is_keeping(terms.at(list_lead(terms, first)))
      or terms.at(list_end(terms, head)) == "locked")
  is_braced
    or noun is "arm" | "elbow" and lead is "lock" | "locking"
    or noun is "hip" | "waist" | "shoulder" and lead == "from" and earlier is "lean" | "leaning"
}

fn is_keeping(word: Str) -> Bool { word is "keep" | "keeps" | "keeping" }

// The term ahead of a run of postures, such as "the back straight, the neck long and".
fn list_lead(terms: Terms, first: Int) -> Int {
  var start = first
  while terms.at(start - 1) is "," | "and" {
    var at = if terms.at(start - 2) == "," { start - 3 } else { start - 2 }
    is_stated = is_posture(terms.at(at)) or is_level_kept(terms.at(at))
    if is_stated { at -= 1 }

    // The calf in "press her calf, arms locked" isn't one of them.
    if not could_be_part(terms, at) or not is_stated and terms.at(start - 1) == "," { break }
    start = grammar.phrase_start(terms, at)
    while is_determiner(terms.at(start - 1)) { start -= 1 }
  }

  start - 1
}

// The term after "the back and arms", given its first part.
fn list_end(terms: Terms, head: Int) -> Int {
  var next = head + 2
  while is_determiner(terms.at(next)) or is_modifier(terms.at(next)) { next += 1 }
  if terms.at(head + 1) == "and" and could_be_part(terms, next) { next + 1 } else { head + 1 }
}
