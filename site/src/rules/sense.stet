// Decides whether "left" or "right" names a side. It takes evidence to say that it does, so a word
// that these rules don't understand stays as it is, and the teacher is asked.
import ./anatomy { areas_named, is_body_part }
import ./followers
import ./grammar { conjunctions, is_determiner, is_level, is_possessive, is_verb, prepositions }
import ./numbers
import ./sides { Side }
import ./terms { Terms, vocabulary }

// The terms have both sides written as "left". If this could tell them apart, it might swap a word
// one way and then refuse to swap it back.
pub fn names_side(terms: Terms, at: Int) -> Bool {
  // The commonest ways to say "correct" and "remaining" are never taken for a side.
  claim if terms.at(at) == "left"
      and terms.at(at + 1) is "pressure" | "amount" | "depth" | "angle" | "way" | "place" {
    not result
  }

  claim if terms.at(at) == "left"
      and terms.at(at - 1) is "time" | "seconds" | "minutes" | "oil" | "feels" | "is" {
    not result
  }

  // Nor is "the right neck" when a word that the page doesn't know comes next.
  claim if is_in_doubt(terms, at) { not result }

  // "Her left lower back" always has a side, or else one-sided work on it would look even.
  claim if is_her_lower_back(terms, at) { result }

  match terms.at(at) {
    "leftward" | "leftwards" | "leftmost" | "lefthand" => true
    "l" => terms.at(at - 1) != "an" and describes_part(terms, at)
    "left" if is_ruled_out(terms.at(at - 1), terms.at(at + 1)) => false
    "left" if is_in_doubt(terms, at) => false
    "left" => describes_part(terms, at)
      or is_owned(terms, at)
      or follows_move(terms, at)
      or is_one_of_two(terms, at)
    else => false
  }
}

fn is_her_lower_back(terms: Terms, at: Int) -> Bool {
  terms.at(at - 1) is "her" | "his" | "their"
    and terms.at(at) == "left"
    and terms.at(at + 1) is "lower" | "upper"
    and terms.at(at + 2) == "back"
}

// No other evidence can outweigh these neighbors.
table is_ruled_out(before: Str, after: Str) -> Bool {
  "time" or "seconds" or "minutes" or "oil" | _                                       => true
  "is" or "are" or "feels" or "looks"       | _                                       => true
  _                                         | "pressure" or "amount" or "depth" or "angle" => true
  _                                         | "way" or "place" or "moment" or "speed" => true
  _                                         | _                                       => false
}

// "The right neck support" may be the correct one, and only the teacher can say.
fn is_in_doubt(terms: Terms, at: Int) -> Bool {
  claim if terms.at(at - 1) is "her" | "his" | "their" | "your" { not result }

  (article, head) = (grammar.phrase_start(terms, at) - 1, grammar.phrase_head(terms, at + 1))
  terms.at(at) == "left"
    and terms.at(article) == "the"
    and is_body_part(terms.at(head))
    and not followers.is_followed_by_known(terms, article, head)
}

// Things that are right or wrong, and not right or left.
const judged = vocabulary("""
  amount pressure depth angle angles way place spot spots position posture technique time timing
  moment pace speed rhythm tempo order sequence thing answer balance distance height intensity
  level force weight strength firmness grip placement alignment track size oil touch tension
  """)

// "Press her left inner thigh."
fn describes_part(terms: Terms, at: Int) -> Bool {
  claim if is_her_lower_back(terms, at) { result }

  head = grammar.phrase_head(terms, at + 1)
  noun = terms.at(head)
  lead = grammar.phrase_start(terms, at) - 1
  if not (grammar.could_be_part(terms, head) or noun is "side" | "sides") { return false }

  // "Bring her right back" has a direction in it, but a lower back is always a part.
  is_lower_back = noun == "back" and (is_level(terms.at(head - 1)) or is_level(terms.at(at - 1)))
  if is_possessive(terms.at(lead)) and (noun != "back" or is_lower_back) { return true }

  // "The right hand position" may well be the correct one.
  if judged.has(terms.at(head + 1)) or may_be_a_choice(terms, at) { return false }

  // Without an article these are "lean right back" and "covered and left face down".
  if noun is "back" | "face" | "head" and not is_lower_back {
    return terms.at(lead) is "the" | "your" | "client's"
  }

  is_determiner(terms.at(lead)) or opens_phrase(terms, lead)
}

// Notes often drop the article, as in "Press left calf" or "Left hand on the knee".
fn opens_phrase(terms: Terms, lead: Int) -> Bool {
  word = terms.at(lead)
  is_instruction = is_verb(word) and grammar.opens_clause(terms, lead)
  terms.is_break(lead)
    or conjunctions.has(word)
    or prepositions.has(word)
    or is_instruction
    or word == "using"
}

// Whether "the right leg" might be the correct one here, as in "choose the right leg", "make sure
// you're on the right leg", or "get off on the right foot".
fn may_be_a_choice(terms: Terms, at: Int) -> Bool {
  (earlier, lead) = (terms.at(at - 3), terms.at(at - 2))
  is_saying = (earlier, lead) == ("off", "on")
    or terms.at(at + 1) == "side" and terms.at(at + 2) is "up" | "out"
    or earlier is "stay" | "keep"
      and (lead, terms.at(at + 1), terms.at(at + 2)) == ("on", "side", "of")
  terms.at(at - 1) == "the"
    and (choosings.has(lead)
      or is_saying
      or is_checked(terms, at)
      or terms.all.any(it => it.text == "wrong"))
}

const choosings = vocabulary("""
  choose choosing select selecting pick picking find finding locate locating is this that that's
  it's have got
  """)

// "Make sure the left hip stays down" checks on the hip, and not on which one you have.
fn is_checked(terms: Terms, at: Int) -> Bool {
  check = terms.all[..at].find_last_where(
    it => it.text is "sure" | "whether" | "check" | "ensure" | "confirm"
  ) else return false
  is_question = terms.at(check) is "sure" | "whether" and terms.is_break(at + 2)
  is_question or terms.all[check..at].any(it => it.text is "you" | "you're" | "you've")
}

// "Kneel on her left", "then the right." or "then her right gently".
fn is_owned(terms: Terms, at: Int) -> Bool {
  (lead, owner) = (terms.at(at - 2), terms.at(at - 1))
  is_placed = lead is "on" | "to" | "toward" | "towards" | "at" | "from" | "then" | "and" | "now"
  is_led = if is_possessive(owner) {
    is_placed or lead is "with" | "over" | "under" | "across"
  } else {
    is_placed and owner == "the"
  }

  is_ended = ends_phrase(terms, at + 1)
    or is_side_of_midline(terms, at)
    or lead == "then" and is_possessive(owner) and grammar.is_adverb(terms.at(at + 1))
  is_hers_by_right = is_possessive(owner) and terms.at(at + 1) == "of"
  is_led
    and is_ended
    and not (is_hers_by_right or may_be_a_choice(terms, at) or is_judged_further_on(terms, at))
}

// "The right, firm and steady pressure."
fn is_judged_further_on(terms: Terms, at: Int) -> Bool {
  if terms.at(at - 1) != "the" or terms.at(at + 1) is not "," | "(" { return false }
  for next in at + 2..terms.size() {
    word = terms.at(next)
    if judged.has(word) { return true }
    goes_on =
      word is "," | ")" | "and" | "but" | "not" | "steady" or grammar.is_describing(terms, next)
    if not goes_on { break }
  }

  false
}

// "Her neck on the left", followed by how it's worked, as in "gently" or "three times".
fn is_side_of_midline(terms: Terms, at: Int) -> Bool {
  next = terms.at(at + 1)
  counted = terms.at(numbers.number_at(terms, at + 1)?.next else -1)
  is_manner = grammar.is_adverb(next)
    or prepositions.has(next)
    or next is "using" | "twice" | "only"
    or counted is "times" | "x" | "s" | "seconds" | "minute" | "minutes"
  is_manner and terms.at(at - 2) == "on" and areas_named(terms.at(at - 3)).any(it => it.is_midline)
}

const moving_verbs =
  vocabulary("turn lean shift step rock roll look tilt slide move twist swing face")

// Whether it says which way to move, as in "Then turn left."
fn follows_move(terms: Terms, at: Int) -> Bool {
  is_move = moving_verbs.has(terms.at(at - 1)) and grammar.opens_clause(terms, at - 1)
  is_move and (terms.is_break(at + 1) or terms.at(at + 1) is "and" | "then" | "for")
}

// "From left to right", or "her left and right hips".
fn is_one_of_two(terms: Terms, at: Int) -> Bool {
  starts_pair(terms, at) or starts_pair(terms, at - 2)
}

fn starts_pair(terms: Terms, at: Int) -> Bool {
  is_pair = terms.at(at) == "left"
    and terms.at(at + 2) == "left"
    and terms.at(at + 1) is "to" | "and" | "or" | "then" | "/"
  before = terms.at(at - 1)
  is_led = is_determiner(before) or opens_phrase(terms, at - 1)
  is_of_a_part = is_led and is_body_part(terms.at(grammar.phrase_head(terms, at + 3)))

  // "Rock her hips left and right", but not "with one foot left and right now".
  is_timely = terms.at(at + 1) != "to" and terms.at(at + 3) is "now" | "after" | "before"
  is_a_way = ends_phrase(terms, at + 3) and (is_led or is_body_part(before) and not is_timely)
  is_pair and (is_of_a_part or is_a_way)
}

// Whether no noun is coming, as one is in "the right, steady pressure" or "her right to stop".
fn ends_phrase(terms: Terms, at: Int) -> Bool {
  word = terms.at(at)
  if word is "," | "and" and judged.has(terms.at(at + 2)) and not is_verb(terms.at(at + 1)) {
    return false
  }

  terms.is_break(at) or conjunctions.has(word) or word is "of" | "for" | "with" | "until" | "again"
}

// Why a word that doesn't name a side was kept.
pub type Kept = correct | remaining | other | unsure

// This does know which word it is, since the answer only decides whether to ask the teacher.
pub fn why_kept(terms: Terms, at: Int, word: Side) -> Kept {
  claim if is_in_doubt(terms, at) { result == :unsure }

  // Somebody's left or right is never kept without a question.
  claim if terms.at(at - 1) is "her" | "his" | "their" | "your" { result == :unsure }

  if is_in_doubt(terms, at) or stands_like_a_side(terms, at) { return :unsure }
  if terms.at(at) == "l" { return why_initial_is_kept(terms, at) }
  if word == :left { why_left_is_kept(terms, at) } else { why_right_is_kept(terms, at) }
}

// "Your right", "left inner thigh" or "left of her navel", whatever else is next to it.
fn stands_like_a_side(terms: Terms, at: Int) -> Bool {
  var next = at + 1
  if terms.at(next) == "of" {
    next += if is_determiner(terms.at(next + 1)) { 2 } else { 1 }
  }

  head = grammar.phrase_head(terms, next)
  noun = terms.at(head)

  // There's no part in "right back" or "left face down".
  is_part = is_body_part(noun) and (head > at + 1 or noun is not "back" | "face")
  is_possessive(terms.at(at - 1)) or is_part or noun is "side" | "sides"
}

// There's no side in "an L shape" or "L4".
fn why_initial_is_kept(terms: Terms, at: Int) -> Kept {
  is_run_on = terms.all.get(at + 1)?.first == terms.all[at].last + 1 and not terms.is_break(at + 1)
  is_shape = terms.at(at - 1) is "a" | "an" or terms.at(at + 1) is "shape" | "shaped"
  if is_run_on or is_shape { :other } else { :unsure }
}

const before_remaining = vocabulary("""
  time s sec secs second seconds min mins minute minutes breaths rounds tension tightness
  stiffness oil balm energy room space nothing anything none is are was were be been being has
  have had you've what's that's
  """)

fn why_left_is_kept(terms: Terms, at: Int) -> Kept {
  next = terms.at(at + 1)
  if next == "back" { return :unsure }

  // "There are two steps left" counts them, but "take two steps left" goes that way.
  is_counted = terms.at(at - 2) is "any" | "no" | "some" | "much"
    or terms.at(at - 2) is "one" | "two" | "three" | "little"
      and terms.at(at - 3) is "is" | "are" | "there's" | "have" | "has" | "with" | "only"
  is_abandoned = next is "over" | "alone" | "untouched" | "off"
  if before_remaining.has(terms.at(at - 1)) or is_counted or is_abandoned {
    :remaining
  } else {
    :unsure
  }
}

const before_correct = vocabulary(
  "is are was be feel feels felt looks seems just all about exactly quite not that's it's you're done"
)

const after_directly = vocabulary("""
  away now here there above below under underneath behind beside next on onto at in into up down
  over back through along against across after before where between to off out
  """)

fn why_right_is_kept(terms: Terms, at: Int) -> Kept {
  (before, next) = (terms.at(at - 1), terms.at(at + 1))
  is_got_right =
    terms.at(at - 2) is "get" | "got" | "do" | "did" | "doing" and before is "it" | "this" | "that"
  if next is "angle" | "angles" and before != "the" { return :other }
  if judged.has(next) or is_got_right { return :correct }
  if after_directly.has(next) and not is_determiner(before) { return :other }
  if before_correct.has(before) and not is_body_part(next) { :correct } else { :unsure }
}
