// Tells a part that's held steady while another is worked from one whose work is the hold itself.
import ./before_or_after { before_or_after_clauses }
import ./durations { Amount, durations }
import ./grammar { ends_step, governing_verb, holds, is_unbroken, opens_clause, plain_form }
import ./mentions { Mention }
import ./placings
import ./reading { Reading }
import ./terms { Terms, vocabulary }

// Which of these parts of the client are only steadied. None of them is lain on or watched.
pub fn steadied_parts(reading: Reading, named: [Mention]) -> List<Mention> {
  terms = reading.terms
  held = named.filter(it => it.role == :worked and hold_on(terms, it) is not none)
  if held.is_empty() { return [] }
  stated = durations(reading)
  others = before_or_after_clauses(terms, named, stated)
  phrases = named.map(it => others.find_where(other => other.has(it.head)))

  held.filter(part => {
    // What comes before or after isn't worked meanwhile.
    phrase = others.find_where(other => other.has(part.head))
    var alongside = List<Mention>()
    for i, it in named {
      if phrases[i] == phrase and it.role != :aside { alongside.push(it) }
    }

    is_steadied(terms, alongside, stated, part)
  })
}

fn is_steadied(terms: Terms, named: [Mention], stated: [Amount], part: Mention) -> Bool {
  verb = hold_on(terms, part) else return false
  (from, to) = step_around(terms, verb, part.head)
  here = named.filter(it => from <= it.head < to)
  if here.last_where(it => is_other_work(terms, it, part, verb)) is some(work) {
    end = named.last_where(it => it.lead == part.lead)?.head else part.head

    // In "Support her foot for 10 seconds and press her thigh for 20", one follows the other.
    has_own_time = stated.count(it => from <= it.first < to) > 1
      and stated.any(it => it.first > end and is_unbroken(terms, end, it.first))
    return says_meanwhile(terms, from, max(work.first, part.first))
      or not has_own_time and not is_plain_instruction(terms, verb, end)
  }

  // In "Hold for 20 seconds as you steady her knee", the work is whatever came before.
  going_on = terms.all[from..verb].find_where(
    it => it.text is "hold" | "continue" | "stay" | "press"
  ) else return false
  is_attached = terms.at(verb - 1) == "," and terms.at(verb).ends_with("ing")
  here.all(it => it.head > verb) and (is_attached or says_meanwhile(terms, from + going_on, verb))
}

// If a part is being held, this is the word that says so.
fn hold_on(terms: Terms, part: Mention) -> Int? {
  var verb = part.lead
  while terms.at(verb) is "of" | "on" | "to" | "onto" | "down" { verb -= 1 }
  if holds.has(plain_form(terms.at(verb))) { return verb }

  is_said_still = terms.at(part.head + 1) is "is" | "stays"
    and terms.at(part.head + 2) is "held" | "still" | "steady" | "supported"
  if is_said_still { part.first } else { hand_on(terms, part) }
}

// "With one hand on her knee", or "your left hand rests on her knee".
fn hand_on(terms: Terms, part: Mention) -> Int? {
  if terms.at(part.lead) != "on" { return none }
  var hand = part.lead - 1
  while terms.at(hand) is "rests" | "resting" | "stays" | "is"
      or grammar.is_adverb(terms.at(hand)) {
    hand -= 1
  }

  owner = grammar.phrase_start(terms, hand) - 1
  is_hand = terms.at(hand) is "hand" | "hands" | "palm" | "palms" | "other" | "left"
    and terms.at(owner) is "your" | "one" | "the" | "a" | "both"
  if not is_hand { return none }
  is_still = placings.for_still_hand.has(plain_form(terms.at(owner - 1)))
  if is_still { owner - 1 } else if opens_clause(terms, owner) { owner } else { none }
}

// The terms `from..to` that are done at one time with `first..=last`.
pub fn step_around(terms: Terms, first: Int, last: Int) -> (Int, Int) {
  from = terms.all[..first].find_last_where(it => ends_step(it.text)) else 0
  to = last + (terms.all[last..].find_where(it => ends_step(it.text)) else terms.size() - last)
  (from, to)
}

// These are done to a part, or beside it, without working it.
const idle_verbs = vocabulary("kneel sit stand step face feel let cover drape ask tell")

// `hold` is the word that says that `held` is held.
fn is_other_work(terms: Terms, other: Mention, held: Mention, hold: Int) -> Bool {
  // In "Hold her thigh as your hand steadies her knee", one hold serves the other.
  if hold_on(terms, other) is some(its_hold) {
    return only_steadies(terms.at(hold)) and terms.at(its_hold) == "hold"
  }

  // "With your palms on her thigh, work toward the knee" is work on the thigh.
  is_on_the_way = terms.at(other.lead) is "from" | "to" | "toward" | "towards" | "between" | "past"
  if is_on_the_way and terms.at(other.lead - 1) != "pressure" { return false }
  verb = governing_verb(terms, other.lead) else {
    // The page may not know the verb, but there's none ahead of the leg in "as her leg relaxes".
    return other.lead < 0 or not opens_clause(terms, other.lead + 1)
  }

  // The buttock in "hold her foot against her buttock" is part of the same hold.
  is_same_hold = other.head > held.head and verb < held.head
  not is_same_hold and not idle_verbs.has(plain_form(terms.at(verb)))
}

fn only_steadies(verb: Str) -> Bool {
  plain_form(verb) is "steady" | "stabilize" | "stabilise" | "support" | "anchor" | "brace"
}

fn says_meanwhile(terms: Terms, from: Int, to: Int) -> Bool {
  terms.all[from..to].any(it => it.text is "while" | "as")
}

// "Hold her ankle" is a step like any other, unless it goes on "steady" or "with your free hand".
// `end` is the last word of what's held.
fn is_plain_instruction(terms: Terms, verb: Int, end: Int) -> Bool {
  rest = terms.all[end + 1..].first_items(3)
  is_for_steadiness = match terms.at(end + 1) {
    "steady" | "still" => true
    "in" => terms.at(end + 2) == "place"
    "with" => rest.any(it => it.text is "one" | "other" | "free" | "left")
    else => false
  }

  opens_clause(terms, verb)
    and placings.for_plain_hold.has(terms.at(verb))
    and not is_for_steadiness
}
