// Picks out the parts that a sentence names without working them: those that the client lies on,
// and those that the student watches or holds steady.
import ./durations { Amount }
import ./grammar { conjunctions, governing_verb, is_unbroken, plain_form, watchings }
import ./mentions { Mention }
import ./numbers
import ./placings
import ./reading { Reading }
import ./steadying { steadied_parts, step_around }
import ./terms { Terms, vocabulary }

// The words next to a part have given it a role, and the rest of the sentence may overrule that.
pub fn mark_bystanders(reading: Reading, edit named: List<Mention>) {
  // Only roles change, and nothing becomes work that wasn't.
  claim named.size == old named.size
  claim every i, it in old named {
    named[i] == Mention { ..it, role: named[i].role }
      and if it.role is not :worked | :passed { named[i].role is not :worked | :passed }
  }

  terms = reading.terms
  for i in 0..named.size {
    if is_lain_on(terms, named, named[i]) {
      named[i].role = :lain_on
    } else if is_watched(terms, named[i])
        or is_watching(terms, named[i].head)
        or only_responds(terms, named, named[i]) {
      named[i].role = :watched
    }
  }

  touched = named.filter(it => it.owner == :client and not it.role.is_bystander())
  steadied = steadied_parts(reading, touched)
  for i in 0..named.size {
    if steadied.any(it => it.head == named[i].head) {
      named[i].role = :steadied

      // Nor is the hand in "your hand steadies her knee" being worked.
      if i > 0 and named[i - 1].owner == :student and named[i - 1].head >= named[i].lead - 2 {
        named[i - 1].role = :steadied
      }
    } else if i > 0 and is_detail(terms, named[i - 1], named[i]) {
      named[i].role = named[i - 1].role
    }
  }
}

// The knees in "on her back with a bolster under her knees".
fn is_detail(terms: Terms, earlier: Mention, part: Mention) -> Bool {
  is_held = earlier.role == :aside and grammar.holds.has(plain_form(terms.at(earlier.lead)))
  (earlier.role.is_bystander() or is_held)
    and part.role == :passed
    and (part.lead < earlier.first or is_unbroken(terms, earlier.head, part.first))
}

// The verbs, and the other words, that can come between the client and "on her back".
const lying_verbs = vocabulary("""
  lie lies lying rest relax turn roll stay sit kneel lay remain remains settle settles settled is
  are be positioned
  """)

const fillers = vocabulary("""
  should can will to on now still flat face down up over back supine prone comfortable for about a
  seconds minute minutes
  """)

const clients = vocabulary("she he her him client receiver partner patient")

fn is_lain_on(terms: Terms, named: [Mention], part: Mention) -> Bool {
  if terms.at(part.lead) is not "on" | "onto" | "to" { return false }
  if terms.all[part.lead..part.first].any(it => it.text == ",") { return false }
  var at = part.lead - 1
  while is_about_lying(terms, at) and not named.any(it => it.head == at) { at -= 1 }
  words = terms.all[at + 1..part.lead].map(it => plain_form(it.text))
  says_lie = words.any(it => it is "lie" | "lying")

  // "With her head resting on her arms."
  if named.any(it => it.head == at and it.areas == [:head] and terms.at(it.lead) == "with") {
    return true
  }

  // "Them" may well be the student's hands.
  is_client = clients.has(terms.at(at).cut('\'').0)
    or terms.at(at) is "they" | "them"
      and terms.at(part.lead + 1) == "their"
      and (says_lie or not is_hands(terms, named, at))
  if not is_client { return grammar.opens_clause(terms, at + 1) and says_lie }

  start = if terms.at(at - 1) is "the" | "your" { at - 1 } else { at }
  words.any(it => lying_verbs.has(it))
    or grammar.opens_clause(terms, start)
    or placings.for_lying_client.has(plain_form(terms.at(start - 1)))
}

// The "them" in "stack your hands and place them", but not in "warm your hands and turn them over".
fn is_hands(terms: Terms, named: [Mention], at: Int) -> Bool {
  named.any(it => it.head < at and it.owner == :student and terms.at(it.head).ends_with("s"))
    and plain_form(terms.at(at - 1)) is not "have" | "get" | "help" | "ask" | "roll" | "turn"
}

fn is_about_lying(terms: Terms, at: Int) -> Bool {
  word = terms.at(at)
  lying_verbs.has(plain_form(word))
    or fillers.has(word)
    or grammar.is_adverb(word)
    or numbers.number_at(terms, at) is not none
}

fn is_watched(terms: Terms, part: Mention) -> Bool {
  if is_watching(terms, part.lead - 1) { return true }
  at = governing_verb(terms, part.lead) else return false
  verb = plain_form(terms.at(at))

  // A face is checked by eye, but a calf may be checked by hand.
  is_check = verb is "check" | "notice" or verb == "look" and terms.at(at + 1) == "for"
  if is_check { part.areas == [:head] } else { watchings.has(verb) }
}

// The knee in "press her thigh as her knee softens" is only watched, since another part is worked.
fn only_responds(terms: Terms, named: [Mention], part: Mention) -> Bool {
  if part.owner != :client or not is_responding(terms, part) { return false }
  (from, to) = step_around(terms, part.first, part.head)
  named.any(
    it => from <= it.head < to
      and it.owner == :client
      and it.role == :worked
      and not is_responding(terms, it)
  )
}

fn is_responding(terms: Terms, part: Mention) -> Bool {
  verb = terms.at(part.head + 1)
  terms.at(part.lead) is "as" | "while" | "until"
    and (responses.has(verb) or responses.has(verb.trim_suffix("s")) or verb == "relaxes")
}

const responses = vocabulary("soften relax release loosen open let settle sink drop rise fall melt")

// The eye in "keep an eye on".
fn is_watching(terms: Terms, at: Int) -> Bool {
  terms.at(at) is "eye" | "eyes"
    and terms.at(at + 1) == "on"
    and terms.at(at - 1) is "an" | "one" | "your" | "close"
}

// The bystander that a time is stated of, as the face is in "watch her face for 10 seconds".
pub fn timed_bystander(terms: Terms, named: [Mention], duration: Amount) -> Mention? {
  part = try named.last_where(it => it.head < duration.first)
  if part.role.is_bystander() and is_unbroken(terms, part.head, duration.first) {
    part
  } else {
    none
  }
}

// "Have her lie on her back" is a rest, but "with the client on her back" only sets the scene.
pub fn is_rest(terms: Terms, part: Mention) -> Bool {
  if part.role != :lain_on { return false }
  var at = part.lead
  while not terms.is_break(at) and not conjunctions.has(terms.at(at)) { at -= 1 }
  ahead = terms.all[max(at, 0)..part.first].map(it => it.text)
  lying = ahead.find_where(it => it is "on" | "onto") else ahead.size
  not ahead[..lying].any(it => it is "while" | "as" | "when" | "with" | "keeping")
}
