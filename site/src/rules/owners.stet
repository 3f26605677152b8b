// Tells the student's hands from the client's limbs. A phrase is the terms `first..=head`.
import ./anatomy { is_body_part, singular }
import ./grammar { is_determiner, is_in_description, is_possessive, techniques }
import ./placings
import ./postures { is_position }
import ./reading { SideWord }
import ./terms { Terms, vocabulary }

pub type Owner = client | student

const student_nouns =
  vocabulary("student giver therapist practitioner teacher instructor masseur masseuse")

// Whose a word such as "your" or "the client's" says that something is.
pub fn possessor(word: Str) -> Owner? {
  if not is_possessive(word) { return none }
  is_students = word is "your" | "my" | "our" or student_nouns.has(word.trim_suffix("'s"))
  if is_students { :student } else { :client }
}

// Whether "your" comes ahead of the part at `head`, with only describing words between.
pub spec fn is_called_yours(terms: Terms, head: Int) -> Bool {
  any at in 0..head {
    terms.at(at) is "your" | "my" | "our" and describes_to(terms, at, head)
  }
}

// The same of "her", in a sentence that has no student for it to refer to.
pub spec fn is_called_hers(terms: Terms, head: Int) -> Bool {
  (every it in terms.all { not student_nouns.has(singular(it.text)) }) and any at in 0..head {
    terms.at(at) is "her" | "his" | "their" and describes_to(terms, at, head)
  }
}

// Whether the phrase `first..=head` takes in any possessive that leads to its part.
pub spec fn has_its_possessive(terms: Terms, first: Int, head: Int) -> Bool {
  every at in 0..head {
    if is_possessive(terms.at(at)) and describes_to(terms, at, head) { first <= at }
  }
}

spec fn describes_to(terms: Terms, possessive: Int, head: Int) -> Bool {
  every at in possessive + 1..head { is_in_description(terms, at) }
}

// What the teacher's ruling says, or else the possessive that's nearest to the part.
pub fn stated_owner(terms: Terms, first: Int, head: Int, side_words: [SideWord]) -> Owner? {
  claim if any it in side_words { it.ruling == :student } {
    result == :student
  } else if any it in side_words { it.ruling == :client } {
    result == :client
  } else if has_its_possessive(terms, first, head) {
    (if is_called_yours(terms, head) { result == :student })
      and (if is_called_hers(terms, head) { result == :client })
  }

  if side_words.any(word => word.ruling == :student) { return :student }
  if side_words.any(word => word.ruling == :client) { return :client }
  possessive = first + try terms.all[first..head].find_last_where(term => is_possessive(term.text))
  if terms.at(possessive) is not "her" | "his" | "their" { return possessor(terms.at(possessive)) }

  // In "the student stretches her own wrist", the script is about the student and not to her.
  subject = terms.all[..first].first_where(term => student_nouns.has(singular(term.text)))
    else return :client
  is_own = terms.at(possessive + 1) == "own"
    or subject.text == "students" and terms.at(possessive) == "their"
  if is_own { :student } else { none }
}

const hands = vocabulary("hand palm thumb finger fingertip fist knuckle")
const other_tools = vocabulary("arm elbow forearm knee foot heel")

// Nobody is named. Then a hand is the student's unless it's being massaged, and anything else is
// the client's unless it's being used as a tool.
pub fn likely_owner(terms: Terms, first: Int, head: Int) -> Owner {
  noun = singular(terms.at(head))
  (earlier, lead, next) = (terms.at(first - 2), terms.at(first - 1), terms.at(head + 1))

  // The apostrophe of "the students' wrists" isn't among the terms.
  if lead.ends_with("s") and student_nouns.has(singular(lead)) { return :student }
  if is_placed_on_her(terms, first, head) { return :student }
  is_tool = hands.has(noun) or other_tools.has(noun)
  is_students = if lead is "with" | "using" | "use" | "uses" {
    is_tool and not gives_order(earlier) and not is_position(next)
  } else if hands.has(noun) {
    is_applied =
      next is "into" | "against" | "along" | "on" | "onto" | "over" | "up" | "down" | "together"
    not (techniques.has(lead) and not is_applied or lead is "to" | "on" | "from" | "toward")
  } else {
    is_rolled = noun is "forearm" | "elbow" and next is "over" | "along" | "across"
    is_tool
      and (next == "into" or is_rolled or lead == "on" and earlier is "kneel" | "sit" | "back")
  }

  if is_students { :student } else { :client }
}

// "Place one foot on her thigh", but not "bend one knee onto her chest".
pub fn is_placed_on_her(terms: Terms, first: Int, head: Int) -> Bool {
  is_one = terms.at(first) == "one" and grammar.phrase_start(terms, head) == first + 1
  if not is_one or terms.at(head) is not "foot" | "knee" { return false }
  verb = grammar.governing_verb(terms, first - 1)
  is_placed = placings.for_students_limb.has(grammar.plain_form(terms.at(verb else first - 1)))
    or verb is none and grammar.opens_clause(terms, first)

  var on = head + 1
  while grammar.is_adverb(terms.at(on)) or is_position(terms.at(on)) { on += 1 }
  is_placed and terms.at(on) is "on" | "onto" | "against" and names_her_part(terms, on + 1)
}

// Whether the phrase that begins here is a part of the client, such as "the back of her thigh".
fn names_her_part(terms: Terms, from: Int) -> Bool {
  var at = from, owner = Owner.client
  while is_determiner(terms.at(at))
      or is_in_description(terms, at)
      or terms.at(at) == "of"
      or terms.at(at + 1) == "of" {
    owner = possessor(terms.at(at)) else owner
    at += 1
  }

  owner == :client and is_body_part(terms.at(at)) and grammar.thing_described(terms, at) is none
}

// Whether "with" after this verb says which part comes when, as in "Start with the left foot."
fn gives_order(verb: Str) -> Bool {
  verb is "start" | "begin" | "continue" | "finish" | "end" | "repeat"
}
