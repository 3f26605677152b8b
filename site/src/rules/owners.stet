// Tells the student's hands from the client's limbs. A phrase is the terms `first..=head`.
import ./anatomy { singular }
import ./grammar { is_possessive, techniques }
import ./postures { is_position, is_stance }
import ./reading { SideWord }
import ./terms { Terms, vocabulary }

pub type Owner = client | student

const student_nouns = vocabulary("student giver therapist practitioner teacher masseur masseuse")

// Whose a word such as "your" or "the client's" says that something is.
pub fn possessor(word: Str) -> Owner? {
  if not is_possessive(word) { return none }
  is_students = word is "your" | "my" | "our" or student_nouns.has(word.trim_suffix("'s"))
  if is_students { :student } else { :client }
}

// What the teacher's ruling says, or else the possessive that's nearest to the part.
pub fn stated_owner(terms: Terms, first: Int, head: Int, side_words: [SideWord]) -> Owner? {
  if side_words.any(word => word.ruling == :student) { return :student }
  if side_words.any(word => word.ruling == :client) { return :client }
  possessive = first + try terms.all[first..head].find_last_where(term => is_possessive(term.text))
  if terms.at(possessive) is not "her" | "his" | "their" { return possessor(terms.at(possessive)) }

  // In "the student stretches her own wrist", the script is about the student and not to her.
  subject = terms.all[..first].first_where(term => student_nouns.has(singular(term.text)))
    else return :client
  is_own = terms.at(possessive + 1) == "own"
    or subject.text == "students" and terms.at(possessive) == "their"
  if is_own { :student } else { none }
}

const hands = vocabulary("hand palm thumb finger fingertip fist knuckle")
const other_tools = vocabulary("arm elbow forearm knee foot heel")

// Nobody is named. Then a hand is the student's unless it's being massaged, and anything else is
// the client's unless it's being used as a tool, or the sentence is about the student's stance.
pub fn likely_owner(terms: Terms, first: Int, head: Int) -> Owner {
  if is_stance(terms, first, head) { return :student }
  noun = singular(terms.at(head))
  (earlier, lead, next) = (terms.at(first - 2), terms.at(first - 1), terms.at(head + 1))

  // The apostrophe of "the students' wrists" isn't among the terms.
  if lead.ends_with("s") and student_nouns.has(singular(lead)) { return :student }
  is_tool = hands.has(noun) or other_tools.has(noun)
  is_students = if lead is "with" | "using" | "use" | "uses" {
    is_tool and not is_next_in_turn(earlier) and not is_position(next)
  } else if hands.has(noun) {
    is_applied =
      next is "into" | "against" | "along" | "on" | "onto" | "over" | "up" | "down" | "together"
    not (techniques.has(lead) and not is_applied or lead is "to" | "on" | "from" | "toward")
  } else {
    is_rolled = noun is "forearm" | "elbow" and next is "over" | "along" | "across"
    is_tool
      and (next == "into" or is_rolled or lead == "on" and earlier is "kneel" | "sit" | "back")
  }

  if is_students { :student } else { :client }
}

// "Start with the left foot."
fn is_next_in_turn(verb: Str) -> Bool {
  verb is "start" | "begin" | "continue" | "finish" | "end" | "repeat"
}
