// Splits a sentence into its instructions, so that each time is matched with the right limb.
import ./durations { Amount }
import ./grammar { is_verb, opens_clause }
import ./mentions { Mention }
import ./terms { Terms }

// The terms `from..to`. `verb` is where its verb is, if it has one that the page knows.
pub data Clause { from: Int, to: Int, verb: Int? }

// A new clause begins at "then" or at a new verb, but only once the last one has said something.
// That keeps "For 30 seconds, press her calf" in one piece.
pub fn clauses(terms: Terms, named: [Mention], stated: [Amount]) -> List<Clause> {
  var found = List<Clause>(), from = 0
  var verb: Int? = none
  for at in 0..terms.size() {
    is_new_verb = is_instruction(terms, at, named)
    is_turn = terms.at(at) is "then" | "while" | ";" | "." | "!" | "?"
      or starts_next_item(terms, from, at, named, stated)
    has_content = verb is not none or named.any(it => from <= it.head < at and it.role != :aside)
    if is_turn and has_content or is_new_verb and verb is not none and terms.at(at) != "repeat" {
      found.push(Clause { from, to: at, verb })
      (from, verb) = (at, none)
    }

    if is_new_verb and verb is none { verb = at }
  }

  found.push(Clause { from, to: terms.size(), verb })
  found
}

fn is_instruction(terms: Terms, at: Int, named: [Mention]) -> Bool {
  // Teachers often leave out the comma in "with your free hand, press".
  follows_tool = named.any(it => it.head == at - 1 and it.role == :aside)
  is_verb(terms.at(at))
    and (opens_clause(terms, at) or follows_tool)
    and not named.any(it => it.first <= at <= it.head)
}

// "Her calf for 10 seconds and her thigh for 20 seconds" has two items, each with its own time.
fn starts_next_item(terms: Terms, from: Int, at: Int, named: [Mention], stated: [Amount]) -> Bool {
  terms.at(at) is "," | "and"
    and stated.any(it => from <= it.first and it.last < at)
    and stated.any(it => it.first > at)
    and (named.any(it => it.first == at + 1) or stated.any(it => it.first == at + 1))
}
