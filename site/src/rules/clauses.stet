// Splits a sentence into its instructions, so that each time is matched with the right limb.
import ./durations { Amount }
import ./grammar { is_action, opens_clause, techniques, watchings }
import ./mentions { Mention }
import ./other_times { other_times }
import ./terms { Terms }

// The terms `from..to`, less the `gaps`, which are clauses of their own. `verb` is where its verb
// is, if it has one that the page knows. `is_remark` marks a "before" or an "after" that hangs on
// the clause ahead of it in the list.
pub data Clause {
  from: Int,
  to: Int,
  verb: Int?,
  gaps: List<(Int, Int)> = [],
  is_remark: Bool = false,
}

pub fn Clause.has(self, at: Int) -> Bool {
  @from <= at < @to and not @gaps.any(((from, to)) => from <= at < to)
}

// The clauses of a sentence, in the order in which they're timed.
pub fn clauses(terms: Terms, named: [Mention], stated: [Amount]) -> List<Clause> {
  others = other_times(terms, named, stated)
  var found = List<Clause>()
  for main in instructions(terms, named, stated, others) {
    var remarks = List<Clause>()
    for other in others {
      if not main.from <= other.from < main.to { continue }

      // "After stretching her hip, hold" is a stretch and then a hold.
      if terms.at(other.from) is "after" | "once" and other.from < (main.verb else main.to) {
        found.push(other)
      } else {
        remarks.push(Clause { ..other, is_remark: true })
      }
    }

    found.push(main)
    found.append(remarks)
  }

  found
}

// A new clause begins at "then" or at a new verb, but only once the last one has said something.
// That keeps "For 30 seconds, press her calf" in one piece.
fn instructions(
  terms: Terms,
  all_named: [Mention],
  all_stated: [Amount],
  others: [Clause],
) -> List<Clause> {
  whole = Clause { from: 0, to: terms.size(), verb: none, gaps: others.map(it => (it.from, it.to)) }
  named = all_named.filter(it => whole.has(it.head))
  stated = all_stated.filter(it => whole.has(it.first))
  var found = List<Clause>(), from = 0
  var verb: Int? = none
  for at in 0..terms.size() {
    if not whole.has(at) { continue }
    is_new_verb =
      is_instruction(terms, at, named) or others.any(it => it.to == at) and is_action(terms.at(at))
    is_turn = terms.at(at) is "then" | "while" | ";" | "." | "!" | "?"
      or terms.at(at) == "as" and watchings.has(terms.at(verb else -1))
      or terms.at(at) == "and" and others.any(it => it.from == at + 1)
      or starts_next_item(terms, from, at, named, stated)
    has_content = verb is not none or named.any(it => from <= it.head < at and it.role != :aside)
    if is_turn and has_content or is_new_verb and verb is not none and terms.at(at) != "repeat" {
      found.push(Clause { ..whole, from, to: at, verb })
      (from, verb) = (at, none)
    }

    if is_new_verb and verb is none { verb = at }
  }

  found.push(Clause { ..whole, from, verb })
  joined(terms, found, named, stated)
}

// "Press her thigh while you watch her face for 30 seconds" is one clause, whose time is the
// thigh's.
fn joined(terms: Terms, split: [Clause], named: [Mention], stated: [Amount]) -> List<Clause> {
  var found = List<Clause>()
  for clause in split {
    if edit found.last() is some(last)
        and work_of(terms, last, clause, named, stated) is some(work) {
      (last.to, last.verb) = (clause.to, work.verb)
    } else {
      found.push(clause)
    }
  }

  found
}

// If two clauses are done at once, and their only time is in the one that works nothing, then this
// is the other one.
fn work_of(
  terms: Terms,
  first: Clause,
  second: Clause,
  named: [Mention],
  stated: [Amount],
) -> Clause? {
  link = terms.at(second.from)
  is_time_last = stated.any(it => second.has(it.first))
  if link is "then" | ";" | "." | "!" | "?"
      or is_time_last == stated.any(it => first.has(it.first)) {
    return none
  }

  timed: read Clause = if is_time_last { second } else { first }
  other: read Clause = if is_time_last { first } else { second }
  verb = terms.at(other.verb else -1)
  parts = named.filter(it => it.owner == :client and timed.has(it.head))
  is_at_once = parts.all(it => match it.role {
    :worked | :passed => false
    :steadied => true
    :aside | :lain_on => link == "while" and is_time_last
    :watched => link is "while" | "as" or is_time_last and techniques.has(verb) and verb != "lower"
  })

  has_work = is_time_last or named.any(it => other.has(it.head) and it.role == :worked)
  if is_at_once and has_work and not parts.is_empty() { other } else { none }
}

pub fn is_instruction(terms: Terms, at: Int, named: [Mention]) -> Bool {
  // Teachers often leave out the comma in "with your free hand, press".
  follows_tool = named.any(it => it.head == at - 1 and it.role == :aside)
  is_action(terms.at(at))
    and (terms.at(at) != "steady" or grammar.is_doing(terms, at))
    and (opens_clause(terms, at) or follows_tool)
    and not named.any(it => it.first <= at <= it.head)
}

// "Her calf for 10 seconds and her thigh for 20 seconds" has two items, each with its own time.
pub fn starts_next_item(
  terms: Terms,
  from: Int,
  at: Int,
  named: [Mention],
  stated: [Amount],
) -> Bool {
  terms.at(at) is "," | "and"
    and stated.any(it => from <= it.first and it.last < at)
    and stated.any(it => it.first > at)
    and (named.any(it => it.first == at + 1) or stated.any(it => it.first == at + 1))
}
