// Splits a sentence into its instructions, so that each time is matched with the right limb.
import ./before_or_after { before_or_after_clauses }
import ./crossings { Crossing }
import ./durations { Amount }
import ./grammar { ends_step, is_action, opens_clause, techniques, watchings }
import ./mentions { Mention }
import ./postures { is_posed }
import ./roles { is_kept_off }
import ./second_sides { is_second_clause }
import ./terms { Terms }

// The terms `from..to`, less the `gaps`, which are clauses of their own. `verb` is where its verb
// is, if it has one that the page knows. `is_remark` marks a "before" or an "after" that hangs on
// the clause ahead of it in the list.
pub data Clause {
  from: Int,
  to: Int,
  verb: Int?,
  gaps: List<(Int, Int)> = [],
  is_remark: Bool = false,
}

pub fn Clause.has(self, at: Int) -> Bool {
  @from <= at < @to and not @gaps.any(((from, to)) => from <= at < to)
}

// How many of these clauses a term is in.
pub spec fn holders(all: [Clause], at: Int) -> Int { all.count(it => it.has(at)) }

// The same, of just the clauses that begin in `from..to`.
spec fn holders_from(all: [Clause], from: Int, to: Int, at: Int) -> Int {
  all.count(it => from <= it.from < to and it.from <= at < it.to)
}

// Where a run of clauses ends.
spec fn end_of(run: [Clause]) -> Int {
  if run.size == 0 { 0 } else { run[run.size - 1].to }
}

// Each clause begins where the last one ended, and they all have the same gaps.
spec fn is_run(run: [Clause], gaps: [(Int, Int)]) -> Bool {
  every i, it in run {
    it.from == end_of(run[..i]) and it.from <= it.to and it.gaps == gaps
  }
}

// The clauses of a sentence, in the order in which they're timed.
pub fn clauses(
  terms: Terms,
  named: [Mention],
  stated: [Amount],
  crossed: [Crossing],
) -> List<Clause> {
  // Every term is in just one clause, so no time can be skipped or taken twice.
  claim every at in 0..terms.size() { holders(result, at) == 1 }

  others = before_or_after_clauses(terms, named, stated)
  mains = instructions(terms, named, stated, crossed, others)
  var found = List<Clause>()
  for i, main in mains {
    invariant every at in 0..terms.size() {
      holders(found, at)
        == Int(at < end_of(mains[..i]) and holders(others, at) == 0)
          + holders_from(others, 0, end_of(mains[..i]), at)
    }

    // A term that's in a gap belongs to that gap's own clause.
    prove every at in 0..terms.size() {
      main.has(at) == (main.from <= at < main.to and holders(others, at) == 0)
    }

    prove every at in 0..terms.size() {
      holders_from(others, 0, main.to, at)
        == holders_from(others, 0, main.from, at) + holders_from(others, main.from, main.to, at)
    }

    var remarks = List<Clause>()
    spec before = found
    for j, other in others {
      invariant every at in 0..terms.size() {
        holders(found, at) + holders(remarks, at)
          == holders(before, at) + holders_from(others[..j], main.from, main.to, at)
      }

      if not main.from <= other.from < main.to { continue }

      // "After stretching her hip, hold" is a stretch and then a hold.
      if terms.at(other.from) is "after" | "once" | "having"
          and other.from < (main.verb else main.to) {
        found.push(other)
      } else {
        remarks.push(Clause { ..other, is_remark: true })
      }
    }

    found.push(main)
    found.append(remarks)
  }

  found
}

// A new clause begins at "then" or at a new verb, but only once the last one has said something.
// That keeps "For 30 seconds, press her calf" in one piece.
fn instructions(
  terms: Terms,
  all_named: [Mention],
  all_stated: [Amount],
  crossed: [Crossing],
  others: [Clause],
) -> List<Clause> {
  claim is_run(result, others.map(it => (it.from, it.to))) and end_of(result) == terms.size()

  whole = Clause { from: 0, to: terms.size(), verb: none, gaps: others.map(it => (it.from, it.to)) }
  named = all_named.filter(it => whole.has(it.head))
  stated = all_stated.filter(it => whole.has(it.first))
  var found = List<Clause>(), from = 0
  var verb: Int? = none
  for at in 0..terms.size() {
    invariant is_run(found, whole.gaps) and end_of(found) == from <= at

    if not whole.has(at) { continue }
    is_new_verb =
      is_instruction(terms, at, named) or others.any(it => it.to == at) and is_action(terms.at(at))
    ends_clause = ends_step(terms.at(at))
      or terms.at(at) == "while"
      or terms.at(at) == "as" and watchings.has(terms.at(verb else -1))
      or terms.at(at) == "and" and others.any(it => it.from == at + 1)
      or starts_next_item(terms, from, at, named, stated)
      or crossed.any(it => it.opening == at) and stated.any(it => from <= it.first < at)
    has_content = verb is not none
      or named.any(it => from <= it.head < at and it.role != :aside)
      or crossed.any(it => from <= it.last < at)
    if ends_clause and has_content
        or is_new_verb and verb is not none and terms.at(at) != "repeat" {
      found.push(Clause { ..whole, from, to: at, verb })
      (from, verb) = (at, none)
    }

    if is_new_verb and verb is none { verb = at }
  }

  found.push(Clause { ..whole, from, verb })
  joined(terms, found, named, stated, crossed)
}

// "Press her thigh while you watch her face for 30 seconds" is one clause, whose time is the
// thigh's. So is "Press her left calf, then her right, for 30 seconds".
fn joined(
  terms: Terms,
  split: [Clause],
  named: [Mention],
  stated: [Amount],
  crossed: [Crossing],
) -> List<Clause> {
  claim if split.size > 0 and is_run(split, split[0].gaps) {
    is_run(result, split[0].gaps) and end_of(result) == end_of(split)
  }

  var found = List<Clause>()
  for i, clause in split {
    invariant if split.size > 0 and is_run(split, split[0].gaps) {
      is_run(found, split[0].gaps) and end_of(found) == end_of(split[..i])
    }

    if edit found.last() is some(last)
        and work_of(terms, last, clause, named, stated) is some(work) {
      (last.to, last.verb) = (clause.to, work.verb)
    } else if edit found.last() is some(last)
        and is_second_clause(terms, last, clause, named, stated, crossed) {
      last.to = clause.to
    } else {
      found.push(clause)
    }
  }

  found
}

// If two clauses are done at once, and their only time is in the one that works nothing, then this
// is the other one.
fn work_of(
  terms: Terms,
  first: Clause,
  second: Clause,
  named: [Mention],
  stated: [Amount],
) -> Clause? {
  link = terms.at(second.from)
  is_time_last = stated.any(it => second.has(it.first))
  if ends_step(link) or is_time_last == stated.any(it => first.has(it.first)) { return none }

  timed: read Clause = if is_time_last { second } else { first }
  other: read Clause = if is_time_last { first } else { second }
  verb = terms.at(other.verb else -1)

  // "Press her thigh and keep the arms locked for 30 seconds", or "and stay off her knee".
  kept = named.filter(it => timed.has(it.head))
  is_posing =
    is_time_last and terms.at(timed.verb else -1) is "keep" | "stay" and techniques.has(verb)
  if is_posing
      and not kept.is_empty()
      and kept.all(
        it => is_posed(terms, it.first, it.head) or is_kept_off(terms, it.lead + 1, it.head)
      ) {
    return other
  }

  parts = kept.filter(it => it.owner == :client)
  is_at_once = parts.all(it => match it.role {
    :worked | :passed => false
    :steadied => true
    :aside | :lain_on => link == "while" and is_time_last
    :watched => link is "while" | "as" or is_time_last and is_lasting_work(verb)
  })

  has_work = is_time_last or named.any(it => other.has(it.head) and it.role == :worked)
  if is_at_once and has_work and not parts.is_empty() { other } else { none }
}

// Whether the work goes on through whatever is said next, as it does in "press her thigh and watch
// her face for 30 seconds". "Lower her leg" ends the work, as "release her leg" does, so the time
// that follows is only the watching's.
fn is_lasting_work(verb: Str) -> Bool { techniques.has(verb) and verb != "lower" }

pub fn is_instruction(terms: Terms, at: Int, named: [Mention]) -> Bool {
  // Teachers often leave out the comma in "with your free hand, press". But there's no verb in
  // "forearm or elbow pressure".
  follows_tool = named.any(it => it.head == at - 1 and it.role == :aside)
  is_action(terms.at(at))
    and (terms.at(at) != "steady" or grammar.is_doing(terms, at))
    and (opens_clause(terms, at) or follows_tool)
    and not named.any(it => it.first <= at <= it.head)
    and grammar.thing_described(terms, at - 2) != at + 1
}

// "Her calf for 10 seconds and her thigh for 20 seconds" has two items, each with its own time.
pub fn starts_next_item(
  terms: Terms,
  from: Int,
  at: Int,
  named: [Mention],
  stated: [Amount],
) -> Bool {
  terms.at(at) is "," | "and"
    and stated.any(it => from <= it.first and it.last < at)
    and stated.any(it => it.first > at)
    and (named.any(it => it.first == at + 1) or stated.any(it => it.first == at + 1))
}
