// Works out where the time in a sentence is spent.
import ./bystanders { is_rest, timed_bystander }
import ./clauses { Clause, clauses }
import ./credits { Credit, credit }
import ./durations { Amount, durations, repeats }
import ./grammar { placings, plain_form, techniques }
import ./mentions { Mention, mentions }
import ./numbers
import ./reading { Reading }
import ./terms { Terms, vocabulary }

// `uncounted` is the seconds that are stated but aren't spent on the client, such as a pause.
pub data Timing { credits: List<Credit> = [], uncounted: Int = 0 }

spec fn is_touched(part: Mention) -> Bool {
  part.owner == :client and part.role is :worked | :passed
}

// `focus` is what the passage was working on, which is what "Hold for 10 seconds" refers to.
pub fn time_sentence(reading: Reading, edit focus: List<Mention>) -> Timing {
  // Time goes only to a part of the client that this sentence works on, or that was the focus. So
  // one that's lain on, watched or steadied gets none, and a later hold can't give it any.
  spec allowed = (old focus) + mentions(reading).filter(it => is_touched(it))
  claim every given in result.credits { credits.is_clients(given.place, allowed) }
  claim every it in focus { allowed.has(it) }

  terms = reading.terms
  (named, stated) = (mentions(reading), durations(reading))
  var timing = Timing {}
  var earlier_count: Amount? = none
  var has_worked = false
  for clause in clauses(terms, named, stated) {
    invariant every given in timing.credits { credits.is_clients(given.place, allowed) }
    invariant every it in focus { allowed.has(it) }

    here = stated.filter(it => clause.has(it.first))

    // After "Press her calf before stretching her hip", a hold is still on the calf.
    if clause.is_remark and here.is_empty() and has_worked { continue }
    targets = targets_of(terms, clause, named, edit focus)
    has_worked = not targets.is_empty()
    count = count_in(terms, clause)
    for duration in here {
      invariant every given in timing.credits { credits.is_clients(given.place, allowed) }

      // In "Press three times and hold for 5 seconds each", the count is a clause away.
      is_each = terms.at(duration.last + 1) == "each"
      times = count else if is_each { earlier_count } else { none }
      if is_pause(terms, duration) or is_bystanders(terms, duration, here, named) {
        timing.uncounted += total(terms, duration, times)
      } else if is_each and times is none and targets.size > 1 {
        for target in targets {
          invariant every given in timing.credits { credits.is_clients(given.place, allowed) }

          timing.add(duration.value, [target])
        }
      } else {
        timing.add(total(terms, duration, times), targets)
      }
    }

    earlier_count = count
  }

  timing
}

fn Timing.add(edit self, seconds: Size, targets: [Mention]) {
  shares = credit(seconds, targets)
  if shares.is_empty() { @uncounted += seconds }
  @credits.append(shares)
}

fn count_in(terms: Terms, clause: Clause) -> Amount? {
  var from = clause.from
  loop {
    count = try repeats(terms, from, clause.to)
    if clause.has(count.first) { return count }
    from = count.last + 1
  }
}

// "Wait 30 seconds for her calf to soften" is a pause, but "pause 5 seconds on her calf" is work.
fn is_pause(terms: Terms, duration: Amount) -> Bool {
  var lead = duration.first - 1
  while terms.at(lead) is "for" | "about" | "another" { lead -= 1 }
  next = terms.at(duration.last + 1)
  is_placed = grammar.prepositions.has(next) and next is not "for" | "until" | "to" | "between"
  plain_form(terms.at(lead)) is "wait" | "pause" | "rest"
    and terms.at(lead - 1) != "the"
    and not is_placed
}

// A time that's stated of a bystander is the work's too, unless it's a rest or the work has its
// own.
fn is_bystanders(terms: Terms, duration: Amount, all: [Amount], named: [Mention]) -> Bool {
  part = timed_bystander(terms, named, duration) else return false
  is_rest(terms, part) or all.any(it => timed_bystander(terms, named, it) is none)
}

// "Five times in 20 seconds" and "five times, about 20 seconds" already give the whole time.
fn total(terms: Terms, duration: Amount, times: Amount?) -> Size {
  (before, after) = (terms.at(duration.first - 1), terms.at(duration.last + 1))
  is_whole = before is "in" | "over" | "within"
    or terms.at(duration.first - 2) == "total"
    or after is "total" | "altogether"
    or terms.at(duration.last + 2) is "all" | "total"

  count = times else return duration.value
  between = terms.all[min(count.last, duration.first)..duration.first]
  is_summed_up = after != "each" and between.any(term => term.text is "," | "(")
  if is_whole or is_summed_up { duration.value } else { duration.value * count.value }
}

// The parts of the client that a clause works on. They become the focus.
fn targets_of(
  terms: Terms,
  clause: Clause,
  named: [Mention],
  edit focus: List<Mention>,
) -> List<Mention> {
  claim every it in result + focus { (old focus).has(it) or named.has(it) and is_touched(it) }

  here = named.filter(it => clause.has(it.head))
  verb = plain_form(terms.at(clause.verb else -1))
  var targets = here.filter(it => it.owner == :client and it.role == :worked)
  if targets.is_empty() and (techniques.has(verb) or placings.has(verb) or clause.verb is none) {
    targets = here.filter(it => it.owner == :client and it.role == :passed)
  }

  if not targets.is_empty() {
    focus = copy targets
  } else if here.any(it => it.owner == :student and it.role == :worked) {
    // After "Shake out your hands", a "Continue for 10 seconds" isn't about the client either.
    if techniques.has(verb) { focus.clear() }
  } else if carries_on(terms, clause) {
    targets = focus
  }

  targets
}

// The words that can stand for whatever is being worked, as in "hold the stretch".
const stand_ins = vocabulary("""
  it this that there here again back forward deeper stretch pressure position pose twist weight
  point points line lines sen spot area muscle muscles first second third more still steady
  """)

// Whether a clause goes on with the focus. "Hold the stretch" does, and "Warm the oil" doesn't.
fn carries_on(terms: Terms, clause: Clause) -> Bool {
  verb = clause.verb else return is_only_a_time(terms, clause)
  if grammar.is_forbidden(terms, verb) { return false }
  var object = verb + 1
  while grammar.is_determiner(terms.at(object)) { object += 1 }
  word = terms.at(grammar.phrase_head(terms, object))
  has_no_object = terms.is_break(verb + 1)
    or grammar.prepositions.has(terms.at(verb + 1))
    or grammar.conjunctions.has(word)
    or word.ends_with("ly")
    or word == "twice"
    or numbers.number_at(terms, verb + 1) is not none

  techniques.has(plain_form(terms.at(verb))) and (has_no_object or stand_ins.has(word))
}

// "Press her calf. 30 seconds."
fn is_only_a_time(terms: Terms, clause: Clause) -> Bool {
  var at = clause.from
  while at < clause.to
      and (not clause.has(at) or terms.is_break(at) or terms.at(at) is "for" | "about" | "then") {
    at += 1
  }

  numbers.number_at(terms, at) is some(number) and number.next + 2 >= clause.to
}
