// Works out where the time in a sentence is spent.
import ./anatomy { Area }
import ./bystanders { is_rest, timed_bystander }
import ./clauses { Clause, clauses, holders }
import ./credits { Credit, Place, credit }
import ./crossings { Crossing, crossings }
import ./durations { Amount, count_at, durations, is_total, repeats }
import ./focus { FocusChange, focus_changes, is_one_of, is_touched, worked_after }
import ./mentions { Mention, mentions }
import ./pauses { is_pause }
import ./reading { Reading }
import ./terms { Terms }
import ./unread { unread_lengths, unread_repeats }

// `uncounted` is the seconds that are stated but aren't spent on the client, such as a pause.
// `unread` is how many times and repeats are written, and add nothing because they weren't read.
pub data Timing { credits: List<Credit> = [], uncounted: Int = 0, unread: Size = 0 }

pub spec fn Timing.seconds(self) -> Int { @credits.sum(it => Int(it.seconds)) + @uncounted }

// What becomes of one stated time. It's multiplied by `count`, and its targets share it unless it's
// for each of them. With no targets, it isn't counted.
pub data Stint {
  stated: Amount,
  count: Amount? = none,
  targets: List<Mention> = [],
  is_for_each: Bool = false,
}

spec fn Stint.seconds(self) -> Int {
  @stated.value * (@count?.value else 1) * if @is_for_each { @targets.size } else { 1 }
}

// A sentence's stints, how many of its times weren't read, and the focus that it leaves behind.
data Plan { stints: List<Stint>, unread: Size, focus: List<Mention> }

// Whether a part is being worked, on this very side, once these changes have followed `earlier`.
spec fn is_among(part: Mention, earlier: [Mention], changes: [FocusChange]) -> Bool {
  worked_after(earlier, changes).has(part)
}

// Whether a place on the client is being worked, on this very side, after one of these changes.
pub spec fn is_on(place: Place, earlier: [Mention], changes: [FocusChange]) -> Bool {
  any i in 0..changes.size {
    credits.is_clients(place, worked_after(earlier, changes[..i + 1]))
  }
}

// Whether an area is in one of these parts of the client, on whichever side.
pub spec fn is_in(area: Area, parts: [Mention]) -> Bool {
  any it in parts { it.owner == :client and it.areas.has(area) }
}

pub spec fn changes_in(reading: Reading) -> [FocusChange] {
  (named, stated) = (mentions(reading), durations(reading))
  crossed = crossings(reading, named)
  focus_changes(
    reading.terms,
    clauses(reading.terms, named, stated, crossed),
    named,
    stated,
    crossed,
  )
}

pub spec fn touched(reading: Reading) -> [Mention] {
  mentions(reading).filter(it => is_touched(it))
}

// If nothing is repeated, the counted and uncounted seconds add up to just what's written.
pub spec fn adds_up(timing: Timing, reading: Reading) -> Bool {
  if repeats_nothing(reading.terms) {
    timing.seconds() == durations(reading).sum(it => Int(it.value))
  }
}

// `focus` is what the passage was working on, which is what "Hold for 10 seconds" refers to.
pub fn time_sentence(reading: Reading, edit focus: List<Mention>) -> Timing {
  // Time goes only to a part of the client that this sentence works on, or that was the focus. So
  // one that's lain on, watched or steadied gets none, and a later hold can't give it any.
  spec allowed = (old focus) + touched(reading)
  claim every given in result.credits { is_in(given.place.area, allowed) }
  claim every it in focus { is_one_of(it, allowed) }

  // It goes to the side that's being worked. After a crossing, that's the side that was named, or
  // across from the last one for "the other side".
  claim every given in result.credits { is_on(given.place, old focus, changes_in(reading)) }
  claim focus == worked_after(old focus, changes_in(reading))

  // The counted and uncounted seconds add up to the stated times, each with its repeats.
  spec planned = plan(
    reading.terms,
    mentions(reading),
    durations(reading),
    crossings(reading, mentions(reading)),
    old focus,
  )
  claim result.seconds() == planned.stints.sum(it => it.seconds())
  claim is_permutation(planned.stints.map(it => it.stated), durations(reading))
  claim adds_up(result, reading)

  // Nothing counts but the words, the parts and the times that are read.
  claim result == Timing.of(planned.stints, planned.unread) and focus == planned.focus

  named = mentions(reading)
  Plan { stints, unread, focus: next } =
    plan(reading.terms, named, durations(reading), crossings(reading, named), focus)
  focus = next
  Timing.of(stints, unread)
}

fn Timing.of(stints: [Stint], unread: Size) -> Timing {
  claim result.seconds() == stints.sum(it => it.seconds())
  claim every given in result.credits {
    any it in stints { credits.is_clients(given.place, it.targets) }
  }

  var timing = Timing { unread }
  for i, stint in stints {
    invariant timing.seconds() == stints[..i].sum(it => it.seconds())

    timing.spend(stint)
  }

  timing
}

fn Timing.spend(edit self, stint: Stint) {
  claim @seconds() == (old self).seconds() + stint.seconds()
  claim every given in @credits {
    (old @credits).has(given) or credits.is_clients(given.place, stint.targets)
  }

  seconds = stint.stated.value * (stint.count?.value else 1)
  if not stint.is_for_each { return @add(seconds, stint.targets) }
  for i, target in stint.targets {
    invariant @seconds() == (old self).seconds() + i * seconds

    @add(seconds, [target])
  }
}

fn Timing.add(edit self, seconds: Size, targets: [Mention]) {
  shares = credit(seconds, targets)
  if shares.is_empty() { @uncounted += seconds }
  @credits.append(shares)
}

// A time is multiplied only by a count that the sentence gives, or by "each" and its parts.
spec fn is_repeated_as_written(terms: Terms, stint: Stint) -> Bool {
  is_written(terms, stint.count)
    and if stint.is_for_each {
      stint.targets.size > 1
        and any at in 0..terms.size() { at == stint.stated.last + 1 and terms.at(at) == "each" }
    }
}

spec fn is_written(terms: Terms, count: Amount?) -> Bool {
  count is none or any at in 0..terms.size() { count_at(terms, at) == count }
}

spec fn repeats_nothing(terms: Terms) -> Bool {
  every at in 0..terms.size() { terms.at(at) != "each" and count_at(terms, at) is none }
}

spec fn follows_its_clause(
  stint: Stint,
  earlier: [Mention],
  all: [Clause],
  changes: [FocusChange],
) -> Bool {
  any i in 0..changes.size {
    all[i].has(stint.stated.first)
      and every it in stint.targets { is_among(it, earlier, changes[..i + 1]) }
  }
}

fn plan(
  terms: Terms,
  named: [Mention],
  stated: [Amount],
  crossed: [Crossing],
  earlier: [Mention],
) -> Plan {
  proved require every it in stated { 0 <= it.first < terms.size() }

  // Each stated time is spent just once.
  claim is_permutation(result.stints.map(it => it.stated), stated)
  claim every it in result.stints { is_repeated_as_written(terms, it) }
  claim if repeats_nothing(terms) {
    result.stints.sum(it => it.seconds()) == stated.sum(it => Int(it.value))
  }

  spec allowed = earlier + named.filter(it => is_touched(it))
  claim every stint in result.stints {
    every it in stint.targets { is_one_of(it, allowed) }
  }

  claim every it in result.focus { is_one_of(it, allowed) }

  // Each time goes to what's being worked in its own clause.
  spec in_order = clauses(terms, named, stated, crossed)
  spec due = focus_changes(terms, in_order, named, stated, crossed)
  claim every it in result.stints { follows_its_clause(it, earlier, in_order, due) }
  claim result.focus == worked_after(earlier, due)

  var stints = List<Stint>(), focus: List<Mention> = earlier
  var earlier_count: Amount? = none
  all = clauses(terms, named, stated, crossed)
  changes = focus_changes(terms, all, named, stated, crossed)
  for i, clause in all {
    invariant stints.map(it => it.stated) == all[..i].flat_map(it => times_in(it, stated))
    invariant every it in stints { is_repeated_as_written(terms, it) }
    invariant is_written(terms, earlier_count)
    invariant every stint in stints {
      every it in stint.targets { is_one_of(it, allowed) }
    }

    invariant every it in focus { is_one_of(it, allowed) }
    invariant every it in stints { follows_its_clause(it, earlier, all, changes) }
    invariant focus == worked_after(earlier, changes[..i])

    if changes[i] is :foretells(_) and not focus.is_empty() { continue }
    targets = changes[i].follow(edit focus)
    prove focus == worked_after(earlier, changes[..i + 1])
    prove every it in targets + focus { is_one_of(it, allowed) }
    here = stated.filter(it => clause.has(it.first))
    count = count_in(terms, clause)
    has_own_parts = changes[i] is :works(_) and targets.size > 1
    added = here.map(duration => {
      // In "Press three times and hold for 5 seconds each", the count is a clause away.
      is_each = terms.at(duration.last + 1) == "each"
      times = count else if is_each and not has_own_parts { earlier_count } else { none }
      multiplier = if times is some(it) and is_whole_time(terms, duration, it) {
        none
      } else {
        times
      }

      if is_pause(terms, duration) or is_bystanders(terms, duration, here, named) {
        Stint { stated: duration, count: multiplier }
      } else {
        // "Each" is about the count if that comes first, and otherwise about the parts.
        is_counted_first = times is some(it) and it.first < duration.first
        is_for_each = is_each and not is_counted_first and targets.size > 1
        Stint { stated: duration, count: multiplier, targets, is_for_each }
      }
    })

    prove every it in added {
      all[i].has(it.stated.first)
        and every part in it.targets { is_among(part, earlier, changes[..i + 1]) }
    }

    prove every it in added { follows_its_clause(it, earlier, all, changes) }
    stints.append(added)
    earlier_count = count
  }

  proof clauses_share_out(all, stated)
  prove if repeats_nothing(terms) {
    stints.sum(it => it.seconds()) == stated.sum(it => Int(it.value))
  } by {
    prove every it in stints { it.seconds() == it.stated.value }
    prove stints.sum(it => it.seconds()) == stints.map(it => it.stated).sum(it => Int(it.value))
    permutation_sum(stints.map(it => it.stated), stated, it => Int(it.value))
  }

  unread = unread_lengths(terms, stated) + unread_repeats(terms, named, all, stints)
  Plan { stints, unread, focus }
}

spec fn times_in(clause: Clause, stated: [Amount]) -> [Amount] {
  stated.filter(it => clause.has(it.first))
}

// If no time is in two clauses, then going through the clauses meets each of their times once.
proof fn clauses_share_out(all: [Clause], stated: [Amount]) {
  require every it in stated { holders(all, it.first) <= 1 }
  claim is_permutation(
    all.flat_map(it => times_in(it, stated)),
    stated.filter(it => holders(all, it.first) == 1),
  )

  if all.size > 0 { clauses_share_out(all[..all.size - 1], stated) }
}

fn count_in(terms: Terms, clause: Clause) -> Amount? {
  claim is_written(terms, result)

  var from = clause.from
  loop {
    count = try repeats(terms, from, clause.to)
    if clause.has(count.first) { return count }
    from = count.last + 1
  }
}

// A time that's stated of a bystander is the work's too, unless it's a rest or the work has its
// own.
fn is_bystanders(terms: Terms, duration: Amount, all: [Amount], named: [Mention]) -> Bool {
  part = timed_bystander(terms, named, duration) else return false
  is_rest(terms, part) or all.any(it => timed_bystander(terms, named, it) is none)
}

// "Five times in 20 seconds" and "five times, about 20 seconds" already give the whole time.
fn is_whole_time(terms: Terms, duration: Amount, count: Amount) -> Bool {
  (before, after) = (terms.at(duration.first - 1), terms.at(duration.last + 1))
  between = terms.all[min(count.last, duration.first)..duration.first]
  before is "in" | "over" | "within"
    or is_total(terms, duration)
    or after != "each" and between.any(term => term.text is "," | "(")
}
