// Follows the focus, which is what a passage is working on, from clause to clause.
import ./carrying_on { carries_on }
import ./clauses { Clause }
import ./credits { Place }
import ./crossings { Crossing }
import ./durations { Amount }
import ./each_side { says_each_side }
import ./grammar { plain_form, techniques }
import ./mentions { Mention }
import ./part_sides { on_each_side }
import ./pauses { is_pause }
import ./placings { placings }
import ./reading { Reach }
import ./second_sides { is_second_crossing }
import ./terms { Terms }

// What a clause does with the focus. One that `foretells` only says what comes next, as in "before
// stretching her hip", so its parts become the focus only if there's none.
pub type FocusChange =
  | works(List<Mention>)
  | foretells(List<Mention>)
  | crosses(Crossing)
  | goes_on
  | goes_to_each_side
  | leaves
  | waits

// A part after a crossing, which is on the side that's named, or else across from where it was,
// unless just one side of it had been worked. This is kept apart from `applied_to`, so that a slip
// there breaks the proofs.
spec fn crossed_over(part: Mention, crossing: Crossing) -> Mention {
  across: Reach = if part.reach == :both or part.is_one_side_of_limb {
    part.reach
  } else if part.reach == :near {
    :far
  } else {
    :near
  }

  Mention { ..part, reach: crossing.reach else across }
}

// What's being worked after these changes, and on which side, if `earlier` was before them.
pub spec fn worked_after(earlier: [Mention], changes: [FocusChange]) -> [Mention] {
  if changes.size == 0 { return earlier }
  before = worked_after(earlier, changes[..changes.size - 1])
  match changes[changes.size - 1] {
    :works(parts) => parts
    :foretells(parts) => if before.size == 0 { parts } else { before }
    :crosses(crossing) => before.map(it => crossed_over(it, crossing))
    :goes_to_each_side => before.map(it => on_each_side(it))
    :goes_on | :waits => before
    :leaves => []
  }
}

pub spec fn is_touched(part: Mention) -> Bool {
  part.owner == :client and part.role is :worked | :passed
}

// Whether a part is one of these, on whichever side.
pub spec fn is_one_of(part: Mention, parts: [Mention]) -> Bool {
  any it in parts { it.owner == part.owner and it.areas == part.areas }
}

// A clause that names a part to work takes up that part, on its own side. It adds another side only
// by "on each side" or a crossing of its own, and it can't go on with the work and pass over such a
// crossing.
spec fn is_change_in(
  change: FocusChange,
  terms: Terms,
  clause: Clause,
  named: [Mention],
  crossed: [Crossing],
) -> Bool {
  is_each = says_each_side(terms, clause)
  own = named
    .filter(it => clause.has(it.head) and is_touched(it))
    .map(it => if is_each { on_each_side(it) } else { it })
  crossing = crossed.first_where(it => clause.has(it.last))
  match change {
    :works(parts) | :foretells(parts) => (every it in own { it.role != :worked or parts.has(it) })
      and every part in parts {
        any it in own {
          part == it or crossing is some(way) and part == crossed_over(it, way)
        }
      }
    else => (every it in own { it.role != :worked })
      and (if change is :crosses(way) { crossing == way })
      and (if change is :goes_on | :goes_to_each_side {
        crossing is none and is_each == (change is :goes_to_each_side)
      })
  }
}

// The change that each clause makes to the focus.
pub fn focus_changes(
  terms: Terms,
  all: [Clause],
  named: [Mention],
  stated: [Amount],
  crossed: [Crossing],
) -> List<FocusChange> {
  claim result.size == all.size
  claim every i, it in result { is_change_in(it, terms, all[i], named, crossed) }
  claim every i, it in result {
    if it is :foretells(_) {
      all[i].is_remark and stated.all(time => not all[i].has(time.first))
    }
  }

  var found = List<FocusChange>(), has_worked = false, is_elsewhere = false
  for clause in all {
    var change = change_in(terms, clause, named, crossed)

    // After "Stir the oil for 10 seconds", a "then clockwise" is still about the oil.
    if is_elsewhere and clause.verb is none and change is :goes_on {
      change = :waits
    } else {
      is_elsewhere = change is :waits and times_a_thing(terms, clause, stated)
    }

    // After "Press her calf before stretching her hip", a hold is still on the calf.
    if has_worked and clause.is_remark and not stated.any(it => clause.has(it.first)) {
      found.push(:foretells(if change is :works(parts) { parts } else { [] }))
    } else {
      has_worked = change is not :leaves | :waits
      found.push(change)
    }
  }

  found
}

// Whether a clause that works nothing spends time on something else, and isn't just a pause.
fn times_a_thing(terms: Terms, clause: Clause, stated: [Amount]) -> Bool {
  stated.any(it => clause.has(it.first) and not is_pause(terms, it))
    and terms.all[clause.from..clause.to].any(it => it.text is "the" | "your")
}

fn change_in(terms: Terms, clause: Clause, named: [Mention], crossed: [Crossing]) -> FocusChange {
  claim is_change_in(result, terms, clause, named, crossed) and result is not :foretells(_)

  here = named.filter(it => clause.has(it.head))
  verb = plain_form(terms.at(clause.verb else -1))
  var parts = here.filter(it => it.owner == :client and it.role == :worked)
  if parts.is_empty() and (techniques.has(verb) or placings.has(verb) or clause.verb is none) {
    parts = here.filter(it => it.owner == :client and it.role == :passed)
  }

  crossing = crossed.first_where(it => clause.has(it.last))
  if not parts.is_empty() {
    if says_each_side(terms, clause) { parts = parts.map(it => on_each_side(it)) }
    prove is_change_in(:works(parts), terms, clause, named, crossed)

    if crossing is some(it) and is_second_crossing(terms, parts[0], it) {
      parts.append(parts.map(part => it.applied_to(part)))
    }

    :works(parts)
  } else if here.any(it => it.owner == :student and it.role == :worked) {
    // After "Shake out your hands", a "Continue for 10 seconds" isn't about the client either.
    if techniques.has(verb) { :leaves } else { :waits }
  } else if crossing is some(it) {
    if clause.verb is none or techniques.has(verb) or verb == "switch" {
      :crosses(it)
    } else {
      :waits
    }
  } else if carries_on(terms, clause) {
    if says_each_side(terms, clause) { :goes_to_each_side } else { :goes_on }
  } else {
    :waits
  }
}

// Moves the focus on, and returns the parts that get the clause's time.
pub fn FocusChange.follow(self, edit focus: List<Mention>) -> List<Mention> {
  match self {
    :works(parts) => focus = copy parts
    :foretells(parts) => if focus.is_empty() { focus = copy parts }
    :crosses(crossing) => focus = focus.map(it => crossing.applied_to(it))
    :goes_on => {}
    :goes_to_each_side => focus = focus.map(it => on_each_side(it))
    :leaves => focus.clear()
    :waits => return []
  }

  copy focus
}
