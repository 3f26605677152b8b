// What the page says of the whole script: do both sides of the client get the same time?
import ./balance { AreaTime, Timetable, imbalances }
import ./script { Script }

// `unknown` is for totals that don't differ, but leave out a time that only one side gets, or have
// one that needs checking.
pub type Verdict = untimed | even | unknown | uneven(areas: Size)

pub fn Verdict.is_warning(self) -> Bool { self is :unknown | :uneven(_) }

pub fn Verdict.of(timetables: [Timetable], totals: [AreaTime]) -> Verdict {
  spec differs = any it in totals { it.left != it.right }
  spec is_in_doubt = any it in timetables {
    (any times in it.unread { times > 0 }) or it.unchecked.has(true)
  }

  // The sides are called even just when some time is counted, no area differs and no one-sided time
  // is unread or needs checking.
  claim (result == :even)
    == (not differs and not is_in_doubt and any it in totals { it.left + it.right > 0 })

  // Such a time never hides an imbalance, and is never passed over in silence.
  claim (result is :uneven(_)) == differs
  claim (result == :unknown) == (is_in_doubt and not differs)

  areas = imbalances(totals).size
  if areas > 0 { return :uneven(areas) }
  if timetables.any(it => it.unread.any(times => times > 0) or it.unchecked.has(true)) {
    return :unknown
  }

  if totals.any(it => it.left + it.right > 0) { :even } else { :untimed }
}

// However the totals come out, the page warns while a one-sided row is marked "check time".
pub proof fn never_even_while_unchecked(
  script: Script,
  timetables: [Timetable],
  totals: [AreaTime],
) {
  require timetables.size == script.sequences.size
  require every i, it in script.sequences {
    Timetable.of(it.sentences) returns _ and timetables[i] == Timetable.of(it.sentences)
  }

  require any sequence in script.sequences {
    any it in sequence.sentences { it.is_one_sided and it.needs_check() }
  }

  claim if Verdict.of(timetables, totals) returns verdict {
    verdict != :even and verdict.is_warning()
  }
}
