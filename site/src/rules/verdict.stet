// What the page says of the whole script: do both sides of the client get the same time?
import ./balance { AreaTime, Timetable, imbalances }

// `unknown` is for totals that don't differ, but leave out a time that only one side gets.
pub type Verdict = untimed | even | unknown | uneven(areas: Size)

pub fn Verdict.is_warning(self) -> Bool { self is :unknown | :uneven(_) }

pub fn Verdict.of(timetables: [Timetable], totals: [AreaTime]) -> Verdict {
  spec differs = any it in totals { it.left != it.right }
  spec is_missing = any it in timetables {
    any times in it.missing { times > 0 }
  }

  // The sides are called even just when some time is counted, no area differs and no one-sided time
  // is missing.
  claim (result == :even)
    == (not differs and not is_missing and any it in totals { it.left + it.right > 0 })

  // A missing time never hides an imbalance, and is never passed over in silence.
  claim (result is :uneven(_)) == differs
  claim (result == :unknown) == (is_missing and not differs)

  areas = imbalances(totals).size
  if areas > 0 { return :uneven(areas) }
  if timetables.any(it => it.missing.any(times => times > 0)) { return :unknown }
  if totals.any(it => it.left + it.right > 0) { :even } else { :untimed }
}
