// The times that follow from the script, and the area that the teacher has picked out.
import ./editor { Cell, cells_by }
import ./rules/anatomy { Area }
import ./rules/balance { Timetable }
import ./rules/verdict { Verdict }

// There's one for each sequence.
pub live timetables = editor.script.sequences.map(it => Timetable.of(it.sentences))
pub live totals = balance.totals(@timetables)
pub live imbalances = balance.imbalances(@totals)
pub live verdict = Verdict.of(@timetables, @totals)

// Where each one-sided time is that wasn't read.
pub live unread = cells_by(row => @timetables[row.sequence_at].unread[row.sentence_at])

pub live unread_notice =
  "{@unread.size.with_noun("one-sided time wasn’t", "one-sided times weren’t")} read"

// Where each one-sided row is that's marked "check time".
pub live unchecked = cells_by(row => Int(@timetables[row.sequence_at].unchecked[row.sentence_at]))

pub live unchecked_notice =
  "{@unchecked.size.with_noun("set time needs", "set times need")} checking"

pub live headline = match @verdict {
  :untimed => "Nothing is timed yet"
  :even => "Both sides are even"
  :unknown => if @unread.is_empty() { @unchecked_notice } else { @unread_notice }
  :uneven(areas) => "{areas.with_noun("area is", "areas are")} uneven"
}

var picked: Area? = none

// An area that has lost all its time has nothing left to show.
pub live spotlight = @totals.first_where(it => it.area == @picked and it.left + it.right > 0)?.area

pub fn toggle_spotlight(area: Area) {
  if @spotlight == area { @picked = none } else { show(area) }
}

// Marks the sentences that spend time on an area, and goes to the first that's uneven.
fn show(area: Area) {
  @picked = area
  found = sentences_on(area)
  (cell, _) = found.first_where(((_, is_uneven)) => is_uneven) else found.first() else return
  Window.scroll_into_view(cell.id())
}

// Each sentence that spends time on an area, and whether it does so unevenly.
fn sentences_on(area: Area) -> List<(Cell, Bool)> {
  editor.rows.filter_map(row => {
    time = @timetables[row.sequence_at].sentence_on(row.sentence_at, area)
    if time.left + time.right > 0 { (row.cell, time.left != time.right) } else { none }
  })
}
