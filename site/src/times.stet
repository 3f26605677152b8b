// The times that follow from the script, and the area that the teacher has picked out.
import ./editor { Cell }
import ./rules/anatomy { Area }
import ./rules/balance { Timetable }
import ./rules/verdict { Verdict }

// There's one for each sequence.
pub live timetables = editor.script.sequences.map(it => Timetable.of(it.sentences))
pub live totals = balance.totals(@timetables)
pub live imbalances = balance.imbalances(@totals)
pub live verdict = Verdict.of(@timetables, @totals)

// Where each one-sided time is that wasn't read.
pub live unread = cells_by((timetable, at) => timetable.unread[at])

pub live unread_notice =
  "{@unread.size.with_noun("one-sided time wasn’t", "one-sided times weren’t")} read"

// Where each one-sided row is that's marked "check time".
pub live unchecked = cells_by((timetable, at) => if timetable.unchecked[at] { 1 } else { 0 })

pub live unchecked_notice =
  "{@unchecked.size.with_noun("set time needs", "set times need")} checking"

pub live headline = match @verdict {
  :untimed => "Nothing is timed yet"
  :even => "Both sides are even"
  :unknown => if @unread.is_empty() { @unchecked_notice } else { @unread_notice }
  :uneven(areas) => "{areas.with_noun("area is", "areas are")} uneven"
}

// Lists each sentence as many times as `count` says, given its timetable and its place in that.
fn cells_by(count: fn(Timetable, Int) -> Size) -> List<Cell> {
  var found = List<Cell>()
  for i, sequence in editor.script.sequences {
    for j, sentence in sequence.sentences {
      cell = Cell { sequence: sequence.id, sentence: sentence.id, side: sentence.written_on }
      found.grow_by(count(@timetables[i], j), cell)
    }
  }

  found
}

var picked: Area? = none

// An area that has lost all its time has nothing left to show.
pub live spotlight = @totals.first_where(it => it.area == @picked and it.left + it.right > 0)?.area

pub fn toggle_spotlight(area: Area) {
  if @spotlight == area { @picked = none } else { show(area) }
}

// Marks the sentences that spend time on an area, and goes to the first that's uneven.
fn show(area: Area) {
  @picked = area
  found = sentences_on(area)
  (cell, _) = found.first_where(((_, is_uneven)) => is_uneven) else found.first() else return
  Window.scroll_into_view(cell.id())
}

fn sentences_on(area: Area) -> List<(Cell, Bool)> {
  var found = List<(Cell, Bool)>()
  for i, sequence in editor.script.sequences {
    for j, sentence in sequence.sentences {
      time = @timetables[i].sentence_on(j, area)
      cell = Cell { sequence: sequence.id, sentence: sentence.id, side: sentence.written_on }
      if time.left + time.right > 0 { found.push((cell, time.left != time.right)) }
    }
  }

  found
}
