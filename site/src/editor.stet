// The script that's being edited, which is saved in the browser. Views read it from here, and
// change it only by calling the functions here.
import storage
import extra/sortable
import extra/undo
import ./rules/example { example }
import ./rules/questions { questions }
import ./rules/script { Caret, Script, Sequence }
import ./rules/sentence { Sentence }
import ./rules/set_times { SetLine }
import ./rules/sides { Side }
import ./rules/wording { Ruling }

// One side's copy of one sentence.
pub data Cell { sequence: Int, sentence: Int, side: Side }

pub fn Cell.id(self) -> HtmlName { "copy-{@sequence}-{@sentence}-{@side.name}" }

live saved = storage.slot("script", example(), area: :unsent, on.outside_change: forget_history())

pub live script = @saved.value
pub live is_unreadable = @saved.is_unreadable

// A sentence, by the copy that it's written in and by its positions in the script.
pub data Row { cell: Cell, sequence_at: Int, sentence_at: Int }

// Every sentence of the script, in order.
pub live rows = rows_of(@script)

fn rows_of(whole: Script) -> List<Row> {
  var found = List<Row>()
  for sequence_at, sequence in whole.sequences {
    for sentence_at, sentence in sequence.sentences {
      cell = Cell { sequence: sequence.id, sentence: sentence.id, side: sentence.written_on }
      found.push(Row { cell, sequence_at, sentence_at })
    }
  }

  found
}

// Lists each sentence as many times as `count` says.
pub fn cells_by(count: fn(Row) -> Size) -> List<Cell> {
  var found = List<Cell>()
  for row in @rows { found.grow_by(count(row), row.cell) }
  found
}

// Where each word is that the teacher is asked about.
pub live doubts =
  cells_by(row => questions(@script.sequences[row.sequence_at].sentences[row.sentence_at]).size)

// Typing in one field is one step to undo, until it stops for this long.
const typing_pause = 2s

var history = undo.History<Script>.new(max_steps: 200)

// The field that was last typed in, and when.
var typing: (Text, Moment)? = none

pub live can_undo = @history.can_undo()
pub live can_redo = @history.can_redo()

// `field` names the field, if the change is a keystroke.
fn change<R: Owned>(make_change: pure fn(edit Script) -> R, field: Str? = none) -> R {
  before = copy @script
  outcome = @saved.change(it => make_change(edit it))
  if @script != before { remember(before, field) }
  outcome
}

fn remember(before: Script, field: Str?) {
  now = Clock.now()
  is_same_burst = @typing is some((last, time)) and field == last and now - time < typing_pause
  if not is_same_burst { @history.record(before) }
  @typing = if field is some(name) { ("{name}", now) } else { none }
}

pub fn step_back() {
  var restored = copy @script
  if @history.undo(edit restored) { @saved.set(restored) }
  @typing = none
}

pub fn step_forward() {
  var restored = copy @script
  if @history.redo(edit restored) { @saved.set(restored) }
  @typing = none
}

// Undoing past a change from another tab would erase that tab's work.
fn forget_history() {
  @history.clear()
  @typing = none
}

// Another tab may have removed the sequence, and then nothing happens.
fn change_sequence<R: Owned>(
  id: Int,
  make_change: pure fn(edit Sequence) -> R,
  field: Str? = none,
) -> R? {
  change(whole => {
    at = try whole.sequences.find_where(it => it.id == id)
    some(make_change(edit whole.sequences[at]))
  }, field: field)
}

fn change_sentence(cell: Cell, make_change: pure fn(edit Sentence)) {
  _ = change_sequence(cell.sequence, sequence => {
    if sequence.position_of(cell.sentence) is some(at) { make_change(edit sequence.sentences[at]) }
  })
}

fn move_caret(from: Cell, caret: Caret) {
  id = Cell { ..from, sentence: caret.sentence }.id()
  Window.focus(id)
  Window.place_caret(id, caret.text_before)
}

pub fn replace(next: Script) { change(it => it = copy next) }

pub fn set_title(title: Str) { change(it => it.title = title, field: "title") }

pub fn set_sequence_title(id: Int, title: Str) {
  _ = change_sequence(id, it => it.title = title, field: "title {id}")
}

// `caret` is none while an input method is composing a word, which a split would interrupt.
pub fn retype(cell: Cell, text: Str, caret: Int?) {
  moved = change_sequence(cell.sequence, sequence => {
    at = try sequence.position_of(cell.sentence)
    sequence.sentences[at] = sequence.sentences[at].retyped(cell.side, text)
    sequence.split(at, cell.side, try caret)
  }, field: cell.id())

  if moved is some(some(place)) { move_caret(cell, place) }
}

// Returns false if the sentence can't be joined to the one before.
pub fn join_with_previous(cell: Cell) -> Bool {
  joined = change_sequence(cell.sequence, sequence => {
    sequence.join_with_previous(try sequence.position_of(cell.sentence), cell.side)
  })

  some(some(place)) = joined else return false
  move_caret(cell, place)
  true
}

pub fn keep_to_side(cell: Cell) { change_sentence(cell, it => it.keep_to(cell.side)) }

pub fn mirror_again(cell: Cell) { change_sentence(cell, it => it.is_one_sided = false) }

pub fn rule(cell: Cell, nth: Size, ruling: Ruling) {
  change_sentence(cell, it => it.rule(cell.side, nth, ruling))
}

// With none, the page decides the time again.
pub fn set_time(cell: Cell, lines: List<SetLine>?) {
  change_sentence(cell, it => it.set_lines(lines))
}

pub fn add_sentence(sequence: Int) {
  (sentence, side) = change_sequence(sequence, it => (it.add_sentence(), it.first_side)) else return
  Window.focus(Cell { sequence, sentence, side }.id())
}

pub fn remove_sentence(sequence: Int, id: Int) {
  _ = change_sequence(sequence, it => it.sentences.retain(sentence => sentence.id != id))
}

pub fn move_sentence(sequence: Int, move: sortable.Move<Int>) {
  _ = change_sequence(sequence, it => move.apply(edit it.sentences, sentence => sentence.id))
}

pub fn add_sequence() {
  id = change(it => it.add_sequence())
  Window.focus("sequence-{id}")
}

pub fn remove_sequence(id: Int) {
  change(it => it.sequences.retain(sequence => sequence.id != id))
}

pub fn move_sequence(id: Int, by: Int) { change(it => it.move_sequence(id, by)) }

pub fn start_on(id: Int, side: Side) { _ = change_sequence(id, it => it.first_side = side) }
