// The script that's being edited, which is saved in the browser. Views read it from here, and
// change it only by calling the functions here.
import storage
import ./rules/example { example }
import ./rules/script { Script, Sequence }
import ./rules/sides { Side }

// One side's copy of one sentence.
pub data Cell { sequence: Int, sentence: Int, side: Side }

pub fn Cell.id(self) -> HtmlName { "copy-{@sequence}-{@sentence}-{@side.name}" }

live saved = storage.slot("script", example(), area: :unsent)

pub live script = @saved.value

fn change<R: Owned>(make_change: pure fn(edit Script) -> R) -> R {
  @saved.change(it => make_change(edit it))
}

// Another tab may have removed the sequence, and then nothing happens.
fn change_sequence(id: Int, make_change: pure fn(edit Sequence)) {
  change(whole => if edit whole.sequences.first_where(it => it.id == id) is some(found) {
    make_change(edit found)
  })
}

pub fn set_title(title: Str) { change(it => it.title = title) }

pub fn set_sequence_title(id: Int, title: Str) { change_sequence(id, it => it.title = title) }

pub fn retype(cell: Cell, text: Str) {
  change_sequence(cell.sequence, sequence => {
    at = sequence.position_of(cell.sentence) else return
    sequence.sentences[at] = sequence.sentences[at].retyped(cell.side, text)
  })
}
