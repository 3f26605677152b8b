// Where the teacher says what a "left" or a "right" means, when the page isn't sure or is wrong.
import icons { Icon }
import widgets/floating
import widgets/menus
import ../editor { Cell }
import ../rules/markup { Note, ink_of }
import ../rules/questions { questions }
import ../rules/sentence { Sentence }
import ../rules/sides { opposite }
import ../rules/wording { Ruling }

// A side is unclear until the word after it has been typed, so a new question waits for a pause.
const pause = 1200ms

// Asks about the first word that's in doubt.
pub view Question(cell: Cell, sentence: Sentence) {
  var is_due = true
  live doubtful = questions(sentence)

  task wait_for_pause {
    restart on @doubtful

    if @doubtful.is_empty() {
      @is_due = false
    } else {
      await sleep(pause)
      @is_due = true
    }
  }

  if @is_due and @doubtful.first() is some(note) {
    <div class="question" role="group" aria-label="A word to check">
      <p>
        if sentence.is_one_sided {
          "Does “{note.in_context(note.word)}” name a side? That decides where the time goes."
        } else {
          "Should “{note.in_context(note.word)}” be “{note.in_context(opposite(note.word))}” "
          "on the {cell.side.other().name} side?"
        }
      </p>
      <button class="small" on.click={editor.rule(cell, note.nth, :client)}>
        "Yes, the client’s"
      </button>
      <button class="small" on.click={editor.rule(cell, note.nth, :student)}>
        "Yes, the student’s"
      </button>
      <button class="small" on.click={editor.rule(cell, note.nth, :not_a_side)}>"No"</button>
    </div>
  }
}

pub view WordsButton(cell: Cell, notes: List<Note>, label: Str, ...button) {
  <menus.Popover
    popup_label="Lefts and rights"
    placement={floating.Placement { align: :end }}
    aria-label="Lefts and rights in {label}"
    ...
  >
    view label() { <Icon name={icons.arrow_left_right}/>"Words" }
    <div class="rulings">
      for note in notes {
        <label>
          <span class="phrase">
            {note.before}
            <span class="ink-{ink_of(note.meaning).name}">{note.word}</span>
            {note.after}
          </span>
          <select
            aria-label="Meaning of “{note.in_context(note.word)}”"
            value={note.ruling}
            on.change={editor.rule(cell, note.nth, value)}
          >
            for ruling in Ruling.all key ruling {
              <option value={ruling.name}>{option_text(ruling, note)}</option>
            }
          </select>
        </label>
      }
      <small>"This copy keeps its words, and the other one follows."</small>
    </div>
  </menus.Popover>
}

fn option_text(ruling: Ruling, note: Note) -> Text {
  match ruling {
    :unruled if note.ruling == :unruled => "Read as {note.meaning.description()}"
    :unruled => "Let the page decide"
    :client => "The client’s side: swap it"
    :student => "The student’s side: swap it"
    :not_a_side => "Not a side: keep “{note.word}” in both"
  }
}
