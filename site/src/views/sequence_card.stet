// One sequence, with its two passages side by side.
import icons { Icon }
import extra/sortable { Sortable }
import widgets/floating
import widgets/menus
import widgets/toasts
import ../editor
import ../rules/balance { Timetable, length_of }
import ../rules/phrasing { clock }
import ../rules/script { Sequence }
import ./sentence_row { SentenceRow }

pub view SequenceCard(sequence: Sequence, timetable: Timetable, number: Int, is_last: Bool) {
  <section class="sequence" aria-label="Sequence {number}">
    <header>
      <span class="sequence-number" aria-hidden="true">"{number}"</span>
      <input
        id="sequence-{sequence.id}"
        class="title-field"
        aria-label="Name of sequence {number}"
        placeholder="Name this sequence"
        value={sequence.title}
        on.input={editor.set_sequence_title(sequence.id, value)}
      />
      <SequenceMenu sequence={sequence} number={number} is_last={is_last}/>
    </header>
    <div class="passage-heads">
      for side in sequence.sides() key side {
        <h3>
          "{side.title} side " <span class="length">{clock(length_of(timetable.on(side)))}</span>
        </h3>
      }
    </div>
    <Sortable
      items={sequence.sentences}
      id={sentence => sentence.id}
      name={sentence => sentence.wording.text}
      label="Sentences of sequence {number}"
      by_handle_only
      class="sentences"
      on.move={editor.move_sentence(sequence.id, value)}
    >
      view row(sentence) {
        at = sequence.position_of(sentence.id) else return
        <SentenceRow
          sequence={sequence.id}
          sides={sequence.sides()}
          sentence={sentence}
          left={timetable.left[at]}
          right={timetable.right[at]}
          number="{number}.{at + 1}"
        />
      }
    </Sortable>
    <footer>
      <button
        class="ghost small"
        aria-label="Add a sentence to sequence {number}"
        on.click={editor.add_sentence(sequence.id)}
      >
        <Icon name={icons.plus}/>"Add a sentence"
      </button>
    </footer>
  </section>
}

view SequenceMenu(sequence: Sequence, number: Int, is_last: Bool) {
  fn remove() {
    editor.remove_sequence(sequence.id)
    toasts.show("Sequence removed. Undo brings it back.")
  }

  second_side = sequence.first_side.other()

  <menus.Menu
    class="ghost icon"
    aria-label="Options for sequence {number}"
    placement={floating.Placement { align: :end }}
  >
    view label() { <Icon name={icons.ellipsis}/> }
    <menus.MenuItem on.click={editor.start_on(sequence.id, second_side)}>
      "Start on the {second_side.name} side"
    </menus.MenuItem>
    <menus.MenuItem disabled={number == 1} on.click={editor.move_sequence(sequence.id, -1)}>
      "Move up"
    </menus.MenuItem>
    <menus.MenuItem disabled={is_last} on.click={editor.move_sequence(sequence.id, 1)}>
      "Move down"
    </menus.MenuItem>
    <menus.MenuItem class="danger" on.click={remove()}>"Remove this sequence"</menus.MenuItem>
  </menus.Menu>
}
