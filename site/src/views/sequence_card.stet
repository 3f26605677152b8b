// One sequence, with its two passages side by side.
import ../editor { Cell }
import ../rules/script { Sequence }
import ../rules/sentence { Sentence }
import ./copy_field { CopyField }

pub view SequenceCard(sequence: Sequence, number: Int) {
  <section class="sequence" aria-label="Sequence {number}">
    <header>
      <span class="sequence-number" aria-hidden="true">"{number}"</span>
      <input
        class="title-field"
        aria-label="Name of sequence {number}"
        placeholder="Name this sequence"
        value={sequence.title}
        on.input={editor.set_sequence_title(sequence.id, value)}
      />
    </header>
    <div class="passage-heads">
      <h3>"{sequence.first_side.title} side"</h3>
      <h3>"{sequence.first_side.other().title} side"</h3>
    </div>
    for i, sentence in sequence.sentences {
      <div class="copies">
        for side in [sequence.first_side, sequence.first_side.other()] key side {
          words = sentence.on(side) else continue
          <CopyField
            cell={Cell { sequence: sequence.id, sentence: sentence.id, side }}
            words={words}
            label="{side.title} {number}.{i + 1}"
          />
        }
      </div>
    }
  </section>
}
