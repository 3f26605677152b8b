// The field for one copy of a sentence. A textarea can't color its words, so its own text is
// invisible, and the same words are drawn in color just behind it.
import ../editor { Cell }
import ../rules/markup { spans }
import ../rules/wording { Wording }

pub view CopyField(cell: Cell, words: Wording, label: Str) {
  live painted = spans(words)

  <div class="copy-field">
    <div class="painted" aria-hidden="true">
      for i, span in @painted key i {
        <span class="ink-{span.ink.name}" class.swapped={span.is_swapped}>{span.text}</span>
      }
    </div>
    <textarea
      id={cell.id()}
      rows="1"
      aria-label={label}
      placeholder="Write or paste here"
      value={words.text}
      on.input={
        caret = if event.is_composing { none } else { some(event.selection?.1 else value.size) }
        editor.retype(cell, value, caret)
      }
      on.keydown={
        is_at_start = event.key == "Backspace" and event.selection == (0, 0)
        if is_at_start and editor.join_with_previous(cell) { event.prevent_default() }
      }
    ></textarea>
  </div>
}
