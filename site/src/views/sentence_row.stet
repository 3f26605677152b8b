// One sentence, as it stands in each of the two passages.
import icons { Icon }
import ../editor { Cell }
import ../rules/markup
import ../rules/phrasing { clock, describe_credit }
import ../rules/sentence { Sentence }
import ../rules/sides { Side }
import ../rules/timing { Timing }
import ../rules/wording { Wording }
import ../times
import ./copy_field { CopyField }
import ./time_dialog { TimeDialog }
import ./word_rulings { Question, WordsButton }

// `number` is such as "1.2", for the second sentence of the first sequence.
pub view SentenceRow(
  sequence: Int,
  sides: List<Side>,
  sentence: Sentence,
  left: Timing,
  right: Timing,
  number: Str,
) {
  <div class="copies">
    for side in sides key side {
      cell = Cell { sequence, sentence: sentence.id, side }
      if sentence.on(side) is some(words) {
        <Copy
          cell={cell}
          words={words}
          timing={if side == :left { left } else { right }}
          sentence={sentence}
          number={number}
        />
      } else {
        <p class="absent">"Not on the {side.name} side"</p>
      }
    }
  </div>
  <button
    class="ghost icon small remove"
    aria-label="Remove sentence {number}"
    data-tip="Remove this sentence"
    on.click={editor.remove_sentence(sequence, sentence.id)}
  >
    <Icon name={icons.x}/>
  </button>
}

view Copy(cell: Cell, words: Wording, timing: Timing, sentence: Sentence, number: Str) {
  var is_setting_time = false
  live notes = markup.notes(words)

  is_one_sided = sentence.is_one_sided

  <div class="copy" class.lit={timing.credits.any(it => it.place.area == times.spotlight)}>
    <span class="side-name" aria-hidden="true">{cell.side.title}</span>
    <CopyField cell={cell} words={words} label="{cell.side.title} {number}"/>
    if cell.side == sentence.written_on { <Question cell={cell} sentence={sentence}/> }
    <footer>
      <ul class="credits">
        for i, credit in timing.credits key i { <li>{describe_credit(credit, cell.side)}</li> }
        if sentence.set_time is some(time) {
          if time.lines.is_empty() { <li class="uncounted">"takes no time"</li> }
          <li class="by-you">"set by you"</li>
          if time.needs_check() {
            <li
              class="unchecked"
              tabindex="0"
              data-tip="The words have changed since this time was set. If it’s still right, open Time and apply it again"
            >
              "check time"
            </li>
          }
        }
        if timing.uncounted > 0 {
          <li
            class="uncounted"
            tabindex="0"
            data-tip="No part of the client’s body is worked for this time"
          >
            "{clock(timing.uncounted)} not counted"
          </li>
        }
        if timing.unread > 0 {
          <li
            class="unread"
            tabindex="0"
            data-tip="A time or a repeat here isn’t in the totals. Write it out, as in “for 30 seconds”, or set it with Time"
          >
            "time not read"
          </li>
        }
      </ul>
      <div class="tools">
        if not words.text.is_blank() {
          <button
            class="ghost small tool"
            aria-label="Time of {cell.side.title} {number}"
            aria-haspopup="dialog"
            on.click={@is_setting_time = true}
          >
            <Icon name={icons.timer}/>"Time"
          </button>
        }
        if not @notes.is_empty() {
          <WordsButton
            class="ghost small tool"
            cell={cell}
            notes={@notes}
            label="{cell.side.title} {number}"
          />
        }
        <button
          class="ghost small tool"
          aria-label="{cell.side.title} only, {number}"
          aria-pressed={is_one_sided}
          data-tip={
            if is_one_sided {
              "Put it on both sides again"
            } else {
              "Keep this sentence to this side"
            }
          }
          on.click={
            if is_one_sided { editor.mirror_again(cell) } else { editor.keep_to_side(cell) }
          }
        >
          <Icon name={icons.pin}/>"{cell.side.title} only"
        </button>
      </div>
    </footer>
    if @is_setting_time {
      <TimeDialog
        cell={cell}
        text={words.text}
        credits={timing.credits}
        is_set={sentence.set_time is not none}
        on.close={@is_setting_time = false}
      />
    }
  </div>
}
