import icons { Icon }
import widgets/dialog
import widgets/toasts
import widgets/tooltips
import ./editor
import ./files
import ./rules/example { example }
import ./times
import ./views/balance_panel { BalancePanel }
import ./views/sequence_card { SequenceCard }
import ./views/top_bar { TopBar }

view Page() {
  <div class="app" on.keydown={press_key(event)}>
    <TopBar/>
    <div class="workspace">
      <main>
        if editor.is_unreadable {
          <p class="alert warning" role="alert">
            "The script in this browser couldn’t be read, so this is the example. If you saved it to a file, open that."
          </p>
        }
        <input
          class="title-field script-title"
          aria-label="Name of the script"
          placeholder="Name this script"
          value={editor.script.title}
          on.input={editor.set_title(value)}
        />
        <Legend/>
        <a class="verdict-link" class.attention={times.verdict.is_warning()} href="#balance">
          <Icon name={icons.person_standing}/>"{times.headline}: see the outline"
        </a>
        for i, sequence in editor.script.sequences {
          // allow(old-index): the position is only shown, and every handler goes by the id.
          <SequenceCard
            sequence={sequence}
            timetable={times.timetables[i]}
            number={i + 1}
            is_last={i + 1 == editor.script.sequences.size}
          />
        }
        <button class="add-sequence" on.click={editor.add_sequence()}>
          <Icon name={icons.plus}/>"Add a sequence"
        </button>
      </main>
      <BalancePanel/>
    </div>
    <dialog.ConfirmDialog/>
    <toasts.ToastList/>
    <tooltips.Tooltips/>
  </div>
}

// A field's own Undo knows nothing of splits or of the other copy, so the page takes these keys.
fn press_key(key: KeyEvent) {
  if not (key.ctrl or key.meta) or key.alt { return }
  match (key.key.lower_ascii()[..], key.shift) {
    ("z", false) => editor.step_back()
    ("z", true) | ("y", false) => editor.step_forward()
    else => return
  }

  key.prevent_default()
}

view Legend() {
  <p class="lede">
    "Write either side, and the other follows. "
    if editor.script == example() {
      "This is an example to try, or you can "
      <button class="link" on.click={files.start_blank()}>"start your own"</button> "."
    }
  </p>
  <ul class="legend" aria-label="What the colors mean">
    <li class="ink-client">"the client’s " <span class="swapped">"left"</span> " leg"</li>
    <li class="ink-student">"the student’s " <span class="swapped">"right"</span> " hand"</li>
    <li class="ink-time">"time"</li>
    <li><span class="ink-kept">"not a side"</span></li>
    <li><span class="ink-unsure">"please check"</span></li>
  </ul>
}
