import icons { Icon }
import widgets/tooltips
import ./editor
import ./times
import ./views/balance_panel { BalancePanel }
import ./views/sequence_card { SequenceCard }

view Page() {
  <div class="app">
    <header class="top-bar">
      <h1><Icon name={icons.flip_vertical_2}/>"Now the Other Side"</h1>
    </header>
    <div class="workspace">
      <main>
        <input
          class="title-field script-title"
          aria-label="Name of the script"
          placeholder="Name this script"
          value={editor.script.title}
          on.input={editor.set_title(value)}
        />
        <Legend/>
        for i, sequence in editor.script.sequences {
          <SequenceCard sequence={sequence} timetable={times.timetables[i]} number={i + 1}/>
        }
      </main>
      <BalancePanel/>
    </div>
    <tooltips.Tooltips/>
  </div>
}

view Legend() {
  <p class="lede">"Write in either column, and the other side follows."</p>
  <ul class="legend" aria-label="What the colors mean">
    <li class="ink-client">"the client’s " <span class="swapped">"left"</span> " leg"</li>
    <li class="ink-student">"the student’s " <span class="swapped">"right"</span> " hand"</li>
    <li class="ink-time">"time"</li>
    <li><span class="ink-kept">"not a side"</span></li>
    <li><span class="ink-unsure">"please check"</span></li>
  </ul>
}
