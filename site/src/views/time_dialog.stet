// Where the teacher says what a row takes, when the page has missed a time or misplaced it.
import icons { Icon }
import widgets/dialog
import ../editor { Cell }
import ../rules/anatomy { Area }
import ../rules/credits { Credit }
import ../rules/drafts { Draft, Sides, drafts_of, lines_of, read_length }

// `credits` is what this copy is credited now. Nothing is changed until she applies her lines.
pub view TimeDialog(cell: Cell, text: Str, credits: List<Credit>, is_set: Bool, on.close) {
  var lines = drafts_of(credits, cell.side)

  // The lines that Apply has refused. Any other may only be half typed, so it gets no message yet.
  var refused: List<Int> = []

  fn add_line() {
    id = (@lines.map(it => it.id) + @refused).max() else 0
    area = @lines.last()?.area else Area.all[0]
    @lines.push(Draft { id: id + 1, length: "", area, sides: Sides.of(:near, cell.side) })
    Window.focus("length-{id + 1}")
  }

  fn remove_line(id: Int) {
    @lines.retain(it => it.id != id)
    Window.focus("add-line")
  }

  fn apply() {
    given = lines_of(@lines, cell.side) else {
      @refused = @lines.filter(it => read_length(it.length) is none).map(it => it.id)
      Window.focus("length-{@refused[0]}")
      return
    }

    editor.set_time(cell, given)
    on.close()
  }

  fn drop() {
    editor.set_time(cell, none)
    on.close()
  }

  <dialog.Dialog class="time-dialog" aria-labelledby="time-title" on.close={on.close()}>
    <h2 id="time-title">"Time in the {cell.side.name} passage"</h2>
    <p class="words">{text}</p>
    <form on.submit={apply()}>
      if @lines.is_empty() {
        <p class="muted">"With no lines, this row takes no time."</p>
      } else {
        <div class="line heads" aria-hidden="true">
          <span>"Length"</span><span>"Area"</span><span>"Client’s side"</span>
        </div>
      }
      for i, line in @lines {
        <LineFields
          draft={edit @lines[i]}
          number={i + 1}
          was_refused={@refused.has(line.id)}
          on.remove={remove_line(line.id)}
        />
      }
      <button type="button" id="add-line" class="ghost small add" on.click={add_line()}>
        <Icon name={icons.plus}/>"Add a line"
      </button>
      <footer>
        if is_set {
          <button type="button" class="ghost drop" on.click={drop()}>"Let the page decide"</button>
        }
        <button type="button" on.click={on.close()}>"Cancel"</button>
        <button class="primary">"Apply"</button>
      </footer>
    </form>
  </dialog.Dialog>
}

view LineFields(edit draft: Draft, number: Int, was_refused: Bool, on.remove) {
  live is_wrong = was_refused and read_length(@draft.length) is none

  <div class="line">
    <input
      id="length-{@draft.id}"
      aria-label="Length of line {number}"
      aria-invalid={@is_wrong}
      aria-describedby="refusal-{@draft.id}"
      autocomplete="off"
      placeholder="m:ss"
      value={edit @draft.length}
    />
    <select aria-label="Area of line {number}" value={edit @draft.area}>
      for area in Area.all key area { <option value={area.name}>{area.label}</option> }
    </select>
    <select aria-label="Side of line {number}" value={edit @draft.sides}>
      for sides in Sides.all key sides { <option value={sides.name}>{sides.title}</option> }
    </select>
    <button
      type="button"
      class="ghost icon small"
      aria-label="Remove line {number}"
      on.click={on.remove()}
    >
      <Icon name={icons.x}/>
    </button>
    if @is_wrong {
      <small id="refusal-{@draft.id}" class="refusal" role="alert">
        "Write whole seconds, as in 90, or minutes and seconds, as in 1:30, from 1 second to 60:00."
      </small>
    }
  </div>
}
