// The page's name, and the controls that act on the whole script.
import icons { Icon }
import ../editor
import ./handout_dialog { HandoutDialog }

pub view TopBar() {
  var shows_handout = false

  <header class="top-bar">
    <h1><Icon name={icons.flip_vertical_2}/><span>"Now the Other Side"</span></h1>
    <button
      class="ghost icon"
      aria-label="Undo"
      data-tip="Undo"
      disabled={not editor.can_undo}
      on.click={editor.step_back()}
    >
      <Icon name={icons.undo_2}/>
    </button>
    <button
      class="ghost icon"
      aria-label="Redo"
      data-tip="Redo"
      disabled={not editor.can_redo}
      on.click={editor.step_forward()}
    >
      <Icon name={icons.redo_2}/>
    </button>
    <button class="primary" aria-label="Handout" on.click={@shows_handout = true}>
      <Icon name={icons.printer}/><span class="wide-only">"Handout"</span>
    </button>
  </header>
  if @shows_handout { <HandoutDialog on.close={@shows_handout = false}/> }
}
