// The page's name, and the controls that act on the whole script.
import icons { Icon }
import uploads
import widgets/floating
import widgets/menus
import ../editor
import ../files
import ./handout_dialog { HandoutDialog }

pub view TopBar() {
  var shows_handout = false

  <header class="top-bar">
    <h1><Icon name={icons.flip_vertical_2}/><span>"Now the Other Side"</span></h1>
    <button
      class="ghost icon"
      aria-label="Undo"
      data-tip="Undo"
      disabled={not editor.can_undo}
      on.click={editor.step_back()}
    >
      <Icon name={icons.undo_2}/>
    </button>
    <button
      class="ghost icon"
      aria-label="Redo"
      data-tip="Redo"
      disabled={not editor.can_redo}
      on.click={editor.step_forward()}
    >
      <Icon name={icons.redo_2}/>
    </button>
    <menus.Menu class="ghost" aria-label="Script" placement={floating.Placement { align: :end }}>
      view label() {
        <Icon name={icons.file_text}/><span class="wide-only">"Script"</span>
      }
      <menus.MenuItem on.click={files.save()}>"Save to a file"</menus.MenuItem>
      <menus.MenuItem on.click={files.start_blank()}>"Start a blank script"</menus.MenuItem>
      <menus.MenuItem on.click={files.show_example()}>"Show the example"</menus.MenuItem>
    </menus.Menu>
    <uploads.FileButton
      class="ghost"
      aria-label="Open a file"
      accept=".json,application/json"
      multiple={false}
      on.files={for file in value { files.open(file) }}
    >
      <Icon name={icons.folder_open}/><span class="wide-only">"Open"</span>
    </uploads.FileButton>
    <button class="primary" aria-label="Handout" on.click={@shows_handout = true}>
      <Icon name={icons.printer}/><span class="wide-only">"Handout"</span>
    </button>
  </header>
  if @shows_handout { <HandoutDialog on.close={@shows_handout = false}/> }
}
