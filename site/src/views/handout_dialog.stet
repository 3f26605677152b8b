// The handout, to read, print or copy. While it's open, it's printed in place of the editor.
import icons { Icon }
import widgets/dialog
import widgets/toasts
import ../editor
import ../rules/handout
import ../times

action copy_text() {
  skip if running

  if await Clipboard.write(handout.plain_text(editor.script)) {
    toasts.show("The handout has been copied.", kind: :success)
  } else {
    toasts.show("This browser wouldn’t copy it.", kind: :error)
  }
}

pub view HandoutDialog(on.close) {
  live chapters = handout.chapters(editor.script)

  <dialog.Dialog class="handout" aria-label="Handout" on.close={on.close()}>
    <div class="controls">
      <button class="primary" on.click={Window.print()}><Icon name={icons.printer}/>"Print"</button>
      <button on.click={copy_text()}><Icon name={icons.clipboard}/>"Copy as text"</button>
      <button class="ghost icon close" aria-label="Close" on.click={on.close()}>
        <Icon name={icons.x}/>
      </button>
    </div>
    <Warnings/>
    <h2>{handout.title_of(editor.script)}</h2>
    if @chapters.is_empty() { <p>"Nothing has been written yet."</p> }
    for chapter in @chapters {
      <h3>{chapter.title}</h3>
      <div class="passages">
        for passage in chapter.passages {
          <div>
            <h4>{passage.heading}</h4>
            <ol>
              for i, step in passage.steps key i { <li>{step}</li> }
            </ol>
          </div>
        }
      </div>
    }
  </dialog.Dialog>
}

view Warnings() {
  if times.verdict.is_warning() or not editor.doubts.is_empty() {
    <p class="warnings">
      "Before you hand this out:"
      if not times.imbalances.is_empty() { " {times.headline}." }
      if not times.unread.is_empty() { " {times.unread_notice}." }
      if not times.unchecked.is_empty() { " {times.unchecked_notice}." }
      if not editor.doubts.is_empty() {
        " {editor.doubts.size.with_noun("word is", "words are")} still to be checked."
      }
    </p>
  }
}
