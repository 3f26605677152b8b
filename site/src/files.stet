// Saving the script as a file, and putting another in its place.
import browser
import json
import widgets/dialog
import widgets/toasts
import ./editor
import ./rules/example { example }
import ./rules/handout
import ./rules/script { Script }

pub fn save() {
  Files.download(File([json.encode(editor.script)], "{handout.title_of(editor.script)}.json"))
}

pub action open(file: File) {
  skip if running

  text = await Files.read_text(file) else ""
  script = Script.from_file(text) else {
    toasts.show("That file isn’t a script that was saved from this page.", kind: :error)
    return
  }

  await replace_with(script)
}

pub action start_blank() {
  skip if running

  await replace_with(Script.blank())
}

pub action show_example() {
  skip if running

  await replace_with(example())
}

// Undo would bring the old script back, but only until the page is closed, so this asks first.
fn replace_with(script: Script) {
  has_own_work = editor.script != example() and editor.script != Script.blank()
  if has_own_work {
    is_sure = await dialog.confirm(
      "Replace “{handout.title_of(editor.script)}”?",
      detail: "This page holds one script at a time. To keep this one, save it to a file first.",
      accept: "Replace",
      is_destructive: true,
    )

    if not is_sure { return }
  }

  editor.replace(script)
}
