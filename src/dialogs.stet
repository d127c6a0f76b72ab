// The boxes that open over the table.
import extra/term_ui as ui
import ./app { App, Dialog }

pub fn show(edit app: App, dialog: Dialog) {
  match dialog {
    :confirm_quit => ui.dialog("quit", "Quit without saving?", gap: 1, () => {
      ui.text("Your changes since the last save will be lost.")
      if is_confirmed(edit app, "quit") { ui.quit() }
    })
    :confirm_overwrite => ui.dialog("overwrite", "Replace table.json?", gap: 1, () => {
      ui.text("It has changed since this editor read it. Saving will lose those changes.")
      if is_confirmed(edit app, "replace it") { app.save_request = :overwriting }
    })
  }
}

fn is_confirmed(edit app: App, action: Str) -> Bool {
  is_yes = ui.is_pressed(:char('y'), help: action)
  if is_yes or ui.is_pressed(:char('n'), help: "go back") or ui.is_pressed(:escape) {
    app.dialog = none
  }

  ui.key_help()
  is_yes
}
