// The boxes that open over the table.
import extra/term_ui as ui
import ./app { App, Dialog, SaveRequest }
import ./consent { Loss }
import ./opening

const key_guide: List<(Text, Text)> = [
  ("arrows", "move; Home, End, PgUp and PgDn go to the edges"),
  ("Space  a", "start or drop a block, select everything"),
  ("0-9  Enter", "type a pressure, or # and a stored integer"),
  (">  <", "raise or lower by one step"),
  ("*", "scale by a factor"),
  ("m  M", "smooth along pedal travel, along speed"),
  ("b", "put the cell or the block back to the baseline"),
  ("i  I", "insert a pedal point, a speed point"),
  ("x  X", "remove the cursor's pedal point, its speed point"),
  ("v  V", "move the cursor's pedal point, its speed point"),
  ("u  U", "undo, redo"),
  ("p", "probe: type a position, or use arrows (Shift: one step)"),
  ("n", "go to the next flag"),
  ("d", "show the differences from the baseline"),
  ("r", "mark as reviewed, or take the mark off"),
  ("s  q", "save, quit"),
]

pub fn show(edit app: App, dialog: Dialog) {
  // Only y agrees to replace a file, and it adds just the one that was asked about.
  claim if app.save_request != old app.save_request {
    dialog is :confirm_overwrite(loss, request)
      and app.save_request is some(next)
      and next.agreed == request.agreed + [loss.file]
      and any ui.is_pressed(key, _, _) returned is_down { is_down and key == :char('y') }
  }

  match dialog {
    :help => ui.dialog("help", "Keys", width: :fixed(72), gap: 1, () => {
      ui.column(() => {
        for (keys, action) in key_guide { ui.label("{keys.pad_end(12)}{action}") }
      })

      ui.label("▼ less braking with more pedal   ! steep jump   * not as in baseline")
      if ui.is_pressed(:escape, help: "close") or ui.is_pressed(:char('?')) { app.dialog = none }
      ui.key_help()
    })
    :confirm_quit => ui.dialog("quit", "Quit without saving?", gap: 1, () => {
      ui.text("Your changes since the last save will be lost.")
      if is_confirmed(edit app, "quit") { ui.quit() }
    })
    :confirm_overwrite(loss, request) => {
      name = loss.file.file_name
      ui.dialog(name, "Replace {name}?", gap: 1, () => {
        ui.text(explain(loss))
        if is_confirmed(edit app, "replace it") {
          app.save_request = SaveRequest { agreed: request.agreed + [loss.file] }
        }
      })
    }
  }
}

table explain(loss: Loss) -> Str {
  :changed_table  => "It has changed since this editor read it. Saving will lose those changes."
  :foreign_report => "It isn't one of this editor's reports. Saving will lose it."
  :last_record    => opening.table_is_missing
}

fn is_confirmed(edit app: App, action: Str) -> Bool {
  is_yes = ui.is_pressed(:char('y'), help: action)
  if is_yes or ui.is_pressed(:char('n'), help: "go back") or ui.is_pressed(:escape) {
    app.dialog = none
  }

  ui.key_help()
  is_yes
}
