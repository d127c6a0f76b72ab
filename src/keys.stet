// What each key does.
import extra/term_ui as ui
import ./app { App }

pub fn handle(edit app: App) {
  movement(edit app)
  if ui.is_pressed(:char('q'), help: "quit") { ui.quit() }
}

fn movement(edit app: App) {
  (rows, columns) = (app.map.pedal.size(), app.map.speed.size())
  if ui.is_pressed(:up) { app.move_by(-1, 0) }
  if ui.is_pressed(:down) { app.move_by(1, 0) }
  if ui.is_pressed(:left) { app.move_by(0, -1) }
  if ui.is_pressed(:right) { app.move_by(0, 1) }
  if ui.is_pressed(:page_up) { app.move_by(-rows, 0) }
  if ui.is_pressed(:page_down) { app.move_by(rows, 0) }
  if ui.is_pressed(:home) { app.move_by(0, -columns) }
  if ui.is_pressed(:end) { app.move_by(0, columns) }

  if ui.is_pressed(:char(' '), help: "block") { app.toggle_block() }
  if ui.is_pressed(:char('a')) { app.select_all() }
  if ui.is_pressed(:escape) { app.anchor = none }
}
