// What the screen shows.
import extra/term_ui as ui
import ./app { App }
import ./grid
import ./keys

// This runs again after every key, so the state may only change inside a handler.
pub fn show(edit app: App) {
  table_panel(app)
  ui.label(selection_text(app))
  keys.handle(edit app)
  ui.key_help()
}

fn table_panel(app: App) {
  map = app.map
  title = "Pressure ({map.pressure.unit}) by pedal ↓ ({map.pedal.scale.unit})"
    + " and speed → ({map.speed.scale.unit}), with stored integers"
  ui.panel(title, height: :fill, () => ui.canvas((edit frame) => grid.draw(edit frame, app)))
}

fn selection_text(app: App) -> Text {
  map = app.map
  if app.anchor is not none {
    block = app.selection()
    return "Block of {block.size().with_noun("cell", "cells")}:"
      + " {map.pedal.label(block.top)} to {map.pedal.label(block.bottom)},"
      + " {map.speed.label(block.left)} to {map.speed.label(block.right)}"
  }

  value = map.cells[app.cursor.row][app.cursor.column]
  "{map.place(app.cursor)}: {map.pressure.both(value)}"
}
