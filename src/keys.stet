// What each key does.
import extra/term_ui as ui
import extra/tui
import ./app { App, Question, SaveRequest }

const arrows: List<(tui.Key, Int, Int)> = [
  (:up, -1, 0),
  (:down, 1, 0),
  (:left, 0, -1),
  (:right, 0, 1),
]

pub fn handle(edit app: App) {
  // These four can put the review mark on, so each has a key of its own.
  claim before App.toggle_review(_) {
    last ui.is_pressed(key, _, _) returned true and key == :char('r')
  }

  claim before App.put_back(_) {
    last ui.is_pressed(key, _, _) returned true and key == :char('b')
  }

  claim before App.undo(_) {
    last ui.is_pressed(key, _, _) returned true and key == :char('u')
  }

  claim before App.redo(_) {
    last ui.is_pressed(key, _, _) returned true and key == :char('U')
  }

  // A notice lasts until the next key.
  ui.intercept_keys(_ => {
    app.set_notice(none)
    false
  })

  if app.prompt is not none {
    if ui.is_pressed(:escape, help: "cancel") { app.prompt = none }
    return
  }

  if app.shown_report is not none {
    reading(edit app)
  } else if app.probe is not none {
    probing(edit app)
  } else {
    editing(edit app)
    movement(edit app)
    if ui.is_pressed(:char('n'), help: "next flag") { app.next_flag() }
    if ui.is_pressed(:char('d')) { app.show_report() }
    if ui.is_pressed(:char('r'), help: "review") { app.toggle_review() }
    if ui.is_pressed(:char('p'), help: "probe") { app.start_probe() }
  }

  if ui.is_pressed(:char('s'), help: "save") { app.save_request = SaveRequest {} }
  if ui.is_pressed(:char('?'), help: "keys") { app.dialog = :help }
  if ui.is_pressed(:char('q'), help: "quit") {
    if app.needs_saving() { app.dialog = :confirm_quit } else { ui.quit() }
  }
}

// Enter opens a prompt, and so does the first character of a number.
fn typing(edit app: App, question: Question, help: Str) {
  if ui.is_pressed(:enter, help: help) { app.ask(question) }
  for char in "0123456789.#+-".chars {
    if ui.is_pressed(:char(char)) { app.ask(question, "{char}") }
  }
}

fn editing(edit app: App) {
  typing(edit app, :pressure, "set")
  if ui.is_pressed(:char('>')) { app.change(:add(1)) }
  if ui.is_pressed(:char('<')) { app.change(:add(-1)) }
  if ui.is_pressed(:char('*')) { app.ask(:factor) }
  if ui.is_pressed(:char('m')) { app.change(:smooth(:pedal)) }
  if ui.is_pressed(:char('M')) { app.change(:smooth(:speed)) }
  if ui.is_pressed(:char('b')) { app.put_back() }
  if ui.is_pressed(:char('i')) { app.ask(:new_point(:pedal)) }
  if ui.is_pressed(:char('I')) { app.ask(:new_point(:speed)) }
  if ui.is_pressed(:char('x')) { app.remove_point(:pedal) }
  if ui.is_pressed(:char('X')) { app.remove_point(:speed) }
  if ui.is_pressed(:char('v')) { app.ask(:new_place(:pedal)) }
  if ui.is_pressed(:char('V')) { app.ask(:new_place(:speed)) }
  if ui.is_pressed(:char('u')) { app.undo() }
  if ui.is_pressed(:char('U')) { app.redo() }
}

fn reading(edit app: App) {
  if ui.is_pressed(:left) { app.scroll_report(-1) }
  if ui.is_pressed(:right, help: "scroll sideways") { app.scroll_report(1) }
  if ui.is_pressed(:escape, help: "back") or ui.is_pressed(:char('d')) { app.shown_report = none }
}

fn probing(edit app: App) {
  for (key, down, right) in arrows {
    if ui.is_pressed(key) { app.move_probe(down, right, is_fine: false) }
    if ui.is_pressed(key, mods: :shift) { app.move_probe(down, right, is_fine: true) }
  }

  typing(edit app, :probe_position, "type a position")
  if ui.is_pressed(:escape, help: "back to the cells") or ui.is_pressed(:char('p')) {
    app.probe = none
  }
}

fn movement(edit app: App) {
  (rows, columns) = (app.map.pedal.size(), app.map.speed.size())
  for (key, down, right) in arrows {
    if ui.is_pressed(key) { app.move_by(down, right) }
  }

  if ui.is_pressed(:page_up) { app.move_by(-rows, 0) }
  if ui.is_pressed(:page_down) { app.move_by(rows, 0) }
  if ui.is_pressed(:home) { app.move_by(0, -columns) }
  if ui.is_pressed(:end) { app.move_by(0, columns) }

  if ui.is_pressed(:char(' '), help: "block") { app.toggle_block() }
  if ui.is_pressed(:char('a')) { app.select_all() }
  if ui.is_pressed(:escape) { app.drop_block() }
}
