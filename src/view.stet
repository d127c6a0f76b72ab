// What the screen shows.
import extra/term_ui as ui
import extra/tui { Color, Style }
import ./app { App, Question }
import ./chart
import ./dialogs
import ./differences
import ./flags { Flag }
import ./grid
import ./keys
import ./response { Position }

// On a screen with fewer rows than this, the table gets all that can be spared.
const rows_for_extras = 16

// This runs again after every key, so the state may only change inside a handler.
pub fn show(edit app: App) {
  keys.handle(edit app)
  ui.with_size((columns, rows) => {
    found = flags.find(app.map)
    title_line(app, found)
    if app.map.excess_points() is some(excess) {
      ui.text(excess, style: Style { color: :red, bold: true })
    }

    if app.shown_report is some(lines) {
      report_panel(lines, app.report_column)
    } else {
      if rows >= rows_for_extras {
        // These share the rows that the text below leaves, so that none of that is cut off.
        ui.with_size((_, room) => {
          // The table takes what it needs, up to about half of the screen.
          wanted = min(app.map.pedal.size() + 3, rows * 3 / 5 - 2)
          table_panel(app, height: :fixed(min(wanted, room)))
          response_panel(app)
        })

        flag_list(app, found, columns, rows / 10)
      } else {
        table_panel(app, height: :fill)
      }

      ui.text(if app.probe is some(at) { probe_text(app, at) } else { selection_text(app) })
    }

    prompt_line(edit app)
    notice_or_help(app, help_rows: if rows >= rows_for_extras { 2 } else { 1 })
  })

  if app.dialog is some(dialog) { dialogs.show(edit app, dialog) }
}

fn title_line(app: App, found: [Flag]) {
  ui.row(gap: 2, () => {
    ui.label("Brake map", style: Style { bold: true })
    if app.needs_saving() { ui.label("unsaved", style: Style { color: :cyan }) }
    ui.spacer()
    color = if found.first() is some(worst) { grid.flag_mark(worst.kind).1 } else { Color.usual }
    ui.label(flags.summary(found), style: Style { color })
    if app.map.is_reviewed {
      ui.label("REVIEWED", style: Style { color: :green, bold: true })
    } else {
      ui.label("not reviewed")
    }
  })
}

// Wrapping would break up the report's columns, so it scrolls sideways.
fn report_panel(lines: [Text], first_column: Size) {
  ui.panel("Differences", () => ui.scroll_list("report", lines.size, at => ui.row(() => {
    if first_column > 0 { ui.label("…") }
    ui.label(lines[at], width: :fill, first_column: first_column)
  })))
}

fn table_panel(app: App, height: ui.Length) {
  map = app.map
  title = "Pressure ({map.pressure.unit}) by pedal ↓ ({map.pedal.scale.unit})"
    + " and speed → ({map.speed.scale.unit}), with stored integers"
  ui.panel(title, height: height, () => ui.canvas((edit frame) => grid.draw(edit frame, app)))
}

fn response_panel(app: App) {
  focus = app.focus()
  title = "Response at {app.map.speed.scale.quantity(focus.speed)}, with the baseline dotted"
  ui.panel(title, height: :fill, () => {
    ui.canvas((edit frame) => chart.draw(edit frame, app.map, app.baseline.map, focus))
  })
}

fn flag_text(app: App, flag: Flag) -> Text {
  "{grid.flag_mark(flag.kind).0} {flag.describe(app.map)}"
}

// Fewer flags are listed if they have to wrap, to leave the chart its room.
fn flag_list(app: App, found: [Flag], columns: Size, rows: Size) {
  if found.is_empty() { return }
  current = app.flag_at_cursor(found)
  rows_each = tui.display_width(flag_text(app, found[current else 0])).ceil_div(max(columns, 1))
  (first, end) = grid.window(found.size, rows / rows_each, current else 0)
  for index in first..end {
    color = grid.flag_mark(found[index].kind).1
    ui.text(flag_text(app, found[index]), style: Style { color, reverse: index == current })
  }
}

fn selection_text(app: App) -> Text {
  map = app.map
  if app.anchor is not none {
    block = app.selection()
    return "Block of {block.size().with_noun("cell", "cells")}:"
      + " {map.pedal.label(block.top)} to {map.pedal.label(block.bottom)},"
      + " {map.speed.label(block.left)} to {map.speed.label(block.right)}"
  }

  value = map.at(app.cursor)
  comparison = match differences.baseline_value(app.baseline.map, map, app.cursor) {
    some(was) if was == value => ""
    some(was) => ", baseline {map.pressure.both(was)}"
    none => ", not in the baseline"
  }

  "{map.place(app.cursor)}: {map.pressure.both(value)}{comparison}"
}

fn probe_text(app: App, at: Position) -> Text {
  (map, baseline) = (app.map, app.baseline.map)
  now = response.pressure_at(map, at)
  comparison = if response.pressure_if_inside(baseline, at) is some(was) {
    "Baseline {map.pressure.both(was)}, difference {map.pressure.difference(now - was)}"
  } else {
    "The baseline doesn't reach there."
  }

  "Probe at {map.pedal.scale.both(at.pedal)}, {map.speed.scale.both(at.speed)}:"
    + " {map.pressure.both(now)}\n{comparison}"
}

fn question_text(app: App, question: Question) -> Text {
  map = app.map
  match question {
    :pressure => "Set to ({map.pressure.unit}, or #integer):"
    :factor => "Multiply by (1.05 adds 5%):"
    :new_point(direction) =>
      "New {direction.name} point ({map.axis(direction).scale.unit}, or #integer):"
    :new_place(direction) =>
      "Move the {direction.name} point to ({map.axis(direction).scale.unit}, or #integer):"
    :probe_position => "Probe at pedal ({map.pedal.scale.unit}) and speed ({map.speed.scale.unit}):"
  }
}

fn prompt_line(edit app: App) {
  label = question_text(app, app.prompt?.question else return)
  edit prompt = app.prompt else return
  var is_submitted = false
  ui.row(gap: 1, () => {
    ui.label(label, style: Style { bold: true })
    is_submitted = ui.text_input("answer", edit prompt.text)
  })

  if is_submitted { app.submit() }
}

fn notice_or_help(app: App, help_rows: Size) {
  match app.notice {
    some(:done(text)) => ui.text(text, style: Style { color: :green })
    some(:warning(text)) => ui.text(text, style: Style { color: :red, bold: true })
    some(:refused(reason)) => ui.text("Refused: {reason}", style: Style { color: :red, bold: true })
    none => ui.column(height: :at_most(help_rows), () => ui.key_help())
  }
}
