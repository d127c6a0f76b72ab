// Runs the view with no terminal, for other tests.
import extra/term_ui as ui
import extra/tui { Frame }
import ./app { App }
import ./baseline { Baseline }
import ./calibration { Calibration }
import ./samples
import ./view

pub const up = "\x1b[A"
pub const down = "\x1b[B"
pub const right = "\x1b[C"
pub const left = "\x1b[D"
pub const shift_down = "\x1b[1;2B"
pub const home = "\x1b[H"
pub const end = "\x1b[F"
pub const page_up = "\x1b[5~"
pub const page_down = "\x1b[6~"
pub const escape = "\x1b"

pub data Bench { app: App, session: ui.Session }

pub fn Bench.new(map: Calibration = samples.small(), size: (Int, Int) = (80, 24)) -> Bench {
  Bench { app: App.new(Baseline { map, digest: "" }, map), session: ui.Session.new(size) }
}

pub fn Bench.render(edit self) -> Frame {
  @session.render((edit provider) => with ui.View = edit provider { view.show(edit @app) })
}

// Returns the text on the screen after these keys are typed.
pub fn Bench.press(edit self, keys: Str) -> Text {
  @session.send_keys(keys, uses_alt: false)
  @render().text()
}

// What a reader takes from the screen, wherever its lines break.
pub fn prose(screen: Str) -> Text { screen.words().map(word => "{word}").join(" ") }
