// brakemap BASELINE
//
// Shows a brake calibration table on the terminal until the user quits.
import cli
import io
import screen_io { ScreenIo }
import system
import terminal
import extra/term_ui as ui
import ./app { App }
import ./report { Baseline }
import ./view

// Edits a table of brake pressure against pedal travel and speed.
data Options { baseline: cli.File }

Options is cli.Cli { baseline as "BASELINE" }

// How long the program has to finish after a signal such as SIGTERM.
const time_to_stop = 5s

// Takes over the terminal, runs the view until it ends, and then puts the terminal back.
fn run_on_screen(edit app: App) -> ui.Ending {
  // Leaving the mouse to the terminal lets people copy numbers from the screen.
  options = ui.Options { uses_mouse: false, uses_alt: false }
  (ending, received) = terminal.full_screen(time_to_stop, screen => with ScreenIo = screen.io() {
    ui.run(edit app, options, (edit draft, edit provider) => with ui.View = edit provider {
      view.show(edit draft)
    })
  })

  // If a signal stopped the program, it exits by that signal once main has returned.
  if received is some(signal) { Signals.exit_with_signal(signal) }
  ending
}

fn main() -> u8 {
  options = cli.read<Options>("brakemap") catch e { return cli.report(e) }
  baseline = Baseline.decode(io.read(options.baseline.path())) catch e {
    return io.report(1, "brakemap: {system.unquoted_line("{e}")}")
  }

  var app = App.new(baseline, baseline.map)
  ending = run_on_screen(edit app) catch e {
    return io.report(1, "brakemap: can't use the terminal: {e}")
  }

  match ending {
    :quit => 0
    :interrupted => 130  // as a shell reports Ctrl-C
  }
}
