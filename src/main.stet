// brakemap BASELINE FOLDER
//
// Edits a brake calibration table on the terminal. Saving writes table.json and report.txt in
// FOLDER.
import cli
import io
import screen_io { ScreenIo }
import system
import tasks
import terminal
import extra/term_ui as ui
import ./app { App }
import ./baseline_file { BaselineInside }
import ./calibration { Calibration }
import ./consent { NeedsConsent }
import ./keys
import ./opening { Opened }
import ./rescues
import ./stoppable_screen { StoppableScreen }
import ./table_file
import ./view
import ./workspace { Workspace }

// Edits a table of brake pressure against pedal travel and speed. It starts from FOLDER/table.json,
// or from BASELINE if that isn't there yet. BASELINE is never changed.
data Options { baseline: cli.File, folder: cli.File }

Options is cli.Cli { baseline as "BASELINE", folder as "FOLDER" }

// Only the keys can review a table, or bring back one that was reviewed.
claim never uses App.toggle_review except [keys.handle]
claim never uses App.put_back except [keys.handle]
claim never uses App.undo except [keys.handle]
claim never uses App.redo except [keys.handle]
claim never uses App.new except [State.new]

// The only other way to a review mark is to read one from a file.
claim never uses Calibration.mark_reviewed except [App.toggle_review, table_file.decode]

// Nothing else changes a file, so the claims of these two cover all that's written.
claim never uses files except [files.read, Workspace.save, rescues.write]

// How long the program has to keep unsaved changes after a signal such as SIGTERM.
const time_to_stop = 60s

type State { app: App, workspace: Workspace, rescue_failure: io.Error? = none }

fn State.new(take opened: Opened) -> State {
  warnings = opening.warnings(opened)
  var app = App.new(opened.baseline, opened.map, is_report_stale: opened.report_state is :stale)
  if not warnings.is_empty() { app.set_notice(:warning(warnings.join("\n"))) }
  State { app, workspace: opened.workspace }
}

fn State.save_if_requested(edit self) {
  claim before Workspace.save(_, baseline, map, agreed) {
    baseline == old @app.baseline.value
      and map == old @app.map.value
      and old @app.save_request is some(request)
      and agreed == request.agreed
  }

  // The table only counts as saved once both files are written.
  claim if old @app.save_request is not none {
    @app.needs_saving() == not Workspace.save returned _
  }

  request = @app.save_request.take() else return
  @workspace.save(@app.baseline, @app.map, request.agreed) catch e {
    match e {
      NeedsConsent(needed) => @app.save_needs_consent(needed.loss, request)
      BaselineInside(reason) => @app.save_was_refused("{reason}")
      io.Error(reason) => @app.save_failed("{reason}", @workspace.is_report_missing())
    }

    return
  }

  @app.save_succeeded()
}

fn State.run_view(edit self) -> ui.Ending {
  // Leaving the mouse to the terminal lets people copy numbers from the screen.
  options = ui.Options { uses_mouse: false, uses_alt: false }
  ui.run(edit self, options, (edit draft, edit provider) => with ui.View = edit provider {
    view.show(edit draft.app)
    draft.save_if_requested()
  })
}

// Takes over the terminal, runs the view until it ends, and then puts the terminal back.
fn State.run_on_screen(edit self) -> ui.Ending {
  (ending, received) = terminal.full_screen(time_to_stop, screen => with ScreenIo = screen.io() {
    view_ending = with ScreenIo = StoppableScreen {} { @run_view() }

    // This comes before the terminal is put back, since that may never finish.
    if view_ending is :interrupted { @rescue() }
    view_ending
  })

  // If a signal stopped the program, it exits by that signal once main has returned.
  if received is some(signal) { Signals.exit_with_signal(signal) }
  ending
}

// The user didn't choose to save these changes or to lose them, so they go in a file of their own.
fn State.rescue(edit self) {
  if not @app.has_work_to_rescue() { return }
  path = tasks.uncanceled(forever, () => rescues.write(@workspace.folder, @app.map)) catch e {
    @rescue_failure = e
    return
  }

  Log.line("brakemap: your unsaved changes are in {path.display()}")
}

// This has to wait until the terminal is put back, or the table would vanish with the screen.
fn State.print_if_not_rescued(self) {
  failure = @rescue_failure else return
  Console.print(table_file.encode(@app.map))
  Log.line("brakemap: can't keep your changes, so the table is printed above: {failure}")
}

fn main() -> u8 {
  options = cli.read<Options>("brakemap") catch e { return cli.report(e) }
  opened = opening.open(options.baseline.path(), options.folder.path()) catch e {
    return io.report(1, "brakemap: {system.unquoted_line("{e}")}")
  }

  var state = State.new(opened)
  ending = state.run_on_screen() catch e {
    state.print_if_not_rescued()
    return io.report(1, "brakemap: can't use the terminal: {e}")
  }

  if ending is :quit { return 0 }
  state.print_if_not_rescued()
  130  // as a shell reports Ctrl-C
}
