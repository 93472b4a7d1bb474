// addsup FILE [--out FOLDER]
//
// Edits a tutorial, and shows the files that its reader would have.
import cli
import io
import screen_io { ScreenIo }
import terminal
import extra/term_ui as ui
import ./app { App }
import ./document
import ./export
import ./recovery
import ./view
import ./workspace { Paths, Workspace }

// Only a save, an export and the recovery of unsaved text ever change a file.
claim never uses files except [files.read, document.Document.save, export.write, recovery.keep]

// Edits the Markdown tutorial in FILE, and checks that its steps add up.
data Options {
  file: cli.File,
  out: cli.File?,  // export checkpoints to FOLDER, and not to ./checkpoints
}

Options is cli.Cli { file as "FILE", out as "--out FOLDER" }

// How long the program has to finish after a signal such as SIGTERM.
const time_to_stop = 5s

// Takes over the terminal, runs the view until it ends, and then puts the terminal back.
fn run_on_screen(edit state: App, workspace: Workspace) -> ui.Ending {
  (ending, received) = terminal.full_screen(time_to_stop, screen => with ScreenIo = screen.io() {
    ui.run(edit state, (edit draft, edit provider) => with ui.View = edit provider {
      view.show(edit draft, workspace)
    })
  })

  // If a signal stopped the program, it exits by that signal once main has returned.
  if received is some(signal) { Signals.exit_with_signal(signal) }
  ending
}

fn file_name(path: Str) -> Str { path.cut_last('/').1 else path }

fn main() -> u8 {
  options = cli.read<Options>("addsup") catch e { return cli.report(e) }
  folder: Path = if options.out is some(out) { out.path() } else { "checkpoints" }
  workspace = Workspace.new(Paths { tutorial: options.file.path(), folder })
  opened = document.open(workspace.paths().tutorial) catch e { return io.report(1, "addsup: {e}") }
  var state = App.new(file_name(options.file.text()), opened)
  mention_recovered_text(edit state, workspace)
  ending = run_on_screen(edit state, workspace) catch e {
    keep_unsaved_text(state, workspace)
    return io.report(1, "addsup: can't use the terminal: {e}")
  }

  match ending {
    :quit => 0
    :interrupted => {
      keep_unsaved_text(state, workspace)
      130
    }
  }
}

fn mention_recovered_text(edit state: App, workspace: Workspace) {
  is_waiting = recovery.is_waiting(workspace.recovery_folder(), state.name) catch e {
    return state.report_error("Can't look for recovered text: {e}")
  }

  if is_waiting {
    state.report_error("Unsaved text from an earlier run is in addsup-recovered.")
  }
}

fn keep_unsaved_text(state: App, workspace: Workspace) {
  if state.is_saved() { return }
  kept = recovery.keep(workspace.recovery_folder(), state.name, state.text()) catch e {
    Console.print(state.text())
    return Log.line("addsup: can't keep your unsaved text, so it's printed above: {e}")
  }

  Log.line("addsup: your unsaved text is in {kept}")
}
