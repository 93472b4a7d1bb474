// Draws the reader's files, and handles the keys of their pane.
import extra/term_ui as ui
import extra/tui { Event, Run, Style }
import ./app { App }
import ./files_pane { FilesPane }
import ./looks
import ./pane

pub fn show(edit state: App) {
  count = state.files.step_count()
  title = if count == 0 { "Reader's files" } else { "Reader's files after step {count}" }
  ui.panel(title, width: :fill, height: :fill, () => ui.control("files", has_focus => {
    ui.on_event(event => handle(edit state, event))
    shortcuts(edit state)
    tabs(state.files)
    banner(state.files)

    (current, files) = (state.review, copy state.files)
    _ = pane.show(edit state.files.viewer, looks.gutter(current), has_focus, line => {
      looks.file_line(current, files, line, has_focus)
    })
  }))
}

fn handle(edit state: App, event: Event) -> Bool {
  match event {
    :key(:left, _) => state.files.turn(-1)
    :key(:right, _) => state.files.turn(1)
    else => return state.files.viewer.navigate(event)
  }

  true
}

fn shortcuts(edit state: App) {
  is_done = ui.is_pressed(:enter) and state.go_to_origin()
    or ui.is_pressed(:char('a')) and state.insert_step_at_selection(:add_after)
    or ui.is_pressed(:char('r')) and state.insert_step_at_selection(:replace)
    or ui.is_pressed(:char('f')) and state.mend_step()
    or ui.is_pressed(:escape)
    or ui.is_pressed(:char('o'), mods: :ctrl)
  if is_done { ui.focus("tutorial") }
}

// The file on show is in brackets, and as many of those before it are shown as leave it in view.
fn tabs(files: FilesPane) {
  if files.names.is_empty() {
    return ui.label(" The reader has no files yet.", style: Style { dim: true })
  }

  ui.with_size(height: :fixed(1), (columns, _) => {
    var runs: List<Run> = [tab(files, files.selected)]
    var room = columns - tui.display_width(runs[0].text) - 2
    for position in reverse 0..files.selected {
      earlier = tab(files, position)
      room -= tui.display_width(earlier.text)
      runs.insert(0, if room < 0 { Run { text: "…" } } else { earlier })
      if room < 0 { break }
    }

    for position in files.selected + 1..min(files.names.size, files.selected + columns) {
      runs.push(tab(files, position))
    }

    ui.styled_text(runs, wraps: false)
  })
}

fn tab(files: FilesPane, position: Size) -> Run {
  name = files.names[position]
  is_uncertain = files.reader.uncertain.has(name)
  is_selected = position == files.selected
  title = if is_uncertain { "{name} ?" } else { copy name }
  Run {
    text: if is_selected { "[{title}]" } else { " {title} " },
    style: Style { color: if is_uncertain { :yellow } else { :usual }, bold: is_selected },
  }
}

fn banner(files: FilesPane) {
  if files.name() is some(name) and files.reader.uncertain.get(name) is some(step) {
    state = if files.reader.files.has(name) { "Uncertain" } else { "Missing, and uncertain" }
    ui.label(" {state} since step {step + 1} failed", style: Style {
      color: :yellow,
      reverse: true,
    })
  } else {
    ui.separator()
  }
}
