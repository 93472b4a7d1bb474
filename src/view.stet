// What the screen shows, and what each key does.
import extra/term_ui as ui
import extra/tui { Style }
import ./app { App }
import ./pane { Look }

pub data Paths { tutorial: Path }

// This runs again after every key, so it changes the state only inside a handler.
pub fn show(edit state: App, paths: Paths) {
  ui.intercept_keys(_ => {
    state.notice = none
    false
  })

  tutorial_pane(edit state)
  status(state)
  ui.key_help()
  shortcuts(edit state, paths)
  dialog(edit state, paths)
}

fn tutorial_pane(edit state: App) {
  title = if state.is_saved() { state.name } else { "{state.name} (unsaved)" }
  ui.panel(title, width: :fill, height: :fill, () => ui.control("tutorial", has_focus => {
    ui.on_event(event => state.editor.handle(event))
    pane.show(edit state.editor, 0, has_focus, _ => Look {})
  }))
}

fn status(state: App) {
  ui.column(height: :fixed(2), padding: (1, 0), () => {
    if state.notice is some(notice) {
      ui.text(notice.text, style: Style { color: if notice.is_error { :red } else { :green } })
    }
  })
}

fn shortcuts(edit state: App, paths: Paths) {
  if ui.is_pressed(:char('s'), mods: :ctrl, help: "save") { _ = state.save(paths.tutorial) }
  if ui.is_pressed(:char('q'), mods: :ctrl, help: "quit")
      or ui.is_pressed(:char('c'), mods: :ctrl) {
    if state.is_saved() { ui.quit() } else { state.dialog = :unsaved }
  }
}

fn dialog(edit state: App, paths: Paths) {
  open = state.dialog else return
  ui.dialog(open.name, open.title, width: :fixed(60), () => {
    match open {
      :unsaved => {
        if choice('s', "Save and quit") and state.save(paths.tutorial) { ui.quit() }
        if choice('d', "Discard my changes and quit") { ui.quit() }
      }
      :overwrite => {
        if choice('o', "Overwrite it with my text") {
          _ = state.save(paths.tutorial, overwrites: true)
        }
      }
    }

    // Left alone, Ctrl-C would end the program without asking.
    key_label("Esc", "Go back")
    if ui.is_pressed(:escape) or ui.is_pressed(:char('c'), mods: :ctrl) { state.dialog = none }
  })
}

fn choice(key: Char, title: Str) -> Bool {
  key_label("{key}", title)
  ui.is_pressed(:char(key))
}

fn key_label(key: Str, title: Str) {
  ui.row(gap: 1, () => {
    ui.label(key, style: Style { bold: true }, align: :right, width: :fixed(4))
    ui.label(title)
  })
}
