// What the screen shows, and what each key does.
import extra/term_ui as ui
import extra/tui { Color, Style }
import ./advice
import ./app { App }
import ./document { Document }
import ./files_view
import ./help
import ./looks
import ./pane
import ./review { Review }
import ./snippets { Kind }
import ./workspace { Workspace }

// This runs again after every key, so only its handlers may change what the writer has made.
pub fn show(edit state: App, workspace: Workspace) {
  // It never quits with unsaved text, or saves over another program's, unless the writer says so.
  claim before ui.quit() {
    last App.is_saved returned true
      or last App.save returned true
      or choice('d', discard_text) returned true
  }

  claim before Document.save(_, _, _, overwrites) {
    not overwrites or choice('o', overwrite_text) returned true
  }

  // Nor does it agree for the writer to replace another tutorial's export.
  claim before App.export_checkpoints(asked, _, agreed) {
    agreed is none or agreed == asked.other_source and choice('o', replace_export) returned true
  }

  ui.intercept_keys(_ => {
    state.notice = none
    false
  })

  state.refresh()
  ui.row(() => {
    tutorial_pane(edit state)
    files_view.show(edit state)
  })

  state.refresh()  // A key in the files pane may have edited the text, or moved the caret.
  status(state)
  help.key_line(ui.has_focus("files"))
  shortcuts(edit state, workspace)
  dialog(edit state, workspace)
}

fn tutorial_pane(edit state: App) {
  title = if state.is_saved() { state.name } else { "{state.name} (unsaved)" }
  ui.panel(title, width: :fill, height: :fill, () => ui.control("tutorial", has_focus => {
    ui.on_event(event => state.editor.handle(event))
    if ui.is_pressed(:char('t'), mods: :ctrl) { state.dialog = :new_step }
    if ui.is_pressed(:char('f'), mods: :ctrl) { state.dialog = :find }
    if ui.is_pressed(:char('o'), mods: :ctrl) { ui.focus("files") }
    state.refresh()
    current = state.review
    was_pointed_at = pane.show(
      edit state.editor,
      looks.gutter(current),
      has_focus,
      line => looks.tutorial_line(current, line),
    )
    if was_pointed_at { state.notice = none }
  }))
}

// It has two rows, unless the message needs more.
fn status(state: App) {
  ui.row(height: :at_most(4), gap: 2, padding: (1, 0), () => {
    (text, style) = message(state)
    ui.text(text, style: style, width: :fill)
    ui.column(width: :fit, height: :fixed(2), () => tally(state.review))
  })
}

fn tally(current: Review) {
  broken = current.broken_steps().size
  suspicious = current.verdicts.count(verdict => verdict is :suspicious)
  (summary, color): (Text, Color) = if broken > 0 {
    ("{broken} broken", :red)
  } else if suspicious > 0 {
    ("{suspicious} to check", :yellow)
  } else {
    ("none broken", :green)
  }

  steps = current.verdicts.size.with_noun("step", "steps")
  ui.label("{steps}, {summary}", style: Style { color, bold: true })
}

fn message(state: App) -> (Text, Style) {
  if state.notice is some(notice) {
    return (notice.text, Style { color: if notice.is_error { :red } else { :green } })
  }

  if state.review.step_at(state.caret_line()) is some(step) {
    return (
      advice.about(state.review, step, state.files),
      looks.verdict_style(state.review.verdicts[step]),
    )
  }

  if state.review.role(state.caret_line()) is :plain_code {
    return ("This code block isn't a step, so it changes no file.", Style {})
  }

  (
    if state.review.verdicts.is_empty() { "Press Ctrl-T to write the first step." } else { "" },
    Style {},
  )
}

fn shortcuts(edit state: App, workspace: Workspace) {
  if ui.is_pressed(:function(1)) { state.dialog = :help }
  if ui.is_pressed(:char('n'), mods: :ctrl) { state.go_to_problem(true) }
  if ui.is_pressed(:char('p'), mods: :ctrl) { state.go_to_problem(false) }
  if ui.is_pressed(:char('e'), mods: :ctrl) { state.export_checkpoints(workspace.paths()) }
  if ui.is_pressed(:char('s'), mods: :ctrl) { _ = state.save(workspace.paths().tutorial) }
  if ui.is_pressed(:char('q'), mods: :ctrl) or ui.is_pressed(:char('c'), mods: :ctrl) {
    if state.is_saved() { ui.quit() } else { state.dialog = :unsaved }
  }
}

const discard_text = "Discard my changes and quit"
const overwrite_text = "Overwrite it with my text"
const replace_export = "Replace it with this tutorial's"

fn dialog(edit state: App, workspace: Workspace) {
  open = state.dialog else return
  ui.dialog(open.name, open.title, width: :fixed(open.width), () => {
    match open {
      :find => {
        if ui.text_input("search", edit state.typed_search, placeholder: state.search) {
          state.find_next()
        }
      }
      :help => help.show_page()
      :new_step => {
        for kind in Kind.all {
          if choice(kind.key, kind.title) { state.insert_step(kind) }
        }
      }
      :unsaved => {
        if choice('s', "Save and quit") and state.save(workspace.paths().tutorial) { ui.quit() }
        if choice('d', discard_text) { ui.quit() }
      }
      :overwrite => {
        if choice('o', overwrite_text) {
          _ = state.save(workspace.paths().tutorial, overwrites: true)
        }
      }
      :other_export => {
        ui.text("Seen from {workspace.paths().folder}, that tutorial is\n{state.other_source}")
        if choice('o', replace_export) {
          state.export_checkpoints(workspace.paths(), state.other_source)
        }
      }
    }

    // Left alone, Ctrl-C would end the program without asking.
    key_label("Esc", "Go back")
    if ui.is_pressed(:escape) or ui.is_pressed(:char('c'), mods: :ctrl) { state.dialog = none }
  })
}

fn choice(key: Char, title: Str) -> Bool {
  key_label("{key}", title)
  ui.is_pressed(:char(key))
}

fn key_label(key: Str, title: Str) {
  ui.row(gap: 1, () => {
    ui.label(key, style: Style { bold: true }, align: :right, width: :fixed(4))
    ui.label(title)
  })
}
