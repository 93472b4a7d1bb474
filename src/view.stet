// What the screen shows, and what each key does.
import extra/term_ui as ui

pub fn show(text: Str) {
  lines = text.lines()
  ui.panel("Tutorial", () => ui.scroll_list("tutorial", lines.size, i => ui.label(lines[i])))
  if ui.is_pressed(:char('q'), mods: :ctrl, help: "quit") { ui.quit() }
  ui.key_help()
}
