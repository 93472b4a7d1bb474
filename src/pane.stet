// Draws an editor's text, with a gutter to its left, and follows the mouse in it.
import extra/term_ui as ui
import extra/tui { Frame, MouseEvent, Style }
import ./editor { Editor }
import ./viewport { Row }

// How one line is drawn. `label` goes in the gutter, beside the line's first row.
pub data Look { style: Style = Style {}, label: Text = "", label_style: Style = Style {} }

// Returns whether the mouse has just moved the caret.
pub fn show(edit shown: Editor, gutter: Size, has_focus: Bool, look_of: fn(Size) -> Look) -> Bool {
  var was_pointed_at = false
  ui.with_size((columns, rows) => {
    ui.on_event(event => {
      :mouse(mouse) = event else return false
      was_pointed_at = shown.point(MouseEvent { ..mouse, column: mouse.column - gutter })
      was_pointed_at
    })

    // A pane with no room is laid out as if it had one cell, and the canvas clips that.
    shown.fit(max(columns - gutter, 1), max(rows, 1))
    ui.canvas((edit frame) => {
      for y, row in shown.viewport.visible_rows(shown.buffer.lines) {
        look = look_of(row.line)
        if row.start == shown.buffer.lines.start(row.line) {
          frame.put(0, y, look.label, look.label_style)
        } else if not look.label.is_empty() {
          frame.put(gutter - 2, y, "┆", look.label_style)
        }

        draw_row(edit frame, gutter, y, shown, row, look.style)
        if has_focus and row.has(shown.buffer.lines, shown.buffer.caret) {
          frame.cursor = (gutter + row.column_of(shown.buffer.lines, shown.buffer.caret), y)
        }
      }
    })
  })

  was_pointed_at
}

fn draw_row(edit frame: Frame, x: Size, y: Size, shown: Editor, row: Row, style: Style) {
  (start, end) = shown.buffer.selection()
  selected = Style { ..style, reverse: true }
  frame.put(x, y, "", style)
  for cell in row.cells(shown.buffer.lines) {
    text = if cell.text == "\t" { " ".repeat(cell.width) } else { copy cell.text }
    frame.put(x + cell.column, y, text, if start <= cell.offset < end { selected } else { style })
  }

  // A selected line break shows as a space.
  if start <= row.end < end and row.has(shown.buffer.lines, row.end) { frame.append(" ", selected) }
}
