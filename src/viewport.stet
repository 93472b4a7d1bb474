// The part of a text that a pane shows, with long lines wrapped into rows.
import unicode
import extra/tui
import ./lines { Lines }

const tab_size = 4

// How many rows stay in view above and below the caret.
const margin = 3

// `start` and `end` are offsets in the whole text.
pub data Row { line: Size, start: Size, end: Size }

// A character as the user sees it, and where it's drawn in its row.
pub data Cell { offset: Size, text: Str, column: Size, width: Size }

pub type Extent = Size where it > 0

// `top` is an offset in the first row that's shown.
pub type Viewport { pub readonly columns: Extent = 1, pub readonly rows: Extent = 1, top: Size = 0 }

pub fn Viewport.new() -> Viewport { Viewport {} }

// Takes the pane's size, and scrolls to the caret. After a long jump, the caret is in the middle.
pub fn Viewport.follow(edit self, text: Lines, caret: Size, columns: Extent, rows: Extent) {
  (@columns, @rows) = (columns, rows)
  above = @rows_up_to(text, caret, rows + margin)
  room = min(margin, (rows - 1) / 2)
  is_far = @top < above[0].start or @top > @row_below(text, caret, margin).end
  (least, most) = if is_far { (rows / 2, rows / 2) } else { (room, rows - 1 - room) }
  @top = @top.clamp(above.last_items(most + 1)[0].start, above.last_items(least + 1)[0].start)
}

pub fn Viewport.visible_rows(self, text: Lines) -> List<Row> { @rows_from(text, @top, @rows) }

// Returns the row that's this far below the one with `offset`, or above it if `distance` is
// negative. It stops at the ends of the text.
pub fn Viewport.row_below(self, text: Lines, offset: Size, distance: Int) -> Row {
  if distance < 0 { return @rows_up_to(text, offset, 1 - distance)[0] }
  rows = @rows_from(text, offset, distance + 1)
  rows[rows.size - 1]
}

fn Viewport.rows_from(self, text: Lines, offset: Size, count: Extent) -> List<Row> {
  var line = text.line_at(offset), rows = wrap(text, line, @columns)
  rows.remove_range(0, rows.partition_point(row => row.start <= offset) - 1)
  while rows.size < count and line + 1 < text.count() {
    line += 1
    rows.append(wrap(text, line, @columns))
  }

  rows.truncate(count)
  rows
}

fn Viewport.rows_up_to(self, text: Lines, offset: Size, count: Extent) -> List<Row> {
  var line = text.line_at(offset), rows = wrap(text, line, @columns)
  rows.retain(row => row.start <= offset)
  while rows.size < count and line > 0 {
    line -= 1
    rows = wrap(text, line, @columns) + rows
  }

  copy rows.last_items(count)
}

// Rows break after a space where they can. Their last column is left free for the caret.
fn wrap(text: Lines, line: Size, columns: Extent) -> List<Row> {
  var rows = List<Row>(), start = text.start(line)
  while full_row_size(text.text[start..text.end(line)], columns - 1) is some(size) {
    rows.push(Row { line, start, end: start + size })
    start += size
  }

  rows.push(Row { line, start, end: text.end(line) })
  rows
}

// Returns none if all of the text fits. A row has at least one character, however narrow it is.
fn full_row_size(text: Str, columns: Size) -> Size? {
  var size = 0, column = 0, after_space: Size? = none, has_word = false
  for grapheme in unicode.graphemes(text) {
    column += width(grapheme, column)
    if column > columns and size > 0 { return after_space else size }
    size += grapheme.size
    if grapheme != " " { has_word = true } else if has_word { after_space = size }
  }

  none
}

fn width(grapheme: Str, column: Size) -> Size {
  if grapheme == "\t" { return tab_size - column % tab_size }
  if grapheme.size == 1 { 1 } else { tui.display_width(grapheme) }
}

pub fn Row.cells(self, text: Lines) -> List<Cell> {
  from text

  var cells = List<Cell>(), offset = @start, column = 0
  for grapheme in unicode.graphemes(text.text[@start..@end]) {
    cell = Cell { offset, text: grapheme, column, width: width(grapheme, column) }
    cells.push(cell)
    offset += grapheme.size
    column += cell.width
  }

  cells
}

// The end of a row that wraps is the start of the next, and belongs to that one.
pub fn Row.has(self, text: Lines, offset: Size) -> Bool {
  @start <= offset < @end or offset == @end == text.end(@line)
}

pub fn Row.column_of(self, text: Lines, offset: Size) -> Size {
  @cells(text).sum(cell => if cell.offset < offset { cell.width } else { 0 })
}

// Returns the offset in this row that's nearest to the column.
pub fn Row.offset_at(self, text: Lines, column: Int) -> Size {
  cells = @cells(text)
  if cells.first_where(cell => column < cell.column + cell.width) is some(cell) {
    return cell.offset
  }

  if @has(text, @end) { @end } else { cells[cells.size - 1].offset }
}
