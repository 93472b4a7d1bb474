// What each editing key does to a buffer that's shown in a pane.
import extra/tui { Event, Key, MouseEvent }
import ./buffer { Buffer, Motion }
import ./viewport { Extent, Viewport }

// Where the last move up or down left the caret, in which revision of the text, and the column that
// it was aiming for.
data Goal { caret: Size, revision: Size, column: Size }

pub type Editor {
  pub buffer: Buffer,
  pub readonly viewport: Viewport = Viewport.new(),
  goal: Goal? = none,
  clipboard: Text = "",
}

pub fn Editor.new(text: Str) -> Editor { Editor { buffer: Buffer.new(text) } }

pub fn Editor.fit(edit self, columns: Extent, rows: Extent) {
  @viewport.follow(@buffer.lines, @buffer.caret, columns, rows)
}

// Returns whether the event is one of the editor's.
pub fn Editor.handle(edit self, event: Event) -> Bool {
  if @navigate(event) { return true }
  match event {
    :key(:char(char), :plain) => @buffer.type_char(char)
    :key(:tab, :plain) => @buffer.type_char('\t')
    :key(:enter, :plain) => @buffer.break_line()
    :key(:backspace, :plain) | :key(:char('h'), :ctrl) => @buffer.delete(:left)
    :key(:backspace, :alt) | :key(:char('w'), :ctrl) => @buffer.delete(:word_left)
    :key(:delete, :plain) => @buffer.delete(:right)
    :key(:char('z'), :ctrl) => @buffer.undo()
    :key(:char('y'), :ctrl) => @buffer.redo()
    :key(:char('c'), :ctrl) if @has_selection() => @clipboard = @buffer.selected_text()
    :key(:char('x'), :ctrl) if @has_selection() => {
      @clipboard = @buffer.selected_text()
      @buffer.insert("")
    }
    :key(:char('v'), :ctrl) if not @clipboard.is_empty() => @buffer.insert(@clipboard)
    :paste(text) => @buffer.insert(text.replace("\r\n", "\n").replace("\r", "\n"))
    else => return false
  }

  true
}

fn Editor.has_selection(self) -> Bool { not @buffer.selected_text().is_empty() }

// Like `handle`, for just the keys that move the caret.
pub fn Editor.navigate(edit self, event: Event) -> Bool {
  :key(key, mods) = event else return false
  if motion(key, mods.has_ctrl or mods.has_alt) is some(wanted) {
    @buffer.move(wanted, selects: mods.has_shift)
    return true
  }

  distance = match key {
    :up => -1
    :down => 1
    :page_up => -@viewport.rows
    :page_down => @viewport.rows
    else => return false
  }

  @move_by_rows(distance, selects: mods.has_shift)
  true
}

const wheel_rows = 3

// The event's column and row count from the text's top left corner. The wheel moves the caret, so
// that the files keep up with what's in view.
pub fn Editor.point(edit self, mouse: MouseEvent) -> Bool {
  match mouse.act {
    :scroll_up => @move_by_rows(-wheel_rows, selects: false)
    :scroll_down => @move_by_rows(wheel_rows, selects: false)
    :press(:left) | :drag(:left) => {
      top = @viewport.visible_rows(@buffer.lines)[0].start
      row = @viewport.row_below(@buffer.lines, top, mouse.row.clamp(-1, @viewport.rows))
      @buffer.move_to(row.offset_at(@buffer.lines, mouse.column), selects: mouse.act is :drag(_))
    }
    else => return false
  }

  true
}

table motion(key: Key, is_long: Bool) -> Motion? {
  :left  | false => :left
  :left  | true  => :word_left
  :right | false => :right
  :right | true  => :word_right
  :home  | false => :line_start
  :home  | true  => :top
  :end   | false => :line_end
  :end   | true  => :bottom
  _      | _     => none
}

fn Editor.move_by_rows(edit self, distance: Int, selects: Bool) {
  column = if @goal is some(goal)
      and goal.caret == @buffer.caret
      and goal.revision == @buffer.revision {
    goal.column
  } else {
    @viewport.row_below(@buffer.lines, @buffer.caret, 0).column_of(@buffer.lines, @buffer.caret)
  }

  row = @viewport.row_below(@buffer.lines, @buffer.caret, distance)
  @buffer.move_to(row.offset_at(@buffer.lines, column), selects)
  @goal = Goal { caret: @buffer.caret, revision: @buffer.revision, column }
}
