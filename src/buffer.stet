// The text that's being edited, with its caret, its selection and its undo history.
import unicode
import ./lines { Lines }

// At offset `at`, `removed` gave way to `inserted`. `caret` is where the caret was before.
data Edit { at: Size, removed: Text, inserted: Text, caret: Size }

// The selection is between `anchor` and `caret`. `revision` goes up whenever the text changes.
// The edits are frozen because the whole state is copied for each key.
pub type Buffer {
  pub readonly lines: Lines,
  pub readonly caret: Size = 0,
  pub readonly revision: Size = 0,
  anchor: Size = 0,
  done: List<Frozen<Edit>> = [],
  undone: List<Frozen<Edit>> = [],
  is_typing_word: Bool = false,
}

pub type Motion = left | right | word_left | word_right | line_start | line_end | top | bottom

pub fn Buffer.new(text: Str) -> Buffer { Buffer { lines: Lines.new(text) } }

pub fn Buffer.caret_line(self) -> Size { @lines.line_at(@caret) }

pub fn Buffer.selection(self) -> (Size, Size) { (min(@anchor, @caret), max(@anchor, @caret)) }

pub fn Buffer.selected_text(self) -> Str {
  (start, end) = @selection()
  @lines.text[start..end]
}

pub fn Buffer.move_to(edit self, offset: Size, selects: Bool = false) {
  require offset <= @lines.text.size, @lines.text.is_boundary(offset)

  @caret = offset
  if not selects { @anchor = offset }
  @is_typing_word = false
}

pub fn Buffer.move(edit self, motion: Motion, selects: Bool = false) {
  @move_to(@destination(motion), selects)
}

fn Buffer.destination(self, motion: Motion) -> Size {
  text = @lines.text
  match motion {
    :left => if @caret == 0 { 0 } else { unicode.grapheme_start(text, @caret - 1) }
    :right => @caret + unicode.first_graphemes(text[@caret..], 1).size
    :word_left => {
      (to_word_end, _) = unicode.split_suffix_where(text[..@caret], char => not is_in_word(char))
      unicode.split_suffix_where(to_word_end, is_in_word).0.size
    }
    :word_right => {
      (_, from_word) = unicode.split_prefix_where(text[@caret..], char => not is_in_word(char))
      text.size - unicode.split_prefix_where(from_word, is_in_word).1.size
    }
    :line_start => @lines.start(@caret_line())
    :line_end => @lines.end(@caret_line())
    :top => 0
    :bottom => text.size
  }
}

// An accent that's a character of its own belongs to its word.
fn is_in_word(char: Char) -> Bool {
  char == '_' or not char.is_space() and not unicode.is_punctuation_or_symbol(char)
}

// Selects the next occurrence, and wraps around at the end. Returns whether there's one.
pub fn Buffer.find(edit self, wanted: Str) -> Bool {
  (text, pattern) = (@lines.text.lower_ascii(), wanted.lower_ascii())
  below = text.bytes[@caret..].find_bytes(pattern.bytes).map(distance => @caret + distance)
  start = below else text.bytes.find_bytes(pattern.bytes) else return false
  @move_to(start)
  @move_to(start + wanted.size, selects: true)
  true
}

// Puts text in place of the selection, as one step of undo.
pub fn Buffer.insert(edit self, text: Str) {
  (start, end) = @selection()
  @replace(start, end, text)
}

// Like `insert`, but a word that's typed is undone as a whole.
pub fn Buffer.type_char(edit self, char: Char) {
  typed = "{char}"
  if @is_typing_word {
    @done[@done.size - 1].edit_value(last => last.inserted.add(typed))
    @splice(@caret, @caret, typed)
  } else {
    @insert(typed)
  }

  @is_typing_word = not char.is_space()
}

// The new line begins with as much indentation as the caret has before it.
pub fn Buffer.break_line(edit self) {
  (start, _) = @selection()
  before = @lines.text[@lines.start(@lines.line_at(start))..start]
  @insert("\n" + before[..before.size - before.trim_start_chars(indentation).size])
}

const indentation = ascii_set(" \t")

// Deletes the selection, or else the text that this motion would pass over.
pub fn Buffer.delete(edit self, motion: Motion) {
  if @anchor != @caret { return @insert("") }
  other = @destination(motion)
  @replace(min(@caret, other), max(@caret, other), "")
}

// Leaves the caret after the new text.
pub fn Buffer.replace(edit self, start: Size, end: Size, text: Str) {
  if start == end and text.is_empty() { return }
  removed = copy @lines.text[start..end]
  @done.push(Frozen.of(Edit { at: start, removed, inserted: text, caret: @caret }))
  @undone.clear()
  @splice(start, end, text)
}

pub fn Buffer.undo(edit self) {
  last = @done.pop() else return
  @splice(last.at, last.at + last.inserted.size, last.removed)
  @move_to(last.caret)
  @undone.push(last)
}

pub fn Buffer.redo(edit self) {
  next = @undone.pop() else return
  @splice(next.at, next.at + next.removed.size, next.inserted)
  @done.push(next)
}

fn Buffer.splice(edit self, start: Size, end: Size, text: Str) {
  @lines = Lines.new(@lines.text[..start] + text + @lines.text[end..])
  @revision += 1
  @move_to(start + text.size)
}
