// The text that's being edited, with its caret, its selection and its undo history.
import unicode
import ./lines { Lines }

// At offset `at`, `removed` gave way to `inserted`. `caret` is where the caret was before.
data Edit { at: Size, removed: Text, inserted: Text, caret: Size }

spec fn Edit.turns(self, before: [u8], after: [u8]) -> Bool {
  end = @at + @removed.size
  end <= before.size
    and before[@at..end] == @removed.bytes
    and after == before[..@at] + @inserted.bytes + before[end..]
}

// The selection is between `anchor` and `caret`. `revision` goes up whenever the text changes.
// The edits are frozen because the whole state is copied for each key. `versions` has every text
// that undo and redo can reach, beginning with the one that was opened.
pub type Buffer {
  pub readonly lines: Lines,
  pub readonly caret: Size = 0,
  pub readonly revision: Size = 0,
  anchor: Size = 0,
  done: List<Frozen<Edit>> = [],
  undone: List<Frozen<Edit>> = [],
  is_typing_word: Bool = false,
  versions: ProofOnly<List<Text>>,
}
  claim @versions.size == @done.size + 1 + @undone.size and @versions[@done.size] == @lines.text
  claim every i, each in @done { each.turns(@versions[i].bytes, @versions[i + 1].bytes) }
  claim every i, each in @undone {
    each.turns(@versions[@versions.size - i - 2].bytes, @versions[@versions.size - i - 1].bytes)
  }
  claim if @is_typing_word {
    @undone.is_empty()
      and @done.last() is some(word)
      and @anchor == @caret
      and @caret == word.at + word.inserted.size
  }

  // Any change but the rest of a typed word can be undone by itself.
  claim every method {
    @versions == old @versions
      or old @is_typing_word and @done.size == old @done.size
      or @can_undo_to(old self)
  }

  // Whatever the writer does, no text that undo could bring back is lost or changed.
  claim every method {
    (old @versions).first_items(max(old @done.size, 1)).is_prefix_of(@versions)
  }
  claim every method {
    @revision > old @revision or @revision == old @revision and @lines.text == old @lines.text
  }

pub type Motion = left | right | word_left | word_right | line_start | line_end | top | bottom

pub fn Buffer.new(text: Str) -> Buffer {
  claim result.lines.text == text and result.versions == [text] and result.revision == 0

  Buffer { lines: Lines.new(text), versions: proof_only([copy text]) }
}

pub fn Buffer.caret_line(self) -> Size { @lines.line_at(@caret) }

pub fn Buffer.selection(self) -> (Size, Size) { (min(@anchor, @caret), max(@anchor, @caret)) }

pub fn Buffer.selected_text(self) -> Str {
  (start, end) = @selection()
  @lines.text[start..end]
}

pub fn Buffer.move_to(edit self, offset: Size, selects: Bool = false) {
  require offset <= @lines.text.size, @lines.text.is_boundary(offset)
  claim identical(self, Buffer {
    ..old self,
    caret: offset,
    anchor: @anchor,
    is_typing_word: false,
  })

  claim selects or @anchor == offset

  @caret = offset
  if not selects { @anchor = offset }
  @is_typing_word = false
}

pub fn Buffer.move(edit self, motion: Motion, selects: Bool = false) {
  @move_to(@destination(motion), selects)
}

fn Buffer.destination(self, motion: Motion) -> Size {
  text = @lines.text
  match motion {
    :left => if @caret == 0 { 0 } else { unicode.grapheme_start(text, @caret - 1) }
    :right => @caret + unicode.first_graphemes(text[@caret..], 1).size
    :word_left => {
      (to_word_end, _) = unicode.split_suffix_where(text[..@caret], char => not is_in_word(char))
      unicode.split_suffix_where(to_word_end, is_in_word).0.size
    }
    :word_right => {
      (_, from_word) = unicode.split_prefix_where(text[@caret..], char => not is_in_word(char))
      text.size - unicode.split_prefix_where(from_word, is_in_word).1.size
    }
    :line_start => @lines.start(@caret_line())
    :line_end => @lines.end(@caret_line())
    :top => 0
    :bottom => text.size
  }
}

// An accent that's a character of its own belongs to its word.
fn is_in_word(char: Char) -> Bool {
  char == '_' or not char.is_space() and not unicode.is_punctuation_or_symbol(char)
}

// Selects the next occurrence, and wraps around at the end. Returns whether there's one.
pub fn Buffer.find(edit self, wanted: Str) -> Bool {
  (text, pattern) = (@lines.text.lower_ascii(), wanted.lower_ascii())
  below = text.bytes[@caret..].find_bytes(pattern.bytes).map(distance => @caret + distance)
  start = below else text.bytes.find_bytes(pattern.bytes) else return false
  @move_to(start)
  @move_to(start + wanted.size, selects: true)
  true
}

// Whether this text has taken the place of what was selected before, and of nothing else.
spec fn Buffer.has_put(self, text: [u8], before: Buffer) -> Bool {
  bytes = before.lines.text.bytes
  @lines.text.bytes
    == bytes.first_items(min(before.anchor, before.caret))
      + text
      + bytes.last_items(max(bytes.size - max(before.anchor, before.caret), 0))
}

// Whether one undo would bring back the text as it was before.
spec fn Buffer.can_undo_to(self, before: Buffer) -> Bool {
  @done.size == before.done.size + 1 and @versions[before.done.size] == before.lines.text
}

// Puts text in place of the selection, as one step of undo.
pub fn Buffer.insert(edit self, text: Str) {
  claim @has_put(text.bytes, old self)

  (start, end) = @selection()
  @replace(start, end, text)
}

// Like `insert`, but a word that's typed is undone as a whole.
pub fn Buffer.type_char(edit self, char: Char) {
  claim @has_put("{char}".bytes, old self)
  claim old @is_typing_word or @can_undo_to(old self)

  typed = "{char}"
  if @is_typing_word {
    @done[@done.size - 1].edit_value(last => last.inserted.add(typed))
    splice(edit @lines, edit @revision, @caret, @caret, typed)
    @versions = proof_only(@versions[..@done.size] + [@lines.text])
    (@caret, @anchor) = (@caret + typed.size, @caret + typed.size)
  } else {
    @insert(typed)
  }

  @is_typing_word = not char.is_space()
}

// The new line begins with as much indentation as the caret has before it.
pub fn Buffer.break_line(edit self) {
  (start, _) = @selection()
  before = @lines.text[@lines.start(@lines.line_at(start))..start]
  @insert("\n" + before[..before.size - before.trim_start_chars(indentation).size])
}

const indentation = ascii_set(" \t")

// Deletes the selection, or else the text that this motion would pass over.
pub fn Buffer.delete(edit self, motion: Motion) {
  if @anchor != @caret { return @insert("") }
  other = @destination(motion)
  @replace(min(@caret, other), max(@caret, other), "")
}

// Leaves the caret after the new text.
pub fn Buffer.replace(edit self, start: Size, end: Size, text: Str) {
  spec before = (old @lines.text).bytes
  claim @lines.text.bytes
    == if start == end and text.is_empty() {
      before
    } else {
      before[..start] + text.bytes + before[end..]
    }

  if start == end and text.is_empty() { return }
  removed = copy @lines.text[start..end]
  @done.push(Frozen.of(Edit { at: start, removed, inserted: text, caret: @caret }))
  @undone.clear()
  splice(edit @lines, edit @revision, start, end, text)
  @versions = proof_only(@versions[..@done.size] + [@lines.text])
  @is_typing_word = false
  @move_to(start + text.size)
}

pub fn Buffer.undo(edit self) {
  claim @versions == old @versions and @done.size == max(old @done.size - 1, 0)

  last = @done.pop() else return
  splice(edit @lines, edit @revision, last.at, last.at + last.inserted.size, last.removed)
  @undone.push(last)
  @is_typing_word = false
  @move_to(last.caret)
}

pub fn Buffer.redo(edit self) {
  claim @versions == old @versions and @undone.size == max(old @undone.size - 1, 0)

  next = @undone.pop() else return
  splice(edit @lines, edit @revision, next.at, next.at + next.removed.size, next.inserted)
  @done.push(next)
  @move_to(next.at + next.inserted.size)
}

fn splice(edit lines: Lines, edit revision: Size, start: Size, end: Size, text: Str) {
  lines = Lines.new(lines.text[..start] + text + lines.text[end..])
  revision += 1
}
