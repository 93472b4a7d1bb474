fn Buffer.shown(self) -> Text { "{@lines.text[..@caret]}|{@lines.text[@caret..]}" }

fn Buffer.type_text(edit self, text: Str) {
  for char in text.chars { @type_char(char) }
}

test "the caret moves and deletes by whole characters and words" {
  var buffer = Buffer.new("one, e\u{301}\ntwo")
  buffer.move(:line_end)
  buffer.delete(:left)
  expect buffer.shown() == "one, |\ntwo"
  buffer.move(:word_right)
  buffer.delete(:word_left)
  buffer.move(:word_left)
  buffer.delete(:right)
  expect buffer.shown() == "|ne, \n"
}

test "typing replaces the selection" {
  var buffer = Buffer.new("one two")
  buffer.move(:word_right, selects: true)
  expect buffer.selected_text() == "one"
  buffer.type_text("1!")
  expect buffer.shown() == "1!| two"
}

test "a new line keeps the indentation" {
  var buffer = Buffer.new("\t  a")
  buffer.move(:bottom)
  buffer.break_line()
  expect buffer.shown() == "\t  a\n\t  |"
}

test "undo takes back a word at a time" {
  var buffer = Buffer.new("")
  buffer.type_text("one two")
  buffer.undo()
  expect buffer.shown() == "one |"
  buffer.redo()
  expect buffer.shown() == "one two|"
}

type Command =
  | typed(Char)
  | insert(Text)
  | break_line
  | delete(Motion)
  | move(Motion, Bool)
  | undo
  | redo

test "whatever is done, undo gets back to the start and redo to the end" (
  start: Text,
  commands: List<Command>,
) {
  var buffer = Buffer.new(start)
  for command in commands {
    match command {
      :typed(char) => buffer.type_char(char)
      :insert(text) => buffer.insert(text)
      :break_line => buffer.break_line()
      :delete(motion) => buffer.delete(motion)
      :move(motion, selects) => buffer.move(motion, selects)
      :undo => buffer.undo()
      :redo => buffer.redo()
    }
  }

  (end, count) = (copy buffer.lines.text, buffer.done.size)
  for _ in 0..count { buffer.undo() }
  expect buffer.lines.text == start
  for _ in 0..count { buffer.redo() }
  expect buffer.lines.text == end
}
