// The keys are pressed with the caret in the middle of "four".
fn after(keys: [Event]) -> Text {
  var editor = Editor.new("one two\nthree four five\nsix")
  editor.fit(20, 2)
  editor.buffer.move_to(16)
  for key in keys { expect editor.handle(key) }
  text = editor.buffer.lines.text
  "{text[..editor.buffer.caret]}|{text[editor.buffer.caret..]}"
}

fn ctrl(letter: Char) -> Event { :key(:char(letter), :ctrl) }

test "the keys that move the caret change no text" {
  expect after([:key(:left, :plain)]) == "one two\nthree f|our five\nsix"
  expect after([:key(:left, :ctrl)]) == "one two\nthree |four five\nsix"
  expect after([:key(:right, :ctrl)]) == "one two\nthree four| five\nsix"
  expect after([:key(:home, :plain)]) == "one two\n|three four five\nsix"
  expect after([:key(:home, :ctrl)]) == "|one two\nthree four five\nsix"
  expect after([:key(:end, :ctrl)]) == "one two\nthree four five\nsix|"
  expect after([:key(:page_up, :plain)]) == "one two|\nthree four five\nsix"
  expect after([:key(:page_down, :plain)]) == "one two\nthree four five\nsix|"
}

test "each key deletes only its own text" {
  expect after([:key(:delete, :plain)]) == "one two\nthree fo|r five\nsix"
  expect after([each(:key(:backspace, :plain), ctrl('h'))]) == "one two\nthree f|ur five\nsix"
  expect after([each(:key(:backspace, :alt), ctrl('w'))]) == "one two\nthree |ur five\nsix"
  expect after([:key(:end, :shift), :key(:backspace, :plain)]) == "one two\nthree fo|\nsix"
}

test "a copy leaves the selection's text where it was" {
  expect after([:key(:end, :shift), ctrl('c'), :key(:end, :ctrl), ctrl('v')])
    == "one two\nthree four five\nsixur five|"
}

test "undo puts the caret back too, and a new edit ends redo" {
  expect after([ctrl('w'), :key(:home, :ctrl), ctrl('z')]) == "one two\nthree fo|ur five\nsix"
  expect after([ctrl('w'), ctrl('z'), ctrl('y')]) == "one two\nthree |ur five\nsix"
  expect after([ctrl('w'), ctrl('z'), :key(:char('!'), :plain), ctrl('y')])
    == "one two\nthree fo!|ur five\nsix"
}

test "after an edit, a move up or down starts from the caret's own column" {
  var editor = Editor.new("a\nb\ncdef")
  editor.fit(20, 5)
  for key in [Event.key(:down, :shift), :paste("xy"), :key(:down, :plain)] {
    _ = editor.handle(key)
  }

  expect editor.buffer.lines.text[editor.buffer.caret..] == "ef"
}
