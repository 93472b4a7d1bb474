// The pane that shows the reader's files.
import system { FakeDisk }
import unix { FakeProcess }
import ../app { App }
import ../books { Part }
import ../looks
import ../samples { create, replacing }
import ../view { after_step_one, click, ctrl, down, end, one_line, right, sample, start, up }

with Fs, Disk, FileInfo, FileControl = FakeDisk.new(), Process = FakeProcess.new()

test "the pane shows the files as they stand at the caret, with each line's step" {
  var writer = start(sample)
  expect writer.press("").contains("The reader has no files yet.")
  expect writer.press(down).contains("1 + limit = 3")
  screen = writer.press(down.repeat(5))
  expect screen.contains("2 + limit = 4") and screen.contains("1 │ print(limit)")
  expect not screen.contains("3 + done()")
  expect writer.press(down.repeat(9)).contains("3 + done()")
}

test "the pane follows what's typed in a snippet" {
  var writer = start(sample)
  expect writer.press(down.repeat(3) + end + "0").contains("1 + limit = 30")
}

test "a file is marked uncertain from its failed step on, and not before" {
  var writer = start(sample.replace_first("limit = 3", "limit = 5"))
  expect not writer.press(down).contains("ncertain")
  screen = writer.press(down.repeat(each(5, 20)))
  expect screen.contains("[a.py ?]") and screen.contains("Uncertain since step 2 failed")
}

test "Enter on a file's line goes to the snippet's line that wrote it" {
  var writer = start(sample)
  _ = writer.press(down.repeat(30) + ctrl('o') + up + "\r")
  expect writer.state.caret_line() == 4 and writer.session.focused_name() == "tutorial"
}

test "a click picks a line of a file" {
  var writer = start(sample)
  _ = writer.press(down.repeat(30))
  _ = writer.press(click(60, 4) + "\r")
  expect writer.state.caret_line() == 12
}

test "the files pane turns through the files, and edits none" {
  var writer = start(create("a", "first\n") + replacing("gone", "x", "") + create("b", ""))
  expect writer.press(down.repeat(30) + ctrl('o') + "x\r").contains(" a [b] gone ?")
  expect writer.press(right).contains("Missing, and uncertain since step 2 failed")
  expect writer.press(right).contains("1 │ first") and writer.state.is_saved()
}

test "after a delete, the pane shows the last file that's left, and the tabs keep their order" {
  files = ["a.py", "b.py", "c.py", "d.py"]
  var writer = start(
    files.map(name => create(name, "")).join("")
      + files.map(name => "Delete `{name}`.\n\n").join("")
  )
  expect writer.go_to_step(5).contains(" b.py  c.py [d.py]")
  expect writer.go_to_step(8).contains("The reader has no files yet.")
}

test "at each step, the mark, the files and every line's origin are what a reader would find" (
  parts: List<Part>,
) {
  book = books.write(parts.first_items(12), false)
  var writer = start(book.markdown())

  // Going up as well as down shows that the pane forgets a step that's below the caret.
  positions = List.filled_by(book.stops.size, step => step)
  for step in positions + positions.reversed() {
    stop = book.stops[step]
    writer.state.editor.buffer.move_to(writer.state.editor.buffer.lines.start(stop.line))
    number = "{step + 1}".pad_start(2)
    expect writer.press("").contains("\n│{number} {stop.mark} ")
    expect Set.of(writer.state.files.reader.uncertain.keys()) == stop.uncertain
    expect Set.of(writer.state.files.names) == Set.of(stop.files.keys()).union(stop.uncertain)
    for _ in 0..writer.state.files.names.size {
      writer.state.files.turn(1)
      expect_file(writer.state, copy stop.files.get(writer.state.files.name() else "") else [])
    }
  }
}

fn expect_file(state: App, file: [books.Line]) {
  shown = state.files.viewer.buffer.lines
  expect shown.text == books.text_of(file).trim_suffix("\n")
  expect state.files.origin(file.size) is none
  for at, line in file {
    expect looks.file_line(state.review, state.files, at, false).label.words().first()
      == "{line.step + 1}"
    var moved = copy state
    moved.files.viewer.buffer.move_to(shown.start(at))
    expect moved.go_to_origin() and moved.caret_line() == line.source
  }
}

test "tabs that don't fit before the file on show give way to an ellipsis" {
  six_files = List.filled_by(6, at => create("file{at + 1}.py", "")).join("")
  var writer = start(after_step_one(one_line, [six_files]))
  writer.session.resize((80, 24))
  expect writer.press(down.repeat(40)).contains("│… file4.py  file5.py [file6.py]")
}
