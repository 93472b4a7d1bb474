// Typing, finding, the mouse and the help.
import system { FakeDisk }
import unix { FakeProcess }
import ../help
import ../snippets { Kind }
import ../view {
  after_step_one, ctrl, down, end, escape, mouse, one_line, sample, saved, shift_down, start,
}

with Fs, Disk, FileInfo, FileControl = FakeDisk.new(), Process = FakeProcess.new()

test "the caret keeps its column past a short line" {
  var writer = start("abcd\n\n日本語")
  _ = writer.press(end + down + down + "!")
  expect writer.state.text() == "abcd\n\n日本!語"
}

test "a selection can be cut, pasted and undone" {
  var writer = start("a\nb\n")
  _ = writer.press(shift_down + ctrl('x') + down + ctrl('v'))
  expect writer.state.text() == "b\na\n"
  _ = writer.press(ctrl('z') + ctrl('z'))
  expect writer.state.is_saved()
}

test "a paste from the terminal isn't indented, and its CRs become line breaks" {
  var writer = start("")
  _ = writer.press("\x1b[200~  a\rb\r\nc\x1b[201~")
  expect writer.state.text() == "  a\nb\nc"
}

test "in a file with both kinds of line break, typing at a line's end puts no CR in the code" {
  var writer = start(after_step_one(one_line, []).replace("\n", "\r\n") + "The end.\n")
  _ = writer.press(down.repeat(5) + end + "0")
  expect writer.export() == ["01-one/a.py: x = 10\n"] and saved().contains("x = 10\r\n")
}

test "the mouse places the caret, selects and scrolls" {
  var writer = start(sample)
  _ = writer.press(mouse(0, 7, 5) + mouse(32, 12, 5))
  expect writer.state.editor.buffer.selected_text() == "limit"
  _ = writer.press(mouse(65, 7, 5))
  expect writer.state.caret_line() == 6
}

test "Ctrl-F finds each occurrence in turn, in either case" {
  var writer = start("Cat\ndog\ncat")
  _ = writer.press(down + ctrl('f') + "cat\r")
  expect writer.state.caret_line() == 2
  _ = writer.press(ctrl('f') + "\rfox")
  expect writer.state.text() == "fox\ndog\ncat"
  expect writer.press(ctrl('f') + "cats\r").contains("\"cats\" isn't in the tutorial.")
}

test "the keys and the help fit on a standard terminal" {
  var writer = start("")
  writer.session.resize((80, 24))
  expect writer.press("").contains("^Q quit") and writer.press(ctrl('o')).contains("Esc back")
  screen = writer.press("\x1bOP")
  expect screen.contains("A step is") and screen.contains("Go back") and not screen.contains("…")
  expect help.page.lines().all(line => screen.contains(line)) and screen.contains("\"...\" line")
}

test "the help and Ctrl-T list every step on a standard terminal" {
  var writer = start("")
  writer.session.resize((80, 24))
  menu = writer.press(ctrl('t'))
  expect Kind.all.all(kind => menu.contains("{kind.key} {kind.title}"))
  _ = writer.press(escape)
  screen = writer.press("\x1bOP")
  expect [
    "end of",
    "top",
    "contents of",
    "Rename",
    "Delete",
    "look like",
    "list the whole file",
  ].all(words => screen.contains(words))
}
