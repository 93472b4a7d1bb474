// Saving and quitting.
import system { FakeDisk }
import unix { FakeProcess }
import ../view { ctrl, down, end, escape, saved, start }

with Fs, Disk, FileInfo, FileControl = FakeDisk.new(), Process = FakeProcess.new()

test "what's typed is shown, and Ctrl-S saves it" {
  var writer = start("b\n")
  screen = writer.press("a\tq\r")
  expect screen.contains("a   q") and screen.contains("t.md (unsaved)")
  expect writer.press(ctrl('s')).contains("Saved t.md.") and saved() == "a\tq\nb\n"
  expect not writer.press(down).contains("aved")
}

test "quitting with unsaved changes asks first, however often it's pressed" {
  var writer = start("")
  quit = ctrl(each('q', 'c'))
  expect writer.press("a" + quit.repeat(3)).contains("aren't saved")
    and not writer.session.has_quit()
  answer = each("s", "d")
  _ = writer.press(answer)
  expect writer.session.has_quit() and saved() == if answer == "s" { "a" } else { "" }
}

test "quitting asks about a change that keeps the text's size, or leaves no text" {
  var writer = start("a")
  screen = writer.press(end + each("\x7fb", "\x7fA", "\x7f") + ctrl('q'))
  expect screen.contains("aren't saved") and not writer.session.has_quit()
}

test "\"Save and quit\" doesn't quit if the save fails" {
  var writer = start("")
  Fs.free_bytes = 0
  expect writer.press("a" + ctrl('q') + "s").contains("Not saved") and not writer.session.has_quit()
}

test "another program's change is overwritten only when the writer says so" {
  var writer = start("")
  Fs.files["t.md"] = copy "theirs".bytes
  expect writer.press("mine" + ctrl('s')).contains("Another program")
  _ = writer.press(escape)
  expect saved() == "theirs"
  _ = writer.press(ctrl('s') + "o")
  expect saved() == "mine"
}
