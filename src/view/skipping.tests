// Quotes that skip lines with `...`.
import system { FakeDisk }
import unix { FakeProcess }
import ../samples { above, add_after, create, replacing }
import ../view { Writer, after_step_one, ctrl, down, end, five_lines, start, up }

with Fs, Disk, FileInfo, FileControl = FakeDisk.new(), Process = FakeProcess.new()

test "a replace takes out the lines that its quote skips" {
  quote = each("begin\n...\nend", "begin\n    ...\nend")
  var writer = start(after_step_one(five_lines, [replacing("a.py", quote, "w = 4\n")]))
  _ = writer.go_to_step(2)
  expect writer.marks() == "✓✓" and writer.origins() == [2, 1]
  expect writer.export() == ["01-one/a.py: w = 4\nz = 3\n"]
}

test "lines are added below a quote that skips, and the skipped ones keep their origins" {
  var writer =
    start(after_step_one(five_lines, [add_after("a.py", "begin\n...\ny = 2", "w = 4\n")]))
  _ = writer.go_to_step(2)
  expect writer.marks() == "✓✓" and writer.origins() == [1, 1, 1, 2, 1, 1]
  expect writer.export() == ["01-one/a.py: begin\nx = 1\ny = 2\nw = 4\nend\nz = 3\n"]
}

test "an edit to a skipped line breaks no step, but one to a quoted line does" {
  var writer = start(after_step_one(five_lines, [replacing("a.py", "x = 1\n...\nend", "")]))
  expect writer.marks() == "✓✓" and writer.export() == ["01-one/a.py: begin\nz = 3\n"]
  _ = writer.press(ctrl('f') + "y = 2\r" + end + "\x7f5\rv = 6")
  expect writer.state.files.text() == "begin\nx = 1\ny = 5\nv = 6\nend\nz = 3\n"
  expect writer.marks() == "✓✓" and writer.export() == ["01-one/a.py: begin\nz = 3\n"]
  _ = writer.press(down + end + "\x7f\x7f\x7fstop")
  expect writer.state.files.text().contains("\nstop\n") and writer.marks() == "✓✗"
}

test "a quote that skips lines may begin or end inside a word, with a warning" {
  (quote, left) = each(("gin\n...\nen", "beQd"), ("gin\n...\nend", "beQ"), ("begin\n...\nen", "Qd"))
  var writer = start(after_step_one(five_lines, [replacing("a.py", quote, "Q\n")]))
  expect writer.marks() == "✓!" and writer.export() == ["01-one/a.py: {left}\nz = 3\n"]
}

// Step 2 is broken, a.py is unchanged and uncertain, and nothing is exported.
fn Writer.expect_refusal(edit self) {
  expect @press(ctrl('n')).contains("[a.py ?]") and @marks() == "✓✗"
  expect @state.files.text() == five_lines and @export() == []
}

test "dots that fit no whole lines, or aren't alone inside their quote, break the step" {
  quote = each(
    "begin\n...\nx = 1",
    "end\n...\nbegin",
    "beg\n...\nend",
    "...\nend",
    "begin\n...\ny = 2\n...\nz = 3",
  )
  var writer = start(after_step_one(five_lines, [
    each(replacing("a.py", quote, ""), add_after("a.py", quote, "w\n")),
  ]))
  writer.expect_refusal()
}

test "a replace that skips lines is broken if its new code has dots too, and its advice fits" {
  var writer =
    start(after_step_one(five_lines, [replacing("a.py", "begin\n...\nend", "start\n...\nend\n")]))
  writer.session.resize((80, 24))
  expect writer.press(ctrl('n')).contains(" out.")
  expect writer.advice().ends_with("write the lines out.")
  writer.expect_refusal()
}

test "dots that are added after a quote that skips are ordinary text" {
  var writer = start(after_step_one(five_lines, [add_after("a.py", "begin\n...\nend", "...\n")]))
  expect writer.marks() == "✓✓"
  expect writer.export() == ["01-one/a.py: begin\nx = 1\ny = 2\nend\n...\nz = 3\n"]
}

test "a quote that could skip to either of two lines is broken, and points at both" {
  var writer =
    start(create("a", "f() \{\nx\n}\ng() \{\ny\n}\n") + replacing("a", "f() \{\n...\n}", ""))
  screen = writer.press(ctrl('n'))
  expect writer.marks() == "✓✗" and writer.advice().contains("more than once")
  expect screen.contains("1 > f()") and screen.count("1 > }") == 2 and screen.contains("1 │ g()")
}

test "a listing skips no lines" {
  listing = above("Your `a.py` should now look like this:", "begin\n...\nz = 3\n")
  var writer = start(after_step_one(five_lines, [listing]))
  writer.expect_refusal()
  _ = writer.press(up + down)
  expect writer.advice().contains("differs from a.py at line 2,")
}

test "dots that are in the file are quoted and replaced like any other line" {
  var writer = start(after_step_one(five_lines, [
    create("b.py", "class A:\n...\npass\n")
      + replacing("b.py", "class A:\n...\npass", "class B:\n...\npass\n"),
  ]))
  expect writer.marks() == "✓✓✓"
  expect writer.export() == ["01-one/a.py: {five_lines}", "01-one/b.py: class B:\n...\npass\n"]
}
