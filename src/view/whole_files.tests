// Steps on a whole file: adding at an end, rewriting, listing, renaming and deleting.
import system { FakeDisk }
import unix { FakeProcess }
import ../samples { above, add_after, create, replacing }
import ../view { after_step_one, ctrl, start, two_lines, up, with_listing }

with Fs, Disk, FileInfo, FileControl = FakeDisk.new(), Process = FakeProcess.new()

test "a file is added to at both ends, checked against a listing and rewritten" {
  var writer = start(after_step_one(two_lines, [
    above("Add this to the end of `a.py`:", "z = 3\n"),
    above("For the path, add to the top of `a.py`:", "import os\n"),
    above("Your `a.py` should now look like this:", "import os\nx = 1\ny = 2\nz = 3\n"),
    "# Two",
    above("Replace the contents of `a.py` with:", "x = 1\nw = 4\n"),
  ]))
  expect writer.marks() == "✓✓✓✓✓"
  expect writer.go_to_step(4).contains("3 │ import os") and writer.origins() == [3, 1, 1, 2]
  expect writer.go_to_step(5).contains("5 + x = 1") and writer.origins() == [5, 5]
  expect writer.export()
    == ["01-one/a.py: import os\nx = 1\ny = 2\nz = 3\n", "02-two/a.py: x = 1\nw = 4\n"]
}

test "a stale listing is broken, and points at the first line that differs" {
  var writer = start(with_listing(each("x = 1\ny = 3\n", "x = 1\n")))
  screen = writer.press(ctrl('n'))
  expect writer.advice().contains("differs from a.py at line 2, which step 1 wrote.")
  expect screen.contains("1 │ x = 1")
    and screen.contains("1 > y = 2")
    and screen.contains("[a.py ?]")
  expect writer.marks() == "✓✗" and writer.export() == []
}

test "a listing that goes on past the file's end marks no line" {
  var writer = start(with_listing("x = 1\ny = 2\n\n"))
  expect not writer.press(ctrl('n')).contains(">")
  expect writer.advice().contains("at line 3, which the file doesn't have.")
}

test "a renamed file keeps its origins, and a checkpoint has nothing under a name that's gone" {
  var writer = start(after_step_one(two_lines, [
    create("Makefile", "all:\n"),
    "# Two",
    above("Now, rename `a.py` to `src/b.py`:", "git mv a.py src/b.py\n"),
    "That's done. **Delete the\nfile `Makefile`.**",
    replacing("src/b.py", "y = 2", "y = 3\n"),
  ]))
  expect writer.marks() == "✓✓✓✓✓" and writer.go_to_step(3).contains("[src/b.py] Makefile")
  expect writer.export()
    == ["01-one/Makefile: all:\n", "01-one/a.py: x = 1\ny = 2\n", "02-two/src/b.py: x = 1\ny = 3\n"]
  expect writer.go_to_step(5).contains("[src/b.py]") and writer.origins() == [1, 5]
  _ = writer.press(ctrl('o') + up + "\r")
  expect writer.state.caret_line() == 5 and writer.state.editor.buffer.lines.line(5) == "x = 1"
}

table Refused | text: Str                                | uncertain: List<Text> {
  taken       | "Rename `a.py` to `src/c.py`."           | ["a.py", "src/c.py"]
  outside     | "Rename `a.py` to `../a.py`."            | ["a.py"]
  same        | "Rename `a.py` to `a.py`."               | ["a.py"]
  to_folder   | "Rename `a.py` to `src`."                | ["a.py", "src"]
  into_itself | "Rename `a.py` to `a.py/d.py`."          | ["a.py", "a.py/d.py"]
  missing     | "Delete `b.py`."                         | ["b.py"]
  folder      | "Delete `src/`."                         | []
  append      | "Add to the end of `b.py`:\n```\nz\n```" | ["b.py"]
  rewrite     | "Replace the contents of `b.py` with:\n```\nz\n```" | ["b.py"]
}

test "a step on a name that won't do is broken, and changes no file" {
  refused = each(Refused.all)
  var writer = start(after_step_one(two_lines, [create("src/c.py", "c\n"), refused.text]))
  _ = writer.go_to_step(2)
  before = copy writer.state.files.reader.files
  expect writer.go_to_step(3).contains("Step 3 is broken") and writer.marks() == "✓✓✗"
  expect writer.state.files.reader.files == before
  expect writer.state.files.reader.uncertain.keys() == refused.uncertain
}

test "the names of a file and a folder that are gone can be used again" {
  var writer = start(after_step_one(two_lines, [
    create("src/c.py", "c\n"),
    "Delete `src/c.py`.",
    "Rename `a.py` to `src`.",
    create("a.py", "n = 0\n"),
  ]))
  expect writer.marks() == "✓✓✓✓✓"
  expect writer.export() == ["01-one/a.py: n = 0\n", "01-one/src: x = 1\ny = 2\n"]
}

test "a step that needs a file that's gone says where it went" {
  (step, clue) = each(
    ("Rename `a.py` to `b.py`.", "Step 2 renamed it to b.py."),
    ("Delete `a.py`", "Step 2 deleted it."),
  )
  var writer = start(after_step_one(two_lines, [step, add_after("a.py", "x = 1", "z = 3\n")]))
  expect writer.press(ctrl('n')).contains(clue) and writer.marks() == "✓✓✗"
  expect writer.state.files.reader.uncertain.keys() == ["a.py"]
}

test "uncertainty follows a rename, and nothing ends it" {
  var writer = start(after_step_one(two_lines, [
    replacing("a.py", "q = 9", "q = 8\n"),
    "Rename `a.py` to `b.py`.",
    above("Replace the contents of `b.py` with:", "k = 0\n"),
    above("Your `b.py` should look like this:", "k = 0\n"),
    "Delete `b.py`.",
    create("b.py", "k = 1\n"),
  ]))
  expect writer.marks() == "✓✗?????"
  screen = writer.go_to_step(each(3..=7))
  expect screen.contains("[b.py ?]") and screen.contains("ncertain since step 2 failed")
  expect writer.export() == []
}
