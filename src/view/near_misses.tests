// Sentences that only sound like instructions, and those that don't even do that.
import system { FakeDisk }
import unix { FakeProcess }
import ../samples { above, create, replacing }
import ../view { after_step_one, ctrl, one_line, start, two_lines, z_block }

with Fs, Disk, FileInfo, FileControl = FakeDisk.new(), Process = FakeProcess.new()

test "a near miss is a broken step, and stops the export" {
  near_miss =
    each("Create a file called `b.py`:", "Create `b.py` with this code:", "### Create `b.py`")
  var writer = start(after_step_one(one_line, [near_miss, z_block]))
  screen = writer.press(ctrl('n'))
  expect screen.contains("2 steps, 1 broken") and screen.contains("b.py ?")
  expect writer.press(ctrl('e')).contains("Nothing was exported") and Fs.files.keys() == ["t.md"]
}

test "the advice on a near miss fits on a standard terminal" {
  var writer = start(after_step_one(one_line, ["Add this to `a.py`:", z_block]))
  writer.session.resize((80, 24))
  screen = writer.press(ctrl('n'))
  expect screen.contains("\"Create `FILE`:\"") and screen.contains("\"Run this:\"")
  expect screen.contains("listing.") and screen.contains("^Q quit")
}

test "a near miss leaves later steps on its file in doubt" {
  var writer = start(after_step_one(one_line, [
    "Add this to `a.py`:",
    z_block,
    replacing("a.py", "x = 1", ""),
  ]))
  screen = writer.press("")
  expect screen.contains("1 ✓ Create") and screen.contains("2 ✗ Add") and screen.contains("3 ? In")
}

test "code under a sentence that's no instruction or near miss is plain code" {
  sentence = each(
    "Run it\nwith:",
    "Now create\n\n`b.py`:",
    "We'll add more to `a.py` later. Run it:",
    "Create a `User` like this:",
    "The address is in `a.py`:",
    "Add this to `a.py`.\n\nRun this:",
  )
  var writer = start(after_step_one(one_line, [sentence, z_block]))
  expect writer.press("").contains("1 step, none broken")
  expect writer.export() == ["01-one/a.py: x = 1\n"]
}

// A sentence that names a place before its "create", and the file that it leaves uncertain.
table Placed | text: Str                             | uncertain: Str? {
  folder     | "In the `src` folder, create `b.py`:" | "b.py"
  file       | "In `a.py`, create `main()`:"         | "a.py"
  inside     | "Inside `src/`, create `b.py`:"       | none
  likeness   | "As in `a.py`, create `b.py`:"        | "a.py"
  wrapped    | "**Under your\nnew `src` folder**, create `Makefile`:" | none
}

test "a \"create\" that names a place before it is a broken step, and stops the export" {
  placed = each(Placed.all)
  var writer = start(after_step_one(one_line, [placed.text, z_block]))
  screen = writer.press(ctrl('n'))
  expect screen.contains("2 steps, 1 broken") and screen.contains("\"Create `src/b.py`:\"")
  expect writer.state.files.reader.uncertain.keys().first() == placed.uncertain
  expect writer.press(ctrl('e')).contains("Nothing was exported") and Fs.files.keys() == ["t.md"]
}

test "a \"create\" that names no place makes its file where its name says" {
  (sentence, file) = each(
    ("In this chapter, create `b.py`:", "b.py"),
    ("In order to use `f`, create `b.py`:", "b.py"),
    ("We saw it in `a.py`. Now create `b.py`:", "b.py"),
    ("For the plugin `f`, create `b.py`:", "b.py"),
    ("In the src folder, create `b.py`:", "b.py"),
    ("In short, create `b.py`:", "b.py"),
    ("The `src` folder is next. Create `src/b.py`:", "src/b.py"),
  )
  var writer = start(after_step_one(one_line, [sentence, z_block]))
  expect writer.press("").contains("2 ✓")
  expect writer.export() == ["01-one/a.py: x = 1\n", "01-one/{file}: z = 3\n"]
}

test "a near miss of a rename or a delete is one broken step, whose advice fits" {
  var writer = start(after_step_one(two_lines, [
    each(
      "You can now delete `a.py`.",
      "Don't remove the file `a.py`.",
      "Move `a.py` to `src/a.py`.",
      above("Delete `a.py`. Then create `b.py`:", "z = 3\n"),
    ),
  ]))
  writer.session.resize((80, 24))
  screen = writer.press(ctrl('n'))
  expect writer.marks() == "✓✗" and screen.contains("`OLD`") and screen.contains(" move.")
  follower = writer.state.files.reader
  expect follower.uncertain.keys() == ["a.py"] and follower.files.keys() == ["a.py"]
  expect follower.files["a.py"].text == "x = 1\ny = 2\n" and writer.export() == []
}

test "a rename or a delete doesn't let a near miss's code out of the export in silence" {
  ending = each("Then delete `b.py`:", "Then rename `b.py` to `c.py`:")
  var writer = start(after_step_one(two_lines, [
    create("b.py", ""),
    above("In `a.py`, add this. {ending}", "z = 3\n"),
  ]))
  expect writer.marks() == "✓✓✗" and writer.export() == []
}

test "a sentence on renaming, deleting or looking is prose if it's no step or near miss" {
  var writer = start(after_step_one(two_lines, [
    each(
      "Rename `x` to `total`.",
      "If it fails, delete `db.sqlite3` and try again.",
      "## Delete `a.py`",
      "Get rid of `a.py`.",
      above("The output of `a.py` should look like this:", "3\n"),
      above("Your `main()` should now look like this:", "pass\n"),
    ),
  ]))
  expect writer.marks() == "✓" and writer.export() == ["01-one/a.py: x = 1\ny = 2\n"]
}

test "a near miss of a removal takes in its paragraph's step, and leaves `f` no quote to mend" {
  step = each(above("In `src`, create `b.py`:", "y\n"), replacing("a.py", "x = 9", "y\n"))
  var writer = start(after_step_one(one_line, ["Don't remove `a.py`. {step}"]))
  screen = writer.press(ctrl('n'))
  expect writer.marks() == "✓✗"
  expect writer.advice().contains("end the paragraph with just the sentence")
  expect screen.contains("[a.py ?]") and writer.state.files.names == ["a.py"]
  expect writer.press(ctrl('o') + "f")
    .contains("Put the caret in a broken step that quotes or lists this file first.")
  expect writer.state.is_saved()
}
