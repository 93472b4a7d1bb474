// Instructions that are wrapped or marked up, or are beside a rule or a link's definition.
import io
import system { FakeDisk }
import unix { FakeProcess }
import ../samples { above, create }
import ../view { after_step_one, ctrl, down, one_line, start, z_block }

with Fs, Disk, FileInfo, FileControl = FakeDisk.new(), Process = FakeProcess.new()

test "an instruction is read as it's printed" {
  instruction = each(
    "We need settings too, so create\n`b.py`:",
    "**Create `b.py`:**",
    "*Create* `b.py`:",
    "Create **`b.py`**:",
    "Create `b.py`: <!-- check -->",
  )
  var writer = start(after_step_one(one_line, [instruction, z_block]))
  expect writer.press("").contains("2 steps, none broken")
  expect writer.export() == ["01-one/a.py: x = 1\n", "01-one/b.py: z = 3\n"]
}

test "a file's name keeps its underscores" {
  var writer = start(after_step_one(one_line, ["__Create `pkg/__init__.py`:__", z_block]))
  expect writer.export() == ["01-one/a.py: x = 1\n", "01-one/pkg/__init__.py: z = 3\n"]
}

test "a wrapped step begins at its \"in\", and its quote can be fixed" {
  text = after_step_one(one_line, [
    "First some words.\nNow, in\n`a.py`,\nreplace:",
    "```\nx = 9\n```",
    each("with:", "**with:**"),
    "```\nx = 2\n```",
  ])
  var writer = start(text)
  screen = writer.press(down.repeat(8))
  expect screen.contains("2 ✗ Now, in") and screen.contains("after step 1")
  expect writer.press(ctrl('n') + ctrl('o') + "f").contains("2 steps, none broken")
  expect writer.state.text() == text.replace("x = 9", "x = 1")
  expect writer.export() == ["01-one/a.py: x = 2\n"]
  _ = writer.press(ctrl('o') + "\r")
  expect writer.state.editor.buffer.lines.line(writer.state.caret_line()) == "x = 2"
}

test "a listing is checked though its sentence has a link, HTML bold or a no-break space" {
  sentence = each(
    "Your [`a.py`](https://example.com/a.py) should now look like this:",
    "Your [`a.py`][src] should look like this:",
    "<strong>Your `a.py` should look like this:</strong>",
    "That is all.\u{a0} Your `a.py` should look like this:",
  )
  (code, marks) = each(("x = 2\n", "✓✗"), ("x = 1\n", "✓✓"))
  expect start(after_step_one(one_line, [above(sentence, code), "[src]: https://example.com/a.py"]))
      .marks()
    == marks
}

test "sentences with links, HTML bold or `&nbsp;` create, rename and delete files" {
  var writer = start(after_step_one(one_line, [
    above("Create [`Makefile`](https://example.com/Makefile):", "all:\n"),
    "Rename&nbsp;`a.py` to `b.py`.",
    "# Two",
    "<b>Delete</b> [`b.py`](https://example.com/b.py).",
  ]))
  expect writer.marks() == "✓✓✓✓"
  expect writer.export()
    == ["01-one/Makefile: all:\n", "01-one/b.py: x = 1\n", "02-two/Makefile: all:\n"]
}

test "in backticks, a link, an entity or a tag is part of a file's name" {
  name = each("[id](x).py", "a&nbsp;b", "<b>c")
  var writer = start(after_step_one(one_line, [create(name, "z\n")]))
  expect writer.export().has("01-one/{name}: z\n")
}

test "a rename that ends a list is followed, though a rule is on the next line" {
  var writer = start(after_step_one(one_line, [
    "1. Stop the server.\n2. Rename `a.py` to `b.py`.\n---",
    "# Two",
  ]))
  expect writer.marks() == "✓✓"
  expect writer.export() == ["01-one/b.py: x = 1\n", "02-two/b.py: x = 1\n"]
}

test "a delete or a near miss above `---` counts, unless that line makes it a heading" {
  (paragraph, marks, files): (Str, Str, List<Text>) = each(
    ("- Delete `a.py`.", "✓✓", []),
    ("> Delete `a.py`.", "✓✓", []),
    ("- You can now delete `a.py`.", "✓✗", []),
    ("Delete `a.py`.", "✓", ["01-one/a.py: x = 1\n"]),
  )
  var writer = start(after_step_one(one_line, ["{paragraph}\n---"]))
  expect writer.marks() == marks and writer.export() == files
  expect io.exists("out/01-one") == (marks != "✓✗")
}

const docs_definition = "[docs]: https://example.com"

test "a link's definition doesn't hide a near miss from its code" {
  var writer = start(after_step_one(one_line, [
    "Add this to `a.py`, as the [docs] say:",
    docs_definition,
    "```\ny = 2\n```",
  ]))
  expect writer.press(ctrl('n')).contains("[a.py ?]")
  expect writer.marks() == "✓✗" and writer.export() == []
}

test "a link's definition may come between the parts of a step" {
  var writer =
    start(after_step_one(one_line, ["Create `b.py`:", docs_definition, "```\ny = 2\n```"]))
  expect writer.marks() == "✓✓"
    and writer.export() == ["01-one/a.py: x = 1\n", "01-one/b.py: y = 2\n"]
}

test "a link's definition that's used as a comment neither hides a listing nor is a step" {
  listing = above("[//]: # (check this)\nYour `a.py` should look like this:", "x = 2\n")
  expect start(after_step_one(one_line, [listing])).marks() == "✓✗"
  var writer = start(after_step_one(one_line, ["[//]: # (Delete `a.py`.)"]))
  expect writer.marks() == "✓" and writer.export() == ["01-one/a.py: x = 1\n"]
}

test "an image counts as its words in a folder's name, but not in an instruction" {
  (paragraph, marks, files): (Str, Str, List<Text>) =
    each(("Delete [`a.py`][d].", "✓✓", []), ("Delete ![`a.py`](l.png).", "✓", ["a.py"]))
  var writer =
    start(after_step_one(one_line, ["# ![Logo](l.png) [Two][d]", paragraph, "[d]: x.html"]))
  expect writer.marks() == marks and writer.press(ctrl('e')).contains("Exported")
  expect io.list_names("out/02-logo-two-d") == files
}
