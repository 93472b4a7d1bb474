// The marks on steps, and what the writer is told about them.
import system { FakeDisk }
import unix { FakeProcess }
import ../samples { above, create, replacing }
import ../view { after_step_one, click, ctrl, down, end, one_line, sample, start }

with Fs, Disk, FileInfo, FileControl = FakeDisk.new(), Process = FakeProcess.new()

test "revising an early example breaks a later step at once, and undo mends it" {
  var writer = start(sample)
  expect writer.press("").contains("3 steps, none broken")
  screen = writer.press(down.repeat(3) + end + "\x7f5")
  expect screen.contains("3 steps, 1 broken")
  expect screen.contains("1 ✓ Create") and screen.contains("2 ✗ In") and screen.contains("3 ? In")
  expect writer.press(ctrl('n'))
    .contains("Step 2 is broken: the text that it quotes isn't in a.py.")
  expect writer.press(ctrl('z') + ctrl('z')).contains("none broken")
}

test "Ctrl-N and Ctrl-P go round the broken steps" {
  var writer = start("\n" + create("", "") + create("a", "") + create("a", ""))
  for step in [1, 3, 1] {
    expect writer.press(ctrl('n')).contains("Step {step} is broken")
  }

  for step in [3, 1] {
    expect writer.press(ctrl('p')).contains("Step {step} is broken")
  }
}

test "a click on a step shows its verdict in place of an old notice" {
  var writer = start(sample)
  expect writer.press(ctrl('s')).contains("Saved")
  expect writer.press(click(7, 5)).contains("Step 1 applies")
}

test "a broken step points at the lines that it should have matched" {
  var revised = start(sample.replace_first("limit = 3", "limit = 5"))
  expect revised.press(ctrl('n')).contains("1 > limit = 5")
  var repeated = start(create("a", "x1\ny\nx2\n") + replacing("a", "x", ""))
  screen = repeated.press(ctrl('n'))
  expect screen.contains("1 > x1") and screen.contains("1 │ y") and screen.contains("1 > x2")
}

test "a quote that has become part of a longer word applies, with a warning" {
  var writer = start(sample.replace_first("limit = 3", "limit = 30"))
  screen = writer.press(ctrl('n'))
  expect screen.contains("3 steps, 1 to check") and screen.contains("2 ! In")
  expect screen.contains("ends inside a word") and screen.contains("2 + limit = 40")
}

test "Ctrl-N says so if no step is broken" {
  var writer = start(after_step_one(one_line, []))
  expect writer.press(ctrl('n')).contains("No step is broken.")
}

test "code that's in no step is said to change no file" {
  var writer = start(after_step_one(one_line, [above("Run this:", "ls\n")]))
  screen = writer.press(down.repeat(10))
  expect writer.state.editor.buffer.lines.line(writer.state.caret_line()) == "ls"
  expect screen.contains("This code block isn't a step, so it changes no file.")
}

test "a step with two mistakes is told of just the first" {
  (step, advice) = each(
    ("Create `../b.py`:\n```\ny", "its code block is never closed"),
    ("Create `../b.py`:\n```\ny\n```", "it needs a file's name"),
    ("Add this to `a.py`:\n```\ny", "word it as"),
    (
      "In `a.py`, after:\n\n    x = 1\n\nwith:\n```\ny\n```",
      "a fenced code block has to come right after each of its instructions",
    ),
  )
  var writer = start(after_step_one(one_line, [step]))
  _ = writer.press(ctrl('n'))
  expect writer.marks() == "✓✗" and writer.advice().starts_with("Step 2 is broken: {advice}")
}

test "a replace is told of its \"with:\", then of its file's name, and then of its quote" {
  (name, connector, advice) = each(
    ("../a.py", "add:", "a paragraph that says \"with:\" has to follow its quote"),
    ("../a.py", "with:", "it needs a file's name"),
    ("a.py", "with:", "its quote is empty"),
  )
  step = above("In `{name}`, replace:", "") + above(connector, "y\n")
  var writer = start(after_step_one(one_line, [step]))
  expect writer.press(ctrl('n')).contains("[a.py ?]") == (name == "a.py")
  expect writer.marks() == "✓✗" and writer.advice().starts_with("Step 2 is broken: {advice}")
}
