// Mending a broken step with `f`.
import system { FakeDisk }
import unix { FakeProcess }
import ../samples { above, create, replacing }
import ../view {
  Writer, after_step_one, ctrl, down, end, escape, five_lines, one_line, right, sample, shift_down,
  start, two_lines, up, with_listing,
}

with Fs, Disk, FileInfo, FileControl = FakeDisk.new(), Process = FakeProcess.new()

test "a broken step is fixed by picking its lines in the files pane" {
  var writer = start(sample.replace_first("limit = 3", "limit = 5"))
  expect writer.press(ctrl('n') + ctrl('o') + "f").contains("none broken")
  expect writer.state.text() == sample.replace("limit = 3", "limit = 5")
}

test "lines that no step could quote are refused, and so is fixing a step that applies" {
  var writer = start(create("a", "x\n\nx\ny\n") + replacing("a", "y", "y\n"))
  expect writer.press(down.repeat(8) + ctrl('o') + "f").contains("in a broken step")
  expect writer.press(up + "a").contains("more than once")
  expect writer.press(up + "r").contains("isn't empty") and writer.state.is_saved()
}

test "`f`, `a` and `r` quote the selected lines in full" {
  var writer = start(after_step_one(five_lines, [replacing("a.py", "start\n...\nend", "")]))
  _ = writer.press(ctrl('n') + ctrl('o') + up.repeat(5) + shift_down.repeat(3))
  key = each("f", "a", "r")
  _ = writer.press(key)
  expect writer.state.review.tutorial.steps[if key == "f" { 1 } else { 2 }].quote()
    == "begin\nx = 1\ny = 2\nend"
}

test "`f` puts the whole file in a stale listing, and one undo takes that back" {
  stale = with_listing(each("x = 1\ny = 3\n", "x = 1\n", "x = 1\ny = 2\n\n", ""))
  var writer = start(stale)
  _ = writer.press(ctrl('n') + ctrl('o') + "f")
  expect writer.state.text() == with_listing("x = 1\ny = 2\n") and writer.marks() == "✓✓"
  _ = writer.press(ctrl('z'))
  expect writer.state.text() == stale and writer.marks() == "✓✗"
}

test "`f` lists an empty file, or one that's just an empty line, exactly" {
  code = each("", "\n")
  var writer = start(create("a.py", code) + above("`a.py` should look like this:", "x\n"))
  expect writer.press(ctrl('n') + ctrl('o') + "f").contains("none broken")
  expect writer.state.text() == create("a.py", code) + above("`a.py` should look like this:", code)
}

test "`f` leaves a listing alone if its file is missing or not on show, or its fence is open" {
  (listing, keys) = each(
    (above("`c.py` should look like this:", "x\n"), "f"),
    (above("`a.py` should look like this:", "x\n"), right + "f"),
    ("`a.py` should look like this:\n```\nx\n\nThe rest of the book.", "f"),
  )
  var writer = start(after_step_one(two_lines, [create("b.py", "z\n"), listing]))
  expect writer.press(ctrl('n') + ctrl('o') + keys).contains("in a broken step")
  expect writer.state.is_saved()
}

// Puts the caret in step 2, selects the first three lines of its file, and presses `f`.
fn Writer.mend_by_three_lines(edit self) -> Text {
  _ = @go_to_step(2)
  @press(ctrl('o') + up.repeat(6) + shift_down.repeat(2) + "f")
}

const function_f = "function f() \{\na();\n}\n"
const function_g = "function g() \{\nb();\n}\n"

test "`f` leaves a replace with dots in its quote and its new code, until those are written out" {
  rest = each(function_g, "")
  var writer = start(
    "# One\n"
      + create("a.py", function_f + rest)
      + replacing("a.py", "function f() \{\n...\n}", "function f(p) \{\n...\n}\n")
  )
  expect writer.mend_by_three_lines().contains("write out the new code's lines")
  expect writer.state.is_saved() and writer.marks() == "✓✗" and writer.export() == []

  _ = writer.press(escape)
  _ = writer.press(ctrl('f') + "f(p)\r" + down + end + "\x7f\x7f\x7fa(p);")
  _ = writer.mend_by_three_lines()
  expect writer.marks() == "✓✓"
  expect writer.export() == ["01-one/a.py: function f(p) \{\na(p);\n}\n{rest}"]
}

table Excerpt | text: Str               | has_dots: Bool {
  fits        | "begin\n...\nend"       | true
  missing     | "start\n \t... \nend"   | true
  at_top      | "...\nstop"             | true
  twice       | "x\n...\ny\n...\nz"     | true
  unclear     | "begin\n...\nend\n"     | true
  in_a_line   | "f(...)\n>>> ...\n...." | false
  written_out | "start\nend"            | false
}

// Q stands for the quote, and C for the new code. All but the first two are broken as they're
// worded.
table Layout      | text: Str                                         | is_replace: Bool {
  replace         | "In `a.py`, replace:\n```\nQ\n```\nwith:\n```\nC\n```" | true
  add_after       | "In `a.py`, after:\n```\nQ\n```\nadd:\n```\nC\n```" | false
  misworded       | "Replace this in `a.py`:\n```\nQ\n```\nwith:\n```\nC\n```" | true
  wrong_connector | "In `a.py`, replace:\n```\nQ\n```\nadd:\n```\nC\n```" | true
  wrong_verb      | "In `a.py`, after:\n```\nQ\n```\nwith:\n```\nC\n```" | true
  open_fence      | "In `a.py`, replace:\n```\nQ\n```\nwith:\n```\nC" | true
  indented        | "In `a.py`, replace:\n```\nQ\n```\nwith:\n\n    C" | true
  quoted          | "In `a.py`, replace:\n```\nQ\n```\nwith:\n> ```\n> C\n> ```" | true
}

test "whatever a step is broken for, `f` mends its quote unless that would make code of dots" {
  (quote, code, layout) = (each(Excerpt.all), each(Excerpt.all), each(Layout.all))
  has_crs = each(false, true)
  margin = layout.text.cut('C').0.cut_last('\n').1 else ""
  step = layout.text.replace("Q", quote.text).replace("C", code.text.replace("\n", "\n{margin}"))
  typed = if has_crs { step.replace("\n", "\r\n") } else { step }
  text = after_step_one(five_lines, [typed]).trim_suffix("\n")
  var writer = start(text)
  was_broken = writer.marks() == "✓✗"
  screen = writer.mend_by_three_lines()
  is_refused = was_broken and layout.is_replace and quote.has_dots and code.has_dots
  expect screen.contains("write out the new code's lines") == is_refused
  expect (writer.state.text() == text) == (is_refused or not was_broken)

  // The reader had no dots, so any that they have now would be in place of their own lines.
  if layout.is_replace and quote.has_dots {
    expect writer.export().all(file => not file.lines().any(line => line.trim() == "..."))
  }
}

test "`f` sees dots behind the marks of block quotes, but not behind a `>` that's code" {
  top = "In `a.py`, replace:\n```\np\n...\nq\n```\nwith:\n"
  var quoted = start(after_step_one(one_line, [top + "> > ```\n> > ...\n> > ```"]))
  expect quoted.press(ctrl('n') + ctrl('o') + "f").contains("write out the new code's lines")
  expect quoted.marks() == "✓✗" and quoted.state.is_saved()

  var fenced = start(after_step_one(one_line, [top + "```\n> ...\n```"]))
  expect fenced.marks() == "✓✗"
  _ = fenced.press(ctrl('n') + ctrl('o') + "f")
  expect fenced.state.review.tutorial.steps[1].quote() == "x = 1"
  expect fenced.marks() == "✓✓" and fenced.export() == ["01-one/a.py: > ...\n"]
}
