// What the tests in view/ share: a Writer, who presses keys and reads the screen, and some
// tutorials. A Session runs the view with no terminal.
import system { FakeDisk }
import unix { FakeProcess }
import ./document
import ./places { Paths }
import ./reader
import ./samples { above, add_after, create, replacing }

with Fs, Disk, FileInfo, FileControl = FakeDisk.new(), Process = FakeProcess.new()

pub const down = "\x1b[B"
pub const right = "\x1b[C"
pub const up = "\x1b[A"
pub const end = "\x1b[F"
pub const shift_down = "\x1b[1;2B"
pub const escape = "\x1b"

pub fn ctrl(letter: u8) -> Text { "{Char(letter & 0x1f)}" }

// Columns and rows count from 1.
pub fn mouse(button: Int, column: Int, row: Int) -> Text { "\x1b[<{button};{column};{row}M" }

pub fn click(column: Int, row: Int) -> Text { mouse(0, column, row) + "\x1b[<0;{column};{row}m" }

pub type Writer { pub state: App, pub session: ui.Session, paths: Paths }

pub fn open(paths: Paths) -> Writer {
  state = App.new(paths.tutorial.display(), document.open(paths.tutorial))
  Writer { state, session: ui.Session.new((100, 30)), paths }
}

pub fn start(text: Str, path: Path = "t.md") -> Writer {
  Fs.files[path.display()] = copy text.bytes
  open(Paths { tutorial: path, folder: "out" })
}

// Returns the text on the screen after these keys.
pub fn Writer.press(edit self, keys: Str) -> Text {
  @session.send_keys(keys)
  @session
    .render((edit provider) => with ui.View = edit provider {
      show(edit @state, Places.new(@paths))
    })
    .text()
}

// Puts the caret in this step, which counts from 1, and returns the screen.
pub fn Writer.go_to_step(edit self, number: Size) -> Text {
  line = @state.review.tutorial.places[number - 1].lines.first
  @state.editor.buffer.move_to(@state.editor.buffer.lines.start(line))
  @press("")
}

pub fn Writer.marks(self) -> Text {
  places = @state.review.tutorial.places
  labels = places.map(place => looks.tutorial_line(@state.review, place.lines.first).label)
  labels.map(label => label.words().last() else "").join("")
}

// The step that each line of the file on show is linked to.
pub fn Writer.links(self) -> List<Size> {
  file = @state.files.reader.files[@state.files.name() else panic("there's a file")]
  file.origins.map(origin => origin.step + 1)
}

pub fn Writer.advice(self) -> Text { message(@state).0 }

// Presses Ctrl-E, and returns each file of each checkpoint as "path: text".
pub fn Writer.export(edit self) -> List<Text> {
  _ = @press(ctrl('e'))
  Fs.files
    .filter_map((path, bytes) => "{try path.strip_prefix("out/")}: {bytes.utf8_lossy()}")
    .filter(file => not file.starts_with(".addsup-export"))
    .sorted()
}

pub fn saved() -> Text { Fs.files["t.md"].utf8_lossy() }

// Its first step's code is on line 3, and its later steps begin on lines 6 and 15.
pub const sample = "# One\n"
  + create("a.py", "limit = 3\nprint(limit)\n")
  + replacing("a.py", "limit = 3", "limit = 4\n")
  + "# Two\n"
  + add_after("a.py", "print", "done()\n")

pub const one_line = "x = 1\n"
pub const two_lines = "x = 1\ny = 2\n"
pub const five_lines = "begin\nx = 1\ny = 2\nend\nz = 3\n"

pub const z_block = "```\nz = 3\n```"

// A chapter whose first step creates a.py with this code, which begins on line 5. The parts follow.
pub fn after_step_one(code: Str, parts: [Str]) -> Text {
  "# One\n\nCreate `a.py`:\n\n```\n{code}```\n\n" + parts.join("\n\n") + "\n"
}

// A tutorial whose second step lists a.py as this code. It's right if that's `two_lines`.
pub fn with_listing(code: Str) -> Text {
  after_step_one(two_lines, [above("Now `a.py` should look like this:", code)])
}

test "a file is added to at both ends, checked against a listing and rewritten" {
  var writer = start(after_step_one(two_lines, [
    above("Add this to the end of `a.py`:", "z = 3\n"),
    above("For the path, add to the top of `a.py`:", "import os\n"),
    above("Your `a.py` should now look like this:", "import os\nx = 1\ny = 2\nz = 3\n"),
    "# Two",
    above("Replace the contents of `a.py` with:", "x = 1\nw = 4\n"),
  ]))
  expect writer.marks() == "✓✓✓✓✓"
  expect writer.go_to_step(4).contains("3 │ import os") and writer.links() == [3, 1, 1, 2]
  expect writer.go_to_step(5).contains("5 + x = 1") and writer.links() == [5, 5]
  expect writer.export()
    == ["01-one/a.py: import os\nx = 1\ny = 2\nz = 3\n", "02-two/a.py: x = 1\nw = 4\n"]
}

test "a stale listing is broken, and points at the first line that differs" {
  var writer = start(with_listing(each("x = 1\ny = 3\n", "x = 1\n")))
  screen = writer.press(ctrl('n'))
  expect writer.advice().contains("differs from a.py at line 2, which step 1 wrote.")
  expect screen.contains("1 │ x = 1")
    and screen.contains("1 > y = 2")
    and screen.contains("[a.py ?]")
  expect writer.marks() == "✓✗" and writer.export() == []
}

test "a listing that goes on past the file's end marks no line" {
  var writer = start(with_listing("x = 1\ny = 2\n\n"))
  expect not writer.press(ctrl('n')).contains(">")
  expect writer.advice().contains("at line 3, which the file doesn't have.")
}

test "a renamed file keeps its links, and a checkpoint has nothing under a name that's gone" {
  var writer = start(after_step_one(two_lines, [
    create("Makefile", "all:\n"),
    "# Two",
    above("Now, rename `a.py` to `src/b.py`:", "git mv a.py src/b.py\n"),
    "That's done. **Delete the\nfile `Makefile`.**",
    replacing("src/b.py", "y = 2", "y = 3\n"),
  ]))
  expect writer.marks() == "✓✓✓✓✓" and writer.go_to_step(3).contains("[src/b.py] Makefile")
  expect writer.export()
    == ["01-one/Makefile: all:\n", "01-one/a.py: x = 1\ny = 2\n", "02-two/src/b.py: x = 1\ny = 3\n"]
  expect writer.go_to_step(5).contains("[src/b.py]") and writer.links() == [1, 5]
  _ = writer.press(ctrl('o') + up + "\r")
  expect writer.state.caret_line() == 5 and writer.state.editor.buffer.lines.line(5) == "x = 1"
}

table Refused | text: Str                                | uncertain: List<Text> {
  taken       | "Rename `a.py` to `src/c.py`."           | ["a.py", "src/c.py"]
  outside     | "Rename `a.py` to `../a.py`."            | ["a.py"]
  same        | "Rename `a.py` to `a.py`."               | ["a.py"]
  to_folder   | "Rename `a.py` to `src`."                | ["a.py", "src"]
  into_itself | "Rename `a.py` to `a.py/d.py`."          | ["a.py", "a.py/d.py"]
  missing     | "Delete `b.py`."                         | ["b.py"]
  folder      | "Delete `src/`."                         | []
  append      | "Add to the end of `b.py`:\n```\nz\n```" | ["b.py"]
  rewrite     | "Replace the contents of `b.py` with:\n```\nz\n```" | ["b.py"]
}

test "a step on a name that won't do is broken, and changes no file" {
  refused = each(Refused.all)
  var writer = start(after_step_one(two_lines, [create("src/c.py", "c\n"), refused.text]))
  _ = writer.go_to_step(2)
  before = copy writer.state.files.reader.files
  expect writer.go_to_step(3).contains("Step 3 is broken") and writer.marks() == "✓✓✗"
  expect writer.state.files.reader.files == before
  expect writer.state.files.reader.uncertain.keys() == refused.uncertain
}

test "the names of a file and a folder that are gone can be used again" {
  var writer = start(after_step_one(two_lines, [
    create("src/c.py", "c\n"),
    "Delete `src/c.py`.",
    "Rename `a.py` to `src`.",
    create("a.py", "n = 0\n"),
  ]))
  expect writer.marks() == "✓✓✓✓✓"
  expect writer.export() == ["01-one/a.py: n = 0\n", "01-one/src: x = 1\ny = 2\n"]
}

test "a step that needs a file that's gone says where it went" {
  (step, clue) = each(
    ("Rename `a.py` to `b.py`.", "Step 2 renamed it to b.py."),
    ("Delete `a.py`", "Step 2 deleted it."),
  )
  var writer = start(after_step_one(two_lines, [step, add_after("a.py", "x = 1", "z = 3\n")]))
  expect writer.press(ctrl('n')).contains(clue) and writer.marks() == "✓✓✗"
  expect writer.state.files.reader.uncertain.keys() == ["a.py"]
}

test "uncertainty follows a rename, and nothing ends it" {
  var writer = start(after_step_one(two_lines, [
    replacing("a.py", "q = 9", "q = 8\n"),
    "Rename `a.py` to `b.py`.",
    above("Replace the contents of `b.py` with:", "k = 0\n"),
    above("Your `b.py` should look like this:", "k = 0\n"),
    "Delete `b.py`.",
    create("b.py", "k = 1\n"),
  ]))
  expect writer.marks() == "✓✗?????"
  screen = writer.go_to_step(each(3..=7))
  expect screen.contains("[b.py ?]") and screen.contains("ncertain since step 2 failed")
  expect writer.export() == []
}

test "a replace takes out the lines that its quote skips" {
  quote = each("begin\n...\nend", "begin\n    ...\nend")
  var writer = start(after_step_one(five_lines, [replacing("a.py", quote, "w = 4\n")]))
  _ = writer.go_to_step(2)
  expect writer.marks() == "✓✓" and writer.links() == [2, 1]
  expect writer.export() == ["01-one/a.py: w = 4\nz = 3\n"]
}

test "lines are added below a quote that skips, and the skipped ones keep their links" {
  var writer =
    start(after_step_one(five_lines, [add_after("a.py", "begin\n...\ny = 2", "w = 4\n")]))
  _ = writer.go_to_step(2)
  expect writer.marks() == "✓✓" and writer.links() == [1, 1, 1, 2, 1, 1]
  expect writer.export() == ["01-one/a.py: begin\nx = 1\ny = 2\nw = 4\nend\nz = 3\n"]
}

test "an edit to a skipped line breaks no step, but one to a quoted line does" {
  var writer = start(after_step_one(five_lines, [replacing("a.py", "x = 1\n...\nend", "")]))
  expect writer.marks() == "✓✓" and writer.export() == ["01-one/a.py: begin\nz = 3\n"]
  _ = writer.press(ctrl('f') + "y = 2\r" + end + "\x7f5\rv = 6")
  expect writer.state.files.text() == "begin\nx = 1\ny = 5\nv = 6\nend\nz = 3\n"
  expect writer.marks() == "✓✓" and writer.export() == ["01-one/a.py: begin\nz = 3\n"]
  _ = writer.press(down + end + "\x7f\x7f\x7fstop")
  expect writer.state.files.text().contains("\nstop\n") and writer.marks() == "✓✗"
}

test "a quote that skips lines may begin or end inside a word, with a warning" {
  (quote, left) = each(("gin\n...\nen", "beQd"), ("gin\n...\nend", "beQ"), ("begin\n...\nen", "Qd"))
  var writer = start(after_step_one(five_lines, [replacing("a.py", quote, "Q\n")]))
  expect writer.marks() == "✓!" and writer.export() == ["01-one/a.py: {left}\nz = 3\n"]
}

// Step 2 is broken, a.py is unchanged and uncertain, and nothing is exported.
fn Writer.expect_refusal(edit self) {
  expect @press(ctrl('n')).contains("[a.py ?]") and @marks() == "✓✗"
  expect @state.files.text() == five_lines and @export() == []
}

test "dots that fit no whole lines, or aren't alone inside their quote, break the step" {
  quote = each(
    "begin\n...\nx = 1",
    "end\n...\nbegin",
    "beg\n...\nend",
    "...\nend",
    "begin\n...\ny = 2\n...\nz = 3",
  )
  var writer = start(after_step_one(five_lines, [
    each(replacing("a.py", quote, ""), add_after("a.py", quote, "w\n")),
  ]))
  writer.expect_refusal()
}

test "a replace that skips lines is broken if its new code has dots too, and its advice fits" {
  var writer =
    start(after_step_one(five_lines, [replacing("a.py", "begin\n...\nend", "start\n...\nend\n")]))
  writer.session.resize((80, 24))
  expect writer.press(ctrl('n')).contains(" out.")
  expect writer.advice().ends_with("write the lines out.")
  writer.expect_refusal()
}

test "dots that are added after a quote that skips are ordinary text" {
  var writer = start(after_step_one(five_lines, [add_after("a.py", "begin\n...\nend", "...\n")]))
  expect writer.marks() == "✓✓"
  expect writer.export() == ["01-one/a.py: begin\nx = 1\ny = 2\nend\n...\nz = 3\n"]
}

test "a quote that could skip to either of two lines is broken, and points at both" {
  var writer =
    start(create("a", "f() \{\nx\n}\ng() \{\ny\n}\n") + replacing("a", "f() \{\n...\n}", ""))
  screen = writer.press(ctrl('n'))
  expect writer.marks() == "✓✗" and writer.advice().contains("more than once")
  expect screen.contains("1 > f()") and screen.count("1 > }") == 2 and screen.contains("1 │ g()")
}

test "a listing skips no lines" {
  listing = above("Your `a.py` should now look like this:", "begin\n...\nz = 3\n")
  var writer = start(after_step_one(five_lines, [listing]))
  writer.expect_refusal()
  _ = writer.press(up + down)
  expect writer.advice().contains("differs from a.py at line 2,")
}

test "dots that are in the file are quoted and replaced like any other line" {
  var writer = start(after_step_one(five_lines, [
    create("b.py", "class A:\n...\npass\n")
      + replacing("b.py", "class A:\n...\npass", "class B:\n...\npass\n"),
  ]))
  expect writer.marks() == "✓✓✓"
  expect writer.export() == ["01-one/a.py: {five_lines}", "01-one/b.py: class B:\n...\npass\n"]
}

table Keys        | bytes: Text {
  letter          | "é"
  backtick        | "`"
  enter           | "\r"
  backspace       | "\x7f"
  one_up          | up
  one_down        | down
  far_down        | down.repeat(5)
  one_right       | right
  line_end        | end
  select          | shift_down
  cut             | ctrl('x')
  paste           | ctrl('v')
  undo            | ctrl('z')
  other_pane      | ctrl('o')
  next_problem    | ctrl('n')
  new_file        | ctrl('t') + "cb"
  new_replacement | ctrl('t') + "r"
  add_after       | "a"
  replace         | "r"
  fix             | "f"
  click_tutorial  | click(8, 4)
  click_files     | click(25, 5)
}

// Outside the tutorial's pane Ctrl-Z suspends, and a Session then takes no more keys. So a new one
// stands in for the resumed program, which main.tests runs for real.
fn Writer.play(edit self, keys: Str, size: (Int, Int) = (100, 30)) {
  _ = @press("")
  suspends = keys == ctrl('z') and @session.focused_name() != "tutorial"
  _ = @press(keys)
  if suspends { @session = ui.Session.new(size) }
}

test "after any keys, at any size, the panes show what a fresh start would" (
  script: List<Keys>,
  columns: u8,
  rows: u8,
) {
  var writer = start(sample)
  size: (Int, Int) = (columns % 60, rows % 16)
  writer.session.resize(size)
  for keys in script.first_items(25) {
    writer.play(keys.bytes, size)
    fresh = review.of(writer.state.text())
    expect writer.state.review.verdicts == fresh.verdicts

    so_far = fresh.tutorial.places.count(place => place.lines.first <= writer.state.caret_line())
    expected = reader.after(fresh.tutorial.steps[..so_far])
    files = writer.state.files
    expect files.reader.files == expected.files and files.reader.uncertain == expected.uncertain
    if files.name() is some(name) and expected.files.get(name) is some(file) {
      expect files.viewer.buffer.lines.text == file.text.trim_suffix("\n")
    }
  }
}

test "whichever of its lines end in CR LF, a tutorial looks the same and takes keys the same" (
  has_cr: List<Bool>,
  script: List<Keys>,
) {
  var mixed = ""
  for at, line in sample.lines() {
    mixed.add(if has_cr.get(at) else true { "{line}\r\n" } else { "{line}\n" })
  }

  var plain = start(sample + "\n"), writer = start(mixed + "\n")
  for keys in script.first_items(25) {
    plain.play(keys.bytes)
    writer.play(keys.bytes)
    expect writer.state.text().replace("\r\n", "\n") == plain.state.text()

    // The title may differ, since putting back a line break may change its kind.
    expect writer.press("").lines()[1..] == plain.press("").lines()[1..]
  }
}

test "after any keys, a save has the text, and undo goes back only through what the writer had" (
  script: List<Keys>,
) {
  var writer = start(sample), texts = Set.of([copy sample])
  for keys in script.first_items(25) {
    // Some entries are several keys, each of which may edit. An escape sequence can't be divided.
    is_sequence = keys.bytes.starts_with(escape)
    presses: List<Text> = if is_sequence {
      [copy keys.bytes]
    } else {
      keys.bytes.char_list().map(char => "{char}")
    }

    for key in presses {
      writer.play(key)
      texts.add(writer.state.text())
    }
  }

  _ = writer.press(click(8, 4) + ctrl('s'))
  expect saved() == writer.state.text()

  var undone = 0
  while writer.state.text() != sample {
    revision = writer.state.editor.buffer.revision
    _ = writer.press(ctrl('z'))
    expect writer.state.editor.buffer.revision > revision and texts.has(writer.state.text())
    undone += 1
  }

  _ = writer.press(ctrl('y').repeat(undone))
  expect writer.state.text() == saved()
}
