// What the tests in view/ share: a Writer, who presses keys and reads the screen, and some
// tutorials. A Session runs the view with no terminal.
import system { FakeDisk }
import unix { FakeProcess }
import ./document
import ./places { Paths }
import ./reader
import ./samples { above, add_after, create, replacing }

with Fs, Disk, FileInfo, FileControl = FakeDisk.new(), Process = FakeProcess.new()

pub const down = "\x1b[B"
pub const right = "\x1b[C"
pub const up = "\x1b[A"
pub const end = "\x1b[F"
pub const shift_down = "\x1b[1;2B"
pub const escape = "\x1b"

pub fn ctrl(letter: u8) -> Text { "{Char(letter & 0x1f)}" }

// Columns and rows count from 1.
pub fn mouse(button: Int, column: Int, row: Int) -> Text { "\x1b[<{button};{column};{row}M" }

pub fn click(column: Int, row: Int) -> Text { mouse(0, column, row) + "\x1b[<0;{column};{row}m" }

pub type Writer { pub state: App, pub session: ui.Session, paths: Paths }

pub fn open(paths: Paths) -> Writer {
  state = App.new(paths.tutorial.display(), document.open(paths.tutorial))
  Writer { state, session: ui.Session.new((100, 30)), paths }
}

pub fn start(text: Str, path: Path = "t.md") -> Writer {
  Fs.files[path.display()] = copy text.bytes
  open(Paths { tutorial: path, folder: "out" })
}

// Returns the text on the screen after these keys.
pub fn Writer.press(edit self, keys: Str) -> Text {
  @session.send_keys(keys)
  @session
    .render((edit provider) => with ui.View = edit provider {
      show(edit @state, Places.new(@paths))
    })
    .text()
}

// Puts the caret in this step, which counts from 1, and returns the screen.
pub fn Writer.go_to_step(edit self, number: Size) -> Text {
  line = @state.review.tutorial.places[number - 1].lines.first
  @state.editor.buffer.move_to(@state.editor.buffer.lines.start(line))
  @press("")
}

pub fn Writer.marks(self) -> Text {
  places = @state.review.tutorial.places
  labels = places.map(place => looks.tutorial_line(@state.review, place.lines.first).label)
  labels.map(label => label.words().last() else "").join("")
}

// The step that each line of the file on show is linked to.
pub fn Writer.links(self) -> List<Size> {
  file = @state.files.reader.files[@state.files.name() else panic("there's a file")]
  file.origins.map(origin => origin.step + 1)
}

pub fn Writer.advice(self) -> Text { message(@state).0 }

// Presses Ctrl-E, and returns each file of each checkpoint as "path: text".
pub fn Writer.export(edit self) -> List<Text> {
  _ = @press(ctrl('e'))
  Fs.files
    .filter_map((path, bytes) => "{try path.strip_prefix("out/")}: {bytes.utf8_lossy()}")
    .filter(file => not file.starts_with(".addsup-export"))
    .sorted()
}

pub fn saved() -> Text { Fs.files["t.md"].utf8_lossy() }

// Its first step's code is on line 3, and its later steps begin on lines 6 and 15.
pub const sample = "# One\n"
  + create("a.py", "limit = 3\nprint(limit)\n")
  + replacing("a.py", "limit = 3", "limit = 4\n")
  + "# Two\n"
  + add_after("a.py", "print", "done()\n")

pub const one_line = "x = 1\n"
pub const two_lines = "x = 1\ny = 2\n"
pub const five_lines = "begin\nx = 1\ny = 2\nend\nz = 3\n"

pub const z_block = "```\nz = 3\n```"

// A chapter whose first step creates a.py with this code, which begins on line 5. The parts follow.
pub fn after_step_one(code: Str, parts: [Str]) -> Text {
  "# One\n\nCreate `a.py`:\n\n```\n{code}```\n\n" + parts.join("\n\n") + "\n"
}

// A tutorial whose second step lists a.py as this code. It's right if that's `two_lines`.
pub fn with_listing(code: Str) -> Text {
  after_step_one(two_lines, [above("Now `a.py` should look like this:", code)])
}

table Keys        | bytes: Text {
  letter          | "é"
  backtick        | "`"
  enter           | "\r"
  backspace       | "\x7f"
  one_up          | up
  one_down        | down
  far_down        | down.repeat(5)
  one_right       | right
  line_end        | end
  select          | shift_down
  cut             | ctrl('x')
  paste           | ctrl('v')
  undo            | ctrl('z')
  other_pane      | ctrl('o')
  next_problem    | ctrl('n')
  new_file        | ctrl('t') + "cb"
  new_replacement | ctrl('t') + "r"
  add_after       | "a"
  replace         | "r"
  fix             | "f"
  click_tutorial  | click(8, 4)
  click_files     | click(25, 5)
}

// Outside the tutorial's pane Ctrl-Z suspends, and a Session then takes no more keys. So a new one
// stands in for the resumed program, which main.tests runs for real.
fn Writer.play(edit self, keys: Str, size: (Int, Int) = (100, 30)) {
  _ = @press("")
  suspends = keys == ctrl('z') and @session.focused_name() != "tutorial"
  _ = @press(keys)
  if suspends { @session = ui.Session.new(size) }
}

test "after any keys, at any size, the panes show what a fresh start would" (
  script: List<Keys>,
  columns: u8,
  rows: u8,
) {
  var writer = start(sample)
  size: (Int, Int) = (columns % 60, rows % 16)
  writer.session.resize(size)
  for keys in script.first_items(25) {
    writer.play(keys.bytes, size)
    fresh = review.of(writer.state.text())
    expect writer.state.review.verdicts == fresh.verdicts

    so_far = fresh.tutorial.places.count(place => place.lines.first <= writer.state.caret_line())
    expected = reader.after(fresh.tutorial.steps[..so_far])
    files = writer.state.files
    expect files.reader.files == expected.files and files.reader.uncertain == expected.uncertain
    if files.name() is some(name) and expected.files.get(name) is some(file) {
      expect files.viewer.buffer.lines.text == file.text.trim_suffix("\n")
    }
  }
}

test "whichever of its lines end in CR LF, a tutorial looks the same and takes keys the same" (
  has_cr: List<Bool>,
  script: List<Keys>,
) {
  var mixed = ""
  for at, line in sample.lines() {
    mixed.add(if has_cr.get(at) else true { "{line}\r\n" } else { "{line}\n" })
  }

  var plain = start(sample + "\n"), writer = start(mixed + "\n")
  for keys in script.first_items(25) {
    plain.play(keys.bytes)
    writer.play(keys.bytes)
    expect writer.state.text().replace("\r\n", "\n") == plain.state.text()

    // The title may differ, since putting back a line break may change its kind.
    expect writer.press("").lines()[1..] == plain.press("").lines()[1..]
  }
}

test "after any keys, a save has the text, and undo goes back only through what the writer had" (
  script: List<Keys>,
) {
  var writer = start(sample), texts = Set.of([copy sample])
  for keys in script.first_items(25) {
    // Some entries are several keys, each of which may edit. An escape sequence can't be divided.
    is_sequence = keys.bytes.starts_with(escape)
    presses: List<Text> = if is_sequence {
      [copy keys.bytes]
    } else {
      keys.bytes.char_list().map(char => "{char}")
    }

    for key in presses {
      writer.play(key)
      texts.add(writer.state.text())
    }
  }

  _ = writer.press(click(8, 4) + ctrl('s'))
  expect saved() == writer.state.text()

  var undone = 0
  while writer.state.text() != sample {
    revision = writer.state.editor.buffer.revision
    _ = writer.press(ctrl('z'))
    expect writer.state.editor.buffer.revision > revision and texts.has(writer.state.text())
    undone += 1
  }

  _ = writer.press(ctrl('y').repeat(undone))
  expect writer.state.text() == saved()
}
