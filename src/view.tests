// What the tests in view/ share: a Writer, who presses keys and reads the screen, and some
// tutorials. A Session runs the view with no terminal.
import system { FakeDisk }
import unix { FakeProcess }
import ./document
import ./samples { above, add_after, create, replacing }
import ./workspace { Paths }

with Fs, Disk, FileInfo, FileControl = FakeDisk.new(), Process = FakeProcess.new()

pub const down = "\x1b[B"
pub const right = "\x1b[C"
pub const up = "\x1b[A"
pub const end = "\x1b[F"
pub const shift_down = "\x1b[1;2B"
pub const escape = "\x1b"

pub fn ctrl(letter: u8) -> Text { "{Char(letter & 0x1f)}" }

// Columns and rows count from 1.
pub fn mouse(button: Int, column: Int, row: Int) -> Text { "\x1b[<{button};{column};{row}M" }

pub fn click(column: Int, row: Int) -> Text { mouse(0, column, row) + "\x1b[<0;{column};{row}m" }

pub type Writer { pub state: App, pub session: ui.Session, paths: Paths }

pub fn open(paths: Paths) -> Writer {
  state = App.new(paths.tutorial.display(), document.open(paths.tutorial))
  Writer { state, session: ui.Session.new((100, 30)), paths }
}

pub fn start(text: Str, path: Path = "t.md") -> Writer {
  Fs.files[path.display()] = copy text.bytes
  open(Paths { tutorial: path, folder: "out" })
}

// Returns the text on the screen after these keys.
pub fn Writer.press(edit self, keys: Str) -> Text {
  @session.send_keys(keys)
  @session
    .render((edit provider) => with ui.View = edit provider {
      show(edit @state, Workspace.new(@paths))
    })
    .text()
}

// Puts the caret in this step, which counts from 1, and returns the screen.
pub fn Writer.go_to_step(edit self, number: Size) -> Text {
  line = @state.review.tutorial.locations[number - 1].lines.first
  @state.editor.buffer.move_to(@state.editor.buffer.lines.start(line))
  @press("")
}

pub fn Writer.marks(self) -> Text {
  locations = @state.review.tutorial.locations
  labels = locations.map(location => looks.tutorial_line(@state.review, location.lines.first).label)
  labels.map(label => label.words().last() else "").join("")
}

// The step that wrote each line of the file on show.
pub fn Writer.origins(self) -> List<Size> {
  file = @state.files.reader.files[@state.files.name() else panic("there's a file")]
  file.origins.map(origin => origin.step + 1)
}

pub fn Writer.advice(self) -> Text { message(@state).0 }

// Presses Ctrl-E, and returns each file of each checkpoint as "path: text".
pub fn Writer.export(edit self) -> List<Text> {
  _ = @press(ctrl('e'))
  Fs.files
    .filter_map((path, bytes) => "{try path.strip_prefix("out/")}: {bytes.utf8_lossy()}")
    .filter(file => not file.starts_with(".addsup-export"))
    .sorted()
}

pub fn saved() -> Text { Fs.files["t.md"].utf8_lossy() }

// Its first step's code is on line 3, and its later steps begin on lines 6 and 15.
pub const sample = "# One\n"
  + create("a.py", "limit = 3\nprint(limit)\n")
  + replacing("a.py", "limit = 3", "limit = 4\n")
  + "# Two\n"
  + add_after("a.py", "print", "done()\n")

pub const one_line = "x = 1\n"
pub const two_lines = "x = 1\ny = 2\n"
pub const five_lines = "begin\nx = 1\ny = 2\nend\nz = 3\n"

pub const z_block = "```\nz = 3\n```"

// A chapter whose first step creates a.py with this code, which begins on line 5. The parts follow.
pub fn after_step_one(code: Str, parts: [Str]) -> Text {
  "# One\n\nCreate `a.py`:\n\n```\n{code}```\n\n" + parts.join("\n\n") + "\n"
}

// A tutorial whose second step lists a.py as this code. It's right if that's `two_lines`.
pub fn with_listing(code: Str) -> Text {
  after_step_one(two_lines, [above("Now `a.py` should look like this:", code)])
}
