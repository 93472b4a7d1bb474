// The state of the interface, and what the writer can do to it.
import ./document { Document }
import ./editor { Editor }
import ./files_pane { FilesPane }
import ./review { Review }

pub table Dialog | title: Str {
  unsaved        | "Your changes aren't saved"
  overwrite      | "Another program has changed the file"
}

// A notice stays until the next key.
pub data Notice { text: Text, is_error: Bool = false }

// `review` is of the buffer's revision `reviewed`.
pub type App {
  pub readonly name: Text,
  pub editor: Editor,
  pub dialog: Dialog? = none,
  pub notice: Notice? = none,
  pub readonly review: Frozen<Review>,
  pub files: FilesPane,
  reviewed: Size = 0,
  document: Document,
}

pub fn App.new(name: Str, take opened: Document) -> App {
  var state = App {
    name,
    editor: Editor.new(opened.text),
    review: Frozen.of(review.of(opened.text)),
    files: files_pane.after([]),
    document: opened,
  }

  state.refresh()
  state
}

// Brings the review and the files up to date with the text and the caret. It does nothing if those
// haven't changed.
pub fn App.refresh(edit self) {
  previous = @review
  is_edited = @reviewed != @editor.buffer.revision
  if is_edited {
    @review = Frozen.of(review.of(@text(), previous.value))
    @reviewed = @editor.buffer.revision
  }

  // The step that the caret is in counts, so that the writer sees its effect while typing it.
  so_far = @review.tutorial.steps[..@review.steps_through(@caret_line())]
  if so_far.size != @files.step_count()
      or is_edited and so_far != previous.tutorial.steps[..so_far.size] {
    @files = files_pane.after(so_far)
  }
}

pub fn App.caret_line(self) -> Size { @editor.buffer.caret_line() }

fn App.go_to_line(edit self, line: Size) {
  @editor.buffer.move_to(@editor.buffer.lines.start(line))
}

// Goes to the nearest broken or suspicious step below the caret, or above it, and wraps around at
// the end.
pub fn App.go_to_problem(edit self, is_down: Bool) {
  problems = @review.steps_where(verdict => verdict is :broken(_) | :suspicious)
  starts = problems.map(step => @review.tutorial.places[step].lines.first)
  here = @caret_line()
  found = if is_down {
    starts.first_where(line => line > here) else starts.first()
  } else {
    starts.last_where(line => line < here) else starts.last()
  }

  if found is some(line) {
    @go_to_line(line)
  } else {
    @notice = Notice { text: "No step is broken." }
  }
}

// Goes to the snippet's line that wrote the files pane's line. Returns false if there's no line.
pub fn App.go_to_origin(edit self) -> Bool {
  origin = @files.origin(@files.viewer.buffer.caret_line()) else return false
  code = @review.tutorial.places[origin.step].code else panic("a step that applied has code")
  @go_to_line(code.first + 1 + origin.line)
  true
}

pub fn App.text(self) -> Str { @editor.buffer.lines.text }

pub fn App.is_saved(self) -> Bool { @text() == @document.text }

fn App.report_error(edit self, text: Str) { @notice = Notice { text, is_error: true } }

// Returns whether it saved. If another program has changed the file, it asks first.
pub fn App.save(edit self, path: Path, overwrites: Bool = false) -> Bool {
  @dialog = none
  @document.save(path, @editor.buffer.lines.text, overwrites) catch e {
    if e.reason is :changed { @dialog = :overwrite } else { @report_error("Not saved: {e}") }
    return false
  }

  @notice = Notice { text: "Saved {@name}." }
  true
}
