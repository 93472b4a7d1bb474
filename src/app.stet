// The state of the interface, and what the writer can do to it.
import error
import file_changes
import io
import ./checkpoints
import ./document { Document }
import ./editor { Editor }
import ./export
import ./export_checks
import ./files_pane { FilesPane }
import ./mending
import ./review { Review }
import ./rules
import ./snippets { Kind }
import ./tutorial
import ./workspace { Paths }

pub table Dialog | title: Str                                 | width: Size {
  find           | "Find"                                     | 50
  new_step       | "New step"                                 | 40
  unsaved        | "Your changes aren't saved"                | 44
  overwrite      | "Another program has changed the file"     | 44
  other_export   | "The folder has another tutorial's export" | 60
  help           | "Help"                                     | 72
}

// A notice stays until the next key, or a click in the tutorial.
pub data Notice { text: Text, is_error: Bool = false }

// `review` is of the buffer's revision `reviewed`. `other_source` is the tutorial that the dialog
// `other_export` asks about.
pub type App {
  pub readonly name: Text,
  pub editor: Editor,
  pub dialog: Dialog? = none,
  pub readonly other_source: Text = "",
  pub typed_search: Text = "",
  pub readonly search: Text = "",
  pub notice: Notice? = none,
  pub readonly review: Frozen<Review>,
  pub files: FilesPane,
  reviewed: Size = 0,
  document: Document,
}

// Whether the review and the files are right for the revision that was last reviewed.
spec fn App.is_consistent(self) -> Bool {
  @files.reader.history.is_prefix_of(@review.tutorial.steps)
    and @reviewed <= @editor.buffer.revision
    and (@reviewed < @editor.buffer.revision
      or @review.tutorial == tutorial.read(@editor.buffer.lines.text))
}

// Whether the review is of the text as it is now, and the files are those at the caret.
spec fn App.is_up_to_date(self) -> Bool {
  caret_line = rules.breaks(@editor.buffer.lines.text.bytes.first_items(@editor.buffer.caret))
  @is_consistent()
    and @reviewed == @editor.buffer.revision
    and @files.reader.history.size == @review.steps_through(caret_line)
}

pub fn App.new(name: Str, take opened: Document) -> App {
  claim result.is_up_to_date() and result.editor.buffer.lines.text == (old opened).text

  var state = App {
    name,
    editor: Editor.new(opened.text),
    review: Frozen.of(review.of(opened.text)),
    files: files_pane.after([]),
    document: opened,
  }

  state.refresh()
  state
}

// Brings the review and the files up to date with the text and the caret. It does nothing if those
// haven't changed.
pub fn App.refresh(edit self) {
  claim if (old self).is_consistent() { @is_up_to_date() }
  claim identical(@editor, old @editor)

  previous = @review
  is_edited = @reviewed != @editor.buffer.revision
  if is_edited {
    @review = Frozen.of(review.of(@text(), previous.value))
    @reviewed = @editor.buffer.revision
  }

  // The step that the caret is in counts, so that the writer sees its effect while typing it.
  so_far = @review.tutorial.steps[..@review.steps_through(@caret_line())]
  if so_far.size != @files.step_count()
      or is_edited and so_far != previous.tutorial.steps[..so_far.size] {
    @files = files_pane.after(so_far)
  }
}

pub fn App.caret_line(self) -> Size { @editor.buffer.caret_line() }

fn App.go_to_line(edit self, line: Size) {
  @editor.buffer.move_to(@editor.buffer.lines.start(line))
}

// Goes to the nearest broken or suspicious step below the caret, or above it, and wraps around at
// the end.
pub fn App.go_to_problem(edit self, is_down: Bool) {
  problems = @review.steps_where(verdict => verdict is :broken(_) | :suspicious)
  starts = problems.map(step => @review.tutorial.locations[step].lines.first)
  here = @caret_line()
  found = if is_down {
    starts.first_where(line => line > here) else starts.first()
  } else {
    starts.last_where(line => line < here) else starts.last()
  }

  if found is some(line) {
    @go_to_line(line)
  } else {
    @notice = Notice { text: "No step is broken." }
  }
}

// If nothing was typed, it repeats the last search.
pub fn App.find_next(edit self) {
  @dialog = none
  if not @typed_search.is_empty() { @search = replace(edit @typed_search, "") }
  if not @editor.buffer.find(@search) { @report_error("\"{@search}\" isn't in the tutorial.") }
}

// Goes to the snippet's line that wrote the files pane's line. Returns false if there's no line.
pub fn App.go_to_origin(edit self) -> Bool {
  origin = @files.origin(@files.viewer.buffer.caret_line()) else return false
  code = @review.tutorial.locations[origin.step].code else panic("a step that applied has code")
  @go_to_line(code.first + 1 + origin.line)
  true
}

// The new step goes right after the steps so far, so that it starts from the files that the pane
// shows.
pub fn App.insert_step(edit self, kind: Kind, quote: Str = "") {
  @dialog = none
  text = @editor.buffer.lines
  next = @review.line_for_new_step(@caret_line())
  margin = @review.margin_above(next)
  draft = snippets.draft(kind, @files.name() else "", quote, margin, @files.text())
  (at, above) = if next == 0 {
    (0, "")
  } else {
    (text.end(next - 1), if text.line(next - 1).is_blank() { "\n" } else { "\n\n" })
  }

  is_blank_below = next < text.count() and text.line(next).is_blank()
  below = if next == 0 { "\n\n" } else if is_blank_below { "" } else { "\n" }
  @editor.buffer.replace(at, at, "{above}{draft.text}{below}")
  @editor.buffer.move_to(at + above.size + draft.caret)
}

// Returns whether it did.
pub fn App.insert_step_at_selection(edit self, kind: Kind) -> Bool {
  quote = @files.selected_quote() catch unquotable {
    @report_error(unquotable.message)
    return false
  }

  @insert_step(kind, quote)
  true
}

// Mends the broken step at the caret, and returns whether it did.
pub fn App.mend_step(edit self) -> Bool {
  mend = mending.plan(@editor.buffer.lines, @review, @caret_line(), @files) catch e {
    @report_error(match e {
      mending.Refusal(refusal) => refusal.message
      files_pane.Unquotable(unquotable) => unquotable.message
    })

    return false
  }

  @editor.buffer.replace(mend.start, mend.end, mend.text)
  @notice = Notice { text: mend.notice }
  true
}

pub fn App.text(self) -> Str { @editor.buffer.lines.text }

pub fn App.is_saved(self) -> Bool {
  claim result == (@editor.buffer.lines.text.bytes == @document.text.bytes)

  @text() == @document.text
}

pub fn App.report_error(edit self, text: Str) { @notice = Notice { text, is_error: true } }

// Returns whether it saved. If another program has changed the file, it asks first.
pub fn App.save(edit self, path: Path, overwrites: Bool = false) -> Bool {
  claim identical(@editor, old @editor)
  claim if result { @is_saved() } else { identical(@document, old @document) }
  claim before Document.save(_, to, text, forces) {
    to == path and text == old @editor.buffer.lines.text and forces == overwrites
  }

  @dialog = none
  @document.save(path, @editor.buffer.lines.text, overwrites) catch e {
    if e.reason is :changed { @dialog = :overwrite } else { @report_error("Not saved: {e}") }
    return false
  }

  @notice = Notice { text: "Saved {@name}." }
  true
}

// It saves first, so that the checkpoints never belong to a text that's then thrown away, or that
// another program has replaced. It asks before it replaces another tutorial's export, unless that's
// the `agreed` one.
pub fn App.export_checkpoints(edit self, paths: Paths, agreed: Text? = none) {
  claim before export.write(folder, _, from, replaced) {
    folder == paths.folder and from == paths.tutorial and replaced == agreed
  }

  claim before export.write(_, all, _, _) {
    if tutorial.read(old @editor.buffer.lines.text) returns source {
      rules.all_apply(source.steps) and checkpoints.are_of(all, source)
    }
  }

  // That text has just been written to the tutorial's file, or found there.
  claim before export.write(_, _, _, _) {
    App.save(_, paths.tutorial, _) returned true
      or any file_changes.snapshot(path, _) returned seen {
        path == paths.tutorial
          and (seen.bytes else []) == (old @document).bytes_for(old @editor.buffer.lines.text)
      }
  }

  @dialog = none
  all = checkpoints.of(tutorial.read(@text())) catch broken {
    @go_to_line(@review.tutorial.locations[broken.step].lines.first)
    return @report_error("Nothing was exported, since step {broken.step + 1} is broken.")
  }

  if all.is_empty() {
    return @report_error("There's no chapter or step to export.")
  }

  is_on_disk = @document.is_on_disk(paths.tutorial) catch e {
    return @report_error("Nothing was exported: {e}")
  }

  if not (@is_saved() and is_on_disk) and not @save(paths.tutorial) { return }

  folder = paths.folder.display()
  export.write(paths.folder, all, paths.tutorial, agreed) catch e {
    return @report_error(match e {
      export_checks.OtherTutorial(other) => {
        (@dialog, @other_source) = (:other_export, other.source)
        return
      }
      export_checks.NotOurs(file) => {
        "Nothing was exported, since that would destroy {folder}/{file.name}. Move or delete it."
      }
      io.Error(reason) => "The export failed: {reason}"
      error.Error(reason) => "The export failed: {reason.detail()}"
    })
  }

  @notice = Notice {
    text: "Exported {all.size.with_noun("checkpoint", "checkpoints")} to the folder {folder}.",
  }
}
