// The state of the interface, and what the writer can do to it.
import ./document { Document }
import ./editor { Editor }

pub table Dialog | title: Str {
  unsaved        | "Your changes aren't saved"
  overwrite      | "Another program has changed the file"
}

// A notice stays until the next key.
pub data Notice { text: Text, is_error: Bool = false }

pub type App {
  pub readonly name: Text,
  pub editor: Editor,
  pub dialog: Dialog? = none,
  pub notice: Notice? = none,
  document: Document,
}

pub fn App.new(name: Str, take opened: Document) -> App {
  App { name, editor: Editor.new(opened.text), document: opened }
}

pub fn App.text(self) -> Str { @editor.buffer.lines.text }

pub fn App.is_saved(self) -> Bool { @text() == @document.text }

fn App.report_error(edit self, text: Str) { @notice = Notice { text, is_error: true } }

// Returns whether it saved. If another program has changed the file, it asks first.
pub fn App.save(edit self, path: Path, overwrites: Bool = false) -> Bool {
  @dialog = none
  @document.save(path, @editor.buffer.lines.text, overwrites) catch e {
    if e.reason is :changed { @dialog = :overwrite } else { @report_error("Not saved: {e}") }
    return false
  }

  @notice = Notice { text: "Saved {@name}." }
  true
}
