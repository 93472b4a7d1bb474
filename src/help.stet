// The line of keys at the bottom of the screen, and the page behind F1.
import extra/term_ui as ui
import extra/tui { Run, Style }

type Entry = (Str, Str)

const tutorial_keys: List<Entry> = [
  ("F1", "help"),
  ("^T", "new step"),
  ("^O", "files"),
  ("^N", "next problem"),
  ("^E", "export"),
  ("^S", "save"),
  ("^Q", "quit"),
]

const files_keys: List<Entry> = [
  ("←→", "file"),
  ("Enter", "go to step"),
  ("a", "add after"),
  ("r", "replace"),
  ("f", "fix quote"),
  ("Esc", "back"),
]

// `ui.key_help` spells out "ctrl", and wouldn't fit in 80 columns.
pub fn key_line(is_in_files: Bool) {
  var runs = List<Run>()
  for (key, action) in if is_in_files { files_keys } else { tutorial_keys } {
    runs.push(Run { text: " {key}", style: Style { bold: true } })
    runs.push(Run { text: " {action} ", style: Style { dim: true } })
  }

  ui.styled_text(runs, wraps: false)
}

pub const page = """
  A step is an instruction that ends its paragraph, then fenced code:
    Create `FILE`:       CODE
    In `FILE`, after:    QUOTE   add:    CODE
    In `FILE`, replace:  QUOTE   with:   CODE
    Add to the end of `FILE`:            CODE   (or to the top)
    Replace the contents of `FILE` with: CODE
  These three are whole sentences, and only the first has code:
    Your `FILE` should look like this:   CODE   (the whole file)
    Rename `OLD` to `NEW`.               Delete `FILE`.
  QUOTE must be in the file exactly once. "# " begins a chapter.
  One "..." line inside a QUOTE stands for one or more whole lines.
  ✓ applies   ✗ broken   ? file is uncertain   ! quote splits a word

  ^T     new step               ^F     find         ^S  save
  ^N ^P  next, previous problem ^Z ^Y  undo, redo   ^Q  quit
  ^O     to the files and back  ^X ^C  cut, copy (Shift selects)
  ^E     save and export        ^V     paste

  In the files, Left and Right change file, and Shift selects lines.
  Enter  go to the line's step  a r    add after, or replace, them
  f      make the broken step quote them, or list the whole file
  """

pub fn show_page() {
  for line in page.lines() { ui.label(line) }
}
