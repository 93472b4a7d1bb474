// What holds after any keys at all.
import system { FakeDisk }
import unix { FakeProcess }
import extra/term_ui as ui
import ../reader
import ../review
import ../view {
  Writer, click, ctrl, down, end, escape, right, sample, saved, shift_down, start, up,
}

with Fs, Disk, FileInfo, FileControl = FakeDisk.new(), Process = FakeProcess.new()

table Keys        | bytes: Text {
  letter          | "é"
  backtick        | "`"
  enter           | "\r"
  backspace       | "\x7f"
  one_up          | up
  one_down        | down
  far_down        | down.repeat(5)
  one_right       | right
  line_end        | end
  select          | shift_down
  cut             | ctrl('x')
  paste           | ctrl('v')
  undo            | ctrl('z')
  other_pane      | ctrl('o')
  next_problem    | ctrl('n')
  new_file        | ctrl('t') + "cb"
  new_replacement | ctrl('t') + "r"
  add_after       | "a"
  replace         | "r"
  fix             | "f"
  click_tutorial  | click(8, 4)
  click_files     | click(25, 5)
}

// Outside the tutorial's pane Ctrl-Z suspends, and a Session then takes no more keys. So a new one
// stands in for the resumed program, which main.tests runs for real.
fn Writer.play(edit self, keys: Str, size: (Int, Int) = (100, 30)) {
  _ = @press("")
  suspends = keys == ctrl('z') and @session.focused_name() != "tutorial"
  _ = @press(keys)
  if suspends { @session = ui.Session.new(size) }
}

test "after any keys, at any size, the panes show what a fresh start would" (
  script: List<Keys>,
  columns: u8,
  rows: u8,
) {
  var writer = start(sample)
  size: (Int, Int) = (columns % 60, rows % 16)
  writer.session.resize(size)
  for keys in script.first_items(25) {
    writer.play(keys.bytes, size)
    fresh = review.of(writer.state.text())
    expect writer.state.review.verdicts == fresh.verdicts

    so_far =
      fresh.tutorial.locations.count(location => location.lines.first <= writer.state.caret_line())
    expected = reader.after(fresh.tutorial.steps[..so_far])
    files = writer.state.files
    expect files.reader.files == expected.files and files.reader.uncertain == expected.uncertain
    if files.name() is some(name) and expected.files.get(name) is some(file) {
      expect files.viewer.buffer.lines.text == file.text.trim_suffix("\n")
    }
  }
}

test "whichever of its lines end in CR LF, a tutorial looks the same and takes keys the same" (
  has_cr: List<Bool>,
  script: List<Keys>,
) {
  var mixed = ""
  for at, line in sample.lines() {
    mixed.add(if has_cr.get(at) else true { "{line}\r\n" } else { "{line}\n" })
  }

  var plain = start(sample + "\n"), writer = start(mixed + "\n")
  for keys in script.first_items(25) {
    plain.play(keys.bytes)
    writer.play(keys.bytes)
    expect writer.state.text().replace("\r\n", "\n") == plain.state.text()

    // The title may differ, since putting back a line break may change its kind.
    expect writer.press("").lines()[1..] == plain.press("").lines()[1..]
  }
}

test "after any keys, a save has the text, and undo goes back only through what the writer had" (
  script: List<Keys>,
) {
  var writer = start(sample), texts = Set.of([copy sample])
  for keys in script.first_items(25) {
    // Some entries are several keys, each of which may edit. An escape sequence can't be divided.
    is_sequence = keys.bytes.starts_with(escape)
    presses: List<Text> = if is_sequence {
      [copy keys.bytes]
    } else {
      keys.bytes.char_list().map(char => "{char}")
    }

    for key in presses {
      writer.play(key)
      texts.add(writer.state.text())
    }
  }

  _ = writer.press(click(8, 4) + ctrl('s'))
  expect saved() == writer.state.text()

  var undone = 0
  while writer.state.text() != sample {
    revision = writer.state.editor.buffer.revision
    _ = writer.press(ctrl('z'))
    expect writer.state.editor.buffer.revision > revision and texts.has(writer.state.text())
    undone += 1
  }

  _ = writer.press(ctrl('y').repeat(undone))
  expect writer.state.text() == saved()
}
