// These tests run the real main on a fake terminal. Time is simulated, so waiting takes no time.
import sockets { FakeSignals }
import system { FakeDisk, FakeEnv, FakeLog, FakeStdin, FakeStdout }
import unix { FakeProcess, FakeTerminal }
import ./books { Part }

with Env = FakeEnv { vars: Map(), arguments: ["t.md"] },
  Fs, Disk, FileInfo, FileControl = FakeDisk.new(),
  Log = FakeLog.new(),
  Process = FakeProcess.new(),
  Signals = FakeSignals.new(),
  Stdin = FakeStdin { input: [], stays_open: true },
  Stdout, Console = FakeStdout.new(),
  Terminal = FakeTerminal.new()

test "it shows the tutorial, Ctrl-Q quits, and the terminal is put back" {
  run_as_written()  // If the key were lost, the program would rightly keep running.
  Fs.files["t.md"] = copy "Welcome".bytes
  Stdin.after(1s, "\x11")
  expect main() == 0 and Terminal.mode is :normal
  expect Stdout.out.contains("Welcome")
}

test "the terminal is put back after SIGTERM" {
  run_as_written()  // If the signal were lost, the program would rightly keep running.
  Signals.after(1s, :term)
  _ = main()
  expect Terminal.mode is :normal and Signals.exit_signal == :term
}

test "after a hangup, unsaved text is kept beside any that was kept before" {
  run_as_written()
  Fs.files["t.md"] = copy "old".bytes
  for typed in ["a", "b"] {
    Stdin.after(1s, typed)
    Signals.after(2s, :hup)
    _ = main()
  }

  expect Fs.files["t.md"] == "old" and Stdout.out.contains("from an earlier run")
  expect Fs.files["addsup-recovered/1-t.md"] == "aold"
  expect Fs.files["addsup-recovered/2-t.md"] == "bold"
}

test "unsaved text that can't be kept is printed" {
  run_as_written()
  Fs.free_bytes = 0
  Stdin.after(1s, "one\rtwo")
  Signals.after(2s, :term)
  _ = main()
  expect Stdout.out.contains("one\ntwo") and Log.lines.any(line => line.contains("printed above"))
}

test "text that the writer discards isn't kept" {
  run_as_written()
  Stdin.after(1s, "a\x11d")
  expect main() == 0 and Fs.files.is_empty()
}

test "unsaved text is still there after Ctrl-Z has suspended the program" {
  run_as_written()
  Stdin.after(1s, "a\x0f\x1a")
  Stdin.after(2s, "\x0fb\x13\x11")
  expect main() == 0 and Fs.files["t.md"] == "ab"
}

test "a file that isn't text is refused" {
  run_as_written()
  Fs.files["t.md"] = [0xff, 0xfe]
  expect main() == 1 and Log.lines.any(line => line.contains("UTF-8"))
}

test "it says so if there's no terminal" {
  Terminal.attached = false
  expect main() == 1 and Log.lines.any(line => line.contains("can't use the terminal"))
}

// Opens this tutorial, and presses Ctrl-E and Ctrl-Q.
fn export_by_keys(markdown: Str) {
  Fs.files["t.md"] = copy markdown.bytes
  Stdin.after(1s, "\x05\x11")
  expect main() == 0 and Fs.files["t.md"] == markdown.bytes
}

test "the disk ends up with just what a reader of the Markdown has after each chapter" (
  parts: List<Part>,
  is_careful: Bool,
  is_from_windows: Bool,
) {
  run_as_written()
  var expected = books.write([:chapter(:plain), :create(:main, [:repeated], :plain)], true)
  export_by_keys(expected.markdown())

  // If there's nothing to export, or a step is broken, that earlier export stays.
  book = books.write(parts.first_items(20), is_careful)
  markdown = book.markdown()
  export_by_keys(
    if is_from_windows { "\u{feff}" + markdown.replace("\n", "\r\n") } else { markdown }
  )
  if not book.is_broken() and not book.folders.is_empty() { expected = book }

  expect io.list_names(".") == ["checkpoints", "t.md"]
  expect io.list_names("checkpoints") == [".addsup-export"] + expected.folders
  var written = Map<Text, Text>()
  for path, bytes in Fs.files {
    name = path.strip_prefix("checkpoints/") else continue
    if name != ".addsup-export" { written[name] = bytes.utf8_lossy() }
  }

  expect written == expected.exported
}
