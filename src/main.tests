// These tests run the real main on a fake terminal. Time is simulated, so waiting takes no time.
import sockets { FakeSignals }
import system { FakeDisk, FakeEnv, FakeLog, FakeStdin, FakeStdout }
import tasks
import unix { FakeProcess, FakeTerminal }
import ./books { Part }

with Env = FakeEnv { vars: Map(), arguments: ["t.md"] },
  Fs, Disk, FileInfo, FileControl = FakeDisk.new(),
  Log = FakeLog.new(),
  Process = FakeProcess.new(),
  Signals = FakeSignals.new(),
  Stdin = FakeStdin { input: [], stays_open: true },
  Stdout, Console = FakeStdout.new(),
  Terminal = FakeTerminal.new()

test "the editor shows the tutorial, Ctrl-Q quits, and the terminal is put back" {
  run_as_written()  // If the key were lost, the program would rightly keep running.
  Fs.files["t.md"] = copy "Welcome".bytes
  Stdin.after(1s, "\x11")
  expect main() == 0 and Terminal.mode is :normal
  expect Stdout.out.contains("Welcome")
}

test "the terminal is put back after SIGTERM" {
  run_as_written()  // If the signal were lost, the program would rightly keep running.
  Signals.after(1s, :term)
  _ = main()
  expect Terminal.mode is :normal and Signals.exit_signal == :term
}

test "after a hangup, unsaved text is kept beside any that was kept before" {
  run_as_written()
  Fs.files["t.md"] = copy "old".bytes
  for typed in ["a", "b"] {
    Stdin.after(1s, typed)
    Signals.after(2s, :hup)
    _ = main()
  }

  expect Fs.files["t.md"] == "old" and Stdout.out.contains("from an earlier run")
  expect Fs.files["addsup-recovered/1-t.md"] == "aold"
  expect Fs.files["addsup-recovered/2-t.md"] == "bold"
}

test "unsaved text that can't be kept is printed" {
  run_as_written()
  Fs.free_bytes = 0
  Stdin.after(1s, "one\rtwo")
  Signals.after(2s, :term)
  _ = main()
  expect Stdout.out.contains("one\ntwo") and Log.lines.any(line => line.contains("printed above"))
}

test "text that the writer discards isn't kept" {
  run_as_written()
  Stdin.after(1s, "a\x11d")
  expect main() == 0 and Fs.files.is_empty()
}

test "unsaved text is still there after Ctrl-Z has suspended the program" {
  run_as_written()
  Stdin.after(1s, "a\x0f\x1a")
  Stdin.after(2s, "\x0fb\x13\x11")
  expect main() == 0 and Fs.files["t.md"] == "ab"
}

test "a file that isn't text is refused" {
  run_as_written()
  Fs.files["t.md"] = [0xff, 0xfe]
  expect main() == 1 and Log.lines.any(line => line.contains("UTF-8"))
}

test "the editor says so if there's no terminal" {
  Terminal.attached = false
  expect main() == 1 and Log.lines.any(line => line.contains("can't use the terminal"))
}

// Opens this tutorial, and presses Ctrl-E and Ctrl-Q.
fn export_by_keys(markdown: Str) {
  Fs.files["t.md"] = copy markdown.bytes
  Stdin.after(1s, "\x05\x11")
  expect main() == 0 and Fs.files["t.md"] == markdown.bytes
}

test "the disk ends up with just what a reader of the Markdown has after each chapter" (
  parts: List<Part>,
  is_careful: Bool,
  is_from_windows: Bool,
) {
  run_as_written()
  var expected = books.write([:chapter(:plain), :create(:main, [:repeated], :plain)], true)
  export_by_keys(expected.markdown())

  // If there's nothing to export, or a step is broken, that earlier export stays.
  book = books.write(parts.first_items(20), is_careful)
  markdown = book.markdown()
  export_by_keys(
    if is_from_windows { "\u{feff}" + markdown.replace("\n", "\r\n") } else { markdown }
  )
  if not book.is_broken() and not book.folders.is_empty() { expected = book }

  expect io.list_names(".") == ["checkpoints", "t.md"]
  expect io.list_names("checkpoints") == [".addsup-export"] + expected.folders
  var written = Map<Text, Text>()
  for path, bytes in Fs.files {
    name = path.strip_prefix("checkpoints/") else continue
    if name != ".addsup-export" { written[name] = bytes.utf8_lossy() }
  }

  expect written == expected.exported
}

// Runs the editor. The writer types each of these in turn, `outside` acts after each, and then the
// terminal is closed.
fn type_and_hang_up(turns: [Str], outside: concurrent fn(Size) fails io.Error) {
  run_as_written()
  for at, keys in turns { Stdin.after(2s * at + 1s, keys) }
  Signals.after(2s * turns.size + 1s, :hup)
  _ = tasks.all(
    main,
    () => for at in 0..turns.size {
      _ = tasks.sleep(2s)
      outside(at)
    },
  )
}

fn put(path: Str, text: Str) {
  io.make_folders(system.any_path(path.cut_last('/').0))
  io.save(system.any_path(path), text)
}

fn text_at(path: Str) -> Text? {
  io.read_text(system.any_path(path)) catch io.Error { reason: :missing, .. } { none }
}

// `remake` removes the working folder, and makes /here again. `move` renames the folder that the
// editor started in, and puts another in its place.
table Event | keys: Str {
  save      | "x\x13"
  export    | "x\x05"
  remake    | "x"
  move      | "x"
}

fn home_after(events: [Event]) -> Str {
  if events.has(:move) and not events.has(:remake) { "/there" } else { "/here" }
}

const one_step = "\n# One\nCreate `a`:\n```\n1\n```\n"

test "whatever becomes of the working folder, the writing goes to the one that the writer has" (
  drawn: List<Event>,
  is_nested: Bool,
) {
  events = drawn.first_items(6) + [:move]
  (tutorial, out) = if is_nested { ("./book/t.md", "book/out/") } else { ("t.md", "out/") }
  Env.arguments = [tutorial, "--out", out]
  put("/here/{tutorial}", one_step)
  type_and_hang_up(events.map(event => event.keys), at => {
    (before, home) = (home_after(events[..at]), home_after(events[..at + 1]))
    last_save = events[..at + 1].find_last_where(event => event is :save | :export) else -1
    saved = "x".repeat(last_save + 1) + one_step
    if events[at] is :remake {
      io.remove_tree(system.any_path(before))
      put("/here/{tutorial}", saved)
    } else if home != before {
      // The fake disk goes on saying that the moved tutorial is in /here, so an earlier export
      // would seem to be another's. test/working_folder.py moves one.
      io.remove_tree(system.any_path("/here/{out}"))
      io.rename("/here", "/there")
      put("/here/{tutorial}", "Another book")
    }

    expect text_at("{home}/{tutorial}") == saved
    expect events[at] is not :export or text_at("{home}/{out}01-one/a") == "1\n"
  })

  home = home_after(events)
  expect text_at("{home}/addsup-recovered/1-t.md") == "x".repeat(events.size) + one_step
  expect home == "/here" or text_at("/here/{tutorial}") == "Another book"
}

test "while the working folder is gone, a save fails, but unsaved text is still kept" {
  type_and_hang_up(["a", "\x13"], at => {
    if at == 0 { io.remove_tree("/here") } else { expect not io.exists("/here") }
  })

  expect Stdout.out.contains("Not saved") and text_at("/here/addsup-recovered/1-t.md") == "a"
}

test "a tutorial that's outside the working folder is saved whether or not that's made again" {
  Env.arguments = [each("../t.md", "./../t.md", "/t.md")]
  is_remade = each(true, false)
  type_and_hang_up(["a", "\x13"], at => if at == 0 {
    io.remove_tree("/here")
    if is_remade { io.make_folders("/here") }
  })

  expect text_at("/t.md") == "a"
}
