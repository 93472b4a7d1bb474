import file_details
import io
import system { FakeDisk, OpenFile }
import tasks
import unix { FakeProcess }
import ./export_checks { NotOurs, OtherTutorial }
import ./samples { create, replacing }
import ./tutorial

pub fn disk_with_tutorials() -> FakeDisk {
  var disk = FakeDisk.new()
  for name in ["t.md", "other.md"] { disk.files["/books/{name}"] = [] }
  disk
}

with Fs, Disk, FileInfo, FileControl = disk_with_tutorials(), Process = FakeProcess.new()

pub const first_draft =
  "# One\n" + create("src/a", "1\n") + "# Two\n" + replacing("src/a", "1", "2\n")

const first_files = "01-one/src/a=1\n02-two/src/a=2\n"
const second_draft = "# Uno\n" + create("b", "3\n")
const second_files = "01-uno/b=3\n"

pub fn export_text(text: Str, from: Path = "/books/t.md") {
  write("out", checkpoints.of(tutorial.read(text)), from)
}

fn exported() -> Text {
  folder = io.Folder.open_to_read("out")
  var files = ""
  for entry in folder.walk(enter: _ => true) {
    if entry.stat.kind is :file and entry.name != export_record.file_name {
      files.add("{entry.name}={folder.read_text(entry.name)}")
    }
  }

  files
}

test "a second export leaves nothing of the first" {
  export_text(first_draft)
  expect exported() == first_files
  export_text(second_draft)
  expect exported() == second_files and not io.exists("out/01-one")
}

test "a folder with someone else's files is left alone" {
  io.make_folders("out")
  io.save("out/thesis", "mine")
  expect export_text(first_draft) fails NotOurs { name: "thesis" }
  expect exported() == "thesis=mine"
}

test "a file that was added or changed since the last export is never destroyed" {
  export_text(first_draft)
  name = each("01-one/src/a", "01-one/notes")
  io.Folder.open_to_edit("out").save(name, "mine")
  expect export_text(second_draft) fails NotOurs { name }
  expect exported().contains("{name}=mine")
}

test "an export's record isn't destroyed if someone has written in it" {
  export_text(first_draft)
  listed = io.read_text("out/.addsup-export")
  notes = each("Ask Ann about these.\n", "{"x".repeat(64)}  a\n", "cafe  a\n")
  edited = each(notes, listed + notes)
  io.save("out/.addsup-export", edited)
  expect export_text(second_draft) fails NotOurs { name: ".addsup-export" }
  expect io.read_text("out/.addsup-export") == edited and exported() == first_files
}

test "a symbolic link in the export folder isn't destroyed" {
  export_text(first_draft)
  file_details.make_symlink("02-two", "out/latest")
  expect export_text(second_draft) fails NotOurs { name: "latest" }
}

test "an export's record isn't destroyed if someone has changed its tutorial's name" {
  export_text(first_draft)
  edited = io.read_text("out/.addsup-export").replace("t.md", each("other.md", "t.md, for Ann"))
  io.save("out/.addsup-export", edited)
  expect export_text(second_draft, "/books/other.md") fails NotOurs { name: ".addsup-export" }
}

test "an export from an older version is replaced, and then belongs to its new tutorial" {
  Fs.files["out/01-one/a"] = copy "1\n".bytes
  Fs.files["out/.addsup-export"] =
    copy "4355a46b19d348dc2f57c046f8ef63d4538ebb936000f3c9ee954a27460dd865  01-one/a\n".bytes
  export_text(second_draft)
  expect export_text(first_draft, "/books/other.md") fails OtherTutorial {
    source: "../../books/t.md",
  }

  expect exported() == second_files
}

test "whichever call to the disk fails, another tutorial's export is never taken for this one's" {
  export_text(first_draft, "/books/other.md")
  Fs.failing_calls = [each(0..20)]
  expect export_text(second_draft) fails _
  Fs.failing_calls = []
  expect exported() == first_files
}

test "a first export that fails leaves no folder" {
  Fs.ignores_case = true
  expect export_text(create("a", "") + create("A", "")) fails _
  expect io.list_names(".") == []
}

test "a full disk leaves the last export" {
  export_text(first_draft)
  Fs.free_bytes = 0
  expect export_text(second_draft) fails _
  expect exported() == first_files
}

test "a power cut leaves the old export or the new, and the next one works" {
  export_text(first_draft)
  Disk.power_loss_after = each(0..30)
  export_text(second_draft) catch _ {}
  Disk.restart(each(0..4))
  expect exported() == first_files or exported() == second_files
  export_text(second_draft)
  expect exported() == second_files
}

test "whichever call to the disk fails, someone else's file is never taken for missing" {
  export_text(first_draft)
  io.save("out/02-two/src/notes", "mine")
  Fs.failing_calls = [each(0..64)]
  expect export_text(second_draft) fails _
  Fs.failing_calls = []
  expect exported() == first_files + "02-two/src/notes=mine"
}

test "two editors that export at once leave one whole export, which the next can replace" {
  var results = List<Bool>()
  simulate(only: [], () => {
    results = tasks.map([first_draft, second_draft], draft => {
      export_text(draft) catch _ { return false }
      true
    })
  })

  expect results[0] and exported() == first_files or results[1] and exported() == second_files
  export_text(second_draft)
  expect exported() == second_files and io.list_names(".") == ["out"]
}

test "of two tutorials that are exported at once, just one is" {
  drafts: List<(Text, Path)> = [(first_draft, "/books/t.md"), (second_draft, "/books/other.md")]
  var results = List<Bool>()
  simulate(only: [], () => {
    results = tasks.map(drafts, ((draft, from)) => {
      export_text(draft, from) catch _ { return false }
      true
    })
  })

  expect results[0] != results[1]
  expect exported() == if results[0] { first_files } else { second_files }
}

test "names that the disk takes for one file never overwrite each other" {
  Fs.ignores_case = true
  export_text(first_draft)
  expect export_text(create("a", "1\n") + create("A", "2\n")) fails _
  expect exported() == first_files
}

// Another program, which saves a file just as the export writes the second draft's.
type Intruder { name: Text, text: Text }

Intruder is Disk {
  fn write_at(self, file: OpenFile, at: Int, data: [u8]) -> Disk.write_at {
    if data == "3\n".bytes { Fs.files["out/{@name}"] = copy @text.bytes }
    Disk.write_at(file, at, data)
  }

  forward open, open_like, open_to_change, open_above, save_target, draft, draft_in_turn, draft_like
  forward create_to_replace, publish, copy_range, read_at, read_at_yielding, sync, sync_yielding
  forward resize, reserve, truncate_and_reopen, size, stat_file, lock, is_locked, sync_parent
  forward unlink, keep_open, free_space, close, real_path
}

test "a file that's saved while the checkpoints are being written isn't destroyed" {
  export_text(first_draft)
  name = each("notes", "01-one/src/a")
  text = each("mine", "9\n")  // The second is just as long as what was exported.
  with Disk = Intruder { name, text } { expect export_text(second_draft) fails NotOurs { name } }

  expect exported().contains("{name}={text}") and io.list_names(".") == ["out"]
}

test "a file isn't destroyed if one byte changes during an export, though not its size or its time" {
  export_text(first_draft)
  name = each("01-one/src/a", "02-two/src/a", ".addsup-export")
  var text = io.Folder.open_to_read("out").read_text(name)
  at = each(0, text.size / 2, text.size - 1)
  text.replace_range(at, at + 1, "?")
  with Disk = Intruder { name, text } { expect export_text(second_draft) fails NotOurs { .. } }

  expect Fs.files["out/{name}"] == text.bytes
}
