// Makes sure that replacing the export folder destroys nothing that it shouldn't. An export looks
// twice: before it writes its files beside the folder, and before it swaps them in.
import io
import ./export_record { Record }
import ./export_source

// The folder holds something that replacing it would destroy.
pub data NotOurs { name: Text }

// The folder has the export of another tutorial, which is at `source`.
pub data OtherTutorial { source: Text }

pub fn before_writing(path: Path, tutorial: Path, agreed: Text?) {
  claim if succeeds { inspect(path, tutorial, agreed) returned _ }

  _ = inspect(path, tutorial, agreed)
}

// Writing a long tutorial takes a while, so this looks again just before the folder is replaced.
// It reads each file, since a save may keep the size and the time. That takes a while too, so it
// ends with a quick look at the stats.
pub fn before_swap(path: Path, tutorial: Path, agreed: Text?) {
  claim if succeeds {
    any inspect(at, of, other) returned inspected {
      at == path
        and of == tutorial
        and other == agreed
        and check_unchanged_since(path, inspected) returned _
    }
  }

  check_unchanged_since(path, inspect(path, tutorial, agreed))
}

// Fails unless the folder's export is this tutorial's or the `agreed` one, and every file in it is
// just as that export wrote it. Returns what's there.
fn inspect(path: Path, tutorial: Path, agreed: Text?) -> List<io.Entry> {
  claim if succeeds {
    io.Folder.open_to_read failed io.Error { reason: :missing, .. }
      or io.Folder.read_text failed io.Error { reason: :missing, .. }
      or any io.Folder.read_text(_, name, _) returned text {
        name == export_record.file_name
          and if export_record.parse(text) returns record {
            record.source is none
              or record.source == agreed
              or any export_source.of(of, from) returned own {
                of == tutorial and from == path and record.source == own
              }
          }
      }
  }

  claim if succeeds {
    io.Folder.open_to_read failed io.Error { reason: :missing, .. }
      or any io.Folder.walk returned entries {
        every entry in entries { was_cleared(entry) }
      }
  }

  folder = io.Folder.open_to_read(path) catch io.Error { reason: :missing, .. } { return [] }

  // Each stat is taken before its file is read, so that it shows any later save.
  entries = folder.walk(enter: _ => true)
  text = folder.read_text(export_record.file_name) catch io.Error { reason: :missing, .. } { "" }
  record = export_record.parse(text)
  check_owner(record, path, tutorial, agreed)
  check_files(folder, entries, record)
  entries
}

fn check_owner(record: Record, path: Path, tutorial: Path, agreed: Text?) {
  source = record.source else return
  if source != agreed and source != export_source.of(tutorial, path) {
    fail OtherTutorial { source }
  }
}

fn check_files(folder: io.Folder, entries: [io.Entry], record: Record) {
  claim if succeeds {
    every entry in entries { was_cleared(entry) }
  }

  if record.is_edited { fail NotOurs { name: export_record.file_name } }
  for entry in entries {
    if entry.stat.kind is :folder or entry.name == export_record.file_name { continue }
    if not is_ours(folder, entry, record) { fail NotOurs { name: entry.name } }
  }
}

spec fn was_cleared(entry: io.Entry) -> Bool {
  entry.stat.kind is :folder
    or entry.name == export_record.file_name
    or any is_ours(_, checked, _) returned true { checked == entry }
}

fn is_ours(folder: io.Folder, entry: io.Entry, record: Record) -> Bool {
  entry.stat.kind is :file and record.has(entry.name, folder.read(entry.name))
}

fn check_unchanged_since(path: Path, inspected: [io.Entry]) {
  claim if succeeds {
    io.Folder.open_to_read failed io.Error { reason: :missing, .. }
      or any io.Folder.walk returned entries {
        every entry in entries { entry.stat.kind is :folder or inspected.has(entry) }
      }
  }

  folder = io.Folder.open_to_read(path) catch io.Error { reason: :missing, .. } { return }
  stats = Map.of(inspected, entry => (entry.name, entry.stat))
  for entry in folder.walk(enter: _ => true) {
    is_untouched = entry.stat.kind is :folder or stats.get(entry.name) == entry.stat
    if not is_untouched { fail NotOurs { name: entry.name } }
  }
}
