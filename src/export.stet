// Writes checkpoints into a folder, which is replaced as a whole so that no stale file stays.
import file_trees
import io
import system
import ./checkpoints { Checkpoint }
import ./export_record { Record }
import ./export_source
import ./rules

// The folder holds something that replacing it would destroy.
pub data NotOurs { name: Text }

// The folder has the export of another tutorial, which is at `source`.
pub data OtherTutorial { source: Text }

// `agreed` is the source of an export that the writer has agreed to replace.
pub fn write(folder: Path, all: [Checkpoint], tutorial: Path, agreed: Text? = none) {
  claim before file_trees.save_tree_with(to, _, _) {
    to == folder and check_replaceable(folder, tutorial, agreed) returned _
  }

  // Once the files are written, the folder is checked all over again.
  claim if succeeds {
    after add_file(_, _, _) returned _ { check_untouched(folder, tutorial, agreed) returned _ }
  }

  claim never uses files except [
    files.read,
    export_source.real_folder,
    file_trees.save_tree_with,
    file_trees.TreeWriter.add_folder,
    add_file,
  ]
  claim before file_trees.TreeWriter.add_folder(_, name) { rules.stays_inside(name.bytes) }
  claim before add_file(_, path, _) { rules.stays_inside(path.bytes) }

  // It writes nothing but the checkpoints' files and the list of them, and leaves none out.
  claim before add_file(_, path, text) {
    path == export_record.file_name or any checkpoint in all {
      any name, file in checkpoint.files {
        is_path_in(path, checkpoint, name) and text == file.text
      }
    }
  }

  claim if succeeds {
    every checkpoint in all { has_added(checkpoint) }
  }

  _ = check_replaceable(folder, tutorial, agreed)
  options = system.TreeOptions {
    max_total_bytes: Size.largest(),
    max_entries: Size.largest(),
    mode: 0o666,
    replace_target: true,
  }

  file_trees.save_tree_with(folder, options, (edit tree) => {
    // No other export can be under way by now, so none is upset if `real_folder` makes the folder.
    var record = "{export_record.source_line(export_source.of(tutorial, folder))}\n"
    for checkpoint in all {
      tree.add_folder(checkpoint.folder)
      for name, file in checkpoint.files {
        path = "{checkpoint.folder}/{name}"
        add_file(edit tree, path, file.text)
        record.add("{export_record.file_line(path, file.text.bytes)}\n")
      }
    }

    add_file(edit tree, export_record.file_name, record)
    check_untouched(folder, tutorial, agreed)
  })
}

spec fn is_path_in(path: Str, checkpoint: Checkpoint, name: Str) -> Bool {
  path.bytes == checkpoint.folder.bytes + ['/'] + name.bytes
}

spec fn has_added(checkpoint: Checkpoint) -> Bool {
  every name, file in checkpoint.files {
    any add_file(_, path, text) returned _ {
      is_path_in(path, checkpoint, name) and text == file.text
    }
  }
}

fn add_file(edit tree: file_trees.TreeWriter, path: Str, text: Str) {
  tree.add_file(path, add => add(text.bytes))
}

// Fails unless the folder's export is this tutorial's or the `agreed` one, and every file in it is
// just as that export wrote it. Returns what's there.
fn check_replaceable(path: Path, tutorial: Path, agreed: Text?) -> List<io.Entry> {
  claim if succeeds {
    io.Folder.open_to_read failed io.Error { reason: :missing, .. }
      or io.Folder.read_text failed io.Error { reason: :missing, .. }
      or any io.Folder.read_text(_, name, _) returned text {
        name == export_record.file_name
          and if export_record.parse(text) returns record {
            record.source is none
              or record.source == agreed
              or any export_source.of(of, from) returned own {
                of == tutorial and from == path and record.source == own
              }
          }
      }
  }

  claim if succeeds {
    io.Folder.open_to_read failed io.Error { reason: :missing, .. }
      or any io.Folder.walk returned entries {
        every entry in entries { was_cleared(entry) }
      }
  }

  folder = io.Folder.open_to_read(path) catch io.Error { reason: :missing, .. } { return [] }

  // Each stat is taken before its file is read, so that it shows any later save.
  entries = folder.walk(enter: _ => true)
  text = folder.read_text(export_record.file_name) catch io.Error { reason: :missing, .. } { "" }
  record = export_record.parse(text)
  if record.source is some(other)
      and other != agreed
      and other != export_source.of(tutorial, path) {
    fail OtherTutorial { source: other }
  }

  if record.is_edited { fail NotOurs { name: export_record.file_name } }
  for at, entry in entries {
    invariant every earlier in entries[..at] { was_cleared(earlier) }

    if entry.stat.kind is :folder or entry.name == export_record.file_name { continue }
    if not is_ours(folder, entry, record) { fail NotOurs { name: entry.name } }
  }

  entries
}

// Writing a long tutorial takes a while, so this looks again just before the folder is replaced.
// It reads each file, since a save may keep the size and the time. That takes a while too, so it
// ends with a quick look at the stats.
fn check_untouched(path: Path, tutorial: Path, agreed: Text?) {
  claim if succeeds {
    any check_replaceable(at, of, other) returned checked {
      at == path and of == tutorial and other == agreed and check_stats(path, checked) returned _
    }
  }

  check_stats(path, check_replaceable(path, tutorial, agreed))
}

fn check_stats(path: Path, checked: [io.Entry]) {
  claim if succeeds {
    io.Folder.open_to_read failed io.Error { reason: :missing, .. }
      or any io.Folder.walk returned entries {
        every entry in entries { entry.stat.kind is :folder or checked.has(entry) }
      }
  }

  folder = io.Folder.open_to_read(path) catch io.Error { reason: :missing, .. } { return }
  stats = Map.of(checked, entry => (entry.name, entry.stat))
  for entry in folder.walk(enter: _ => true) {
    is_untouched = entry.stat.kind is :folder or stats.get(entry.name) == entry.stat
    if not is_untouched { fail NotOurs { name: entry.name } }
  }
}

spec fn was_cleared(entry: io.Entry) -> Bool {
  entry.stat.kind is :folder
    or entry.name == export_record.file_name
    or any is_ours(_, checked, _) returned true { checked == entry }
}

fn is_ours(folder: io.Folder, entry: io.Entry, record: Record) -> Bool {
  entry.stat.kind is :file and record.has(entry.name, folder.read(entry.name))
}
