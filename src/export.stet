// Writes checkpoints into a folder, which is replaced as a whole so that no stale file stays.
import codec
import file_trees
import io
import sha256
import system
import ./checkpoints { Checkpoint }
import ./rules

// This file lists what an export wrote, in the format of sha256sum.
const manifest_name = ".addsup-export"

// The folder holds something that replacing it would destroy.
pub data NotOurs { name: Text }

pub fn write(folder: Path, all: [Checkpoint]) {
  claim before file_trees.save_tree_with(to, _, _) {
    to == folder and check_replaceable(folder) returned _
  }

  claim never uses files except [
    files.read,
    file_trees.save_tree_with,
    file_trees.TreeWriter.add_folder,
    add_file,
  ]
  claim before file_trees.TreeWriter.add_folder(_, name) { rules.stays_inside(name.bytes) }
  claim before add_file(_, path, _) { rules.stays_inside(path.bytes) }

  // It writes nothing but the checkpoints' files and the list of them, and leaves none out.
  claim before add_file(_, path, text) {
    path == manifest_name or any checkpoint in all {
      any name, file in checkpoint.files {
        is_path_in(path, checkpoint, name) and text == file.text
      }
    }
  }

  claim if succeeds {
    every checkpoint in all { has_added(checkpoint) }
  }

  checked = check_replaceable(folder)
  options = system.TreeOptions {
    max_total_bytes: Size.largest(),
    max_entries: Size.largest(),
    mode: 0o666,
    replace_target: true,
  }

  file_trees.save_tree_with(folder, options, (edit tree) => {
    var manifest = ""
    for checkpoint in all {
      tree.add_folder(checkpoint.folder)
      for name, file in checkpoint.files {
        path = "{checkpoint.folder}/{name}"
        add_file(edit tree, path, file.text)
        manifest.add("{manifest_line(path, file.text.bytes)}\n")
      }
    }

    add_file(edit tree, manifest_name, manifest)
    check_untouched(folder, checked)
  })
}

spec fn is_path_in(path: Str, checkpoint: Checkpoint, name: Str) -> Bool {
  path.bytes == checkpoint.folder.bytes + ['/'] + name.bytes
}

spec fn has_added(checkpoint: Checkpoint) -> Bool {
  every name, file in checkpoint.files {
    any add_file(_, path, text) returned _ {
      is_path_in(path, checkpoint, name) and text == file.text
    }
  }
}

fn add_file(edit tree: file_trees.TreeWriter, path: Str, text: Str) {
  tree.add_file(path, add => add(text.bytes))
}

fn manifest_line(name: Str, contents: [u8]) -> Text {
  "{codec.hex(sha256.sha256(contents))}  {name}"
}

const hash_digits = 64

fn is_manifest_line(line: Str) -> Bool {
  (hash, some(_)) = line.cut_text("  ") else return false
  hash.size == hash_digits and codec.from_hex(hash) is not none
}

// Fails unless every file in the folder is just as an earlier export wrote it. Returns what's
// there.
fn check_replaceable(path: Path) -> List<io.Entry> {
  claim if succeeds {
    io.Folder.open_to_read failed io.Error { reason: :missing, .. }
      or any io.Folder.walk returned entries {
        every entry in entries { was_cleared(entry) }
      }
  }

  folder = io.Folder.open_to_read(path) catch io.Error { reason: :missing, .. } { return [] }
  manifest = folder.read_text(manifest_name) catch io.Error { reason: :missing, .. } { "" }
  if not manifest.lines().all(is_manifest_line) { fail NotOurs { name: manifest_name } }
  written = Set.of(manifest.lines().map(line => copy line))
  entries = folder.walk(enter: _ => true)
  for at, entry in entries {
    invariant every earlier in entries[..at] { was_cleared(earlier) }

    if entry.stat.kind is :folder or entry.name == manifest_name { continue }
    if not is_ours(folder, entry, written) { fail NotOurs { name: entry.name } }
  }

  entries
}

// Writing a long tutorial takes a while, so this looks again just before the folder is replaced.
fn check_untouched(path: Path, checked: [io.Entry]) {
  folder = io.Folder.open_to_read(path) catch io.Error { reason: :missing, .. } { return }
  stats = Map.of(checked, entry => (entry.name, entry.stat))
  for entry in folder.walk(enter: _ => true) {
    is_untouched = entry.stat.kind is :folder or stats.get(entry.name) == entry.stat
    if not is_untouched { fail NotOurs { name: entry.name } }
  }
}

spec fn was_cleared(entry: io.Entry) -> Bool {
  entry.stat.kind is :folder
    or entry.name == manifest_name
    or any is_ours(_, checked, _) returned true { checked == entry }
}

fn is_ours(folder: io.Folder, entry: io.Entry, written: Set<Text>) -> Bool {
  entry.stat.kind is :file and written.has(manifest_line(entry.name, folder.read(entry.name)))
}
