// Writes checkpoints into a folder, which is replaced as a whole so that no stale file stays.
import codec
import file_trees
import io
import sha256
import system
import ./checkpoints { Checkpoint }

// This file lists what an export wrote, in the format of sha256sum.
const manifest_name = ".addsup-export"

// The folder holds something that replacing it would destroy.
pub data NotOurs { name: Text }

pub fn write(folder: Path, all: [Checkpoint]) {
  claim before file_trees.save_tree_with(_, _, _) { check_replaceable returned _ }

  check_replaceable(folder)
  options = system.TreeOptions {
    max_total_bytes: Size.largest(),
    max_entries: Size.largest(),
    mode: 0o666,
    replace_target: true,
  }

  file_trees.save_tree_with(folder, options, (edit tree) => {
    var manifest = ""
    for checkpoint in all {
      tree.add_folder(checkpoint.folder)
      for name, file in checkpoint.files {
        path = "{checkpoint.folder}/{name}"
        tree.add_file(path, add => add(file.text.bytes))
        manifest.add("{manifest_line(path, file.text.bytes)}\n")
      }
    }

    tree.add_file(manifest_name, add => add(manifest.bytes))
  })
}

fn manifest_line(name: Str, contents: [u8]) -> Text {
  "{codec.hex(sha256.sha256(contents))}  {name}"
}

const hash_digits = 64

fn is_manifest_line(line: Str) -> Bool {
  (hash, some(_)) = line.cut_text("  ") else return false
  hash.size == hash_digits and codec.from_hex(hash) is not none
}

// Fails unless every file in the folder is just as an earlier export wrote it.
fn check_replaceable(path: Path) {
  folder = io.Folder.open_to_read(path) catch io.Error { reason: :missing, .. } { return }
  manifest = folder.read_text(manifest_name) catch io.Error { reason: :missing, .. } { "" }
  if not manifest.lines().all(is_manifest_line) { fail NotOurs { name: manifest_name } }
  written = Set.of(manifest.lines().map(line => copy line))
  for entry in folder.walk(enter: _ => true) {
    if entry.stat.kind is :folder or entry.name == manifest_name { continue }
    is_ours =
      entry.stat.kind is :file and written.has(manifest_line(entry.name, folder.read(entry.name)))
    if not is_ours { fail NotOurs { name: entry.name } }
  }
}
