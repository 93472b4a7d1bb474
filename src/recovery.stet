// Keeps unsaved text when the program is stopped with no chance to ask, as by a hangup. It goes in
// a file of its own, since the writer may not want it in the tutorial.
import io

fn numbered_path(folder: Path, name: Str, number: Size) -> Path { "{folder}/{number}-{name}" }

// Returns where the text is. It never replaces what an earlier run kept.
pub fn keep(folder: Path, name: Str, text: Str) -> Path {
  claim never uses files except [io.make_folders, io.save_new]
  claim if succeeds {
    any io.save_new(to, bytes) returned _ { to == result and bytes == text.bytes }
  }

  io.make_folders(folder)
  var number = 1
  loop {
    path = numbered_path(folder, name, number)
    io.save_new(path, text.bytes) catch io.Error { reason: :exists, .. } {
      number += 1
      continue
    }

    return path
  }
}

// Whether some text of this tutorial was kept, and hasn't been removed.
pub fn is_waiting(folder: Path, name: Str) -> Bool {
  kept = io.list_names(folder) catch io.Error { reason: :missing, .. } { return false }
  kept.any(file => file.cut('-').1 == name)
}
