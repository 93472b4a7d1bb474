// Tells which tutorial an export is of. That's its source: the tutorial's path from the export
// folder.
import file_details
import io

pub fn of(tutorial: Path, folder: Path) -> Text {
  (to, from) = (io.real_path(tutorial), real_folder(folder))
  (down, up) = (to.split('/').list(), from.split('/').list())
  var shared = 0
  while shared < up.size and down.get(shared) == up[shared] { shared += 1 }
  "../".repeat(up.size - shared) + down[shared..].join("/")
}

// The program may not look at the folder above this one. So to learn where a missing folder would
// be, it makes it for a moment.
pub fn real_folder(folder: Path) -> Text {
  claim never uses files except [files.read, file_details.make_folder, io.remove_folder_if_empty]
  claim before file_details.make_folder(made, _, _) { made == folder }
  claim before io.remove_folder_if_empty(removed, _) {
    removed == folder and file_details.make_folder returned _
  }

  if io.exists(folder) { return io.real_path(folder) }
  file_details.make_folder(folder, 0o777, durable: false)
  real = io.real_path(folder)
  _ = io.remove_folder_if_empty(folder)
  real
}
