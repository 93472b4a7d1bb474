// The names that a step may give its file.
import ./rules

// A file has one spelling, which can't lead out of the reader's folder.
pub type FileName = Text where is_file_name(it)

pub fn is_file_name(name: Str) -> Bool {
  claim if result { rules.stays_inside(name.bytes) }

  prove every at in 0..name.size {
    if rules.goes_up_at(name.bytes, at) { name.bytes.parts('/').has(['.', '.']) }
  } by {
    going_up_is_a_part(name.bytes, at)
  }

  not name.has_controls()
    and not name.has('\\')
    and name.split('/').all(part => part == part.trim() and part is not "" | "." | "..")
}

// The folders that a file is in, from the outermost.
pub fn folders_of(name: Str) -> List<Text> {
  claim every folder: Text {
    result.has(folder) == rules.is_in_folder(name.bytes, folder.bytes)
  }

  var folders = List<Text>()
  for at, byte in name.bytes {
    if byte == '/' { folders.push(name[..at]) }
  }

  folders
}

pub fn is_in_folder(name: Str, folder: Str) -> Bool {
  claim result == rules.is_in_folder(name.bytes, folder.bytes)

  name.get(folder.size) == '/' and name.starts_with(folder)
}

proof fn going_up_is_a_part(path: [u8], at: Int) {
  require rules.goes_up_at(path, at)
  claim path.parts('/').has(['.', '.'])

  // A path's parts are those before one of its slashes, and then those after it.
  if at > 0 { prove path == path[..at - 1] + ['/'] + path[at..] }
}
