// Where the program's files are. A process follows its working folder if that's moved, but stays in
// it if it's removed, where a relative path finds nothing even once the folder is made again.
import system
import unix { FileInfo }

// `folder` is where checkpoints go.
pub data Paths { tutorial: Path, folder: Path }

// `start` is where the working folder was when the program began, if the system could say. The
// `given` paths are private, so that nothing uses one without asking where it leads now.
pub type Workspace { given: Paths, start: Text? }

pub fn Workspace.new(take given: Paths) -> Workspace {
  Workspace { given, start: if working_folder() is :at(start) { start } else { none } }
}

pub fn Workspace.paths(self) -> Paths {
  Paths { tutorial: @resolve(@given.tutorial), folder: @resolve(@given.folder) }
}

pub fn Workspace.recovery_folder(self) -> Path { @resolve("addsup-recovered") }

fn Workspace.resolve(self, path: Path) -> Path {
  start = @start else return path
  text = path.display()
  if text.starts_with("/") or working_folder() is not :removed { return path }

  // A path that climbs out of the folder mustn't need it to be there.
  var folder = start[..], rest = text[..]
  while rest.cut('/') is (first, some(below)) and first is "." | ".." {
    if first == ".." { folder = folder.cut_last('/').0 }
    rest = below
  }

  system.any_path("{folder}/{rest}")
}

type Whereabouts = at(Text) | removed | unknown

// The program may not read its working folder, as `io.real_path(".")` would. So it opens that only
// as the parent of a name that it may use.
fn working_folder() -> Whereabouts {
  :ok(folder) = FileInfo.open_parent("addsup-recovered", :read) else return :unknown
  match FileInfo.real_path_of(folder) {
    :ok(path) => :at(path)
    :failed(:missing) => :removed
    :failed(_) => :unknown
  }
}
