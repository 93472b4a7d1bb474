// Writes checkpoints into a folder, which is replaced as a whole so that no stale file stays.
import file_trees
import system
import ./checkpoints { Checkpoint }
import ./export_checks
import ./export_record
import ./export_source
import ./rules

// `agreed` is the source of an export that the writer has agreed to replace.
pub fn write(folder: Path, all: [Checkpoint], tutorial: Path, agreed: Text? = none) {
  claim before file_trees.save_tree_with(to, _, _) {
    to == folder and export_checks.before_writing(folder, tutorial, agreed) returned _
  }

  // Once the files are written, the folder is checked all over again.
  claim if succeeds {
    after add_file(_, _, _) returned _ {
      export_checks.before_swap(folder, tutorial, agreed) returned _
    }
  }

  claim never uses files except [
    files.read,
    export_source.real_folder,
    file_trees.save_tree_with,
    file_trees.TreeWriter.add_folder,
    add_file,
  ]
  claim before file_trees.TreeWriter.add_folder(_, name) { rules.stays_inside(name.bytes) }
  claim before add_file(_, path, _) { rules.stays_inside(path.bytes) }

  // It writes nothing but the checkpoints' files and the list of them, and leaves none out.
  claim before add_file(_, path, text) {
    path == export_record.file_name or any checkpoint in all {
      any name, file in checkpoint.files {
        is_path_in(path, checkpoint, name) and text == file.text
      }
    }
  }

  claim if succeeds {
    every checkpoint in all { has_added(checkpoint) }
  }

  export_checks.before_writing(folder, tutorial, agreed)
  options = system.TreeOptions {
    max_total_bytes: Size.largest(),
    max_entries: Size.largest(),
    mode: 0o666,
    replace_target: true,
  }

  file_trees.save_tree_with(folder, options, (edit tree) => {
    // No other export can be under way by now, so none is upset if `real_folder` makes the folder.
    var record = "{export_record.source_line(export_source.of(tutorial, folder))}\n"
    for checkpoint in all {
      tree.add_folder(checkpoint.folder)
      for name, file in checkpoint.files {
        path = "{checkpoint.folder}/{name}"
        add_file(edit tree, path, file.text)
        record.add("{export_record.file_line(path, file.text.bytes)}\n")
      }
    }

    add_file(edit tree, export_record.file_name, record)
    export_checks.before_swap(folder, tutorial, agreed)
  })
}

spec fn is_path_in(path: Str, checkpoint: Checkpoint, name: Str) -> Bool {
  path.bytes == checkpoint.folder.bytes + ['/'] + name.bytes
}

spec fn has_added(checkpoint: Checkpoint) -> Bool {
  every name, file in checkpoint.files {
    any add_file(_, path, text) returned _ {
      is_path_in(path, checkpoint, name) and text == file.text
    }
  }
}

fn add_file(edit tree: file_trees.TreeWriter, path: Str, text: Str) {
  tree.add_file(path, add => add(text.bytes))
}
