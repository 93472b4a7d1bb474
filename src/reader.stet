// A reader who follows a tutorial's steps in order, and the files that they have so far.
import ./dots
import ./file_names
import ./origin_rules
import ./rules
import ./steps { Action, Change, Problem, Step }

// The last step that wrote any part of a line, and which line of that step's new code it was.
pub data Origin { step: Size, line: Size }

// `origins` has an entry for each line, and `created` is the step that created the file.
pub type File {
  pub readonly text: Text = "",
  pub readonly origins: List<Origin> = [],
  pub readonly created: Size,
}

pub spec fn as_spec(origins: [Origin]) -> [origin_rules.Origin] {
  origins.map(origin => origin_rules.Origin { step: origin.step, line: origin.line })
}

fn File.change(edit self, change: Change, step: Size) {
  claim @text.bytes
    == (old @text).bytes[..change.start] + change.text.bytes + (old @text).bytes[change.end..]
  claim as_spec(@origins)
    == origin_rules.origins_after(as_spec(old @origins), change.lines((old @text).bytes), step)

  // A change that ends inside a line also rewrites that line, whose line break it doesn't hold.
  open_lines = if change.end == 0 or @text[change.end - 1] == '\n' { 0 } else { 1 }
  first = line_breaks(@text[..change.start])
  removed = line_breaks(@text[change.start..change.end]) + open_lines
  added = List.filled_by(line_breaks(change.text) + open_lines, line => Origin { step, line })

  below = @origins.split_off(first + removed)
  @origins.truncate(first)
  @origins.append(added)
  @origins.append(below)
  @text.replace_range(change.start, change.end, change.text)
}

pub fn line_breaks(text: Str) -> Size { text.bytes.count(byte => byte == '\n') }

// `problems` has an entry for each step so far, which is none if it applied. `uncertain` has the
// first step that failed on each name, or on a file that later took that name. The reader may have
// no such file. `written_out` has the whole passage for each replacement that was quoted with dots.
// `folders` has each one that has ever held a file.
pub type Reader {
  pub readonly files: Map<Text, File> = Map(),
  pub readonly uncertain: Map<Text, Size> = Map(),
  pub readonly problems: List<Problem?> = [],
  pub readonly written_out: Map<Size, Text> = Map(),
  folders: Set<Text> = Set(),
  pub readonly history: ProofOnly<List<Step>> = proof_only([]),
}
  claim @problems.size == @history.size
  claim every name: Text {
    @files.get(name)?.text.bytes == rules.contents(@history, name)
  }
  claim every name, file in @files {
    as_spec(file.origins) == origin_rules.origins(@history, name)
  }
  claim every name, _ in @files { rules.stays_inside(name.bytes) }
  claim has_folders_of(@folders, @files)
  claim every name, _ in @files {
    every other, _ in @files { not rules.is_in_folder(name.bytes, other.bytes) }
  }
  claim every name: Text { @uncertain.has(name) == rules.is_uncertain(@history, name) }

spec fn has_folders_of(folders: Set<Text>, files: Map<Text, File>) -> Bool {
  every name, _ in files {
    every folder: Text {
      if rules.is_in_folder(name.bytes, folder.bytes) { folders.has(folder) }
    }
  }
}

pub fn Reader.new() -> Reader {
  claim result.history == []

  Reader {}
}

pub fn Reader.follow(edit self, step: Step) {
  claim @history == old @history + [step]
  claim @problems[..@problems.size - 1] == old @problems
  claim (@problems[@problems.size - 1] is none) == rules.applies(old @history, step)

  // A step that fails harms no file, and no step touches a file that it doesn't name.
  claim if @problems[@problems.size - 1] is not none { identical(@files, old @files) }
  claim every name: Text {
    rules.is_about(step, name) or @files.get(name) == (old @files).get(name)
  }

  // A listing is accepted only if it's the file, and it changes no file and no origin.
  claim if step is :clear(name, :check(listing)) {
    (@problems[@problems.size - 1] is none) == ((old @files).get(name)?.text == listing)
      and every other: Text { @files.get(other) == (old @files).get(other) }
  }

  // A rename overwrites no file, leaves nothing behind, and takes the text, the origins and any
  // doubt.
  claim if step is :rename(from, to) and @problems[@problems.size - 1] is none {
    not (old @files).has(to)
      and not @files.has(from)
      and @files.get(to) == (old @files).get(from)
      and if (old @uncertain).has(from) { @uncertain.has(to) }
  }

  claim every name, _ in old @uncertain { @uncertain.has(name) }

  if dotted_passage(@files, step) is some(text) { @written_out[@problems.size] = text }
  problem = apply(edit @files, edit @folders, step, @problems.size)
  if problem is not none {
    for name in step.names() { mark(edit @uncertain, name, @problems.size) }
  } else if step is :rename(from, to) and @uncertain.get(from) is some(since) {
    mark(edit @uncertain, to, since)
  }

  @problems.push(problem)
  @history = proof_only(@history + [step])
}

fn dotted_passage(files: Map<Text, File>, step: Step) -> Text? {
  :clear(name, :replace(quote, _)) = step else return none
  if dots.sides(quote) is none { return none }
  text = try files.get(name)?.text
  passage = try steps.find_first(text, quote)
  text[passage.start..passage.end]
}

fn mark(edit uncertain: Map<Text, Size>, name: Text, step: Size) {
  uncertain[name] = min(uncertain.get(name) else step, step)
}

fn apply(
  edit files: Map<Text, File>,
  edit folders: Set<Text>,
  step: Step,
  position: Size,
) -> Problem? {
  claim if result is none and step is :clear(name, action) {
    before = (old files).get(name)
    text = before?.text.bytes else []
    not rules.has_whole_lines(text)
      or as_spec(files[name].origins) == origin_rules.origins_after(
        as_spec(before?.origins else []),
        origin_rules.rewritten(text, action),
        position,
      )
  }

  match step {
    :clear(name, action) => {
      change = steps.plan(files.get(name)?.text, action) catch problem { return problem }
      if action is :create(_) {
        if clashing_file(files, folders, name) is some(other) { return :name_clash(other) }
        folders.extend(file_names.folders_of(name))
      }

      files.get_or_insert(name, File { created: position }).change(change, position)
    }
    :rename(from, to) => {
      if not files.has(from) { return :no_file }
      if files.has(to) { return :file_exists }
      if clashing_file(files, folders, to) is some(other) { return :name_clash(other) }
      folders.extend(file_names.folders_of(to))
      file = files.swap_remove(from) else panic("it's there")
      files[to] = file
    }
    :delete(name) => if files.swap_remove(name) is none { return :no_file }
    :garbled(_) => return :garbled
  }

  none
}

// A file that one with this name can't exist beside. Few names have ever been a folder's, so it
// seldom has to look through the files.
fn clashing_file(files: Map<Text, File>, folders: Set<Text>, name: Text) -> Text? {
  claim if result is some(other) { files.has(other) and rules.are_nested(name, other) }
  claim if result is none and has_folders_of(folders, files) {
    every other, _ in files { not rules.are_nested(name, other) }
  }

  if file_names.folders_of(name).first_where(folder => files.has(folder)) is some(file) {
    return file
  }

  if not folders.has(name) { return none }
  var inside: Text? = none
  for other, _ in files {
    if file_names.is_in_folder(other, name) { inside = other }
  }

  inside
}

// Returns a reader who has been through these steps.
pub fn after(history: [Step]) -> Reader {
  claim result.history == history
  claim every i in 0..history.size {
    (result.problems[i] is none) == rules.applies(history[..i], history[i])
  }

  var reader = Reader.new()
  for done, step in history {
    invariant reader.history == history[..done]

    reader.follow(step)
  }

  reader
}
