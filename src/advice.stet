// Says in words how a step fares, and what would mend it.
import ./clues
import ./dots { Sides }
import ./file_names
import ./files_pane { FilesPane }
import ./review { Review }
import ./step_parser { Mistake }
import ./steps { Problem, Step }

// `files` is as it stands after this step.
pub fn about(current: Review, step: Size, files: FilesPane) -> Text {
  file = current.tutorial.steps[step].file() else "its file"
  match current.verdicts[step] {
    :sound => "Step {step + 1} applies to {file}."
    :doubtful => {
      names = current.tutorial.steps[step].names()
      name = names.first_where(each => files.reader.uncertain.has(each)) else panic("it's in doubt")
      "Step {step + 1} applies, but an earlier step has left {name} uncertain."
    }
    :suspicious => "Step {step + 1} applies, but its quote begins or ends inside a word of {file}."
    :broken(problem) => "Step {step + 1} is broken: {explain(problem, current, step, file, files)}"
  }
}

fn explain(problem: Problem, current: Review, step: Size, file: Str, files: FilesPane) -> Text {
  history = current.tutorial.steps
  match problem {
    :file_exists =>
      "the reader already has {if history[step] is :rename(_, to) { to } else { file }}."
    :name_clash(other) =>
      "its file can't exist beside {other}, since one name would be a folder too."
    :no_file => "the reader doesn't have {file}.{absence_clue(current, step, file, files)}"
    :quote_missing =>
      "the text that it quotes isn't in {file}.{missing_clue(current, step, file, files)}"
    :quote_repeated => "the text that it quotes is in {file} more than once. Quote more of it."
    :unclear_dots => {
      "its quote skips lines, and its new code has \"...\" too. "
        + "A reader can't tell whether to keep them, so write the lines out."
    }
    :differs => difference(history[step], files)
    :garbled => explain_mistake(current.tutorial.locations[step].mistake else panic("it's garbled"))
  }
}

const folder_advice = "a folder can't be renamed or deleted. Give each of its files a step."

fn absence_clue(current: Review, step: Size, file: Str, files: FilesPane) -> Text {
  history = current.tutorial.steps
  is_folder = files.reader.files.any((name, _) => file_names.is_in_folder(name, file))
  if is_folder and history[step] is :rename(..) | :delete(_) {
    return " That's a folder, and {folder_advice}"
  }

  for at in reverse 0..step {
    if current.verdicts[at] is :broken(_) or history[at].file() != file { continue }
    if history[at] is :rename(_, to) { return " Step {at + 1} renamed it to {to}." }
    if history[at] is :delete(_) { return " Step {at + 1} deleted it." }
  }

  for at in step + 1..history.size {
    if current.verdicts[at] is :broken(_) { continue }
    match history[at] {
      :clear(name, :create(_)) if name == file => return " Step {at + 1} creates it."
      :rename(from, to) if to == file => return " Step {at + 1} renames {from} to it."
      else => {}
    }
  }

  ""
}

fn difference(step: Step, files: FilesPane) -> Text {
  :clear(name, :check(listing)) = step else panic("only a listing can differ")
  file = files.reader.files[name]
  line = clues.first_difference(file.text, listing)
  source = if file.origins.get(line) is some(origin) {
    "which step {origin.step + 1} wrote"
  } else {
    "which the file doesn't have"
  }

  "its listing differs from {name} at line {line + 1}, {source}. Ctrl-O and f put the file there."
}

// A quote that's looked for in many steps, so its dots are read just once.
type Missing { quote: Str, sides: Sides? }

fn Missing.is_in(self, text: Str) -> Bool {
  text.contains(@quote) or @sides is some(sides) and steps.find_around(text, sides) is not none
}

fn missing_clue(current: Review, step: Size, file: Str, files: FilesPane) -> Text {
  history = current.tutorial.steps
  quote = history[step].quote() else panic("only a quote can be missing")
  missing = Missing { quote, sides: dots.sides(quote) }
  var name_then = file
  for at in reverse 0..step {
    if current.verdicts[at] is :broken(_) { continue }
    if replaced_text(history[at], name_then) is some(quoted)
        and missing.is_in(files.reader.written_out.get(at) else quoted) {
      return " Step {at + 1} replaced it."
    }

    if history[at] is :rename(from, to) and to == name_then { name_then = from }

    // What came before this has nothing to do with the file as it is now.
    if history[at] is :clear(name, :create(_) | :rewrite(_)) and name == name_then { break }
  }

  if history[step + 1..].find_where(later => writes(later, file, missing)) is some(distance) {
    return " It's in step {step + distance + 2}, which comes later."
  }

  line = files.suspects.first() else return ""
  " The nearest line is from step {files.reader.files[file].origins[line].step + 1}."
}

fn replaced_text(step: Step, file: Str) -> Str? {
  if step is :clear(name, :replace(quote, _)) and name == file { quote } else { none }
}

// A step that only carries the text over from its own quote doesn't count.
fn writes(step: Step, file: Str, missing: Missing) -> Bool {
  step is :clear(name, action)
    and action is :add_after(_, code)
      | :replace(_, code)
      | :append(code)
      | :prepend(code)
      | :rewrite(code)
    and name == file
    and missing.is_in(code)
    and not (replaced_text(step, file) is some(quoted) and missing.is_in(quoted))
}

fn explain_mistake(mistake: Mistake) -> Text {
  match mistake {
    :near_miss(:misworded) => {
      "word it as \"Create `FILE`:\", \"In `FILE`, after:\" or \"In `FILE`, replace:\". "
        + "Another sentence above the block, such as \"Run this:\" in its own paragraph, "
        + "makes it a plain listing."
    }
    :near_miss(:named_place) =>
      "give the whole path, as in \"Create `src/b.py`:\", and name no place before \"create\"."
    :near_miss(:removal) => {
      "end the paragraph with just the sentence \"Delete `FILE`.\" or \"Rename `OLD` to `NEW`.\", "
        + "or reword it so that the name doesn't follow delete, remove, rename or move."
    }
    :near_miss(:lone_connector) =>
      "it needs \"In `FILE`, after:\" or \"In `FILE`, replace:\" and a quote first."
    :no_block => "a fenced code block has to come right after each of its instructions."
    :no_connector(verb) => {
      "a paragraph that says \"{if verb is :replace { "with:" } else { "add:" }}\" has to follow its quote."
    }
    :open_fence =>
      "its code block is never closed, or has a line that's indented less than its list item."
    :unclear_quote => "its quote is empty, or begins or ends with an empty line."
    :folder => folder_advice
    :bad_name => "it needs a file's name, such as src/main.py, with no \"..\" and no leading slash."
  }
}
