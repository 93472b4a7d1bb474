// The sentences that tell a reader what to do with the code blocks below them.
import ./prose { Printed }

// `misworded` begins like an instruction to change a file, but isn't one of the two.
pub type Verb = create | add_after | replace | misworded

// `line` is the paragraph's line that has the "create" or the "in".
pub data Instruction { verb: Verb, file: Text, line: Size }

// An instruction ends its paragraph, and other words may come before it. Case doesn't matter.
pub fn read(paragraph: Printed) -> Instruction? {
  sentence = try paragraph.text.trim_end().strip_suffix(":")

  // Each literal is between the part at its own position and the next one.
  parts = sentence.split('`').list()
  for at, literal in reverse paragraph.literals {
    previous = last_word(parts[at])
    rest = parts[at + 1].trim_prefix(",").trim().lower_ascii()
    verb = verb_of(previous, rest, at == parts.size - 2) else continue
    line = paragraph.line_at(sentence[..literal.at].trim_end().size - 1)
    return Instruction { verb, file: literal.text, line }
  }

  none
}

// `previous` is the word before a name, and `rest` is the words after it, up to any other literal.
fn verb_of(previous: Str, rest: Str, is_last: Bool) -> Verb? {
  if previous == "create" and is_last and rest == "" { return :create }
  if previous != "in" { return none }
  if is_last and rest == "after" { return :add_after }
  if is_last and rest == "replace" { return :replace }
  if rest.cut(' ').0 is "add" | "after" | "replace" { :misworded } else { none }
}

fn last_word(text: Str) -> Text { (text.words().last() else "").lower_ascii() }

// Reads the paragraph between a step's two blocks, and returns the verb that it goes with.
pub fn read_link(paragraph: Printed) -> Verb? {
  match paragraph.text.trim().lower_ascii() {
    "add:" => :add_after
    "with:" => :replace
    else => none
  }
}

// A file has one spelling, which can't lead out of the reader's folder.
pub fn is_file_name(name: Str) -> Bool {
  not name.has_controls()
    and not name.has('\\')
    and name.split('/').all(part => part == part.trim() and part is not "" | "." | "..")
}
