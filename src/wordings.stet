// Every wording that makes a step. ./near_misses has those that only sound as if they do.
import unicode
import ./prose { Literal, Printed }
import ./sentences { before_colon, is_like_file, last_sentence_start, start_of, trim_end }

// What a step has below its first paragraph. A quote and its code have a connector between them,
// which is the paragraph "add:" or "with:".
pub type Body = nothing | code | quote_and_code

// A backtick stands for a file's name, and what's in square brackets is optional. A wording ends
// its paragraph, with a colon if code follows. Other words may come before it, unless it has to be
// a whole sentence.
pub table Verb | wording: Str                           | body: Body      | is_sentence: Bool {
  create       | "create ` [,]"                         | :code           | false
  add_after    | "in ` [,] after"                       | :quote_and_code | false
  replace      | "in ` [,] replace"                     | :quote_and_code | false
  append       | "add [this] to the end of `"           | :code           | false
  prepend      | "add [this] to the top of `"           | :code           | false
  rewrite      | "replace the contents of ` with"       | :code           | false
  check        | "[your] ` should [now] look like this" | :code           | true
  rename       | "rename [the file] ` to `"             | :nothing        | true
  delete       | "delete [the file] `"                  | :nothing        | true
}

pub fn Verb.has_code(self) -> Bool { @body is not :nothing }

// `start` is where its first word is in the printed text.
pub data Instruction { verb: Verb, start: Size, file: Literal, new_name: Text? }

// No paragraph can end with two of the wordings. A whole sentence is about a file only if its first
// name looks like a file's, or is one of those that earlier steps have `named`.
pub fn find(paragraph: Printed, named: Set<Text>) -> Instruction? {
  if paragraph.literals.is_empty() { return none }  // Every wording names a file.
  whole = trim_end(paragraph.text)
  text = whole.strip_suffix(":") else whole.trim_suffix(".")
  for verb in Verb.all {
    if verb.has_code() and not whole.ends_with(":") { continue }
    start = start_of(verb.wording, text) else continue
    file = paragraph.literals.first_where(each => each.at >= start) else panic("it names a file")
    is_about_file = is_like_file(file.text) or named.has(file.text)
    if verb.is_sentence and not (is_about_file and begins_sentence(text[..start])) { return none }
    new_name = if verb is :rename { paragraph.literals.last()?.text } else { none }
    return Instruction { verb, start, file, new_name }
  }

  none
}

// Whether what follows this text begins a sentence, but for a word such as "Now".
fn begins_sentence(before: Str) -> Bool {
  lead = unicode.trim(before[last_sentence_start(before)..]).lower_ascii()
  lead == "" or trim_end(lead.trim_suffix(",")) is "now" | "next" | "then" | "finally"
}

// The paragraph's line that has its first word. A comment can put a line break inside that word,
// and then "create" and "in" count where they end.
pub fn Instruction.line_in(self, paragraph: Printed) -> Size {
  if @verb is :create | :add_after | :replace {
    sentences.line_of_word_before(paragraph, @file)
  } else {
    paragraph.line_at(@start)
  }
}

// If the paragraph is a connector, this returns the verb that it goes with.
pub fn read_connector(paragraph: Printed) -> Verb? {
  match unicode.trim(try before_colon(paragraph)).lower_ascii() {
    "add" => :add_after
    "with" => :replace
    else => none
  }
}
