// The sentences that tell a reader what to do with the code blocks below them.
import unicode
import ./file_names { FileName }
import ./prose { Printed }
import ./sentences {
  before_colon, first_word, is_in_word, is_like_file, last_sentence_start, last_word, start_of,
  trim_end,
}

// The last two are near misses. `misworded` sounds like an instruction, but isn't one,
// and `create_in_place` may leave its reader with the file somewhere else.
pub type Verb =
  | create
  | add_after
  | replace
  | append
  | prepend
  | rewrite
  | check
  | rename
  | delete
  | misworded
  | create_in_place

pub fn Verb.has_code(self) -> Bool { self is not :rename | :delete }

// `line` is the paragraph's line that has the instruction's first word, or a near miss's verb.
pub data Instruction { verb: Verb, file: Text?, line: Size, new_name: Text? = none }

pub fn Instruction.valid_file(self) -> FileName? { FileName.of(try @file) }

pub fn Instruction.valid_new_name(self) -> FileName? { FileName.of(try @new_name) }

// A backtick stands for a file's name, and the words in brackets are optional.
const endings: List<(Str, Verb)> = [
  ("add [this] to the end of `", :append),
  ("add [this] to the top of `", :prepend),
  ("replace the contents of ` with", :rewrite),
]

// An instruction ends its paragraph, and other words may come before it. Case doesn't matter.
pub fn read(paragraph: Printed) -> Instruction? {
  sentence = try before_colon(paragraph)
  for (wording, verb) in endings {
    start = start_of(wording, sentence) else continue
    return Instruction {
      verb,
      file: paragraph.literals.last()?.text,
      line: paragraph.line_at(start),
    }
  }

  // Each literal is between the part at its own position and the next one.
  parts = sentence.split('`').list()
  for at, literal in reverse paragraph.literals {
    previous = last_word(parts[at])
    rest = unicode.trim(unicode.trim(parts[at + 1]).trim_prefix(",")).lower_ascii()
    verb = verb_of(previous, rest, at == parts.size - 2) else continue
    line = paragraph.line_at(trim_end(sentence[..literal.at]).size - 1)
    if verb is :create and names_place(sentence[..literal.at]) {
      file = first_file(paragraph, last_sentence_start(sentence))
      return Instruction { verb: :create_in_place, file, line }
    }

    return Instruction { verb, file: literal.text, line }
  }

  none
}

// These are whole sentences.
const whole_sentences: List<(Str, Verb)> = [
  ("[your] ` should [now] look like this", :check),
  ("rename [the file] ` to `", :rename),
  ("delete [the file] `", :delete),
]

// Reads an instruction that's its paragraph's last sentence. It's about a file only if its first
// name looks like a file's, or is one of those that earlier steps have `named`.
pub fn read_sentence(paragraph: Printed, named: Set<Text>) -> Instruction? {
  whole = trim_end(paragraph.text)
  text = whole.strip_suffix(":") else whole.trim_suffix(".")
  for (wording, verb) in whole_sentences {
    if verb.has_code() and not whole.ends_with(":") { continue }
    start = start_of(wording, text) else continue
    lead = unicode.trim(text[last_sentence_start(text[..start])..start]).lower_ascii()
    file = (try paragraph.literals.first_where(literal => literal.at >= start)).text
    if is_lead(lead) and (is_like_file(file) or named.has(file)) {
      new_name = if verb is :rename { paragraph.literals.last()?.text } else { none }
      return Instruction { verb, file, line: paragraph.line_at(start), new_name }
    }
  }

  none
}

fn is_lead(words: Str) -> Bool {
  words == "" or trim_end(words.trim_suffix(",")) is "now" | "next" | "then" | "finally"
}

// `previous` is the word before a name, and `rest` is the words after it, up to any other literal.
fn verb_of(previous: Str, rest: Str, is_last: Bool) -> Verb? {
  if previous == "create" and is_last and rest == "" { return :create }
  if previous != "in" { return none }
  if is_last and rest == "after" { return :add_after }
  if is_last and rest == "replace" { return :replace }
  if first_word(rest) is "add" | "after" | "replace" { :misworded } else { none }
}

// Whether the last sentence has a word such as "in", and then a literal, with at most two words
// between them.
fn names_place(text: Str) -> Bool {
  (before_last_literal, some(_)) = text[last_sentence_start(text)..].cut_last('`') else return false
  before_last_literal.split('`').any(part => {
    spaced = part.replace("--", " ")
    words = unicode.split_where(spaced, char => char.is_space() or char is '—' | '–')
    words.filter(word => word.chars.any(is_in_word)).last_items(3).any(has_place_word)
  })
}

// "(in" has one, and "built-in" doesn't.
fn has_place_word(text: Str) -> Bool {
  unicode
    .split_where(text, char => not is_in_word(char) and char != '-')
    .any(word => word.lower_ascii() is "in" | "inside" | "under" | "within")
}

// Nobody can recognize every wording, so this takes any last sentence that has both one of a few
// verbs and something like a file's name.
pub fn read_near_miss(passage: Printed) -> Instruction? {
  text = trim_end(passage.text)
  start = last_sentence_start(text)
  file = try first_file(passage, start)
  verb_at = start + try find_verb(text[start..])
  Instruction { verb: :misworded, file, line: passage.line_at(verb_at) }
}

// A near miss of a rename or a delete. `line` is the paragraph's line that has its verb.
pub data Mention { file: FileName, line: Size }

// Finds the first `named` file that follows a word such as "remove", other than in an instruction.
pub fn find_mention(paragraph: Printed, named: Set<Text>) -> Mention? {
  for at, literal in paragraph.literals {
    if not named.has(literal.text) { continue }
    verb_at = removal_start(paragraph.text[..literal.at]) else continue
    if at == own_literal(paragraph, named) { return none }
    file = FileName.of(literal.text) else panic("a step's names are valid")
    return Mention { file, line: paragraph.line_at(verb_at) }
  }

  none
}

// Where the verb begins, if the text ends with one and any "the file". A "[" may be before the
// name.
fn removal_start(text: Str) -> Size? {
  before_name = trim_end(text).trim_suffix("[")
  end = start_of("the file", before_name) else before_name.size
  (before, word) = unicode.split_suffix_where(trim_end(before_name[..end]), is_in_word)
  if word.lower_ascii() is "delete" | "remove" | "rename" | "move" { before.size } else { none }
}

// Which of the literals is the first name in the rename or the delete that ends the paragraph.
fn own_literal(paragraph: Printed, named: Set<Text>) -> Int? {
  match (try read_sentence(paragraph, named)).verb {
    :rename => paragraph.literals.size - 2
    :delete => paragraph.literals.size - 1
    else => none
  }
}

fn first_file(passage: Printed, start: Size) -> Text? {
  passage.literals.first_where(each => each.at >= start and is_like_file(each.text))?.text
}

fn find_verb(sentence: Str) -> Size? {
  var rest = sentence
  while not rest.is_empty() {
    from_word = unicode.split_prefix_where(rest, char => not is_in_word(char)).1
    (word, after) = unicode.split_prefix_where(from_word, is_in_word)
    if word.lower_ascii() is "create" | "add" | "append" | "insert" | "replace" {
      return sentence.size - from_word.size
    }

    rest = after
  }

  none
}

// Reads the paragraph between a step's two blocks, and returns the verb that it goes with.
pub fn read_link(paragraph: Printed) -> Verb? {
  match unicode.trim(try before_colon(paragraph)).lower_ascii() {
    "add" => :add_after
    "with" => :replace
    else => none
  }
}
