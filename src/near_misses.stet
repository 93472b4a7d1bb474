// Sentences that a reader might act on, but that make no step. Each function looks for one sort,
// and ./instructions says when it counts.
import unicode
import ./prose { Printed }
import ./sentences {
  before_colon, first_word, is_in_word, is_like_file, last_sentence_start, last_word, start_of,
  trim_end,
}
import ./wordings { Body, Instruction }

// A near miss takes as much of its `body` as is there, so that it's just one broken step.
pub table NearMiss | body: Body {
  misworded        | :quote_and_code  // Add this to `a.py`:
  named_place      | :quote_and_code  // In `src`, create `b.py`:
  lone_connector   | :code            // with:
  removal          | :nothing         // You can now delete `a.py`.
}

// `line` is the paragraph's line on which its broken step begins.
pub data Found { near_miss: NearMiss, file: Text?, line: Size }

// Finds the last "in `FILE`, add", "after" or "replace" in a paragraph that ends with a colon.
pub fn misworded_in(paragraph: Printed) -> Found? {
  // Each literal is between the part at its own position and the next one.
  parts = (try before_colon(paragraph)).split('`').list()
  for at, literal in reverse paragraph.literals {
    if last_word(parts[at]) != "in" { continue }
    rest = unicode.trim(unicode.trim(parts[at + 1]).trim_prefix(","))
    if first_word(rest).lower_ascii() is "add" | "after" | "replace" {
      line = sentences.line_of_word_before(paragraph, literal)
      return Found { near_miss: :misworded, file: literal.text, line }
    }
  }

  none
}

// Nobody can recognize every wording, so this takes any last sentence that has both one of a few
// verbs and something like a file's name.
pub fn verb_and_file(words: Printed) -> Found? {
  text = trim_end(words.text)
  start = last_sentence_start(text)
  file = try first_file(words, start)
  verb_at = start + try find_verb(text[start..])
  Found { near_miss: :misworded, file, line: words.line_at(verb_at) }
}

fn first_file(words: Printed, start: Size) -> Text? {
  words.literals.first_where(each => each.at >= start and is_like_file(each.text))?.text
}

fn find_verb(sentence: Str) -> Size? {
  var rest = sentence
  while not rest.is_empty() {
    from_word = unicode.split_prefix_where(rest, char => not is_in_word(char)).1
    (word, after) = unicode.split_prefix_where(from_word, is_in_word)
    if word.lower_ascii() is "create" | "add" | "append" | "insert" | "replace" {
      return sentence.size - from_word.size
    }

    rest = after
  }

  none
}

// A "create" that names a place first may leave its reader with the file somewhere else.
pub fn named_place(paragraph: Printed, instruction: Instruction) -> Found? {
  if instruction.verb is not :create { return none }
  before_name = paragraph.text[..instruction.file.at]
  start = last_sentence_start(before_name)
  if not names_place(before_name[start..]) { return none }
  Found {
    near_miss: :named_place,
    file: first_file(paragraph, start),
    line: instruction.line_in(paragraph),
  }
}

// Whether the sentence has a word such as "in", and then a literal, with at most two words
// between them.
fn names_place(sentence: Str) -> Bool {
  (before_last_literal, some(_)) = sentence.cut_last('`') else return false
  before_last_literal.split('`').any(part => {
    spaced = part.replace("--", " ")
    words = unicode.split_where(spaced, char => char.is_space() or char is '—' | '–')
    words.filter(word => word.chars.any(is_in_word)).last_items(3).any(has_place_word)
  })
}

// "(in" has one, and "built-in" doesn't.
fn has_place_word(text: Str) -> Bool {
  unicode
    .split_where(text, char => not is_in_word(char) and char != '-')
    .any(word => word.lower_ascii() is "in" | "inside" | "under" | "within")
}

pub fn lone_connector(paragraph: Printed) -> Found? {
  _ = try wordings.read_connector(paragraph)
  Found { near_miss: :lone_connector, file: none, line: 0 }
}

// Finds the first `named` file that follows a word such as "remove", before the offset `end`.
pub fn removal(paragraph: Printed, end: Size, named: Set<Text>) -> Found? {
  for literal in paragraph.literals {
    if literal.at >= end or not named.has(literal.text) { continue }
    verb_at = removal_start(paragraph.text[..literal.at]) else continue
    return Found { near_miss: :removal, file: literal.text, line: paragraph.line_at(verb_at) }
  }

  none
}

// Where the verb begins, if the text ends with one and any "the file". A "[" may be before the
// name.
fn removal_start(text: Str) -> Size? {
  before_name = trim_end(text).trim_suffix("[")
  end = start_of("the file", before_name) else before_name.size
  (before, word) = unicode.split_suffix_where(trim_end(before_name[..end]), is_in_word)
  if word.lower_ascii() is "delete" | "remove" | "rename" | "move" { before.size } else { none }
}
