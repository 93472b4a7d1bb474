// The words and the sentences of a printed paragraph.
import unicode
import ./prose { Literal, Printed }

// Where a wording begins, if the text ends with it, in any case. In the wording, a backtick stands
// for a literal, and what's in square brackets is optional.
pub fn start_of(wording: Str, text: Str) -> Size? {
  (earlier, some(required)) = wording.cut_last(']') else return start_of_words(wording, text)
  (first, some(optional)) = earlier.cut_last('[') else panic("brackets come in pairs")
  end = try start_of_words(required, text)
  start_of(first, text[..start_of_words(optional, text[..end]) else end])
}

// Most paragraphs are tried against each wording, so this allocates nothing until a word is there.
fn start_of_words(words: Str, text: Str) -> Size? {
  if words.is_blank() { return text.size }
  (earlier, word) = unicode.split_suffix_where(words.trim_end(), char => char != ' ')
  rest = trim_end(text)
  is_there = rest.bytes.last_items(word.size).equals_no_case_ascii(word)
    and (word is "`" | "," or last_word(rest) == word)
  if is_there { start_of_words(earlier, rest[..rest.size - word.size]) } else { none }
}

pub fn last_sentence_start(text: Str) -> Size {
  for at in reverse 1..text.size {
    if text[at - 1] is '.' | '!' | '?' and text.bytes.decode_char(at)?.0.is_space() == true {
      return at
    }
  }

  0
}

pub fn before_colon(paragraph: Printed) -> Str? { trim_end(paragraph.text).strip_suffix(":") }

pub fn trim_end(text: Str) -> Str { unicode.split_suffix_where(text, char => char.is_space()).0 }

pub fn first_word(text: Str) -> Str {
  unicode.split_prefix_where(text, char => is_in_word(char) or char == '-').0
}

// "re-create", "db:create" and "--create" are each one word, but "so--create" is two.
pub fn last_word(text: Str) -> Text {
  (_, word) = unicode.split_suffix_where(
    trim_end(text),
    char => is_in_word(char) or char is '-' | '.' | '/' | ':',
  )
  (if word.starts_with("--") { word } else { word.cut_last_text("--").1 else word }).lower_ascii()
}

// The line on which the word before a literal ends.
pub fn line_of_word_before(paragraph: Printed, literal: Literal) -> Size {
  paragraph.line_at(trim_end(paragraph.text[..literal.at]).size - 1)
}

pub fn is_in_word(char: Char) -> Bool {
  unicode.is_letter(char) or unicode.is_digit(char) or char == '_'
}

pub fn is_like_file(literal: Str) -> Bool {
  (literal.has('.') or literal.has('/')) and not literal.has(' ')
}
