// The definitions of links, such as `[docs]: https://example.com "A title"`, which aren't printed.
import unicode
import ./addresses

// Returns the labels that a paragraph begins by defining, and how many of its lines that takes.
// Each line ends with a line break, and has no space at either end.
pub fn read(paragraph: Str) -> (List<Text>, Size) {
  var labels = List<Text>(), rest = paragraph
  while split_label(rest) is some((label, after)) {
    rest = skip_target(after.strip_prefix(":") else break) else break
    labels.push(label)
  }

  (labels, paragraph[..paragraph.size - rest.size].count("\n"))
}

// Whether the text begins with a label that's one of the `defined` ones.
pub fn has_label(text: Str, defined: Set<Text>) -> Bool {
  not defined.is_empty() and split_label(text) is some((label, _)) and defined.has(label)
}

// The text follows some words in square brackets. If those are a link whose address is defined
// elsewhere, this returns what follows the link. With no label of its own, the words are its label.
pub fn skip_reference(text: Str, are_words_defined: Bool, defined: Set<Text>) -> Str? {
  if split_label(text) is some((label, after)) {
    return if defined.has(label) { after } else { none }
  }

  if are_words_defined { text.trim_prefix("[]") } else { none }
}

// This limit is Markdown's.
const max_label_characters = 999

// If the text begins with a label in square brackets, this returns it and what follows. Labels that
// differ only in case or spacing come out the same.
fn split_label(text: Str) -> (Text, Str)? {
  inside = try text.strip_prefix("[")
  end = try addresses.find_unescaped(inside, byte => byte is '[' | ']')
  label = inside[..end]
  if inside[end] == '[' or label.is_blank() or label.char_count() > max_label_characters {
    return none
  }

  (unicode.fold_full(label.words().list().join(" ")), inside[end + 1..])
}

// Returns the lines below an address and its title. What begins the next line may not be a title
// after all, and then it's printed.
fn skip_target(text: Str) -> Str? {
  address = text.trim_start()
  after = try addresses.skip_address(address)
  if address[..address.size - after.size].has('\n') { return none }
  below_title(after) else after.strip_prefix("\n")
}

fn below_title(text: Str) -> Str? {
  title = text.trim_start()
  after = try addresses.skip_title(title)
  inside = title[1..title.size - after.size]
  is_nested = title[0] == '(' and addresses.find_unescaped(inside, byte => byte == '(') is not none
  if title.size == text.size or is_nested { none } else { after.strip_prefix("\n") }
}
