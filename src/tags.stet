// The HTML tags for bold and italics.

// Returns what follows such a tag, or none if the text doesn't begin with one.
pub fn skip_emphasis(text: Str) -> Str? {
  is_closing = text.starts_with("</")
  inside = try text.strip_prefix(if is_closing { "</" } else { "<" })
  var rest = inside.trim_start_chars(in_name)
  name = inside[..inside.size - rest.size]
  if name.lower_ascii() is not "b" | "strong" | "i" | "em" { return none }
  while not is_closing and skip_attribute(rest) is some(after) { rest = after }
  rest.trim_start().strip_prefix(">")
}

const in_name = ascii_set_where(c => c.is_letter() or c.is_digit() or c is '_' | ':' | '.' | '-')
const after_value = ascii_set(" \t\n\"'=<>`")

// An attribute has a space, a name, and perhaps a value.
fn skip_attribute(text: Str) -> Str? {
  name = text.trim_start()
  if name.size == text.size or not (try name.get(0)).is_letter() { return none }
  after_name = name.trim_start_chars(in_name)
  value = (after_name.trim_start().strip_prefix("=") else return after_name).trim_start()
  if value.get(0) is some('"' | '\'') { return value[1..].cut(value[0]).1 }
  size = try value.bytes.find_in(after_value)
  if size == 0 { none } else { value[size..] }
}
