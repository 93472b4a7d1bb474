// The part of a Markdown link that's in round brackets: an address, and perhaps a title.

// Returns what follows that part, or none if the text doesn't begin with one.
pub fn skip(text: Str) -> Str? {
  address = (try text.strip_prefix("(")).trim_start()
  after = try if address.starts_with("<") { skip_to(address, '>') } else { skip_bare(address) }
  title = after.trim_start()
  rest = match title.get(0) {
    some('"' | '\'') => try skip_to(title, title[0])
    some('(') => try skip_to(title, ')')
    else => title
  }

  rest.trim_start().strip_prefix(")")
}

// An address that isn't in angle brackets has no space, and its round brackets pair up.
fn skip_bare(text: Str) -> Str? {
  var depth = 0
  end = try find_unescaped(text, byte => {
    if byte == '(' { depth += 1 }
    if byte == ')' { depth -= 1 }
    depth < 0 or byte.is_space()
  })

  if depth > 0 { none } else { text[end..] }
}

// The text begins with an opening mark.
fn skip_to(text: Str, closing: u8) -> Str? {
  inside = text[1..]
  inside[try find_unescaped(inside, byte => byte == closing) + 1..]
}

fn find_unescaped(text: Str, is_wanted: fn(u8) -> Bool) -> Size? {
  var is_escaped = false
  for at, byte in text.bytes {
    if not is_escaped and is_wanted(byte) { return at }
    is_escaped = not is_escaped and byte == '\\'
  }

  none
}
