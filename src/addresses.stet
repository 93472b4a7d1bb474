// A Markdown link's target, which is an address and perhaps a title. Each `skip_` function returns
// what follows its part, or none if the text doesn't begin with that.

// The whole of `(address "title")`, as it follows a link's words.
pub fn skip_inline_target(text: Str) -> Str? {
  after = (try skip_address((try text.strip_prefix("(")).trim_start())).trim_start()
  (skip_title(after) else after).trim_start().strip_prefix(")")
}

// Just the address, which a definition has too.
pub fn skip_address(text: Str) -> Str? {
  if text.starts_with("<") { skip_to(text, '>') } else { skip_bare(text) }
}

pub fn skip_title(text: Str) -> Str? {
  match try text.get(0) {
    '"' | '\'' => skip_to(text, text[0])
    '(' => skip_to(text, ')')
    else => none
  }
}

// An address that isn't in angle brackets has no space, and its round brackets pair up.
fn skip_bare(text: Str) -> Str? {
  var depth = 0
  end = try find_unescaped(text, byte => {
    if byte == '(' { depth += 1 }
    if byte == ')' { depth -= 1 }
    depth < 0 or byte.is_space()
  })

  if depth > 0 { none } else { text[end..] }
}

// The text begins with an opening mark.
fn skip_to(text: Str, closing: u8) -> Str? {
  inside = text[1..]
  inside[try find_unescaped(inside, byte => byte == closing) + 1..]
}

pub fn find_unescaped(text: Str, is_wanted: fn(u8) -> Bool) -> Size? {
  var is_escaped = false
  for at, byte in text.bytes {
    if not is_escaped and is_wanted(byte) { return at }
    is_escaped = not is_escaped and byte == '\\'
  }

  none
}
