// Reads the `...` by which a quote skips lines.
import ./rules

// The text on each side of a quote's dots. Each keeps the line break that's next to them.
pub data Sides { above: Str, below: Str }

// Returns none unless just one line has the dots, and that's neither the first nor the last.
pub fn sides(quote: Str) -> Sides? {
  claim (result is none) == (rules.sides(quote.bytes) is none)
  claim if result is some(found) {
    rules.sides(quote.bytes) == (found.above.bytes, found.below.bytes)
  }

  [start] = lines_in(quote) else return none
  if start == 0 { return none }
  end = start + try quote.bytes[start..].find('\n')
  Sides { above: quote[..start], below: quote[end..] }
}

// Where each line that has only the dots begins.
pub fn lines_in(text: Str) -> List<Size> {
  claim result == rules.dotted_lines(text.bytes)

  var found = List<Size>()
  for at in 0..text.size {
    if is_dotted_line(text.bytes, at) { found.push(at) }
  }

  found
}

const padding = ascii_set(" \t")

fn is_dotted_line(text: [u8], at: Size) -> Bool {
  require at < text.size
  claim result == rules.is_dotted_line(text, at)

  if at > 0 and text[at - 1] != '\n' { return false }
  text[at..].cut('\n').0.trim_chars(padding) == "..."
}

test "only spaces and tabs may share a line with the dots" {
  expect sides("a\nb\n{each("...", "    ...", "\t... \t")}\n\nc")
    == Sides { above: "a\nb\n", below: "\n\nc" }
  expect sides("a\n{each("..", "....", ". . .", "…", "# ...", "...,", "...\r", "\u{a0}...")}\nc")
    is none
}

test "dots at a quote's edge, or on more than one line, are ordinary text" {
  expect sides(
    each("...", "...\na", "a\n ...", "a\n...\nb\n...\nc", "...\na\n...\nb", "a\n...\n...\nb")
  ) is none
}
