// The list items and block quotes that a line of Markdown is in.

// With more indentation than this past its margin, a line is indented code, or goes on a paragraph.
const max_indent = 3

const tab_size = 4

// An item's text begins `width` columns further in than that of whatever is around it.
pub type Container = quote | item(width: Size)

// The first `kept` of the containers were open already, and the line begins the others. `text` is
// the rest of the line, from the column `margin` on. A line is plain if it's in no block quote, and
// has no tab before its words.
pub data Nesting {
  containers: List<Container>,
  kept: Size,
  margin: Size,
  text: Text,
  is_plain: Bool,
  ends_paragraph: Bool,
}

// `open` is the containers of the line above.
pub fn of(line: Str, open: [Container]) -> Nesting {
  lead = line[..line.bytes.skip(0, lead_characters)]
  spaced = without_tabs(lead) + line[lead.size..]
  var containers = List<Container>(), rest = spaced[..]
  for container in open {
    rest = container.strip(rest) else break
    containers.push(container)
  }

  kept = containers.size
  while not is_rule(rest) and begun_by(rest) is some((container, inside)) {
    containers.push(container)
    rest = inside
  }

  Nesting {
    containers,
    kept,
    margin: spaced.size - rest.size,
    text: rest,
    is_plain: not containers.has(:quote) and not lead.has('\t'),
    ends_paragraph: containers[kept..].has(:quote) or is_next_item(spaced, kept < open.size),
  }
}

// The column at which text begins in the list items that were open already, outside any block
// quote.
pub fn Nesting.kept_margin(self) -> Size {
  var margin = 0
  for container in @containers[..@kept] {
    :item(width) = container else break
    margin += width
  }

  margin
}

pub fn Nesting.begins_container(self) -> Bool { @kept < @containers.size }

pub fn is_inside(line: Str, open: [Container]) -> Bool { of(line, open).kept == open.size }

const lead_characters = ascii_set(" \t>-*+.)0123456789")

fn without_tabs(lead: Str) -> Text {
  var spaced = ""
  for char in lead.chars {
    if char == '\t' {
      spaced.add(" ".repeat(tab_size - spaced.size % tab_size))
    } else {
      spaced.push_char(char)
    }
  }

  spaced
}

// Returns none if the line isn't in this container. A blank line stays in a list item.
fn Container.strip(self, line: Str) -> Str? {
  from line

  match self {
    :quote => (try (try unindented(line)).strip_prefix(">")).trim_prefix(" ")
    :item(width) => {
      if indent_of(line) >= width { line[width..] } else if line.is_blank() { "" } else { none }
    }
  }
}

// The container that a line begins, and the text inside it.
fn begun_by(line: Str) -> (Container, Str)? {
  if Container.quote.strip(line) is some(inside) { return (:quote, inside) }
  width = indent_of(line) + try marker_size(try unindented(line))
  (:item(width), line[width..])
}

// Whether it's spelled as a horizontal rule is, such as "---" or "* * *".
pub fn is_rule(line: Str) -> Bool {
  text = (unindented(line) else return false).trim_end()
  mark = text.bytes.last() else return false
  mark is '-' | '*' | '_'
    and text.bytes.all(byte => byte == mark or byte is ' ' | '\t')
    and text.bytes.count(byte => byte == mark) >= min_rule_marks
}

const min_rule_marks = 3

// A list can't begin in the middle of a paragraph with a number other than 1, so that wrapping
// "(see step 2) and" doesn't begin one.
fn is_next_item(line: Str, leaves_container: Bool) -> Bool {
  text = bare_start(line)
  marker_size(text) is not none
    and (leaves_container or text[..text.bytes.skip(0, decimal_digits)] is "" | "1")
}

// The size of the "- " or "12. " that begins a list item, with the spaces after it.
fn marker_size(text: Str) -> Size? {
  digits = text.bytes.skip(0, decimal_digits)
  mark = try text.get(digits)
  is_marker = if digits == 0 { mark is '-' | '*' | '+' } else { mark is '.' | ')' }
  if not is_marker { return none }
  spaces = indent_of(text[digits + 1..])
  if spaces == 0 { return none }
  digits + 1 + if spaces <= max_indent + 1 { spaces } else { 1 }
}

const decimal_digits = ascii_set("0123456789")

// A line without its indentation, a block quote's marks or any space at its end.
pub fn bare(line: Str) -> Str { bare_start(line).trim_end() }

fn bare_start(line: Str) -> Str { line.trim_start_chars(indentation) }

const indentation = ascii_set(" \t>")

pub fn indent_of(line: Str) -> Size { line.bytes.skip(0, " ") }

pub fn unindented(line: Str) -> Str? {
  indent = indent_of(line)
  if indent <= max_indent { line[indent..] } else { none }
}
