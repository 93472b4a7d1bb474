// As much of Markdown as it takes to know which text is printed as code, and which isn't printed.
import ./steps { Code }

// A fence that's never closed runs to the end of its list item, or else of the text.
pub data Fenced { code: Code, is_closed: Bool }

// Each line of prose is a block of its own.
pub type Content = prose(Str) | heading(level: Size, title: Str) | fenced(Fenced) | comment

// `first` and `last` are lines, which count from 0.
pub data Block { first: Size, last: Size, content: Content }

// With more indentation than this past its margin, Markdown doesn't see a fence, a heading or a
// comment. The margin is the column at which the enclosing list item's text begins, or else 0.
const max_indent = 3
const min_fence_size = 3

// Blank lines are in no block.
pub fn blocks(text: Str) -> List<Block> {
  lines = text.trim_suffix("\n").split('\n').map(line => line.trim_suffix("\r"))
  var found = List<Block>(), first = 0, margins = List<Size>()
  while first < lines.size {
    if lines[first].is_blank() {
      first += 1
      continue
    }

    margin = enter_items(edit margins, lines[first])
    (content, size) = read_block(lines[first..], margin)
    found.push(Block { first, last: first + size - 1, content })
    first += size
  }

  found
}

// `margins` has an entry for each list item that's open. This closes those that the line is
// outside, opens any that it begins, and returns its margin.
fn enter_items(edit margins: List<Size>, line: Str) -> Size {
  margins.retain(margin => margin <= indent_of(line))
  var margin = margins.last() else 0
  while unindented(line[margin..]) is some(start) and marker_size(start) is some(size) {
    margin = line.size - start.size + size
    margins.push(margin)
  }

  margin
}

// The size of the "- " or "12. " that begins a list item, with the spaces after it.
fn marker_size(text: Str) -> Size? {
  digits = text.bytes.skip(0, decimal_digits)
  mark = try text.get(digits)
  is_marker = if digits == 0 { mark is '-' | '*' | '+' } else { mark is '.' | ')' }
  if not is_marker { return none }
  spaces = indent_of(text[digits + 1..])
  if spaces == 0 { return none }
  digits + 1 + if spaces <= max_indent + 1 { spaces } else { 1 }
}

const decimal_digits = ascii_set("0123456789")

// Returns the block that the lines begin with, and how many of them it takes.
fn read_block(lines: [Str], margin: Size) -> (Content, Size) {
  line = lines[0][margin..]
  if opening_fence(line) is some(fence) { return read_fenced(fence, lines[1..], margin) }

  start = unindented(line) else return (:prose(line), 1)
  if start.starts_with("<!--") {
    last = lines.find_where(each => each.contains("-->")) else lines.size - 1
    return (:comment, last + 1)
  }

  (heading(start) else :prose(line), 1)
}

fn indent_of(line: Str) -> Size { line.bytes.skip(0, " ") }

fn unindented(line: Str) -> Str? {
  indent = indent_of(line)
  if indent <= max_indent { line[indent..] } else { none }
}

fn heading(line: Str) -> Content? {
  level = line.bytes.skip(0, "#")
  if not 1 <= level <= 6 or not (line.get(level) else ' ').is_space() { return none }
  :heading(level, line[level..].trim())
}

// `marks` is the run of backticks or tildes, and `info` is the rest of the line.
data Fence { indent: Size, marks: Str, info: Str }

fn opening_fence(line: Str) -> Fence? {
  start = try unindented(line)
  size = max(start.bytes.skip(0, "`"), start.bytes.skip(0, "~"))

  // A line such as ```this``` is code within prose.
  if size < min_fence_size or start[0] == '`' and start[size..].has('`') { return none }
  Fence { indent: line.size - start.size, marks: start[..size], info: start[size..].trim() }
}

fn Fence.is_closed_by(self, line: Str) -> Bool {
  opening_fence(line) is some(other) and other.marks.starts_with(@marks) and other.info.is_empty()
}

fn read_fenced(fence: Fence, below: [Str], margin: Size) -> (Content, Size) {
  var code = "", size = 1, is_closed = false
  for line in below {
    indent = indent_of(line)
    if indent < margin and not line.is_blank() { break }
    size += 1
    is_closed = indent >= margin and fence.is_closed_by(line[margin..])
    if is_closed { break }
    code.add(line[min(indent, margin + fence.indent)..])
    code.push('\n')
  }

  (:fenced(Fenced { code, is_closed }), size)
}
