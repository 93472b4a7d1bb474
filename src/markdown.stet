// As much of Markdown as it takes to know which text is printed as code, and which isn't printed.
import ./prose
import ./steps { Code }

// A fence that's never closed runs to the end of its list item, or else of the text.
pub data Fenced { code: Code, is_closed: Bool }

// A `stray_fence` is one that's in a block quote or indented too far. Prose is `underlined` if it
// ends with a line of - or =, which makes it a heading.
pub type Form = plain | quoted | indented | stray_fence | underlined

// A paragraph, or whatever else isn't fenced code, a # heading or a comment. `text` has a line for
// each of the block's, without its indentation.
pub data Prose { text: Text, form: Form }

pub type Content = prose(Prose) | heading(level: Size, title: Str) | fenced(Fenced) | comment

// `first` and `last` are lines, which count from 0.
pub data Block { first: Size, last: Size, content: Content }

// With more indentation than this past its margin, Markdown doesn't see a fence, a heading or a
// comment. The margin is the column at which the enclosing list item's text begins, or else 0.
const max_indent = 3
const min_fence_size = 3

// Whether each block that's printed lies wholly below those before it.
pub spec fn are_in_order(all: [Block]) -> Bool {
  (every block in all { block.first <= block.last }) and every i in 0..all.size {
    every j in i + 1..all.size {
      all[i].content is :comment or all[j].content is :comment or all[i].last < all[j].first
    }
  }
}

// Blank lines are in no block. A comment doesn't end a paragraph, so its block may lie within that
// of the paragraph, which comes first.
pub fn blocks(text: Str) -> List<Block> {
  claim are_in_order(result)

  lines = text.trim_suffix("\n").split('\n').map(line => line.trim_suffix("\r"))
  var found = List<Block>(), first = 0, margins = List<Size>()
  var open: Size? = none  // the block that this line may continue
  while first < lines.size {
    invariant are_in_order(found) and every block in found { block.last < first }
    invariant if open is some(at) {
      at < found.size and every later in at + 1..found.size { found[later].content is :comment }
    }

    line = lines[first]
    if bare(line).is_empty() {
      (open, first) = (none, first + 1)
      continue
    }

    if ends_paragraph_as_item(line, margins) { open = none }
    items = items_of(line, margins)
    is_tabbed_in_item = line.starts_with("\t") and not margins.is_empty()
    (content, size) = if is_tabbed_in_item {
      (prose_line(line.trim_start()), 1)
    } else {
      read_block(lines[first..], items.last() else 0)
    }

    is_joined = open is some(at) and found[at].join(content, lines[..first + size])
    if not is_joined {
      if content is not :comment { open = found.size }
      found.push(Block { first, last: first + size - 1, content })
    }

    // A paragraph stays in its list item even if it's wrapped with no indentation.
    stays_in_item = is_tabbed_in_item or is_joined and items.size <= margins.size
    if not stays_in_item { margins = items }
    first += size
  }

  found
}

// Extends this block to the end of `lines` if `next`, which they end with, continues its paragraph.
// Returns whether it did.
fn Block.join(edit self, next: Content, lines: [Str]) -> Bool {
  :prose(above) = edit @content else return false
  :prose(below) = next else return false
  if not continues(above.form, below.form) { return false }
  for line in lines[@last + 1..] {
    above.text.push('\n')
    if below.form is not :underlined { above.text.add(bare(line)) }
  }

  if below.form is :underlined { above.form = :underlined }
  @last = lines.size - 1
  true
}

table continues(above: Form, below: Form) -> Bool {
  :plain or :quoted | :plain or :indented or :underlined => true
  :quoted           | :quoted                            => true
  :indented         | :indented                          => true
  _                 | _                                  => false
}

// A list can't begin in the middle of a paragraph with a number other than 1, so that wrapping
// "(see step 2) and" doesn't begin one.
fn ends_paragraph_as_item(line: Str, margins: [Size]) -> Bool {
  text = line.trim_start_chars(indentation)
  if marker_size(text) is none { return false }
  text[..text.bytes.skip(0, decimal_digits)] is "" | "1"
    or indent_of(line) < (margins.last() else 0)
}

// `margins` has an entry for each list item that's open. This returns those that the line is
// inside, and then any that it begins.
fn items_of(line: Str, margins: [Size]) -> List<Size> {
  var items = margins.filter(margin => margin <= indent_of(line))
  var margin = items.last() else 0
  while unindented(line[margin..]) is some(start) and marker_size(start) is some(size) {
    margin = line.size - start.size + size
    items.push(margin)
  }

  items
}

// The size of the "- " or "12. " that begins a list item, with the spaces after it.
fn marker_size(text: Str) -> Size? {
  digits = text.bytes.skip(0, decimal_digits)
  mark = try text.get(digits)
  is_marker = if digits == 0 { mark is '-' | '*' | '+' } else { mark is '.' | ')' }
  if not is_marker { return none }
  spaces = indent_of(text[digits + 1..])
  if spaces == 0 { return none }
  digits + 1 + if spaces <= max_indent + 1 { spaces } else { 1 }
}

const decimal_digits = ascii_set("0123456789")

// Returns the block that the lines begin with, and how many of them it takes.
fn read_block(lines: [Str], margin: Size) -> (Content, Size) {
  line = lines[0][margin..]
  if opening_fence(line) is some(fence) { return read_fenced(fence, lines[1..], margin) }

  start = unindented(line) else return (prose_line(line), 1)
  if start.starts_with("<!--") {
    last = lines.find_where(each => each.contains("-->")) else lines.size - 1
    after = lines[last].cut_text("-->").1 else ""
    if prose.print(after).text.is_blank() { return (:comment, last + 1) }
    return (:prose(Prose { text: "\n".repeat(last) + after.trim(), form: :plain }), last + 1)
  }

  (heading(start) else prose_line(line), 1)
}

fn prose_line(line: Str) -> Content {
  text = bare(line)
  form: Form = if opening_fence(text) is not none {
    :stray_fence
  } else if unindented(line) is none or line.starts_with("\t") {
    :indented
  } else if text.get(0) is some('-' | '=') and text.bytes.all(byte => byte == text[0]) {
    :underlined
  } else if line.trim_start().starts_with(">") {
    :quoted
  } else {
    :plain
  }

  :prose(Prose { text, form })
}

// A line without its indentation, a block quote's marks or any space at its end.
fn bare(line: Str) -> Str { line.trim_start_chars(indentation).trim_end() }

const indentation = ascii_set(" \t>")

fn indent_of(line: Str) -> Size { line.bytes.skip(0, " ") }

fn unindented(line: Str) -> Str? {
  indent = indent_of(line)
  if indent <= max_indent { line[indent..] } else { none }
}

fn heading(line: Str) -> Content? {
  level = line.bytes.skip(0, "#")
  if not 1 <= level <= 6 or not (line.get(level) else ' ').is_space() { return none }
  :heading(level, line[level..].trim())
}

// `marks` is the run of backticks or tildes, and `info` is the rest of the line.
data Fence { indent: Size, marks: Str, info: Str }

fn opening_fence(line: Str) -> Fence? {
  start = try unindented(line)
  size = max(start.bytes.skip(0, "`"), start.bytes.skip(0, "~"))

  // A line such as ```this``` is code within prose.
  if size < min_fence_size or start[0] == '`' and start[size..].has('`') { return none }
  Fence { indent: line.size - start.size, marks: start[..size], info: start[size..].trim() }
}

fn Fence.is_closed_by(self, line: Str) -> Bool {
  opening_fence(line) is some(other) and other.marks.starts_with(@marks) and other.info.is_empty()
}

fn read_fenced(fence: Fence, below: [Str], margin: Size) -> (Content, Size) {
  var code = "", size = 1, is_closed = false
  for line in below {
    indent = indent_of(line)
    if indent < margin and not line.is_blank() { break }
    size += 1
    is_closed = indent >= margin and fence.is_closed_by(line[margin..])
    if is_closed { break }
    code.add(line[min(indent, margin + fence.indent)..])
    code.push('\n')
  }

  (:fenced(Fenced { code, is_closed }), size)
}
