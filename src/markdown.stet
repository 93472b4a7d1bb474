// As much of Markdown as it takes to know which text is printed as code, and which isn't printed.
import ./definitions
import ./lines { Span }
import ./nesting { Container, Nesting, bare, indent_of, unindented }
import ./prose
import ./steps { Code }

// A fence that's never closed runs to the end of its list item, or else of the text.
pub data Fenced { code: Code, is_closed: Bool }

// Prose is `underlined` if it ends with a line of - or =, which makes it a heading.
pub type Form = plain | indented | underlined

// A paragraph, or whatever is no other kind of Content. `text` has a line for each of the block's,
// without its indentation.
pub data Prose { text: Text, form: Form }

// `stray_code` is in <pre>, or has a fence that's in a block quote, behind a tab or indented too
// far. A `rule` is a horizontal one, or a line of - or = that has nothing to underline.
pub type Content =
  | prose(Prose)
  | heading(level: Size, title: Text)
  | fenced(Fenced)
  | stray_code
  | rule
  | comment
  | definitions(labels: List<Text>)

// `first` and `last` are lines, which count from 0. `margin` is that of the list items that go on
// from above the block, and `quotes` is how many block quotes it's in.
pub type Block {
  pub readonly first: Size,
  pub readonly last: Size,
  pub readonly margin: Size,
  pub readonly content: Content,
  quotes: Size,
}

pub fn Block.span(self) -> Span { Span { first: @first, last: @last } }

pub fn Block.is_printed(self) -> Bool { @content is not :comment | :definitions(_) }

// Takes the marks of the block quotes that it's in off the start of a line.
pub fn Block.without_quote_marks(self, line: Str) -> Str {
  from line

  var text = line
  for _ in 0..@quotes { text = text.trim_start().trim_prefix(">") }
  text
}

const min_fence_size = 3

// Whether each block that's printed lies wholly below those before it.
pub spec fn are_in_order(all: [Block]) -> Bool {
  (every block in all { block.first <= block.last }) and every i in 0..all.size {
    every j in i + 1..all.size {
      all[i].content is :comment or all[j].content is :comment or all[i].last < all[j].first
    }
  }
}

// Blank lines are in no block. A comment doesn't end a paragraph, so its block may lie within that
// of the paragraph, which comes first.
pub fn blocks(text: Str) -> List<Block> {
  claim are_in_order(result)

  lines = text.trim_suffix("\n").split('\n').map(line => line.trim_suffix("\r"))
  var found = List<Block>(), first = 0, containers = List<Container>()
  var open: Size? = none   // the block that this line may continue
  var depth: Size? = none  // if the line above is a paragraph's, how many containers that's in
  while first < lines.size {
    invariant are_in_order(found) and every block in found { block.last < first }
    invariant if open is some(at) {
      at < found.size and every later in at + 1..found.size { found[later].content is :comment }
    }

    line = nesting.of(lines[first], containers)
    if bare(lines[first]).is_empty() {
      (open, depth, first, containers) = (none, none, first + 1, line.containers)
      continue
    }

    if line.ends_paragraph { (open, depth) = (none, none) }
    (content, size) =
      read_definitions(lines[first..], line, depth) else read_block(lines[first..], line, depth)
    is_wrapped = depth is not none and content is :prose(_)
    is_underline = content is :prose(typed) and typed.form is :underlined
    depth = if content.may_go_on() { depth else line.containers.size } else { none }
    is_joined = open is some(at) and found[at].join(content, lines[..first + size])
    if not is_joined {
      if content is not :comment { open = found.size }
      (margin, quotes) = (line.kept_margin(), line.containers.count(each => each is :quote))
      found.push(Block { first, last: first + size - 1, margin, quotes, content })
    }

    // A paragraph stays in its containers even if it's wrapped with no indentation and no marks.
    if is_underline or not (is_joined or is_wrapped) or line.kept < line.containers.size {
      containers = line.containers
    }

    first += size
  }

  found
}

// The labels that are defined. A link may use a definition from anywhere in the tutorial.
pub fn labels_in(all: [Block]) -> Set<Text> {
  var found = Set<Text>()
  for block in all {
    if block.content is :definitions(labels) { found.extend(labels) }
  }

  found
}

// To Markdown, definitions are the start of a paragraph, so what's right below them is the rest.
fn Content.may_go_on(self) -> Bool {
  self is :definitions(_) or self is :prose(typed) and typed.form is :plain
}

// Extends this block to the end of `lines` if `next`, which they end with, continues its paragraph.
// Returns whether it did.
fn Block.join(edit self, next: Content, lines: [Str]) -> Bool {
  claim @first == old @first and @last == if result { lines.size - 1 } else { old @last }
  claim (@content is :comment) == (old @content is :comment)

  :prose(above) = edit @content else return false
  :prose(below) = next else return false
  if not continues(above.form, below.form) { return false }
  for line in lines[@last + 1..] {
    above.text.push('\n')
    if below.form is not :underlined { above.text.add(bare(line)) }
  }

  if below.form is :underlined { above.form = :underlined }
  @last = lines.size - 1
  true
}

table continues(above: Form, below: Form) -> Bool {
  :plain    | _         => true
  :indented | :indented => true
  _         | _         => false
}

// A definition can't interrupt a paragraph, and may be wrapped as far as one could.
fn read_definitions(lines: [Str], first: Nesting, depth: Size?) -> (Content, Size)? {
  from lines
  claim if result is some((_, size)) { size > 0 }

  start = try unindented(first.text)
  if depth is not none or not start.starts_with("[") { return none }
  var paragraph = "{start.trim_end()}\n"
  for at in 1..lines.size {
    (text, line) = (bare(lines[at]), nesting.of(lines[at], first.containers))
    if text.is_empty() or line.ends_paragraph { break }
    if not read_block(lines[at..at + 1], line, first.containers.size).0.may_go_on() { break }
    paragraph.add("{text}\n")
  }

  (labels, size) = definitions.read(paragraph)
  if size == 0 { none } else { (:definitions(labels), size) }
}

// Returns the block that the lines begin with, and how many of them it takes. If they're right
// below a paragraph, `depth` is how many containers that's in.
fn read_block(lines: [Str], first: Nesting, depth: Size?) -> (Content, Size) {
  from lines
  claim result.1 > 0

  if first.is_plain {
    line = lines[0][first.margin..]
    if opening_fence(line) is some(fence) { return read_fenced(fence, first, lines[1..]) }
    if heading(line) is some(found) { return (found, 1) }
  }

  text = bare(first.text)
  is_indented = unindented(first.text) is none
  if opening_fence(text) is some(fence) {
    // One that's indented too far opens nothing, so the lines below it are still read.
    return (
      :stray_code,
      if is_indented { 1 } else { stray_size(fence, first.containers, lines[1..]) },
    )
  }

  if is_indented {
    return (:prose(Prose { text, form: if depth is none { :indented } else { :plain } }), 1)
  }

  if text.starts_with("<!--") { return read_comment(lines) }
  if text.strip_prefix("<pre") is some(rest) and (rest.get(0) else ' ') is ' ' | '>' {
    return (:stray_code, (line_with("</pre>", lines) else 0) + 1)
  }

  form = form_of(text, first.kept, depth) else return (:rule, 1)
  (:prose(Prose { text, form }), 1)
}

// Returns none for a rule. A line underlines a paragraph only from inside all of its containers.
fn form_of(text: Str, kept: Size, depth: Size?) -> Form? {
  is_line = text.get(0) is some('-' | '=') and text.bytes.all(byte => byte == text[0])
  if is_line and depth is some(needed) and kept >= needed { return :underlined }

  // A lone "-" is an empty list item, so it ends a paragraph too.
  if nesting.is_rule(text) or text == "-" or is_line and depth is none { none } else { :plain }
}

fn read_comment(lines: [Str]) -> (Content, Size) {
  last = line_with("-->", lines) else lines.size - 1
  after = lines[last].cut_text("-->").1 else ""
  if prose.print(after).text.is_blank() { return (:comment, last + 1) }
  (:prose(Prose { text: "\n".repeat(last) + after.trim(), form: :plain }), last + 1)
}

fn line_with(closing: Str, lines: [Str]) -> Size? {
  lines.find_where(line => line.contains(closing))
}

fn heading(line: Str) -> Content? {
  start = try unindented(line)
  level = start.bytes.skip(0, "#")
  if not 1 <= level <= 6 or not (start.get(level) else ' ').is_space() { return none }
  :heading(level, start[level..].trim())
}

// `marks` is the run of backticks or tildes, and `info` is the rest of the line.
data Fence { indent: Size, marks: Str, info: Str }

fn opening_fence(line: Str) -> Fence? {
  start = try unindented(line)
  size = max(start.bytes.skip(0, "`"), start.bytes.skip(0, "~"))

  // A line such as ```this``` is code within prose.
  if size < min_fence_size or start[0] == '`' and start[size..].has('`') { return none }
  Fence { indent: line.size - start.size, marks: start[..size], info: start[size..].trim() }
}

fn Fence.is_closed_by(self, line: Str) -> Bool {
  opening_fence(line) is some(other) and other.marks.starts_with(@marks) and other.info.is_empty()
}

fn read_fenced(fence: Fence, first: Nesting, below: [Str]) -> (Content, Size) {
  from below

  margin = first.margin
  var code = "", size = 1, is_closed = false
  for line in below {
    indent = indent_of(line)
    if indent < margin and not line.is_blank() {
      // A tab may keep this line in its list item, but how much of that tab is code is unclear.
      size += stray_size(fence, first.containers, below[size - 1..]) - 1
      break
    }

    size += 1
    is_closed = indent >= margin and fence.is_closed_by(line[margin..])
    if is_closed { break }
    code.add(line[min(indent, margin + fence.indent)..])
    code.push('\n')
  }

  (:fenced(Fenced { code, is_closed }), size)
}

fn stray_size(fence: Fence, around: [Container], below: [Str]) -> Size {
  for at, line in below {
    if not nesting.is_inside(line, around) { return at + 1 }
    if fence.is_closed_by(bare(line)) { return at + 2 }
  }

  below.size + 1
}
