// As much of Markdown as it takes to know which text is printed as code, and which isn't printed.
import ./definitions
import ./fences { Fence, Fenced }
import ./lines { Span }
import ./nesting { Container, Nesting, bare, unindented }
import ./prose

// Prose is `underlined` if it ends with a line of - or =, which makes it a heading.
pub type Form = plain | indented | underlined

// A paragraph, or whatever is no other kind of Content. `text` has a line for each of the block's,
// without its indentation.
pub data Prose { text: Text, form: Form }

// `stray_code` is in <pre>, or has a fence that's in a block quote, behind a tab or indented too
// far. A `rule` is a horizontal one, or a line of - or = that has nothing to underline.
pub type Content =
  | prose(Prose)
  | heading(level: Size, title: Text)
  | fenced(Fenced)
  | stray_code
  | rule
  | comment
  | definitions(labels: List<Text>)

// `first` and `last` are lines, which count from 0. `margin` is that of the list items that go on
// from above the block, and `quotes` is how many block quotes it's in.
pub type Block {
  pub readonly first: Size,
  pub readonly last: Size,
  pub readonly margin: Size,
  pub readonly content: Content,
  quotes: Size,
}

pub fn Block.span(self) -> Span { Span { first: @first, last: @last } }

pub fn Block.is_printed(self) -> Bool { @content is not :comment | :definitions(_) }

// Takes the marks of the block quotes that it's in off the start of a line.
pub fn Block.without_quote_marks(self, line: Str) -> Str {
  from line

  var text = line
  for _ in 0..@quotes { text = text.trim_start().trim_prefix(">") }
  text
}

// Whether each block that's printed lies wholly below those before it.
pub spec fn are_in_order(all: [Block]) -> Bool {
  (every block in all { block.first <= block.last }) and every i in 0..all.size {
    every j in i + 1..all.size {
      all[i].content is :comment or all[j].content is :comment or all[i].last < all[j].first
    }
  }
}

// Blank lines are in no block. A comment doesn't end a paragraph, so its block may lie within that
// of the paragraph, which comes first.
pub fn blocks(text: Str) -> List<Block> {
  claim are_in_order(result)

  lines = text.trim_suffix("\n").split('\n').map(line => line.trim_suffix("\r"))
  var splitter = Splitter {}
  while splitter.next < lines.size {
    invariant splitter.is_in_order()

    splitter.read_next(lines)
  }

  splitter.found
}

// The labels that are defined. A link may use a definition from anywhere in the tutorial.
pub fn labels_in(all: [Block]) -> Set<Text> {
  var found = Set<Text>()
  for block in all {
    if block.content is :definitions(labels) { found.extend(labels) }
  }

  found
}

type Splitter {
  found: List<Block> = [],
  next: Size = 0,  // the first line that hasn't been read
  containers: List<Container> = [],  // those that are open above that line
  open: Size? = none,  // the block that the line may continue
  depth: Size? = none,  // if it's right below a paragraph, how many containers that's in
}

// Whether its blocks are in order above the next line, with only comments after the open one.
spec fn Splitter.is_in_order(self) -> Bool {
  are_in_order(@found)
    and (every block in @found { block.last < @next })
    and if @open is some(at) {
      at < @found.size and every later in at + 1..@found.size { @found[later].content is :comment }
    }
}

// Reads a blank line, a line of a paragraph, or the whole of any other block.
fn Splitter.read_next(edit self, lines: [Str]) {
  claim if (old self).is_in_order() { @is_in_order() }

  line = nesting.of(lines[@next], @containers)
  if bare(lines[@next]).is_empty() {
    @end_paragraph()
    (@containers, @next) = (line.containers, @next + 1)
    return
  }

  if line.ends_paragraph { @end_paragraph() }
  (content, size) = read_block(lines[@next..], line, @depth)
  keeps_containers = @keeps_containers(line, content)
  @depth = if content.may_go_on() { @depth else line.containers.size } else { none }
  @add(content, line, lines[..@next + size])
  if not keeps_containers { @containers = line.containers }
}

fn Splitter.end_paragraph(edit self) { (@open, @depth) = (none, none) }

// A paragraph stays in its containers even if it's wrapped with no indentation and no marks. An
// underline ends it, and a line that begins a container of its own goes by that.
fn Splitter.keeps_containers(self, line: Nesting, content: Content) -> Bool {
  :prose(typed) = content else return false
  if typed.form is :underlined or line.begins_container() { return false }

  // Right below a definition, it's more of the paragraph even though it begins a block.
  @depth is not none or @block_continued_by(typed.form) is not none
}

fn Splitter.block_continued_by(self, below: Form) -> Size? {
  :prose(above) = @found[try @open].content else return none
  if continues(above.form, below) { @open } else { none }
}

// The content runs from the next line, which is `first`, to the end of the `lines`.
fn Splitter.add(edit self, take content: Content, first: Nesting, lines: [Str]) {
  claim if (old self).is_in_order() and old @next < lines.size { @is_in_order() }

  if content is :prose(typed) and @block_continued_by(typed.form) is some(at) {
    @found[at].extend(typed.form, lines)
  } else {
    if content is not :comment { @open = @found.size }
    (margin, quotes) = (first.kept_margin(), first.containers.count(each => each is :quote))
    @found.push(Block { first: @next, last: lines.size - 1, margin, content, quotes })
  }

  @next = lines.size
}

// To Markdown, definitions are the start of a paragraph, so what's right below them is the rest.
fn Content.may_go_on(self) -> Bool {
  self is :definitions(_) or self is :prose(typed) and typed.form is :plain
}

// Extends a paragraph to the end of the `lines`, whose last has this form.
fn Block.extend(edit self, form: Form, lines: [Str]) {
  claim @first == old @first and @last == lines.size - 1
  claim (@content is :comment) == (old @content is :comment)

  :prose(above) = edit @content else panic("only prose is continued")
  for line in lines[@last + 1..] {
    above.text.push('\n')
    if form is not :underlined { above.text.add(bare(line)) }
  }

  if form is :underlined { above.form = :underlined }
  @last = lines.size - 1
}

table continues(above: Form, below: Form) -> Bool {
  :plain    | _         => true
  :indented | :indented => true
  _         | _         => false
}

// What a line begins, as far as that line alone shows. A `far_fence` is indented too far to open
// anything, so the lines below it are still read.
type Start =
  | fence(Fence)
  | stray_fence(Fence)
  | far_fence
  | heading(level: Size, title: Str)
  | comment
  | pre
  | rule
  | text(Form)

// If the line is right below a paragraph, `depth` is how many containers that's in.
fn start_of(line: Nesting, depth: Size?) -> Start {
  if line.is_plain {
    if fences.opening(line.text) is some(fence) { return :fence(fence) }
    if heading(line.text) is some(found) { return found }
  }

  text = bare(line.text)
  is_indented = unindented(line.text) is none
  if fences.opening(text) is some(fence) {
    return if is_indented { :far_fence } else { :stray_fence(fence) }
  }

  if is_indented {
    return :text(if depth is none { :indented } else { :plain })
  }

  if text.starts_with("<!--") { return :comment }
  if text.strip_prefix("<pre") is some(rest) and (rest.get(0) else ' ') is ' ' | '>' { return :pre }
  :text(form_of(text, line.kept, depth) else return :rule)
}

// Returns none for a rule. A line underlines a paragraph only from inside all of its containers.
fn form_of(text: Str, kept: Size, depth: Size?) -> Form? {
  is_line = text.get(0) is some('-' | '=') and text.bytes.all(byte => byte == text[0])
  if is_line and depth is some(needed) and kept >= needed { return :underlined }

  // A lone "-" is an empty list item, so it ends a paragraph too.
  if nesting.is_rule(text) or text == "-" or is_line and depth is none { none } else { :plain }
}

fn heading(line: Str) -> Start? {
  start = try unindented(line)
  level = start.bytes.skip(0, "#")
  if not 1 <= level <= 6 or not (start.get(level) else ' ').is_space() { return none }
  :heading(level, start[level..].trim())
}

// Returns the block that the lines begin with, and how many of them it takes.
fn read_block(lines: [Str], first: Nesting, depth: Size?) -> (Content, Size) {
  claim result.1 > 0

  match start_of(first, depth) {
    :fence(fence) => {
      (fenced, size) = fences.read(fence, first, lines[1..])
      (:fenced(fenced), size)
    }
    :stray_fence(fence) => (:stray_code, fences.stray_size(fence, first.containers, lines[1..]))
    :far_fence => (:stray_code, 1)
    :heading(level, title) => (:heading(level, title), 1)
    :comment => read_comment(lines)
    :pre => (:stray_code, (line_with("</pre>", lines) else 0) + 1)
    :rule => (:rule, 1)
    :text(form) => {
      // A definition can't interrupt a paragraph.
      if depth is none and read_definitions(lines, first) is some(found) { return found }
      (:prose(Prose { text: bare(first.text), form }), 1)
    }
  }
}

fn read_definitions(lines: [Str], first: Nesting) -> (Content, Size)? {
  claim if result is some((_, size)) { size > 0 }

  start = try unindented(first.text)
  if not start.starts_with("[") { return none }

  // A definition may be wrapped as far as a paragraph could.
  var paragraph = "{start.trim_end()}\n"
  for line in lines[1..] {
    if not is_more_of_paragraph(line, first.containers) { break }
    paragraph.add("{bare(line)}\n")
  }

  (labels, size) = definitions.read(paragraph)
  if size == 0 { none } else { (:definitions(labels), size) }
}

// Whether the line has more words for a paragraph that's right above it, in these containers.
fn is_more_of_paragraph(line: Str, containers: [Container]) -> Bool {
  nested = nesting.of(line, containers)
  if bare(line).is_empty() or nested.ends_paragraph { return false }
  match start_of(nested, containers.size) {
    :text(form) => form is :plain
    :comment => words_after_comment(line) is not none
    else => false
  }
}

fn read_comment(lines: [Str]) -> (Content, Size) {
  last = line_with("-->", lines) else lines.size - 1
  words = words_after_comment(lines[last]) else return (:comment, last + 1)
  (:prose(Prose { text: "\n".repeat(last) + words, form: :plain }), last + 1)
}

fn words_after_comment(line: Str) -> Str? {
  after = try line.cut_text("-->").1
  if prose.print(after).text.is_blank() { none } else { after.trim() }
}

fn line_with(closing: Str, lines: [Str]) -> Size? {
  lines.find_where(line => line.contains(closing))
}
