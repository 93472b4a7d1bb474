// A paragraph's words, as they're printed: without comments, the addresses of links, or the marks
// for bold and italics.
import ./addresses
import ./definitions
import ./tags

// Something in backticks, and the offset of the backtick that stands for it in the printed text.
pub data Literal { at: Size, text: Text }

// Where a "[" or a "![" is in the printed text. It `is_defined` if the words after it are a label.
data Opening { start: Size, end: Size, is_image: Bool, is_defined: Bool }

// `text` is one line. Each of the `literals` is a single backtick there, so nothing inside one can
// be taken for a word. `breaks` has the offset of each line break that was typed, and `openings`
// has those that may yet begin a link.
pub type Printed {
  pub readonly text: Text = "",
  pub readonly literals: List<Literal> = [],
  breaks: List<Size> = [],
  openings: List<Opening> = [],
}

// Which of the paragraph's typed lines has the printed text's byte at this offset.
pub fn Printed.line_at(self, offset: Size) -> Size { @breaks.partition_point(at => at <= offset) }

// The text with each literal back in its place.
pub fn Printed.in_full(self) -> Text {
  var text = copy @text
  for literal in @literals.reversed() {
    text.replace_range(literal.at, literal.at + 1, literal.text)
  }

  text
}

const special = ascii_set("\n`\\*_<&![]")
const escapable = ascii_set_where(c => c is '!'..='/' | ':'..='@' | '['..='`' | '{'..='~')

// How much of the markup is read. The defaults are for steps and near misses.
pub data Options {
  reads_images: Bool = false,  // an image is its words, as a link is
  reads_html: Bool = true,  // `&nbsp;` is a space, and the tags for bold and italics aren't printed
  nests_links: Bool = false,  // a link's words may have another link or an image in them
}

data Context { defined: read Set<Text>, options: Options }

// `defined` has the labels of the links whose addresses are elsewhere.
pub fn print(typed: Str, defined: Set<Text> = Set(), options: Options = Options {}) -> Printed {
  context = Context { defined, options }
  var printed = Printed {}, rest = typed

  // Without this, each "<!--" that's never closed would search to the end.
  after_comments = (typed.cut_last_text("-->").1 else typed).size
  while rest.bytes.find_in(special) is some(at) {
    printed.text.add(rest[..at])
    end = at + printed.add_special(rest[at..], rest.size - at > after_comments, context)
    printed.breaks.grow_by(rest[at..end].count("\n"), printed.text.size)
    rest = rest[end..]
  }

  printed.text.add(rest)
  printed
}

// Prints what `rest` begins with, and returns how many bytes that took.
fn Printed.add_special(edit self, rest: Str, may_be_comment: Bool, context: Context) -> Size {
  if rest[0] == '`' { return @add_backticks(rest) }
  if rest[0] is '*' | '_' { return @add_emphasis(rest) }
  if rest[0] == '[' or rest.starts_with("![") { return @add_opening(rest, context) }
  if rest[0] == ']' and @end_link(rest, context) is some(size) { return size }
  if context.options.reads_html and @add_html(rest) is some(size) { return size }
  if may_be_comment and rest.starts_with("<!--") and rest.bytes.find_bytes("-->") is some(close) {
    return close + "-->".size
  }

  if rest[0] == '\n' or rest.starts_with("\\\n") {
    @text.push(' ')
    return if rest[0] == '\n' { 1 } else { 2 }
  }

  is_escape = rest[0] == '\\' and rest.get(1) is some(next) and escapable.has(next)
  size = if is_escape { 2 } else { 1 }
  @add_plain(rest[size - 1..size])
  size
}

fn Printed.add_html(edit self, rest: Str) -> Size? {
  if rest.starts_with("&nbsp;") {
    @text.push(' ')
    return "&nbsp;".size
  }

  rest.size - (try tags.skip_emphasis(rest)).size
}

fn Printed.add_opening(edit self, rest: Str, context: Context) -> Size {
  is_image = rest[0] == '!'
  size = if is_image { 2 } else { 1 }
  is_defined = definitions.has_label(rest, context.defined)
  @openings.push(Opening { start: @text.size, end: @text.size + size, is_image, is_defined })
  @text.add(rest[..size])
  size
}

// If the "]" that `rest` begins with ends a link's words, this takes back the link's opening, and
// returns how many more bytes the link has.
fn Printed.end_link(edit self, rest: Str, context: Context) -> Size? {
  Opening { start, end, is_image, is_defined } = try @openings.pop()
  if is_image and not context.options.reads_images { return none }
  after = addresses.skip_inline_target(rest[1..])
    else try definitions.skip_reference(rest[1..], is_defined, context.defined)
  @text.replace_range(start, end, "")
  first_literal = @literals.partition_point(literal => literal.at < end)
  for edit literal in @literals[first_literal..] { literal.at -= end - start }
  first_break = @line_at(start)
  for edit at in @breaks[first_break..] { at -= end - start }
  if not context.options.nests_links { @openings.clear() }
  rest.size - after.size
}

// Underscores inside a word, as in add_user, aren't emphasis.
fn Printed.add_emphasis(edit self, rest: Str) -> Size {
  size = if rest[0] == '*' { rest.bytes.skip(0, "*") } else { rest.bytes.skip(0, "_") }
  sides = [@text.bytes.last() else '\n', rest.get(size) else '\n']
  is_in_word = sides.all(byte => byte.is_letter() or byte.is_digit())
  if rest[0] == '_' and is_in_word { @text.add(rest[..size]) }
  size
}

// A run of backticks is closed by the next one that's just as long.
fn Printed.add_backticks(edit self, rest: Str) -> Size {
  size = rest.bytes.skip(0, "`")
  var end = size
  while rest[end..].find('`') is some(distance) {
    close = end + distance
    end = rest.bytes.skip(close, "`")
    if end - close == size {
      @add_literal(rest[size..close].replace("\n", " "))
      return end
    }
  }

  // A new step's template has "``" until the writer names its file.
  if size == 2 { @add_literal("") } else { @add_plain(rest[..size]) }
  size
}

fn Printed.add_literal(edit self, take text: Text) {
  @literals.push(Literal { at: @text.size, text })
  @text.push('`')
}

fn Printed.add_plain(edit self, text: Str) { @text.add(text.replace("`", "'")) }
