// Drawn tutorials, each with what its reader ends up with. The reader is a model that works by
// lines, and shares no code with the program.

pub table Name | text: Str             | is_like_file: Bool {
  main         | "main.py"             | true
  nested       | "src/a b/__init__.py" | false
  record       | ".addsup-export"      | true
  folder       | "src"                 | false
}

// `slug` is what follows the number in the chapter's folder.
pub table Title | text: Str       | slug: Str {
  plain         | "First steps"   | "-first-steps"
  accented      | "**Déjà** vu #" | "-déjà-vu"
  climbing      | "../../up"      | "-up"
  wordless      | "..."           | ""
}

// Most of these lines would mean something outside a code block. % stands for a new number.
pub table CodeLine | text: Str {
  assignment       | "n% = f(é)"
  repeated         | "pass"
  empty            | ""
  spaces           | "  "
  indented         | "      v%  "
  tabbed           | "\tt%\t\\"
  heading          | "# h%"
  item             | "- **i%**"
  quoted           | "> q%"
  backticks        | "```"
  tildes           | "  ~~~"
  comment          | "<!-- c%"
  comment_end      | "-->"
  instruction      | "Create `z%.py`:"
  connector        | "with:"
  dots             | "..."
  padded_dots      | " \t... "
}

// `first` begins a step's first line, and `margin` each of the others.
pub table Layout | first: Str | margin: Str | fence: Str {
  plain          | ""         | ""          | "```"
  tildes         | ""         | ""          | "~~~"
  indented       | "  "       | "  "        | "```"
  bullet         | "- "       | "  "        | "~~~"
  numbered       | "10. "     | "    "      | "```"
}

// None of these is a step or a chapter.
pub table Aside | text: Str {
  prose         | "Some words\nabout `main.py`."
  section       | "## A section"
  plain_code    | "Run this:\n\n```\n# not a chapter\n```"
  hidden        | "<!--\n# Cut\n\nCreate `cut.py`:\n\n```\nx\n```\n-->"
}

// `%` stands for the file's name.
pub table Whole | text: Str {
  append        | "Add this to the end of %:"
  prepend       | "First, add to the top of %:"
  rewrite       | "Replace the contents of % with:"
}

// A step quotes some of its file's lines, or else leaves `trim` characters off each end of them. If
// it `slips`, it quotes something that's not there.
pub data Pick { first: u8, more: u8, trim: u8, slips: Bool, dots: Dots }

// Which of the picked lines give way to dots. `inserted` ones stand for no line of the pick.
pub type Dots = no_line | inner_lines | second_line | inserted | first_line

// How a listing differs from its file, if it does.
pub type Slip = exact | shorter | longer | padded

pub type Part =
  | chapter(Title)
  | aside(Aside)
  | create(Name, List<CodeLine>, Layout)
  | add_after(Name, Pick, List<CodeLine>, Layout)
  | replace(Name, Pick, List<CodeLine>, Layout)
  | whole(Whole, Name, List<CodeLine>, Layout)
  | listing(Name, Slip, Layout)
  | rename(Name, Name, Layout)
  | delete(Name, Layout)
  | mention(Name)

// `step` wrote this line of a file, and `source` is the tutorial's line that has it.
pub data Line { text: Text, step: Size, source: Size }

// A step's first line and its mark, and what the reader has after it.
pub data Stop { line: Size, mark: Text, files: Map<Text, List<Line>>, uncertain: Set<Text> }

// `folders` has the checkpoints' names, and `exported` has their files by path.
pub data Book {
  lines: List<Text> = [],
  stops: List<Stop> = [],
  folders: List<Text> = [],
  exported: Map<Text, Text> = Map(),
}

pub fn Book.markdown(self) -> Text { @lines.map(line => "{line}\n").join("") }

pub fn Book.is_broken(self) -> Bool { @stops.any(stop => stop.mark == "✗") }

// A careful author leaves out any step that would be broken, so that the book can be exported.
pub fn write(parts: [Part], is_careful: Bool) -> Book {
  var author = Author {}
  for part in parts {
    before = copy author
    author.add(part)
    if is_careful and author.book.is_broken() { author = before }
  }

  author.end_chapter()
  author.book
}

type Author {
  book: Book = Book {},
  files: Map<Text, List<Line>> = Map(),
  uncertain: Set<Text> = Set(),
  named: Set<Text> = Set(),
  chapter: Size = 0,
  slug: Text = "-start",
}

fn Author.add(edit self, part: Part) {
  // Otherwise few of these steps would find their file. Half are left to take their chance.
  if part is :whole(_, name, _, _) | :listing(name, _, _) | :rename(name, _, _) | :delete(name, _)
      and not @files.has(name.text)
      and @book.lines.size % 2 == 0 {
    @create(name.text, [:assignment, :repeated, :indented], :plain)
  }

  match part {
    :chapter(title) => {
      @end_chapter()
      (@chapter, @slug) = (@chapter + 1, title.slug)
      @print("# {title.text}\n")
    }
    :aside(aside) => @print("{aside.text}\n")
    :create(name, code, layout) => @create(name.text, code, layout)
    :add_after(name, pick, code, layout) | :replace(name, pick, code, layout) => {
      // Otherwise few steps would find their file.
      if not @files.has(name.text) and not pick.slips {
        @create(name.text, [:assignment, :repeated, :indented], :plain)
      }

      @change(name.text, part is :add_after(..), pick, code, layout)
    }
    :whole(kind, name, code, layout) => @change_whole(kind, name.text, code, layout)
    :listing(name, slip, layout) => @list(name, slip, layout)
    :rename(from, to, layout) => @rename(from, to.text, layout)
    :delete(name, layout) => {
      line = @print_sentence("{layout.first}Then delete the file `{name.text}`", name) else return
      @stop(line, [name.text], if @files.swap_remove(name.text) is none { "✗" } else { "✓" })
    }
    :mention(name) => {
      line = @book.lines.size
      @print("You may remove `{name.text}` now.\n")
      if @named.has(name.text) { @stop(line, [name.text], "✗") }
    }
  }
}

fn Author.end_chapter(edit self) {
  if @chapter == 0 and @book.stops.is_empty() { return }
  folder = @chapter.zero_pad(2) + @slug
  @book.folders.push(folder)
  for name, file in @files { @book.exported["{folder}/{name}"] = text_of(file) }
}

pub fn text_of(file: [Line]) -> Text { file.map(line => "{line.text}\n").join("") }

fn Author.create(edit self, name: Str, code: [CodeLine], layout: Layout) {
  line = @book.lines.size
  @print("{layout.first}Create `{name}`:\n")
  written = @print_code(code, layout)
  if not @is_free(name) { return @stop(line, [name], "✗") }
  @files[name] = written
  @stop(line, [name], "✓")
}

fn Author.is_free(self, name: Str) -> Bool {
  @files.keys().all(other => {
    not "{other}/".starts_with("{name}/") and not "{name}/".starts_with("{other}/")
  })
}

fn Author.change_whole(edit self, kind: Whole, name: Str, code: [CodeLine], layout: Layout) {
  line = @book.lines.size
  @print(layout.first + kind.text.replace("%", "`{name}`") + "\n")
  written = @print_code(code, layout)
  file = copy @files.get(name) else return @stop(line, [name], "✗")
  @files[name] = match kind {
    :append => file + written
    :prepend => written + file
    :rewrite => written
  }

  @stop(line, [name], "✓")
}

fn Author.list(edit self, name: Name, slip: Slip, layout: Layout) {
  lines = (copy @files.get(name.text) else []).map(line => copy line.text)
  listed: List<Text> = match slip {
    :exact => copy lines
    :shorter => copy lines.last_items(max(lines.size - 1, 0))
    :longer => lines + [""]
    :padded => lines.map(line => "{line} ")
  }

  line = @print_sentence("{layout.first}Your `{name.text}` should look like this:", name)
  @print_block(if listed.is_empty() { none } else { listed.join("\n") }, layout)
  is_right = @files.has(name.text) and listed == lines
  @stop(line else return, [name.text], if is_right { "✓" } else { "✗" })
}

fn Author.rename(edit self, from: Name, to: Str, layout: Layout) {
  line = @print_sentence("{layout.first}Rename `{from.text}` to `{to}`.", from) else return
  if not @files.has(from.text) or not @is_free(to) { return @stop(line, [from.text, to], "✗") }
  @files[to] = copy @files[from.text]
  @files.swap_remove(from.text)
  if @uncertain.has(from.text) { @uncertain.add(to) }
  @stop(line, [from.text, to], "✓")
}

// Returns the sentence's line, unless a reader wouldn't take its name for a file's.
fn Author.print_sentence(edit self, text: Str, name: Name) -> Size? {
  line = @book.lines.size
  @print("{text}\n")
  if name.is_like_file or @named.has(name.text) { line } else { none }
}

fn Author.change(edit self, name: Str, adds: Bool, pick: Pick, code: [CodeLine], layout: Layout) {
  file = copy @files.get(name) else []
  quote = if pick.slips { "gone" } else { picked(file, pick) }

  line = @book.lines.size
  @print("{layout.first}In `{name}`, {if adds { "after" } else { "replace" }}:\n")
  @print_block(quote, layout)
  @print("{layout.margin}{if adds { "add" } else { "with" }}:\n")
  source = @book.lines.size + 1
  var written = @print_code(code, layout)
  is_visible = quote != "" and not quote.starts_with("\n") and not quote.ends_with("\n")
  if not is_visible { return @stop(line, [name], "✗") }
  [spot] = spots(file.map(each => each.text), quote) else return @stop(line, [name], "✗")
  Spot { first, end, left, right, skips } = spot
  if not adds and skips and written.any(each => is_dots(each.text)) {
    return @stop(line, [name], "✗")
  }

  if not adds and (left != "" or right != "") {
    if written.is_empty() {
      written.push(Line { text: "", step: @book.stops.size, source })
    }

    written[0].text.insert(0, left)
    written[written.size - 1].text.add(right)
  }

  @files[name] = file[..if adds { end } else { first }] + written + file[end..]
  @stop(line, [name], if is_one_word(left, quote) or is_one_word(quote, right) { "!" } else { "✓" })
}

fn picked(file: [Line], pick: Pick) -> Text {
  least = if pick.dots is :no_line { 1 } else { 3 }
  first = pick.first % max(file.size + 1 - least, 1)
  whole = file[first..].first_items(least + pick.more % 3).map(line => line.text).join("\n")
  lines = trimmed(whole, pick.trim % 3).split('\n').map(line => copy line)
  if lines.size < 3 { return lines.join("\n") }
  (from, to) = match pick.dots {
    :no_line => return lines.join("\n")
    :inner_lines => (1, lines.size - 1)
    :second_line => (1, 2)
    :inserted => (1, 1)
    :first_line => (0, 1)
  }

  (lines[..from] + [" ".repeat(pick.more % 2) + "..."] + lines[to..]).join("\n")
}

fn trimmed(text: Str, trim: Size) -> Text {
  chars = text.char_list()
  if chars.size <= 2 * trim { return text }
  (left, right) = (chars[..trim], chars[chars.size - trim..])
  if left.has('\n') or right.has('\n') { return text }
  Text.from_chars(chars[trim..chars.size - trim])
}

// A quote fits the lines from `first` up to `end`, but for the text to its `left` and its `right`.
pub data Spot { first: Size, end: Size, left: Text, right: Text, skips: Bool }

pub fn spots(file: [Str], quote: Str) -> List<Spot> {
  lines: List<Str?> = quote.split('\n').list().map(line => some(line))
  as_written = spots_of(file, lines)
  dotted = List.filled_by(lines.size, at => at).filter(at => is_dots(lines[at] else ""))
  [at] = dotted else return as_written
  if not as_written.is_empty() or at == 0 or at == lines.size - 1 { return as_written }
  var found = List<Spot>()
  for count in 1..file.size {
    any_lines: List<Str?> = List.filled(count, none)
    found.append(spots_of(file, lines[..at] + any_lines + lines[at + 1..]))
  }

  found
}

fn is_dots(line: Str) -> Bool { line.trim_chars(ascii_set(" \t")) == "..." }

// A line that's none may be any line of the file.
fn spots_of(file: [Str], lines: [Str?]) -> List<Spot> {
  var found = List<Spot>()
  for end in lines.size..=file.size {
    first = end - lines.size
    passage = file[first..end].join("\n")
    wanted = List.filled_by(lines.size, at => lines[at] else file[first + at]).join("\n")
    for at in 0..=file[first].size {
      if not passage.bytes[at..].starts_with(wanted.bytes) { continue }
      (left, right) = (passage[..at], passage[at + wanted.size..])
      found.push(Spot { first, end, left, right, skips: lines.has(none) })
    }
  }

  found
}

fn is_one_word(left: Str, right: Str) -> Bool {
  [left.bytes.last(), right.bytes.first()].all(
    side => side is some('a'..='z' | 'A'..='Z' | '0'..='9' | '_')
  )
}

fn Author.stop(edit self, line: Size, names: [Str], mark: Str) {
  shown = if mark != "✗" and names.any(name => @uncertain.has(name)) { "?" } else { mark }
  for name in names {
    @named.add(name)
    if mark == "✗" { @uncertain.add(name) }
  }

  @book.stops.push(Stop { line, mark: shown, files: @files, uncertain: @uncertain })
}

fn Author.print_code(edit self, code: [CodeLine], layout: Layout) -> List<Line> {
  var written = List<Line>()
  for at, line in code.first_items(4) {
    source = @book.lines.size + 1 + at
    written.push(Line { text: line.text.replace("%", "{source}"), step: @book.stops.size, source })
  }

  @print_block(if written.is_empty() { none } else { text_of(written).trim_suffix("\n") }, layout)
  written
}

fn Author.print_block(edit self, code: Str?, layout: Layout) {
  lines = if code is some(text) { text.split('\n').list() } else { [] }
  var fence = copy layout.fence
  while lines.any(line => line.contains(fence)) { fence.add(layout.fence[..1]) }
  @print("{layout.margin}{fence}python")
  for line in lines {
    @print(if line == "" { "" } else { layout.margin + line })
  }

  @print("{layout.margin}{fence}\n")
}

fn Author.print(edit self, text: Str) {
  for line in text.split('\n') { @book.lines.push(line) }
}
