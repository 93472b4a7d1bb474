// As much of Markdown as it takes to know which text is printed as code, and which isn't printed.
import ./steps { Code }

// A fence that's never closed runs to the end of the text.
pub data Fenced { code: Code, language: Str, is_closed: Bool }

// Each line of prose is a block of its own.
pub type Content = prose(Str) | heading(level: Size, title: Str) | fenced(Fenced) | comment

// `first` and `last` are lines, which count from 0.
pub data Block { first: Size, last: Size, content: Content }

// With more indentation than this, Markdown doesn't see a fence, a heading or a comment.
const max_indent = 3
const min_fence_size = 3

// Blank lines are in no block.
pub fn blocks(text: Str) -> List<Block> {
  lines = text.trim_suffix("\n").split('\n').map(line => line.trim_suffix("\r"))
  var found = List<Block>(), first = 0
  while first < lines.size {
    if lines[first].is_blank() {
      first += 1
      continue
    }

    (content, size) = read_block(lines[first..])
    found.push(Block { first, last: first + size - 1, content })
    first += size
  }

  found
}

// Returns the block that the lines begin with, and how many of them it takes.
fn read_block(lines: [Str]) -> (Content, Size) {
  line = lines[0]
  if opening_fence(line) is some(fence) { return read_fenced(fence, lines[1..]) }

  start = unindented(line) else return (:prose(line), 1)
  if start.starts_with("<!--") {
    last = lines.find_where(each => each.contains("-->")) else lines.size - 1
    return (:comment, last + 1)
  }

  (heading(start) else :prose(line), 1)
}

fn unindented(line: Str) -> Str? {
  indent = line.bytes.skip(0, " ")
  if indent <= max_indent { line[indent..] } else { none }
}

fn heading(line: Str) -> Content? {
  level = line.bytes.skip(0, "#")
  if not 1 <= level <= 6 or not (line.get(level) else ' ').is_space() { return none }
  :heading(level, line[level..].trim())
}

// `marks` is the run of backticks or tildes, and `info` is the rest of the line.
data Fence { indent: Size, marks: Str, info: Str }

fn opening_fence(line: Str) -> Fence? {
  start = try unindented(line)
  size = max(start.bytes.skip(0, "`"), start.bytes.skip(0, "~"))

  // A line such as ```this``` is code within prose.
  if size < min_fence_size or start[0] == '`' and start[size..].has('`') { return none }
  Fence { indent: line.size - start.size, marks: start[..size], info: start[size..].trim() }
}

fn Fence.is_closed_by(self, line: Str) -> Bool {
  opening_fence(line) is some(other) and other.marks.starts_with(@marks) and other.info.is_empty()
}

fn read_fenced(fence: Fence, below: [Str]) -> (Content, Size) {
  closing = below.find_where(line => fence.is_closed_by(line))
  var code = ""
  for line in below[..closing else below.size] {
    code.add(line[min(line.bytes.skip(0, " "), fence.indent)..])
    code.push('\n')
  }

  fenced = Fenced { code, language: fence.info.cut(' ').0, is_closed: closing is not none }
  (:fenced(fenced), if closing is some(at) { at + 2 } else { below.size + 1 })
}
