// Code between fences of backticks or tildes.
import ./nesting { Container, Nesting, bare, indent_of, unindented }
import ./steps { Code }

// A fence that's never closed runs to the end of its list item, or else of the text.
pub data Fenced { code: Code, is_closed: Bool }

const min_fence_size = 3

// `marks` is the run of backticks or tildes, and `info` is the rest of the line.
pub data Fence { indent: Size, marks: Str, info: Str }

pub fn opening(line: Str) -> Fence? {
  start = try unindented(line)
  size = max(start.bytes.skip(0, "`"), start.bytes.skip(0, "~"))

  // A line such as ```this``` is code within prose.
  if size < min_fence_size or start[0] == '`' and start[size..].has('`') { return none }
  Fence { indent: line.size - start.size, marks: start[..size], info: start[size..].trim() }
}

fn Fence.is_closed_by(self, line: Str) -> Bool {
  opening(line) is some(other) and other.marks.starts_with(@marks) and other.info.is_empty()
}

// Returns the code, and how many lines it takes with its fences. The `first` line has the opening
// one.
pub fn read(fence: Fence, first: Nesting, below: [Str]) -> (Fenced, Size) {
  claim result.1 > 0

  margin = first.margin
  var code = "", size = 1, is_closed = false
  for line in below {
    indent = indent_of(line)
    if indent < margin and not line.is_blank() {
      // A tab may keep this line in its list item, but how much of that tab is code is unclear.
      size += stray_size(fence, first.containers, below[size - 1..]) - 1
      break
    }

    size += 1
    is_closed = indent >= margin and fence.is_closed_by(line[margin..])
    if is_closed { break }
    code.add(line[min(indent, margin + fence.indent)..])
    code.push('\n')
  }

  (Fenced { code, is_closed }, size)
}

// How many lines a block takes, with its fences, if it can't be a step's.
pub fn stray_size(fence: Fence, around: [Container], below: [Str]) -> Size {
  for at, line in below {
    if not nesting.is_inside(line, around) { return at + 1 }
    if fence.is_closed_by(bare(line)) { return at + 2 }
  }

  below.size + 1
}
