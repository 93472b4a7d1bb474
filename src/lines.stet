// A text that knows where its lines are. There's always one more line than there are line breaks.

pub type Lines { pub readonly text: Text, starts: List<Size> }

pub fn Lines.new(take text: Text) -> Lines {
  var starts: List<Size> = [0]
  for at, byte in text.bytes {
    if byte == '\n' { starts.push(at + 1) }
  }

  Lines { text, starts }
}

pub fn Lines.count(self) -> Size { @starts.size }

pub fn Lines.start(self, line: Size) -> Size { @starts[line] }

// The offset of the line's break, or else of the end of the text.
pub fn Lines.end(self, line: Size) -> Size { (@starts.get(line + 1) else (@text.size + 1)) - 1 }

pub fn Lines.line(self, line: Size) -> Str { @text[@start(line)..@end(line)] }

pub fn Lines.line_at(self, offset: Size) -> Size {
  @starts.partition_point(start => start <= offset) - 1
}

test "lines are found by number and by offset" {
  lines = Lines.new("ab\n\nc\n")
  expect lines.count() == 4 and lines.line(0) == "ab" and lines.line(3) == ""
  expect [0, 2, 3, 4, 6].map(offset => lines.line_at(offset)) == [0, 0, 1, 2, 3]
}
