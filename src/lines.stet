// A text that knows where its lines are. There's always one more line than there are line breaks.
import ./rules { breaks }

// The lines from `first` to `last`, which count from 0. A code block's include its fences.
pub data Span { first: Size, last: Size }

pub fn Span.has(self, line: Int) -> Bool { @first <= line <= @last }

pub type Lines { pub readonly text: Text, starts: List<Size> }
  claim are_starts_in(@starts, @text.bytes)

spec fn are_starts_in(starts: [Size], text: [u8]) -> Bool {
  starts.size == breaks(text) + 1 and starts[0] == 0 and every line in 1..starts.size {
    start = starts[line]
    0 < start <= text.size and text[start - 1] == '\n' and breaks(text[..start]) == line
  }
}

pub fn Lines.new(take text: Text) -> Lines {
  claim result.text == old text

  var starts: List<Size> = [0]
  for at, byte in text.bytes {
    if byte == '\n' { starts.push(at + 1) }
  }

  Lines { text, starts }
}

pub fn Lines.count(self) -> Size { @starts.size }

pub fn Lines.start(self, line: Size) -> Size { @starts[line] }

// The offset of the line's break, which may be CR LF, or else of the end of the text.
pub fn Lines.end(self, line: Size) -> Size {
  next = @starts.get(line + 1) else return @text.size
  next - if @text.bytes[..next].ends_with("\r\n") { 2 } else { 1 }
}

pub fn Lines.line(self, line: Size) -> Str { @text[@start(line)..@end(line)] }

pub fn Lines.line_at(self, offset: Size) -> Size {
  claim result == breaks(@text.bytes.first_items(offset))

  @starts.partition_point(start => start <= offset) - 1
}

test "lines are found by number and by offset" {
  lines = Lines.new("ab\n\nc\n")
  expect lines.count() == 4 and lines.line(0) == "ab" and lines.line(3) == ""
  expect [0, 2, 3, 4, 6].map(offset => lines.line_at(offset)) == [0, 0, 1, 2, 3]
}
