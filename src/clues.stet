// Finds what a writer should look at when a quote or a listing doesn't fit its file.
import ./dots
import ./lines { Lines }
import ./rules
import ./steps { Quote }

// The lines on which a passage that the quote fits begins, in order. If it skips lines, two may
// begin together, so this also has those on which one goes on below the dots.
pub fn occurrences(file: Lines, quote: Quote) -> List<Size> {
  sides = steps.find_first(file.text, quote)?.sides else return lines_with(file, quote)
  (tops, last_skipped) = (lines_with(file, sides.above), lines_with(file, sides.below))
  height = sides.above.count("\n")
  var found = tops.filter(top => top + height <= last_skipped[last_skipped.size - 1])
  for line in last_skipped {
    if tops[0] + height <= line { found.push(line + 1) }
  }

  found.sort()
  found.dedup()
  found
}

// The lines on which an occurrence of the text begins, in order.
fn lines_with(file: Lines, text: Str) -> List<Size> {
  var found = List<Size>(), from = 0
  while file.text.bytes[from..].find_bytes(text.bytes) is some(distance) {
    line = file.line_at(from + distance)
    found.push(line)
    if line + 1 == file.count() { break }
    from = file.start(line + 1)
  }

  found
}

// Finds the passage that's most like a missing quote, and returns the first line at which the two
// differ. Returns none if less than half of the quote is like anything. Of a quote that could skip
// lines, it looks for just the side that's missing.
pub fn nearest(file: Lines, quote: Quote) -> Size? {
  sides = dots.sides(quote) else return nearest_from(0, file, quote)
  if file.text.bytes.find_bytes(sides.above.bytes) is some(start) {
    nearest_from(file.line_at(start + sides.above.size) + 1, file, sides.below.trim_prefix("\n"))
  } else {
    nearest_from(0, file, sides.above.trim_suffix("\n"))
  }
}

fn nearest_from(top: Size, file: Lines, quote: Str) -> Size? {
  wanted = quote.split('\n').list()
  have = List.filled_by(file.count(), line => file.line(line).trim())
  bare = wanted.map(line => line.trim())
  scores = List.filled_by(have.size, first => {
    var score = 0
    for at, line in have[first..].first_items(bare.size) { score += likeness(line, bare[at]) }
    score
  })

  best = top + try scores[top..].find_max_by(score => score)
  if scores[best] == 0 or 2 * scores[best] < bare.sum(line => line.size) { return none }
  last = min(best + wanted.size, file.count()) - 1
  for line in best..last {
    // A quote may begin in the middle of a line.
    text = file.line(line)
    is_same = if line == best { text.ends_with(wanted[0]) } else { text == wanted[line - best] }
    if not is_same { return line }
  }

  last
}

// The first line at which a listing differs from its file, which one of them may lack.
pub fn first_difference(file: Str, listing: Str) -> Size { file.common_prefix(listing).count("\n") }

// How many bytes two lines share at their start and at their end.
fn likeness(a: Str, b: Str) -> Size {
  start = a.common_prefix(b).size
  start + a[start..].common_suffix(b[start..]).size
}

// Whether the quote's first passage begins or ends inside a name or a number.
pub fn splits_word(text: Str, quote: Quote) -> Bool {
  claim result == rules.splits_word(text.bytes, quote.bytes)

  passage = steps.find_first(text, quote) else return false
  is_inside_word(text, passage.start) or is_inside_word(text, passage.end)
}

fn is_inside_word(text: Str, at: Size) -> Bool {
  0 < at < text.size
    and text.bytes[at - 1..=at].all(byte => byte.is_letter() or byte.is_digit() or byte == '_')
}

test "a quote splits a word only between two of its characters" {
  expect splits_word(each("x = 10", "max = 1", "_x = 1"), "x = 1")
  expect not splits_word(each("x = 1", "f(x = 1)", "y"), "x = 1")
}

test "every line with an occurrence is found once" {
  expect occurrences(Lines.new("a a\nb\naa"), "a") == [0, 2]
  expect occurrences(Lines.new("x\nx\nx\n"), "x\nx") == [0, 1]
}

test "a quote that skips lines is found at both sides of each passage, and nowhere else" {
  expect occurrences(Lines.new("b\nb\na\nb\nb\nx\nb\na"), "a\n...\nb") == [2, 4, 6]
  expect occurrences(Lines.new("a\na\na\nb"), "a\n...\nb") == [0, 1, 3]
  expect occurrences(Lines.new("a\na\na\na"), "a\n...\na") == [0, 1, 2, 3]
  expect occurrences(Lines.new("a\n...\nb\na\n...\nb"), "a\n...\nb") == [0, 3]
}

test "the nearest line to a quote that skips lines is on the side that's missing" {
  file = Lines.new("return 20\ndef greet(name):\nreturn 2\nprint(name)\nreturn 1")
  expect nearest(file, "def greet():\n...\nreturn 1") == 1
  expect nearest(file, "def greet(name):\n...\nreturn 2") == 4
  expect nearest(file, "def greet(name):\n...\nprint(name)\nreturn 2") == 4
  expect nearest(file, each("def greet(name):\n...\nclass Other", "print(name)\n...\nreturn"))
    is none
}

test "the nearest line is the first that differs from the quote" {
  file = Lines.new("import os\ndef greet(name):\n    print(name)\n    return 1")
  expect nearest(file, "def greet():") == 1
  expect nearest(file, "def greet(name):\n\tprint(name)\n    return 1") == 2
  expect nearest(file, "    return 1\nend") == 3
  expect nearest(file, each("class Other", "  ")) is none
}

test "a listing differs at the first line that isn't the file's" {
  expect first_difference("a\né\n", each("a\nè\n", "a\né \n", "a\n", "a\n\né\n")) == 1
  expect first_difference("a\n", "a\n\n") == 1 and first_difference("", "\n") == 0
}
