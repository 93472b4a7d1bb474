// Finds the lines of a file that a writer should look at when a quote isn't there exactly once.
import ./lines { Lines }
import ./steps { Quote }

// The lines on which an occurrence of the quote begins, in order.
pub fn occurrences(file: Lines, quote: Quote) -> List<Size> {
  var found = List<Size>(), from = 0
  while file.text.bytes[from..].find_bytes(quote.bytes) is some(distance) {
    line = file.line_at(from + distance)
    found.push(line)
    from = file.end(line) + 1
    if from > file.text.size { break }
  }

  found
}

// Finds the passage that's most like a missing quote, and returns the first line at which the two
// differ. Returns none if less than half of the quote is like anything.
pub fn nearest(file: Lines, quote: Quote) -> Size? {
  wanted = quote.split('\n').list()
  have = List.filled_by(file.count(), line => file.line(line).trim())
  bare = wanted.map(line => line.trim())
  scores = List.filled_by(have.size, first => {
    var score = 0
    for at, line in have[first..].first_items(bare.size) { score += likeness(line, bare[at]) }
    score
  })

  best = try scores.find_max_by(score => score)
  if scores[best] == 0 or 2 * scores[best] < bare.sum(line => line.size) { return none }
  last = min(best + wanted.size, file.count()) - 1
  for line in best..last {
    // A quote may begin in the middle of a line.
    text = file.line(line)
    is_same = if line == best { text.ends_with(wanted[0]) } else { text == wanted[line - best] }
    if not is_same { return line }
  }

  last
}

// How many bytes two lines share at their start and at their end.
fn likeness(a: Str, b: Str) -> Size {
  start = a.common_prefix(b).size
  start + a[start..].common_suffix(b[start..]).size
}

test "every line with an occurrence is found once" {
  expect occurrences(Lines.new("a a\nb\naa"), "a") == [0, 2]
  expect occurrences(Lines.new("x\nx\nx\n"), "x\nx") == [0, 1]
}

test "the nearest line is the first that differs from the quote" {
  file = Lines.new("import os\ndef greet(name):\n    print(name)\n    return 1")
  expect nearest(file, "def greet():") == 1
  expect nearest(file, "def greet(name):\n\tprint(name)\n    return 1") == 2
  expect nearest(file, "    return 1\nend") == 3
  expect nearest(file, each("class Other", "  ")) is none
}
