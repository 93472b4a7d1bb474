fn Viewport.shown(self, text: Lines) -> Text {
  @visible_rows(text).map(row => text.text[row.start..row.end]).join("|")
}

fn wrapped(contents: Str, columns: Extent) -> Text {
  Viewport { columns, rows: 99 }.shown(Lines.new(contents))
}

test "lines wrap after a space, or else where the row is full" {
  expect wrapped("one two three\n\nx", 9) == "one two |three||x"
  expect wrapped("  abcdefgh", 7) == "  abcd|efgh"
  expect wrapped("日本語\ta", 6) == "日本|語\ta"
}

test "a pane scrolls just far enough for a small move, and centers the caret after a jump" {
  text = Lines.new("abcdefghijklmnopqrstuvwxyz".char_list().map(char => "{char}").join("\n"))
  var viewport = Viewport.new()
  viewport.follow(text, text.start(5), 10, 9)
  expect viewport.shown(text) == "a|b|c|d|e|f|g|h|i"
  viewport.follow(text, text.start(6), 10, 9)
  expect viewport.shown(text) == "b|c|d|e|f|g|h|i|j"
  viewport.follow(text, text.start(20), 10, 9)
  expect viewport.shown(text) == "q|r|s|t|u|v|w|x|y"
}

type Small = Int where 1 <= it <= 12

test "the caret is in just one visible row, at any size" (
  contents: Text,
  carets: List<u16>,
  columns: Small,
  rows: Small,
) {
  text = Lines.new(contents)
  var viewport = Viewport.new()
  for choice in carets.first_items(10) {
    caret = unicode.grapheme_start(contents, choice % (contents.size + 1))
    viewport.follow(text, caret, columns, rows)
    [row] = viewport.visible_rows(text).filter(row => row.has(text, caret)) else panic("no caret")
    expect row.has(text, row.offset_at(text, row.column_of(text, caret)))
  }
}
