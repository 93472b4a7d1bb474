test "a file's name stays inside the reader's folder" {
  expect is_file_name(each("a", ".env", "src/my file.py", "a..b"))
  expect not is_file_name(each("", "/a", "a/", "./a", "a/../../b", "a//b", "a\\b", "a\tb", " a"))
}

table Piece | text: Str {
  letter    | "é"
  dot       | "."
  slash     | "/"
  space     | " "
  backslash | "\\"
  control   | "\u{85}"
}

test "a name is refused only for a reason that NOTES.md gives" (pieces: List<Piece>) {
  name = pieces.first_items(6).map(piece => piece.text).join("")
  is_bad = ["//", "/./", "/../", "/ ", " /", "\\", "\u{85}"].any(bad => "/{name}/".contains(bad))
  expect is_file_name(name) == not is_bad
}
