// The printed text, with each literal in brackets.
fn shown(typed: Str) -> Text {
  printed = print(typed)
  var text = copy printed.text
  for literal in printed.literals.reversed() {
    text.replace_range(literal.at, literal.at + 1, "[{literal.text}]")
  }

  text
}

test "a line break is a space, even in backticks" { expect shown("a\nb\\\n`c\nd`") == "a b [c d]" }

test "backticks pair up by their number, unless they're escaped" {
  expect shown("``a`b`` \\`c `d\\` ``` `e") == "[a`b] 'c [d\\] ''' 'e"
  expect shown("Create ``: \\é\\") == "Create []: \\é\\"
}

test "emphasis and comments aren't printed, except in backticks" {
  expect shown("**a** _b_ c_d \\*e<!-- `f -->g `*h_<!--` -->") == "a b c_d *eg [*h_<!--] -->"
  expect shown("a <!-- b --> <c> <!-- `d`") == "a  <c> <!-- [d]"
}

test "each printed byte knows its typed line" {
  printed = print("a\n`b\n\nc`d\ne")
  expect List.filled_by(printed.text.size, at => printed.line_at(at)) == [0, 0, 1, 3, 3, 4]
}

test "in any text, the backticks that are printed are the literals" (typed: Text) {
  printed = print(typed)
  expect printed.text.count("`") == printed.literals.size
  expect printed.literals.all(literal => printed.text[literal.at] == '`')
  expect printed.line_at(printed.text.size) == typed.count("\n")
}
