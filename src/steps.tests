import ./books

fn after(file: Str, action: Action) -> Text {
  change = plan(file, action)
  "{file[..change.start]}{change.text}{file[change.end..]}"
}

test "a file is created only if the reader lacks it, and changed only if they have it" {
  expect plan(none, :create("a\n")) == Change { start: 0, end: 0, text: "a\n" }
  expect plan("", :create("a\n")) fails :file_exists
  expect plan(none, :add_after("a", "b\n")) fails :no_file
  expect plan(none, :replace("a", "b\n")) fails :no_file
}

test "a quote has to be there exactly once" {
  expect find_once("one two", "two") == Passage { start: 4, end: 7 }
  expect find_once("one two", "Two") fails :quote_missing
  expect find_once("", "a") fails :quote_missing
  expect find_once("x = 1\nmax = 10\n", "x = 1") fails :quote_repeated
  expect find_once("aaa", "aa") fails :quote_repeated
}

test "a quote's dots stand for one or more whole lines, even empty ones" {
  skipped = each("x\n", "\n", "x\n\ny\n", "...\nx\n", "  ...\n")
  expect after("0\na\n{skipped}b\n1\n", :replace("a\n...\nb", "")) == "0\n1\n"
  expect find_once(
    each("a\nb\n", "a \nx\nb\n", "a\nx\n b\n", "b\nx\na\n"),
    "a\n...\nb",
  ) fails :quote_missing
}

test "a quote that skips lines has to fit just one passage" {
  quote = "a\n...\nb"
  expect find_once(
    each("a\nx\nb\nb\n", "a\na\nx\nb\n", "a\nx\nb\na\nx\nb\n"),
    quote,
  ) fails :quote_repeated

  // These have a side twice, but it makes no second passage.
  expect after("b\nb\na\nx\nb\na\n", :replace(quote, "")) == "b\nb\na\n"
  expect after("a\nb\na\nb\n", :replace(quote, "")) == ""
}

test "a quote that's in the file as it's written skips nothing" {
  expect after("a\n...\nb\nb\n", :replace("a\n...\nb", "")) == "b\n"
  expect find_once("a\n...\nb\n".repeat(2), "a\n...\nb") fails :quote_repeated
  quote = each("...\nb", "a\n...", "a\n...\nb\n...\nc")
  expect after("0\n{quote}\n", :replace(quote, "")) == "0\n"
}

// These are so few and so alike that a quote often fits, and often more than once.
table Line | text: Str {
  short    | "é"
  other    | "b"
  long     | "béb"
  empty    | ""
  dots     | "..."
}

test "a quote with dots fits the passages that the model reader finds" (drawn: List<Line>) {
  lines = drawn.first_items(8).map(line => line.text)
  file = lines.map(line => "{line}\n").join("")
  for above in ["é", "b", "b\n", "é\nb", "..."] {
    for below in ["é", "b", "\nb", "b\né", "..."] {
      quote = "{above}\n...\n{below}"
      match books.spots(lines, quote) {
        [] => expect find_once(file, quote) fails :quote_missing
        [spot] => {
          kept = lines[..spot.first] + ["{spot.left}Q{spot.right}"] + lines[spot.end..]
          expect after(file, :replace(quote, "Q\n")) == kept.join("\n") + "\n"
        }
        else => expect find_once(file, quote) fails :quote_repeated
      }
    }
  }
}

test "a replacement that skips lines can't have dots on any line of its new code" {
  (file, quote) = ("a\nx\nb\n", "a\n...\nb")
  code = each("...\n", "c\n\t... \n", "...\nc\n", "c\n...\nd\n...\ne\n")
  expect plan(file, :replace(quote, code)) fails :unclear_dots
  expect after(file, :replace("a\nx\nb", code)) == code
  expect after(file, :replace(quote, "f(...)\n")) == "f(...)\n"
  expect plan("a\n", :replace(quote, code)) fails :quote_missing
}

test "lines are added below the line in which the quote ends" {
  expect after("a\nb\nc\n", :add_after("a\nb", "x\ny\n")) == "a\nb\nx\ny\nc\n"
  expect after("def f():\n", :add_after("def f", "  pass\n")) == "def f():\n  pass\n"
}

test "a replacement keeps the text around the quote" {
  expect after("a\nb\nc\n", :replace("b", "x\ny\n")) == "a\nx\ny\nc\n"
  expect after("f(é, 2)\n", :replace("é", "1\n")) == "f(1, 2)\n"
}

test "an empty replacement deletes the quote, and the lines that it fills" {
  expect after("a\nb\nc\n", :replace("a\nb", "")) == "c\n"
  expect after("a\nb\nc\n", :replace("b", "\n")) == "a\n\nc\n"
  expect after("a, b\nc\n", :replace(", b", "")) == "a\nc\n"
}

test "lines are added at either end of a file, or take its place, even if it's empty" {
  file = each("a\nb\n", "\n", "")
  expect after(file, :append("x\n")) == "{file}x\n" and after(file, :prepend("x\n")) == "x\n{file}"
  expect after(file, :rewrite("x\n")) == "x\n" and after(file, :rewrite("")) == ""
  expect plan(none, each(Action.append(""), :prepend(""), :rewrite(""))) fails :no_file
}

test "a listing has to be the file, byte for byte, and changes nothing" {
  expect after("a\nb\n", :check("a\nb\n")) == "a\nb\n" and after("", :check("")) == ""
  expect plan(
    "a\nb\n",
    :check(each("a\n", "b\n", "a\nb\n\n", "a\nb \n", "a\nB\n", "")),
  ) fails :differs
  expect plan(none, :check("")) fails :no_file
}
