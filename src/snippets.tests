import ./steps { Quote }
import ./tutorial

fn Draft.shown(self) -> Text { "{@text[..@caret]}|{@text[@caret..]}" }

test "the caret is at the first thing that's left to write" {
  expect draft(:create, "a.py", "").shown() == "Create `|`:\n\n```\n\n```"
  expect draft(:add_after, "", "").shown().starts_with("In `|`, after:")
  expect draft(:add_after, "a.py", "").shown()
    == "In `a.py`, after:\n\n```py\n|\n```\n\nadd:\n\n```py\n\n```"
  expect draft(:replace, "a", "x").shown()
    == "In `a`, replace:\n\n```\nx\n```\n\nwith:\n\n```\nx|\n```"
}

test "a step on a whole file has the caret in its code, or in a name that's missing" {
  expect draft(:append, "a.py", "").shown() == "Add this to the end of `a.py`:\n\n```py\n|\n```"
  expect draft(:check, "a", "", 2, "x\ny\n").shown()
    == "  Your `a` should now look like this:\n\n  ```\n  x\n  y|\n  ```"
  expect draft(:rename, "a", "").shown() == "Rename `a` to `|`."
  expect draft(:rename, "", "").shown() == "Rename `|` to ``."
  expect draft(:delete, "a", "").shown() == "Delete `a`.|"
}

table Piece  | text: Str {
  backticks  | "```"
  tildes     | "~~~"
  space      | " "
  line_break | "\n"
  comment    | "<!--"
  letter     | "é"
}

test "any quote reads back as it was written" (pieces: List<Piece>) {
  quote = Quote.of(pieces.map(piece => piece.text).join("")) else return
  expect tutorial.read(draft(:replace, "a.md", quote).text).steps
    == [:clear("a.md", :replace(quote, quote + "\n"))]

  requoted = block_like(each("```py", "  ~~~ py", "10. ```"), quote + "\n")
  expect tutorial.read("Create `a`:\n{requoted}").steps == [:clear("a", :create(quote + "\n"))]
}

test "any file reads back from a listing, even one that's empty or has CRs" (
  lines: List<List<Piece>>,
) {
  ending = each("\n", "\r\n")
  file = lines.map(line => line.map(piece => piece.text).join("") + ending).join("")
  listing = block_like(each("```py", "  ~~~ py", "10. ```"), file)
  expect tutorial.read("`a.py` should look like this:\n{listing}").steps
    == [:clear("a.py", :check(file))]
}
