// Tutorials for the tests.

pub fn create(file: Str, code: Str) -> Text { "Create `{file}`:\n```\n{code}```\n" }

pub fn add_after(file: Str, quote: Str, code: Str) -> Text {
  "In `{file}`, after:\n```\n{quote}\n```\nadd:\n```\n{code}```\n"
}

pub fn replacing(file: Str, quote: Str, code: Str) -> Text {
  "In `{file}`, replace:\n```\n{quote}\n```\nwith:\n```\n{code}```\n"
}

pub fn above(sentence: Str, code: Str) -> Text { "{sentence}\n```\n{code}```\n" }

// Fills each line with as many words as fit, and begins all but the first with `indent`.
pub fn wrapped(paragraph: Str, width: Int, indent: Str = "") -> Text {
  var text = "", column = 0
  for word in paragraph.words() {
    is_full = column + 1 + word.size > width
    if column > 0 {
      text.add(if is_full { "\n{indent}" } else { " " })
    }

    column = if column == 0 or is_full { word.size } else { column + 1 + word.size }
    text.add(word)
  }

  text
}
