// Tutorials for the tests.

pub fn create(file: Str, code: Str) -> Text { "Create `{file}`:\n```\n{code}```\n" }

pub fn add_after(file: Str, quote: Str, code: Str) -> Text {
  "In `{file}`, after:\n```\n{quote}\n```\nadd:\n```\n{code}```\n"
}

pub fn replacing(file: Str, quote: Str, code: Str) -> Text {
  "In `{file}`, replace:\n```\n{quote}\n```\nwith:\n```\n{code}```\n"
}
