// Writes steps as Markdown, in the words of ./wordings.
import ./steps { Code }

// `key` and `title` are how the dialog offers it.
pub table Kind | key: Char | title: Str {
  create       | 'c'       | "Create a file"
  add_after    | 'a'       | "Add lines after some text"
  replace      | 'r'       | "Replace a passage"
  append       | 'e'       | "Add to the end of the file"
  prepend      | 't'       | "Add to the top of the file"
  rewrite      | 'w'       | "Replace the file's contents"
  rename       | 'n'       | "Rename the file"
  delete       | 'd'       | "Delete the file"
  check        | 'l'       | "Show a listing of the file"
}

// `caret` is the offset at which the writer will want to type.
pub data Draft { text: Text, caret: Size }

// `quote` is empty if the writer has yet to choose one. A replacement begins as a copy of it, and a
// listing or a rewrite as a copy of the file's `contents`. The whole step is indented by `margin`.
pub fn draft(kind: Kind, file: Str, quote: Str, margin: Size = 0, contents: Code = "") -> Draft {
  language = extension(file)
  (blank, quoted, whole) =
    (block("\n", language), block(quote + "\n", language), block(contents, language))
  parts: List<Text> = match kind {
    :create => ["Create ``:", block("\n", "")]
    :add_after => ["In `{file}`, after:", quoted, "add:", blank]
    :replace => ["In `{file}`, replace:", quoted, "with:", quoted]
    :append => ["Add this to the end of `{file}`:", blank]
    :prepend => ["Add this to the top of `{file}`:", blank]
    :rewrite => ["Replace the contents of `{file}` with:", whole]
    :rename => ["Rename `{file}` to ``."]
    :delete => ["Delete `{file}`."]
    :check => ["Your `{file}` should now look like this:", whole]
  }

  text = laid_out(parts, margin)
  caret = if parts[0].bytes.find_bytes("``") is some(unnamed) {
    margin + unnamed + 1
  } else if parts.size == 1 {
    text.size
  } else {
    last_code_end(if quote.is_empty() { laid_out(parts[..2], margin) } else { text })
  }

  Draft { text, caret }
}

// An empty line of code is indented too, since the writer may be about to type there.
fn laid_out(parts: [Text], margin: Size) -> Text {
  indent = " ".repeat(margin)
  parts.map(part => indent + part.replace("\n", "\n{indent}")).join("\n\n")
}

// The end of the line above the closing fence that the text ends with.
fn last_code_end(text: Str) -> Size { text.cut_last('\n').0.size }

fn extension(file: Str) -> Str {
  ending = file.cut_last('.').1 else ""
  if ending.bytes.all(byte => byte.is_letter() or byte.is_digit()) { ending } else { "" }
}

// The fence is longer than any run of backticks in the code, which therefore can't close it. A CR
// that ends a line is doubled, since one is read as part of the line break.
fn block(code: Code, info: Str) -> Text {
  var fence = "```"
  while code.contains(fence) { fence.push('`') }
  "{fence}{info}\n{code.replace("\r\n", "\r\r\n")}{fence}"
}

// Returns a block to take the place of the one that `opening` begins, with its indentation, any
// list marker and its language.
pub fn block_like(opening: Str, code: Code) -> Text {
  start = opening.bytes.find_where(byte => byte is '`' | '~') else panic("it has a fence")
  info = opening[start..].trim().trim_start_chars("~").replace("`", "")
  var text = copy opening[..start]
  for at, line in block(code, info).split('\n').list() {
    if at > 0 { text.push('\n') }
    if at > 0 and not line.is_empty() { text.add(" ".repeat(start)) }
    text.add(line)
  }

  text
}
