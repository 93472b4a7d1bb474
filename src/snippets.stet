// Writes steps as Markdown, in the words that ./tutorial reads.

pub type Kind = create | add_after | replace

// `caret` is the offset at which the writer will want to type.
pub data Draft { text: Text, caret: Size }

// `quote` is empty if the writer has yet to choose one. A replacement begins as a copy of it.
pub fn draft(kind: Kind, file: Str, quote: Str) -> Draft {
  language = extension(file)
  (verb, link, code) = match kind {
    :create => return Draft { text: "Create ``:\n\n{block("", "")}", caret: "Create `".size }
    :add_after => ("after", "add", "")
    :replace => ("replace", "with", quote)
  }

  first_half = "In `{file}`, {verb}:\n\n{block(quote, language)}"
  text = "{first_half}\n\n{link}:\n\n{block(code, language)}"
  caret = if file.is_empty() {
    "In `".size
  } else {
    last_code_end(if quote.is_empty() { first_half } else { text })
  }

  Draft { text, caret }
}

// The end of the line above the closing fence that the text ends with.
fn last_code_end(text: Str) -> Size { text.cut_last('\n').0.size }

fn extension(file: Str) -> Str {
  ending = file.cut_last('.').1 else ""
  if ending.bytes.all(byte => byte.is_letter() or byte.is_digit()) { ending } else { "" }
}

// The fence is longer than any run of backticks in the code, which therefore can't close it.
fn block(code: Str, info: Str) -> Text {
  var fence = "```"
  while code.contains(fence) { fence.push('`') }
  "{fence}{info}\n{code}\n{fence}"
}

// Returns a block to take the place of the one that `opening` begins, with its indentation and its
// language.
pub fn block_like(opening: Str, code: Str) -> Text {
  indent = opening[..opening.bytes.skip(0, " ")]
  info = opening.trim().trim_start_chars("~").replace("`", "")
  block(code, info)
    .split('\n')
    .map(line => if line.is_empty() { "" } else { indent + line })
    .join("\n")
}
