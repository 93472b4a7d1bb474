// Writes steps as Markdown, in the words that ./tutorial reads.
import ./steps { Code }

pub type Kind = create | add_after | replace

// `caret` is the offset at which the writer will want to type.
pub data Draft { text: Text, caret: Size }

// `quote` is empty if the writer has yet to choose one. A replacement begins as a copy of it. The
// whole step is indented by `margin`.
pub fn draft(kind: Kind, file: Str, quote: Str, margin: Size = 0) -> Draft {
  language = extension(file)
  (verb, link, code) = match kind {
    :create => {
      return Draft {
        text: captioned("Create ``:", block("\n", ""), margin),
        caret: margin + "Create `".size,
      }
    }
    :add_after => ("after", "add", "")
    :replace => ("replace", "with", quote)
  }

  first_half = captioned("In `{file}`, {verb}:", block(quote + "\n", language), margin)
  text = first_half + "\n\n" + captioned("{link}:", block(code + "\n", language), margin)
  caret = if file.is_empty() {
    margin + "In `".size
  } else {
    last_code_end(if quote.is_empty() { first_half } else { text })
  }

  Draft { text, caret }
}

// An empty line of code is indented too, since the writer may be about to type there.
fn captioned(sentence: Str, fenced: Str, margin: Size) -> Text {
  indent = " ".repeat(margin)
  "{indent}{sentence}\n\n{indent}{fenced.replace("\n", "\n{indent}")}"
}

// The end of the line above the closing fence that the text ends with.
fn last_code_end(text: Str) -> Size { text.cut_last('\n').0.size }

fn extension(file: Str) -> Str {
  ending = file.cut_last('.').1 else ""
  if ending.bytes.all(byte => byte.is_letter() or byte.is_digit()) { ending } else { "" }
}

// The fence is longer than any run of backticks in the code, which therefore can't close it. A CR
// that ends a line is doubled, since one is read as part of the line break.
fn block(code: Code, info: Str) -> Text {
  var fence = "```"
  while code.contains(fence) { fence.push('`') }
  "{fence}{info}\n{code.replace("\r\n", "\r\r\n")}{fence}"
}

// Returns a block to take the place of the one that `opening` begins, with its indentation, any
// list marker and its language.
pub fn block_like(opening: Str, code: Code) -> Text {
  start = opening.bytes.find_where(byte => byte is '`' | '~') else panic("it has a fence")
  info = opening[start..].trim().trim_start_chars("~").replace("`", "")
  var text = copy opening[..start]
  for at, line in block(code, info).split('\n').list() {
    if at > 0 { text.push('\n') }
    if at > 0 and not line.is_empty() { text.add(" ".repeat(start)) }
    text.add(line)
  }

  text
}
