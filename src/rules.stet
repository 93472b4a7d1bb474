// What a careful reader does with a tutorial. The code is proved against these definitions, so they
// share nothing with it but its types.
import ./steps { Action }

pub spec fn occurs_once(text: [u8], quote: [u8]) -> Bool {
  any at in 0..text.size {
    appears_at(text, quote, at)
      and every other in 0..text.size { other == at or not appears_at(text, quote, other) }
  }
}

// `file` is none if the reader doesn't have it.
pub spec fn can_follow(file: [u8]?, action: Action) -> Bool {
  match action {
    :create(_) => file is none
    :add_after(quote, _) | :replace(quote, _) => {
      file is some(text) and occurs_once(text, quote.bytes)
    }
  }
}

// The file after an action that can be followed.
pub spec fn followed(text: [u8], action: Action) -> [u8] {
  match action {
    :create(lines) => lines.bytes
    :add_after(quote, lines) => {
      start = text.find_bytes(quote.bytes) else return text
      end = start + quote.size
      line_break = text[end..].find('\n') else return text + lines.bytes
      text[..end + line_break + 1] + lines.bytes + text[end + line_break + 1..]
    }
    :replace(quote, lines) => {
      start = text.find_bytes(quote.bytes) else return text
      before = text[..start]
      after = text[start + quote.size..]

      // Whole lines that are replaced by nothing leave no empty line behind.
      if lines.size == 0 and (before.last() else '\n') == '\n' and after.first() == '\n' {
        return before + after[1..]
      }

      // The rest of the quote's last line follows the new text, and brings its own line break.
      before
        + (if lines.bytes.last() == '\n' { lines.bytes[..lines.size - 1] } else { lines.bytes })
        + after
    }
  }
}
