// Which step each line of a reader's file belongs to. Like ./rules, this is only for proofs.
import ./rules { breaks }
import ./steps { Action, Step }

part proofs/origins

// A step, and a line of its new code.
pub spec data Origin { step: Int, line: Int }

// An origin for each line of the file that a reader has after these steps.
pub spec fn origins(history: [Step], name: Text) -> [Origin] {
  claim result.size == breaks(rules.contents(history, name) else [])

  last = history.last() else return []
  earlier = history[..history.size - 1]
  before = origins(earlier, name)
  if not rules.applies(earlier, last) { return before }
  match last {
    :clear(file, action) if file == name => {
      text = rules.contents(earlier, name) else []
      proof counts_lines(text, action)
      origins_after(before, rewritten(text, action), earlier.size)
    }
    :rename(from, to) if to == name => origins(earlier, from)
    :rename(file, _) | :delete(file) if file == name => []
    else => before
  }
}

// The lines from `first` up to `end` give way to `added` new ones.
pub spec data Rewrite { first: Int, end: Int, added: Int }

pub spec fn origins_after(before: [Origin], lines: Rewrite, step: Int) -> [Origin] {
  before.first_items(lines.first)
    + range_list(0, lines.added).map(line => Origin { step, line })
    + before.last_items(before.size - lines.end)
}

// A replacement rewrites every line that its quote touches or skips, even if it leaves one as it
// was.
pub spec fn rewritten(text: [u8], action: Action) -> Rewrite {
  match action {
    :create(lines) | :prepend(lines) => Rewrite { first: 0, end: 0, added: breaks(lines.bytes) }
    :append(lines) => Rewrite { first: breaks(text), end: breaks(text), added: breaks(lines.bytes) }
    :rewrite(lines) => Rewrite { first: 0, end: breaks(text), added: breaks(lines.bytes) }
    :check(_) => Rewrite { first: 0, end: 0, added: 0 }
    :add_after(quote, lines) => {
      (_, end) = rules.passage(text, quote.bytes) else (0, 0)
      below = breaks(text.first_items(end)) + 1
      Rewrite { first: below, end: below, added: breaks(lines.bytes) }
    }
    :replace(quote, lines) => {
      (start, end) = rules.passage(text, quote.bytes) else (0, 0)
      is_whole_lines = (text.get(start - 1) else '\n') == '\n' and text.get(end) == '\n'
      Rewrite {
        first: breaks(text.first_items(start)),
        end: breaks(text.first_items(end)) + 1,
        added: if lines.size == 0 and not is_whole_lines { 1 } else { breaks(lines.bytes) },
      }
    }
  }
}

// An origin never leads a writer astray. Its step is one that applied to this file, under the name
// that it had then, and the line of code that it points at is really there in the file's line.
pub proof fn origins_lead_to_their_text(history: [Step], name: Text) {
  claim every number, origin in origins(history, name) {
    leads_to(origin, history, name, line_of(rules.contents(history, name) else [], number))
  } by {
    origin_holds(history, name, number)
  }
}

spec fn leads_to(origin: Origin, history: [Step], name: Text, line: [u8]) -> Bool {
  0 <= origin.step < history.size
    and rules.applies(history[..origin.step], history[origin.step])
    and history[origin.step] is :clear(file, action)
    and file == name_after(origin.step, history, name)
    and wrote(action, origin.line, line)
}

// What the file that ends up with this name was called just after one of the steps.
spec fn name_after(step: Int, history: [Step], name: Text) -> Text {
  if step < 0 or step >= history.size - 1 { return name }
  (earlier, last) = (history[..history.size - 1], history[history.size - 1])
  if last is :rename(from, to) and to == name and rules.applies(earlier, last) {
    return name_after(step, earlier, from)
  }

  name_after(step, earlier, name)
}

// Only a replacement can write less than a whole line. If it has no code, it leads to the fence.
spec fn wrote(action: Action, number: Int, line: [u8]) -> Bool {
  match action {
    :create(code) | :add_after(_, code) | :append(code) | :prepend(code) | :rewrite(code) => {
      0 <= number < breaks(code.bytes) and line == line_of(code.bytes, number)
    }
    :replace(_, code) => {
      0 <= number < max(breaks(code.bytes), 1) and line.contains(line_of(code.bytes, number))
    }
    :check(_) => false
  }
}

// A line without its break. It's empty if the text has no line with this number.
spec fn line_of(text: [u8], number: Int) -> [u8] {
  claim 0 <= number <= breaks(text) or result == []

  last = text.last() else return []
  earlier = text[..text.size - 1]
  line_of(earlier, number) + if last != '\n' and breaks(earlier) == number { [last] } else { [] }
}
