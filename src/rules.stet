// What a careful reader does with a tutorial. The code is proved against these definitions, so they
// share nothing with it but its types.
import ./steps { Action, Step }

pub spec fn occurs_once(text: [u8], quote: [u8]) -> Bool {
  any at in 0..text.size {
    appears_at(text, quote, at)
      and every other in 0..text.size { other == at or not appears_at(text, quote, other) }
  }
}

// Where each line begins that has only three dots, with any spaces or tabs around them.
pub spec fn dotted_lines(text: [u8]) -> [Int] {
  range_list(0, text.size).filter(at => is_dotted_line(text, at))
}

pub spec fn is_dotted_line(text: [u8], at: Int) -> Bool {
  0 <= at < text.size
    and (at == 0 or text[at - 1] == '\n')
    and text[at..].cut('\n').0.trim_chars(ascii_set(" \t")) == "...".bytes
}

// The text above a quote's dots and the text below them, each with the line break that's between.
// It's none unless there's just one line of dots, and that's neither the first nor the last.
pub spec fn sides(quote: [u8]) -> ([u8], [u8])? {
  [start] = dotted_lines(quote) else return none
  length = quote[start..].find('\n') else return none
  if start == 0 { none } else { (quote[..start], quote[start + length..]) }
}

pub spec fn skips(text: [u8], quote: [u8]) -> Bool {
  not text.contains(quote) and sides(quote) is not none
}

// Whether the text has one side at `start`, then one or more whole lines, the last of which ends at
// `last_break`, and then the other side.
pub spec fn surrounds(text: [u8], above: [u8], below: [u8], start: Int, last_break: Int) -> Bool {
  appears_at(text, above, start)
    and start + above.size <= last_break
    and appears_at(text, below, last_break)
}

pub spec fn surrounds_once(text: [u8], above: [u8], below: [u8]) -> Bool {
  any start in 0..text.size {
    any last_break in 0..text.size {
      surrounds(text, above, below, start, last_break) and every other_start in 0..text.size {
        every other_break in 0..text.size {
          other_start == start and other_break == last_break
            or not surrounds(text, above, below, other_start, other_break)
        }
      }
    }
  }
}

// Whether there's exactly one passage that the quote could stand for.
pub spec fn fits_once(text: [u8], quote: [u8]) -> Bool {
  if skips(text, quote) and sides(quote) is some((above, below)) {
    surrounds_once(text, above, below)
  } else {
    occurs_once(text, quote)
  }
}

// Where the first such passage begins and ends.
pub spec fn passage(text: [u8], quote: [u8]) -> (Int, Int)? {
  if text.find_bytes(quote) is some(start) { return (start, start + quote.size) }
  (above, below) = sides(quote) else return none
  start = text.find_bytes(above) else return none
  distance = text[start + above.size..].find_bytes(below) else return none
  (start, start + above.size + distance + below.size)
}

// `file` is none if the reader doesn't have it.
pub spec fn can_follow(file: [u8]?, action: Action) -> Bool {
  match action {
    :create(_) => file is none
    :add_after(quote, _) => file is some(text) and fits_once(text, quote.bytes)
    :replace(quote, lines) => {
      file is some(text)
        and fits_once(text, quote.bytes)
        and (not skips(text, quote.bytes) or dotted_lines(lines.bytes).is_empty())
    }
    :append(_) | :prepend(_) | :rewrite(_) => file is not none
    :check(listing) => file == listing.bytes
  }
}

// The file after an action that can be followed.
pub spec fn followed(text: [u8], action: Action) -> [u8] {
  match action {
    :create(lines) | :rewrite(lines) => lines.bytes
    :append(lines) => text + lines.bytes
    :prepend(lines) => lines.bytes + text
    :check(_) => text
    :add_after(quote, lines) => {
      (_, end) = passage(text, quote.bytes) else return text
      line_break = text[end..].find('\n') else return text + lines.bytes
      text[..end + line_break + 1] + lines.bytes + text[end + line_break + 1..]
    }
    :replace(quote, lines) => {
      (start, end) = passage(text, quote.bytes) else return text
      before = text[..start]
      after = text[end..]

      // Whole lines that are replaced by nothing leave no empty line behind.
      if lines.size == 0 and (before.last() else '\n') == '\n' and after.first() == '\n' {
        return before + after[1..]
      }

      // The rest of the quote's last line follows the new text, and brings its own line break.
      before
        + (if lines.bytes.last() == '\n' { lines.bytes[..lines.size - 1] } else { lines.bytes })
        + after
    }
  }
}

// Whether a reader who has been through the `earlier` steps can follow this one.
pub spec fn applies(earlier: [Step], step: Step) -> Bool {
  match step {
    :clear(name, action) => {
      can_follow(contents(earlier, name), action)
        and not (action is :create(_) and clashes(earlier, name))
    }
    :rename(from, to) => {
      contents(earlier, from) is not none
        and contents(earlier, to) is none
        and not clashes(earlier, to)
    }
    :delete(name) => contents(earlier, name) is not none
    :garbled(_) => false
  }
}

// Whether a new file with this name would make some name both a file's and a folder's.
pub spec fn clashes(earlier: [Step], name: Text) -> Bool {
  any other: Text {
    contents(earlier, other) is not none and are_nested(name, other)
  }
}

pub spec fn are_nested(a: Text, b: Text) -> Bool {
  is_in_folder(a.bytes, b.bytes) or is_in_folder(b.bytes, a.bytes)
}

pub spec fn is_in_folder(name: [u8], folder: [u8]) -> Bool {
  folder.size < name.size and name[..folder.size] == folder and name[folder.size] == '/'
}

pub spec fn all_apply(history: [Step]) -> Bool {
  every i in 0..history.size { applies(history[..i], history[i]) }
}

// The file that a reader has after these steps, having skipped any that they couldn't follow.
pub spec fn contents(history: [Step], name: Text) -> [u8]? {
  claim has_whole_lines(result else [])

  last = history.last() else return none
  earlier = history[..history.size - 1]
  before = contents(earlier, name)
  if not applies(earlier, last) { return before }
  match last {
    :clear(file, action) if file == name => followed(before else [], action)
    :rename(from, to) if to == name => contents(earlier, from)
    :rename(file, _) | :delete(file) if file == name => none
    else => before
  }
}

pub spec fn breaks(text: [u8]) -> Int { text.count(byte => byte == '\n') }

pub spec fn has_whole_lines(text: [u8]) -> Bool { text.size == 0 or text[text.size - 1] == '\n' }

// Whether any of these steps on this name couldn't be followed, or brought it an uncertain file.
pub spec fn is_uncertain(history: [Step], name: Text) -> Bool {
  last = history.last() else return false
  earlier = history[..history.size - 1]
  if is_uncertain(earlier, name) { return true }
  if not applies(earlier, last) { return is_about(last, name) }
  last is :rename(from, to) and to == name and is_uncertain(earlier, from)
}

pub spec fn is_about(step: Step, name: Text) -> Bool {
  match step {
    :clear(file, _) | :delete(file) => file == name
    :rename(from, to) => from == name or to == name
    :garbled(file) => file == name
  }
}

// Whether a quote begins or ends between two characters of a name or a number.
pub spec fn splits_word(text: [u8], quote: [u8]) -> Bool {
  (start, end) = passage(text, quote) else return false
  is_in_word(text, start - 1) and is_in_word(text, start)
    or is_in_word(text, end - 1) and is_in_word(text, end)
}

spec fn is_in_word(text: [u8], at: Int) -> Bool {
  text.get(at) is some('a'..='z' | 'A'..='Z' | '0'..='9' | '_')
}

// Whether a path that's looked up in a folder is sure to lead below it. It doesn't begin at the
// root, it never goes up, and it has none of the backslashes that some systems take for slashes.
pub spec fn stays_inside(path: [u8]) -> Bool {
  path.size > 0
    and path[0] != '/'
    and not path.has('\\')
    and every at in 0..path.size { not goes_up_at(path, at) }
}

pub spec fn goes_up_at(path: [u8], at: Int) -> Bool {
  0 <= at <= path.size - 2
    and (at == 0 or path[at - 1] == '/')
    and path[at] == '.'
    and path[at + 1] == '.'
    and (at + 2 == path.size or path[at + 2] == '/')
}
