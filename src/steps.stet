// The steps of a tutorial, and what one does to a file's text.
import ./dots { Sides }
import ./file_names { FileName }
import ./origin_rules { Rewrite }
import ./rules { breaks }

// Text that a step looks for. Nobody can see an empty line at the edge of a code block, so a quote
// never begins or ends with one.
pub type Quote = Text where it.size > 0 and it[0] != '\n' and it[it.size - 1] != '\n'

// A code block's contents, in which each line ends with a line break.
pub type Code = Text where it.size == 0 or it[it.size - 1] == '\n'

// A `check` is a listing, which the reader compares with their file.
pub type Action =
  | create(lines: Code)
  | add_after(quote: Quote, lines: Code)
  | replace(quote: Quote, lines: Code)
  | append(lines: Code)
  | prepend(lines: Code)
  | rewrite(lines: Code)
  | check(listing: Code)

// A step is garbled if the tutorial doesn't say clearly what to do.
pub type Step =
  | clear(file: FileName, action: Action)
  | rename(file: FileName, to: FileName)
  | delete(file: FileName)
  | garbled(file: FileName?)

pub fn Step.file(self) -> Text? {
  match self {
    :clear(file, _) | :rename(file, _) | :delete(file) => file
    :garbled(file) => file
  }
}

// Its file, and then a rename's new name.
pub fn Step.names(self) -> List<Text> {
  match self {
    :rename(from, to) => [from, to]
    else => if @file() is some(name) { [name] } else { [] }
  }
}

pub fn Step.quote(self) -> Quote? {
  if self is :clear(_, :add_after(quote, _) | :replace(quote, _)) { quote } else { none }
}

// In a `name_clash`, either the `other` file's name or the new one would be a folder's too. In
// `unclear_dots`, a replacement's quote skips lines, and its new code seems to as well.
pub type Problem =
  | garbled
  | file_exists
  | name_clash(other: Text)
  | no_file
  | quote_missing
  | quote_repeated
  | unclear_dots
  | differs

// The bytes from `start` up to `end` give way to `text`.
pub data Change { start: Size, end: Size, text: Text }

// The lines of a file that a change rewrites.
pub spec fn Change.lines(self, file: [u8]) -> Rewrite {
  open_lines = if (file.get(@end - 1) else '\n') == '\n' { 0 } else { 1 }
  Rewrite {
    first: breaks(file.first_items(@start)),
    end: breaks(file.first_items(@end)) + open_lines,
    added: breaks(@text.bytes) + open_lines,
  }
}

// Works out the change that an action makes to a file, which is none if the reader lacks it.
pub fn plan(file: Str?, action: Action) -> Change fails Problem {
  spec before = (file else "").bytes
  claim succeeds == rules.can_follow(file?.bytes, action)
  claim if succeeds { result.start <= result.end <= before.size }
  claim if succeeds {
    before[..result.start] + result.text.bytes + before[result.end..]
      == rules.followed(before, action)
  }

  claim if succeeds and rules.has_whole_lines(before) {
    result.lines(before) == origin_rules.rewritten(before, action)
  }

  text = file else {
    :create(lines) = action else fail Problem.no_file
    return Change { start: 0, end: 0, text: lines }
  }

  match action {
    :create(_) => fail Problem.file_exists
    :add_after(quote, lines) => addition(text, find_once(text, quote).end, lines)
    :replace(quote, lines) => {
      passage = find_once(text, quote)
      if passage.sides is not none and not dots.lines_in(lines).is_empty() {
        fail Problem.unclear_dots
      }

      replacement(text, passage.start, passage.end, lines)
    }
    :append(lines) => Change { start: text.size, end: text.size, text: lines }
    :prepend(lines) => Change { start: 0, end: 0, text: lines }
    :rewrite(lines) => Change { start: 0, end: text.size, text: lines }
    :check(listing) => {
      if listing != text { fail Problem.differs }
      Change { start: 0, end: 0, text: "" }
    }
  }
}

// The bytes of a file that a quote stands for. It has `sides` if the quote skips some of them.
pub data Passage { start: Size, end: Size, sides: Sides? = none }

// Of the passages that a quote fits, returns the one that begins first, and then ends first.
pub fn find_first(text: Str, quote: Quote) -> Passage? {
  claim (result is none) == (rules.passage(text.bytes, quote.bytes) is none)
  claim if result is some(found) {
    rules.passage(text.bytes, quote.bytes) == (found.start, found.end)
      and (found.sides is not none) == rules.skips(text.bytes, quote.bytes)
  }

  if text.bytes.find_bytes(quote.bytes) is some(start) {
    return Passage { start, end: start + quote.size }
  }

  find_around(text, try dots.sides(quote))
}

pub fn find_around(text: Str, sides: Sides) -> Passage? {
  start = try text.bytes.find_bytes(sides.above.bytes)
  skipped = start + sides.above.size
  last_break = skipped + try text.bytes[skipped..].find_bytes(sides.below.bytes)
  Passage { start, end: last_break + sides.below.size, sides }
}

// Passages that overlap count separately, so "aa" is repeated in "aaa".
pub fn find_once(text: Str, quote: Quote) -> Passage fails Problem {
  claim succeeds == rules.fits_once(text.bytes, quote.bytes)
  claim if succeeds {
    rules.passage(text.bytes, quote.bytes) == (result.start, result.end)
      and (result.sides is not none) == rules.skips(text.bytes, quote.bytes)
  }

  first = find_first(text, quote) else fail Problem.quote_missing
  is_repeated = if first.sides is some(sides) {
    last_break = first.end - sides.below.size
    text.bytes[first.start + 1..last_break].contains(sides.above.bytes)
      or text.bytes[last_break + 1..].contains(sides.below.bytes)
  } else {
    text.bytes[first.start + 1..].contains(quote.bytes)
  }

  if is_repeated { fail Problem.quote_repeated }
  first
}

fn addition(text: Str, quote_end: Size, lines: Str) -> Change {
  below = if text.bytes[quote_end..].find('\n') is some(n) { quote_end + n + 1 } else { text.size }
  Change { start: below, end: below, text: lines }
}

fn replacement(text: Str, start: Size, end: Size, lines: Str) -> Change {
  is_whole_lines = (start == 0 or text[start - 1] == '\n') and text.get(end) == '\n'
  if is_whole_lines and lines.is_empty() { return Change { start, end: end + 1, text: "" } }
  Change { start, end, text: lines.trim_suffix("\n") }
}
