// Reads one step from a tutorial's blocks. It takes all of the step's blocks before it judges them,
// so that one mistake is one broken step.
import ./file_names { FileName }
import ./instructions { Reading, Setting }
import ./lines { Span }
import ./markdown { Block }
import ./near_misses { NearMiss }
import ./prose { Printed }
import ./steps { Action, Quote, Step }
import ./wordings { Body, Verb }

// Why a step is garbled.
pub type Mistake =
  | near_miss(NearMiss)
  | no_block
  | no_connector(Verb)
  | open_fence
  | unclear_quote
  | bad_name
  | folder

// Where a step is printed. `code` is the block that has its new text.
pub data Location { lines: Span, quote: Span? = none, code: Span? = none, mistake: Mistake? = none }

// `taken` is how many blocks the step has besides its first.
pub data Parsed { step: Step, location: Location, taken: Size }

// Returns none if no step begins with the `first` block. `defined` has the labels of links, and
// `named` has the files of the steps above.
pub fn read(first: Block, below: [Block], defined: Set<Text>, named: Set<Text>) -> Parsed? {
  claim if result is some(parsed) {
    first.is_printed()
      and can_take(below, parsed.taken)
      and parsed.location.lines.last
        == if parsed.taken == 0 { first.last } else { below[parsed.taken - 1].last }
  }

  words = try words_of(first, defined)
  reading = try instructions.read(words, setting_of(first), has_code_below(first, below), named)
  parts = parts_in(below, reading.body, defined)
  last = below[..parts.size].last()?.last else first.last

  // A near miss of a removal may be on another file than the quote of the step that it takes in.
  has_quote = parts.connector is not none and reading.meaning is not :near_miss(:removal)
  var location = Location {
    lines: Span { first: first.first + reading.line, last },
    quote: if has_quote { fenced_span(parts.quote) } else { none },
    code: fenced_span(parts.code),
  }

  step: Step = step_of(reading, parts) catch mistake {
    location.mistake = mistake
    :garbled(valid(reading.file) else valid(reading.new_name))
  }

  Parsed { step, location, taken: parts.size }
}

// Whether the step with this quote says "replace:" above it or "with:" below it, even if it's
// garbled. `all` has the tutorial's blocks.
pub fn says_replace(all: [Block], quote: Span) -> Bool {
  defined = markdown.labels_in(all)
  above = all.last_where(block => block.is_printed() and block.last < quote.first)
    else panic("a quote is below its paragraph")
  below = all.first_where(block => block.is_printed() and block.first > quote.last)
    else panic("a quote is above its connector")
  is_replace = words_of(above, defined) is some(words)
    and instructions.read(words, setting_of(above), true, Set())?.meaning == :instruction(:replace)
  is_replace or connector_in(below, defined) == :replace
}

// A step never takes a heading, and ends with a block that's printed.
spec fn can_take(below: [Block], count: Size) -> Bool {
  count <= below.size
    and (count == 0 or below[count - 1].is_printed())
    and every block in below[..count] { block.content is not :heading(..) }
}

// The words of a paragraph or a heading.
fn words_of(block: Block, defined: Set<Text>) -> Printed? {
  match block.content {
    :prose(typed) => prose.print(typed.text, defined)
    :heading(_, title) => prose.print(title.trim_end_chars("#"), defined)
    :fenced(_) | :stray_code | :rule | :comment | :definitions(_) => none
  }
}

// It's for a block that has words.
fn setting_of(block: Block) -> Setting {
  :prose(typed) = block.content else return :heading
  match typed.form {
    :plain => :paragraph
    :indented => :indented
    :underlined => :heading
  }
}

fn is_indented(block: Block) -> Bool { block.content is :prose(typed) and typed.form is :indented }

// Whether it's printed as code, but can't be a step's.
fn is_stray(block: Block) -> Bool { block.content is :stray_code or is_indented(block) }

// Indented lines below indented lines are more of the same code.
fn has_code_below(block: Block, below: [Block]) -> Bool {
  next = below.first_where(each => each.is_printed()) else return false
  if is_indented(next) { not is_indented(block) } else { next.content is :fenced(_) | :stray_code }
}

// As much of a step's body as is there, which is `size` blocks. The quote and the code are each one
// fenced block or any number of stray ones, after any blocks that aren't printed.
data Parts { quote: [Block], connector: Verb?, code: [Block], size: Size }

fn parts_in(below: [Block], body: Body, defined: Set<Text>) -> Parts {
  from below
  claim can_take(below, result.size)

  empty = Parts { quote: below[..0], connector: none, code: below[..0], size: 0 }
  if body is :nothing { return empty }
  first = leading_code(below)
  if body is :code or first.is_empty() { return Parts { ..empty, code: first, size: first.size } }
  at = first.size + unprinted_count(below[first.size..])
  connector = if below.get(at) is some(next) { connector_in(next, defined) } else { none }
  if connector is none { return Parts { ..empty, quote: first, size: first.size } }
  code = leading_code(below[at + 1..])
  Parts { quote: first, connector, code, size: at + 1 + code.size }
}

fn leading_code(blocks: [Block]) -> [Block] {
  claim can_take(blocks, result.size)

  start = unprinted_count(blocks)
  if blocks.get(start)?.content is some(:fenced(_)) { return blocks[..=start] }
  end = blocks.find_where(block => block.is_printed() and not is_stray(block)) else blocks.size
  last = blocks[..end].find_last_where(is_stray) else return blocks[..0]
  blocks[..=last]
}

// How many of the first blocks aren't printed. Those may come between the parts of a step.
fn unprinted_count(blocks: [Block]) -> Size {
  blocks.find_where(block => block.is_printed()) else blocks.size
}

fn connector_in(block: Block, defined: Set<Text>) -> Verb? {
  words = try words_of(block, defined)
  if setting_of(block) is :heading { none } else { wordings.read_connector(words) }
}

fn fenced_span(blocks: [Block]) -> Span? {
  if blocks.last() is some(block) and block.content is :fenced(_) { block.span() } else { none }
}

// The writer is told of just one mistake, which is the first that this finds.
fn step_of(reading: Reading, parts: Parts) -> Step fails Mistake {
  verb = match reading.meaning {
    :instruction(verb) => verb
    :near_miss(near_miss) => fail Mistake.near_miss(near_miss)
  }

  has_quote = verb.body is :quote_and_code
  quoted = if has_quote { code_in(parts.quote).trim_suffix("\n") } else { "" }
  if has_quote and parts.connector is none { fail Mistake.no_connector(verb) }
  code = if verb.has_code() { code_in(parts.code) } else { "" }
  if has_quote and parts.connector != verb { fail Mistake.no_connector(verb) }

  if not verb.has_code() and reading.file?.ends_with("/") == true { fail Mistake.folder }
  file = valid(reading.file) else fail Mistake.bad_name
  action: Action = match verb {
    :create => :create(code)
    :add_after => :add_after(Quote.of(quoted) else fail Mistake.unclear_quote, code)
    :replace => :replace(Quote.of(quoted) else fail Mistake.unclear_quote, code)
    :append => :append(code)
    :prepend => :prepend(code)
    :rewrite => :rewrite(code)
    :check => :check(code)
    :rename => return :rename(file, valid(reading.new_name) else fail Mistake.bad_name)
    :delete => return :delete(file)
  }

  :clear(file, action)
}

fn code_in(blocks: [Block]) -> Str fails Mistake {
  some(:fenced(fenced)) = blocks.last()?.content else fail Mistake.no_block
  if not fenced.is_closed { fail Mistake.open_fence }
  fenced.code
}

fn valid(name: Text?) -> FileName? { FileName.of(try name) }
