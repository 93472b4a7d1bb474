// Reads the steps and chapters out of a tutorial's printed text.
import ./file_names { FileName }
import ./instructions { Reading, Setting }
import ./markdown { Block }
import ./near_misses { NearMiss }
import ./prose { Printed }
import ./steps { Action, Quote, Step }
import ./wordings { Verb }

// Why a step is garbled.
pub type Mistake =
  | near_miss(NearMiss)
  | no_block
  | no_connector(Verb)
  | open_fence
  | unclear_quote
  | bad_name
  | folder

// The lines from `first` to `last`, which count from 0. A code block's include its fences.
pub data Span { first: Size, last: Size }

pub fn Span.has(self, line: Int) -> Bool { @first <= line <= @last }

// Where a step is printed. `code` is the block that has its new text. It `is_replace` if it says
// "replace:" or "with:", even if it's garbled.
pub data Place {
  lines: Span,
  quote: Span? = none,
  code: Span? = none,
  is_replace: Bool = false,
  mistake: Mistake? = none,
}

// `first_step` is how many steps come before the chapter.
pub data Chapter { title: Text, first_step: Size }

// `places` has an entry for each step.
pub type Tutorial {
  pub readonly steps: List<Step> = [],
  pub readonly places: List<Place> = [],
  pub readonly chapters: List<Chapter> = [],
}
  claim @places.size == @steps.size
  claim every chapter in @chapters { chapter.first_step <= @steps.size }
  claim every i in 1..@chapters.size { @chapters[i - 1].first_step <= @chapters[i].first_step }

pub fn read(text: Str) -> Tutorial {
  claim has_chapters_of(result, markdown.blocks(text))

  from_blocks(markdown.blocks(text))
}

// Each top heading begins a chapter, and the steps before it are those that are printed above it.
spec fn has_chapters_of(tutorial: Tutorial, all: [Block]) -> Bool {
  headings = all.filter(block => block.content is :heading(1, _))
  tutorial.chapters.size == headings.size and every i, heading in headings {
    heading.content is :heading(_, title)
      and tutorial.chapters[i].title == title
      and every step, place in tutorial.places {
        (step < tutorial.chapters[i].first_step) == (place.lines.last < heading.first)
      }
  }
}

pub fn from_blocks(all: [Block]) -> Tutorial {
  claim if markdown.are_in_order(all) { has_chapters_of(result, all) }

  printed = all.filter(block => block.content is not :comment | :definitions(_))
  defined = labels_in(all)
  var tutorial = Tutorial {}, named = Set<Text>(), at = 0

  // Leaving out what isn't printed keeps the blocks in order, and keeps every heading.
  prove if markdown.are_in_order(all) { markdown.are_in_order(printed) }
  prove printed.filter(block => block.content is :heading(1, _))
    == all.filter(block => block.content is :heading(1, _))
  while at < printed.size {
    invariant if markdown.are_in_order(printed) { has_chapters_of(tutorial, printed[..at]) }
    invariant if markdown.are_in_order(printed) {
      every place in tutorial.places { at > 0 and place.lines.last <= printed[at - 1].last }
    }

    block = printed[at]
    at += 1
    if block.content is :heading(1, title) {
      tutorial.chapters.push(Chapter { title, first_step: tutorial.steps.size })
    }

    var parser = StepParser { rest: printed[at..], place: Place { lines: span(block) }, defined }
    step = parser.read_step(block, named) else continue
    named.extend(step.names())
    tutorial.steps.push(step)
    tutorial.places.push(parser.place)
    end = printed.size - parser.rest.size

    // A step takes no heading, so the chapters stay the same.
    prove every each in printed[at..end] { each.content is not :heading(..) }
    prove printed[at..end].filter(each => each.content is :heading(1, _)).is_empty()
    prove printed[..end].filter(each => each.content is :heading(1, _))
      == printed[..at].filter(each => each.content is :heading(1, _))
    at = end
  }

  tutorial
}

pub fn span(block: Block) -> Span { Span { first: block.first, last: block.last } }

// A link may use a definition from anywhere in the tutorial.
fn labels_in(all: [Block]) -> Set<Text> {
  var found = Set<Text>()
  for block in all {
    if block.content is :definitions(labels) { found.extend(labels) }
  }

  found
}

// The words of a paragraph or a heading.
fn words_of(block: Block, defined: Set<Text>) -> Printed? {
  match block.content {
    :prose(typed) => prose.print(typed.text, defined)
    :heading(_, title) => prose.print(title.trim_end_chars("#"), defined)
    :fenced(_) | :stray_code | :rule | :comment | :definitions(_) => none
  }
}

fn is_paragraph(block: Block) -> Bool {
  block.content is :prose(typed) and typed.form is not :underlined
}

fn setting_of(block: Block) -> Setting {
  if is_indented(block) { :indented } else if is_paragraph(block) { :paragraph } else { :heading }
}

fn connector_in(block: Block, defined: Set<Text>) -> Verb? {
  if is_paragraph(block) { wordings.read_connector(try words_of(block, defined)) } else { none }
}

// Whether it's printed as code, but can't be a step's.
fn is_stray(block: Block) -> Bool { block.content is :stray_code or is_indented(block) }

fn is_indented(block: Block) -> Bool { block.content is :prose(typed) and typed.form is :indented }

// `rest` is the blocks that the step hasn't taken, and `place` covers those that it has. `defined`
// has the labels of links.
type StepParser { rest: [Block], place: Place, defined: read Set<Text> }

// Whether it has only moved on from `earlier`, past no heading, and its place ends where it
// stopped.
spec fn StepParser.follows(self, earlier: StepParser) -> Bool {
  taken = earlier.rest.size - @rest.size
  taken >= 0
    and @rest == earlier.rest[taken..]
    and (every block in earlier.rest[..taken] { block.content is not :heading(..) })
    and @place.lines.last
      == if taken == 0 { earlier.place.lines.last } else { earlier.rest[taken - 1].last }
}

// Returns none if no step begins with this block. `named` has the files of the steps above it.
fn StepParser.read_step(edit self, first: Block, named: Set<Text>) -> Step? {
  claim @follows(old self)
  claim result is not none or @rest == old @rest

  words = try words_of(first, @defined)
  reading = try instructions.read(words, setting_of(first), @has_code_below(first), named)
  @place.lines.first += reading.line
  @read_rest(reading) catch mistake {
    @note(mistake)
    :garbled(valid(reading.file) else valid(reading.new_name))
  }
}

fn valid(name: Text?) -> FileName? { FileName.of(try name) }

// Indented lines below indented lines are more of the same code.
fn StepParser.has_code_below(self, block: Block) -> Bool {
  next = @rest.first() else return false
  @is_at_fence() or is_stray(next) and not (is_indented(block) and is_indented(next))
}

fn StepParser.is_at_fence(self) -> Bool { @rest.first()?.content is some(:fenced(_)) }

// It takes all of the step's blocks before it judges them, so that one mistake is one broken step.
fn StepParser.read_rest(edit self, reading: Reading) -> Step fails Mistake {
  claim @follows(old self)

  if reading.meaning is :near_miss(near_miss) { @note(:near_miss(near_miss)) }
  var code = if reading.body is :nothing { "" } else { @read_code() }, quoted = ""
  if reading.body is :quote_and_code {
    wanted: Verb = if reading.meaning is :instruction(verb) { verb } else { :add_after }
    connector = if @rest.first() is some(block) { connector_in(block, @defined) } else { none }
    if connector is none { fail Mistake.no_connector(wanted) }
    @advance()
    if reading.meaning is not :near_miss(:removal) { @place.quote = @place.code }
    (@place.code, @place.is_replace) = (none, wanted is :replace or connector == :replace)
    quoted = code.trim_suffix("\n")
    code = @read_code()
    if connector != wanted { fail Mistake.no_connector(wanted) }
  }

  if @place.mistake is some(mistake) { fail mistake }
  :instruction(verb) = reading.meaning else panic("a near miss is a mistake")
  if not verb.has_code() and reading.file?.ends_with("/") == true { fail Mistake.folder }
  file = valid(reading.file) else fail Mistake.bad_name
  action: Action = match verb {
    :create => :create(code)
    :add_after => :add_after(Quote.of(quoted) else fail Mistake.unclear_quote, code)
    :replace => :replace(Quote.of(quoted) else fail Mistake.unclear_quote, code)
    :append => :append(code)
    :prepend => :prepend(code)
    :rewrite => :rewrite(code)
    :check => :check(code)
    :rename => return :rename(file, valid(reading.new_name) else fail Mistake.bad_name)
    :delete => return :delete(file)
  }

  :clear(file, action)
}

// The writer is told of a step's first mistake.
fn StepParser.note(edit self, mistake: Mistake) {
  if @place.mistake is none { @place.mistake = mistake }
}

// If the code can't be a step's, it takes it all the same, and notes the mistake.
fn StepParser.read_code(edit self) -> Text fails Mistake {
  claim @follows(old self)

  block = @rest.first() else fail Mistake.no_block
  if is_stray(block) {
    @skip_stray_code()
    @note(:no_block)
    return ""
  }

  :fenced(fenced) = block.content else fail Mistake.no_block
  @place.code = span(block)
  @advance()
  if not fenced.is_closed { @note(:open_fence) }
  fenced.code
}

fn StepParser.skip_stray_code(edit self) {
  claim @follows(old self)

  while @rest.first() is some(block) and is_stray(block) { @advance() }
}

fn StepParser.advance(edit self) {
  @place.lines.last = @rest[0].last
  @rest = @rest[1..]
}
