// Reads the steps and chapters out of a tutorial's printed text.
import ./file_names { FileName }
import ./instructions { Instruction, Verb }
import ./markdown { Block }
import ./prose { Printed }
import ./steps { Action, Quote, Step }

// Why a step is garbled.
pub type Mistake =
  | misworded
  | named_place
  | mention
  | no_instruction
  | no_block
  | no_link(Verb)
  | open_fence
  | unclear_quote
  | bad_name
  | folder

// The lines from `first` to `last`, which count from 0. A code block's include its fences.
pub data Span { first: Size, last: Size }

pub fn Span.has(self, line: Int) -> Bool { @first <= line <= @last }

// Where a step is printed. `code` is the block that has its new text. It `is_replace` if it says
// "replace:" or "with:", even if it's garbled.
pub data Place {
  lines: Span,
  quote: Span? = none,
  code: Span? = none,
  is_replace: Bool = false,
  mistake: Mistake? = none,
}

// `first_step` is how many steps come before the chapter.
pub data Chapter { title: Text, first_step: Size }

// `places` has an entry for each step.
pub type Tutorial {
  pub readonly steps: List<Step> = [],
  pub readonly places: List<Place> = [],
  pub readonly chapters: List<Chapter> = [],
}
  claim @places.size == @steps.size
  claim every chapter in @chapters { chapter.first_step <= @steps.size }
  claim every i in 1..@chapters.size { @chapters[i - 1].first_step <= @chapters[i].first_step }

pub fn read(text: Str) -> Tutorial {
  claim has_chapters_of(result, markdown.blocks(text))

  from_blocks(markdown.blocks(text))
}

// Each top heading begins a chapter, and the steps before it are those that are printed above it.
spec fn has_chapters_of(tutorial: Tutorial, all: [Block]) -> Bool {
  headings = all.filter(block => block.content is :heading(1, _))
  tutorial.chapters.size == headings.size and every i, heading in headings {
    heading.content is :heading(_, title)
      and tutorial.chapters[i].title == title
      and every step, place in tutorial.places {
        (step < tutorial.chapters[i].first_step) == (place.lines.last < heading.first)
      }
  }
}

pub fn from_blocks(all: [Block]) -> Tutorial {
  claim if markdown.are_in_order(all) { has_chapters_of(result, all) }

  printed = all.filter(block => block.content is not :comment | :definitions(_))
  defined = labels_in(all)
  var tutorial = Tutorial {}, named = Set<Text>(), at = 0

  // Leaving out what isn't printed keeps the blocks in order, and keeps every heading.
  prove if markdown.are_in_order(all) { markdown.are_in_order(printed) }
  prove printed.filter(block => block.content is :heading(1, _))
    == all.filter(block => block.content is :heading(1, _))
  while at < printed.size {
    invariant if markdown.are_in_order(printed) { has_chapters_of(tutorial, printed[..at]) }
    invariant if markdown.are_in_order(printed) {
      every place in tutorial.places { at > 0 and place.lines.last <= printed[at - 1].last }
    }

    block = printed[at]
    at += 1
    if block.content is :heading(1, title) {
      tutorial.chapters.push(Chapter { title, first_step: tutorial.steps.size })
    }

    var parser = StepParser { rest: printed[at..], place: Place { lines: span(block) }, defined }
    step = parser.read_step(block, named) else continue
    named.extend(step.names())
    tutorial.steps.push(step)
    tutorial.places.push(parser.place)
    end = printed.size - parser.rest.size

    // A step takes no heading, so the chapters stay the same.
    prove every each in printed[at..end] { each.content is not :heading(..) }
    prove printed[at..end].filter(each => each.content is :heading(1, _)).is_empty()
    prove printed[..end].filter(each => each.content is :heading(1, _))
      == printed[..at].filter(each => each.content is :heading(1, _))
    at = end
  }

  tutorial
}

pub fn span(block: Block) -> Span { Span { first: block.first, last: block.last } }

// A link may use a definition from anywhere in the tutorial.
fn labels_in(all: [Block]) -> Set<Text> {
  var found = Set<Text>()
  for block in all {
    if block.content is :definitions(labels) { found.extend(labels) }
  }

  found
}

// The words of a paragraph or a heading.
fn words_of(block: Block, defined: Set<Text>) -> Printed? {
  match block.content {
    :prose(typed) => prose.print(typed.text, defined)
    :heading(_, title) => prose.print(title.trim_end_chars("#"), defined)
    :fenced(_) | :stray_code | :rule | :comment | :definitions(_) => none
  }
}

fn is_paragraph(block: Block) -> Bool {
  block.content is :prose(typed) and typed.form is not :underlined
}

fn link_in(block: Block, defined: Set<Text>) -> Verb? {
  if is_paragraph(block) { instructions.read_link(try words_of(block, defined)) } else { none }
}

// Whether it's printed as code, but can't be a step's.
fn is_stray(block: Block) -> Bool { block.content is :stray_code or is_indented(block) }

fn is_indented(block: Block) -> Bool { block.content is :prose(typed) and typed.form is :indented }

// `rest` is the blocks that the step hasn't taken, and `place` covers those that it has. `defined`
// has the labels of links.
type StepParser { rest: [Block], place: Place, defined: read Set<Text> }

// Whether it has only moved on from `earlier`, past no heading, and its place ends where it
// stopped.
spec fn StepParser.follows(self, earlier: StepParser) -> Bool {
  taken = earlier.rest.size - @rest.size
  taken >= 0
    and @rest == earlier.rest[taken..]
    and (every block in earlier.rest[..taken] { block.content is not :heading(..) })
    and @place.lines.last
      == if taken == 0 { earlier.place.lines.last } else { earlier.rest[taken - 1].last }
}

// Returns none if no step begins with this block. `named` has the files of the steps above it.
fn StepParser.read_step(edit self, first: Block, named: Set<Text>) -> Step? {
  claim @follows(old self)
  claim result is not none or @rest == old @rest

  words = try words_of(first, @defined)
  step = @read_worded_step(first, words, named)
  if not is_paragraph(first) or is_indented(first) { return step }
  mention = instructions.find_mention(words, named) else return step

  // The near miss takes in the paragraph's step, whose quote may be of another file.
  line = first.first + mention.line
  @place.lines.first = if step is none { line } else { min(line, @place.lines.first) }
  (@place.quote, @place.mistake) = (none, :mention)
  :garbled(mention.file)
}

fn StepParser.read_worded_step(edit self, first: Block, words: Printed, named: Set<Text>) -> Step? {
  claim @follows(old self)
  claim result is not none or @rest == old @rest

  instruction = @instruction_in(first, words, named) else {
    if not @has_code_below(first) or link_in(first, @defined) is none { return none }
    @place.mistake = :no_instruction
    if @is_at_fence() { @advance() } else { @skip_stray_code() }
    return :garbled(none)
  }

  @place.lines.first += instruction.line
  @read_rest(instruction) catch mistake {
    @note(mistake)
    :garbled(instruction.valid_file() else instruction.valid_new_name())
  }
}

// A near miss counts only if there's code below it, and a heading is never more than a near miss.
fn StepParser.instruction_in(self, block: Block, words: Printed, named: Set<Text>) -> Instruction? {
  worded = if is_paragraph(block) { instructions.read(words) } else { none }
  sentence = sentence_in(block, words, named)
  if not @has_code_below(block) {
    return sentence else if worded?.verb == :misworded { none } else { worded }
  }

  // A step that takes no code doesn't excuse a near miss, whose code would be left out.
  if sentence is some(found) and (found.verb.has_code() or worded is none) { return found }
  worded else instructions.read_near_miss(words)
}

// What's printed as code neither renames nor deletes a file.
fn sentence_in(block: Block, words: Printed, named: Set<Text>) -> Instruction? {
  if not is_paragraph(block) { return none }
  sentence = try instructions.read_sentence(words, named)
  if is_indented(block) and not sentence.verb.has_code() { none } else { sentence }
}

// Indented lines below indented lines are more of the same code.
fn StepParser.has_code_below(self, block: Block) -> Bool {
  next = @rest.first() else return false
  @is_at_fence() or is_stray(next) and not (is_indented(block) and is_indented(next))
}

fn StepParser.is_at_fence(self) -> Bool { @rest.first()?.content is some(:fenced(_)) }

// It takes all of the step's blocks before it judges them, so that one mistake is one broken step.
fn StepParser.read_rest(edit self, instruction: Instruction) -> Step fails Mistake {
  claim @follows(old self)

  verb = instruction.verb
  if verb is :misworded { @note(:misworded) }
  if verb is :create_in_place { @note(:named_place) }
  var code = if verb.has_code() { @read_code() } else { "" }, quoted = ""
  if verb is :add_after | :replace | :misworded | :create_in_place {
    link = if @rest.first() is some(block) { link_in(block, @defined) } else { none }
    if link is none { fail Mistake.no_link(verb) }
    @advance()
    (@place.quote, @place.code) = (@place.code, none)
    @place.is_replace = verb is :replace or link == :replace
    quoted = code.trim_suffix("\n")
    code = @read_code()
    if link != verb { fail Mistake.no_link(verb) }
  }

  if @place.mistake is some(mistake) { fail mistake }
  if not verb.has_code() and instruction.file?.ends_with("/") == true { fail Mistake.folder }
  file = instruction.valid_file() else fail Mistake.bad_name
  action: Action = match verb {
    :create => :create(code)
    :add_after => :add_after(Quote.of(quoted) else fail Mistake.unclear_quote, code)
    :replace => :replace(Quote.of(quoted) else fail Mistake.unclear_quote, code)
    :append => :append(code)
    :prepend => :prepend(code)
    :rewrite => :rewrite(code)
    :check => :check(code)
    :rename => return :rename(file, instruction.valid_new_name() else fail Mistake.bad_name)
    :delete => return :delete(file)
    :misworded => fail Mistake.misworded
    :create_in_place => fail Mistake.named_place
  }

  :clear(file, action)
}

// The writer is told of a step's first mistake.
fn StepParser.note(edit self, mistake: Mistake) {
  if @place.mistake is none { @place.mistake = mistake }
}

// If the code can't be a step's, it takes it all the same, and notes the mistake.
fn StepParser.read_code(edit self) -> Text fails Mistake {
  claim @follows(old self)

  block = @rest.first() else fail Mistake.no_block
  if is_stray(block) {
    @skip_stray_code()
    @note(:no_block)
    return ""
  }

  :fenced(fenced) = block.content else fail Mistake.no_block
  @place.code = span(block)
  @advance()
  if not fenced.is_closed { @note(:open_fence) }
  fenced.code
}

fn StepParser.skip_stray_code(edit self) {
  claim @follows(old self)

  while @rest.first() is some(block) and is_stray(block) { @advance() }
}

fn StepParser.advance(edit self) {
  @place.lines.last = @rest[0].last
  @rest = @rest[1..]
}
