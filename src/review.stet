// What's known about one revision of the tutorial: what each line is, and how each step fares.
import ./clues
import ./markdown { Block }
import ./reader { Reader }
import ./rules
import ./steps { Problem, Step }
import ./tutorial { Tutorial }

// A step is `doubtful` if it applied, but a name in it was already uncertain. It's `suspicious` if
// it applied, but its quote is only part of a word there, as "x = 1" is in "x = 10".
pub type Verdict = sound | doubtful | suspicious | broken(Problem)

// `plain_code` is a code block that's in no step.
pub type Role =
  | prose
  | chapter
  | section
  | comment
  | plain_code
  | instruction
  | fence
  | quote
  | code

// `verdicts` has an entry for each step.
pub type Review {
  pub readonly tutorial: Tutorial,
  pub readonly verdicts: List<Verdict>,
  pub readonly blocks: List<Block>,
}
  claim are_verdicts_on(@verdicts, @tutorial.steps)

spec fn are_verdicts_on(verdicts: [Verdict], history: [Step]) -> Bool {
  verdicts.size == history.size
    and every i in 0..history.size { is_verdict_on(verdicts[i], history[..i], history[i]) }
}

spec fn is_verdict_on(verdict: Verdict, earlier: [Step], step: Step) -> Bool {
  if not rules.applies(earlier, step) { return verdict is :broken(_) }
  is_doubtful = any name: Text {
    rules.is_about(step, name) and rules.is_uncertain(earlier, name)
  }

  if is_doubtful { return verdict is :doubtful }
  splits_word = step is :clear(name, :add_after(quote, _) | :replace(quote, _))
    and rules.splits_word(rules.contents(earlier, name) else [], quote.bytes)
  if splits_word { verdict is :suspicious } else { verdict is :sound }
}

// Most edits change no step, and then the `previous` review's verdicts still hold.
pub fn of(text: Str, previous: read Review? = none) -> Review {
  claim result.tutorial == tutorial.read(text)

  blocks = markdown.blocks(text)
  parsed = tutorial.from_blocks(blocks)
  verdicts = if previous is some(last) and last.tutorial.steps == parsed.steps {
    copy last.verdicts
  } else {
    judge(parsed.steps)
  }

  Review { tutorial: parsed, verdicts, blocks }
}

fn judge(history: [Step]) -> List<Verdict> {
  claim are_verdicts_on(result, history)

  var follower = Reader.new(), verdicts = List<Verdict>()
  for at, step in history {
    invariant follower.history == history[..at] and are_verdicts_on(verdicts, history[..at])

    if_applied = verdict_if_applied(follower, step)
    follower.follow(step)
    verdicts.push(
      if follower.problems[at] is some(problem) { :broken(problem) } else { if_applied }
    )
  }

  verdicts
}

fn verdict_if_applied(follower: Reader, step: Step) -> Verdict {
  claim if rules.applies(follower.history, step) { is_verdict_on(result, follower.history, step) }

  if step.names().any(name => follower.uncertain.has(name)) { return :doubtful }
  name = step.file() else return :sound
  if step.quote() is some(quote)
      and follower.files.get(name) is some(file)
      and clues.splits_word(file.text, quote) {
    return :suspicious
  }

  :sound
}

// The export is refused exactly when some step is marked as broken.
pub proof fn marks_agree_with_export(current: Review) {
  claim rules.all_apply(current.tutorial.steps)
    == every verdict in current.verdicts { verdict is not :broken(_) }
}

// How many steps begin on this line or above it.
pub fn Review.steps_through(self, line: Size) -> Size {
  @tutorial.locations.partition_point(location => location.lines.first <= line)
}

pub fn Review.step_at(self, line: Size) -> Size? {
  step = @steps_through(line) - 1
  if step >= 0 and @tutorial.locations[step].lines.has(line) { step } else { none }
}

// For a line of a comment that's inside a paragraph, this is the paragraph.
pub fn Review.block_at(self, line: Size) -> read Block? {
  @blocks.first_where(block => block.span().has(line))
}

// The line that a new step goes above, if the caret is on this one. That's the one below the
// caret's step or block. But if a step begins further down the caret's paragraph, the new one comes
// first.
pub fn Review.line_for_new_step(self, line: Size) -> Size {
  if @step_at(line) is some(step) { return @tutorial.locations[step].lines.last + 1 }
  block = @block_at(line) else return line + 1
  if @steps_through(block.last) > @steps_through(line) { block.first } else { block.last + 1 }
}

// How far to indent a new step above this line, so that it ends no list item that goes on below.
pub fn Review.margin_above(self, line: Size) -> Size {
  @blocks.first_where(each => each.first >= line)?.margin else 0
}

pub fn Review.role(self, line: Size) -> Role {
  step = @step_at(line)
  plain: Role = if step is none { :prose } else { :instruction }

  // Unlike `block_at`, this finds a comment that's inside a paragraph.
  block = @blocks.get(@blocks.partition_point(each => each.first <= line) - 1) else return plain
  if line > block.last { return plain }
  match block.content {
    :prose(_) | :rule => plain
    :heading(level, _) => if level == 1 { :chapter } else { :section }
    :comment | :definitions(_) => :comment
    :fenced(_) | :stray_code => {
      location = @tutorial.locations[step else return :plain_code]
      if line == block.first or line == block.last { return :fence }
      if location.quote == block.span() { :quote } else { :code }
    }
  }
}

pub fn Review.steps_where(self, is_wanted: fn(Verdict) -> Bool) -> List<Size> {
  var found = List<Size>()
  for step, verdict in @verdicts {
    if is_wanted(verdict) { found.push(step) }
  }

  found
}

pub fn Review.broken_steps(self) -> List<Size> { @steps_where(verdict => verdict is :broken(_)) }
