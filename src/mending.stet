// Works out how `f` mends a broken step: by listing the whole file, or by quoting the lines that
// are selected in the files pane.
import ./dots
import ./files_pane { FilesPane }
import ./lines { Lines, Span }
import ./review { Review }
import ./snippets
import ./step_parser { Location }
import ./steps { Code }

// The tutorial's bytes from `start` up to `end` give way to `text`, and the writer sees `notice`.
pub data Mend { start: Size, end: Size, text: Text, notice: Text }

pub table Refusal | message: Str {
  no_step         | "Put the caret in a broken step that quotes or lists this file first."
  keeps_dots      | "First write out the new code's lines, or its \"...\" would end up in the file."
}

// `current` is the review of the `text`, and `files` is as it stands at the caret's `line`. This
// also fails if the selected lines can't be quoted.
pub fn plan(text: Lines, current: Review, line: Size, files: FilesPane) -> Mend {
  step = current.step_at(line) else fail Refusal.no_step
  location = current.tutorial.locations[step]

  // A step that applies is left alone, since the pane shows the file after it, and not what it
  // could quote.
  :broken(problem) = current.verdicts[step] else fail Refusal.no_step
  if would_keep_dots(text, current, location) { fail Refusal.keeps_dots }
  if current.tutorial.steps[step].file() != files.name() { fail Refusal.no_step }
  if problem is :differs {
    listing = location.code else panic("a listing that differs has code")
    return refill(text, listing, files.text(), "The listing has the whole file now.")
  }

  quote = location.quote else fail Refusal.no_step
  notice = "The step quotes those lines now. Check that its new code still fits."
  refill(text, quote, files.selected_quote() + "\n", notice)
}

fn refill(text: Lines, block: Span, code: Code, notice: Str) -> Mend {
  Mend {
    start: text.start(block.first),
    end: text.end(block.last),
    text: snippets.block_like(text.line(block.first), code),
    notice,
  }
}

// Whether it's a replace whose quote and new code each have a line of dots. Once the quote was
// written out, the new code's dots would be ordinary text.
fn would_keep_dots(text: Lines, current: Review, location: Location) -> Bool {
  quote = location.quote else return false

  // New code that has no proper fence is what's left of the step.
  code = location.code else Span { first: quote.last + 1, last: location.lines.last }
  has_dots(text, current, quote)
    and has_dots(text, current, code)
    and step_parser.says_replace(current.blocks, quote)
}

fn has_dots(text: Lines, current: Review, code: Span) -> Bool {
  block = current.block_at(code.last) else panic("each part of a step ends with a block")
  for line in code.first..=code.last {
    if not dots.lines_in(block.without_quote_marks(text.line(line))).is_empty() { return true }
  }

  false
}
