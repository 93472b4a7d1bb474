// Says in words how a step fares, and what would mend it.
import ./review { Review }
import ./steps { Problem }
import ./tutorial { Mistake }

pub fn about(current: Review, step: Size) -> Text {
  file = current.tutorial.steps[step].file() else "its file"
  match current.verdicts[step] {
    :sound => "Step {step + 1} applies to {file}."
    :doubtful => "Step {step + 1} applies, but an earlier step has left {file} uncertain."
    :broken(problem) => {
      "Step {step + 1} is broken: {explain(problem, file, current.tutorial.places[step].mistake)}"
    }
  }
}

fn explain(problem: Problem, file: Str, mistake: Mistake?) -> Text {
  match problem {
    :file_exists => "the reader already has {file}."
    :no_file => "the reader doesn't have {file} yet."
    :quote_missing => "the text that it quotes isn't in {file}."
    :quote_repeated => "the text that it quotes is in {file} more than once. Quote more of it."
    :garbled => explain_mistake(mistake else panic("a garbled step has a mistake"))
  }
}

fn explain_mistake(mistake: Mistake) -> Text {
  match mistake {
    :misworded => "end its first line with \"in `FILE`, after:\" or \"in `FILE`, replace:\"."
    :no_instruction =>
      "it needs \"In `FILE`, after:\" or \"In `FILE`, replace:\" and a quote first."
    :no_block => "a fenced code block has to come right after each of its instructions."
    :no_link(verb) => {
      "a line that says \"{if verb is :replace { "with:" } else { "add:" }}\" has to follow its quote."
    }
    :open_fence => "its code block is never closed."
    :unclear_quote => "its quote is empty, or begins or ends with an empty line."
    :bad_name => "it needs a file's name, such as src/main.py, with no \"..\" and no leading slash."
    :name_clash(other) =>
      "its file can't exist beside {other}, since one name would be a folder too."
  }
}
