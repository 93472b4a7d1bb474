// A reader who follows a tutorial's steps in order, and the files that they have so far.
import ./rules
import ./steps { Action, Change, Problem, Step }

pub type File { pub readonly text: Text = "" }

fn File.change(edit self, change: Change) {
  @text.replace_range(change.start, change.end, change.text)
}

// `problems` has an entry for each step so far, which is none if it applied. `uncertain` has the
// first step that failed on each file, which may be a file that the reader doesn't have.
pub type Reader {
  pub readonly files: Map<Text, File> = Map(),
  pub readonly uncertain: Map<Text, Size> = Map(),
  pub readonly problems: List<Problem?> = [],
  pub readonly history: ProofOnly<List<Step>> = proof_only([]),
}
  claim @problems.size == @history.size
  claim every name: Text {
    @files.get(name)?.text.bytes == rules.contents(@history, name)
  }
  claim every name: Text { @uncertain.has(name) == rules.is_uncertain(@history, name) }

pub fn Reader.new() -> Reader {
  claim result.history == []

  Reader {}
}

pub fn Reader.follow(edit self, step: Step) {
  claim @history == old @history + [step]
  claim @problems[..@problems.size - 1] == old @problems
  claim (@problems[@problems.size - 1] is none) == rules.applies(old @history, step)

  // A step that fails harms no file, and no step touches a file that it doesn't name.
  claim if @problems[@problems.size - 1] is not none { identical(@files, old @files) }
  claim every name: Text {
    step.file() == name or @files.get(name) == (old @files).get(name)
  }

  problem = apply(edit @files, step)
  if problem is not none and step.file() is some(name) and not @uncertain.has(name) {
    @uncertain[name] = @problems.size
  }

  @problems.push(problem)
  @history = proof_only(@history + [step])
}

fn apply(edit files: Map<Text, File>, step: Step) -> Problem? {
  :clear(name, action) = step else return :garbled
  change = steps.plan(files.get(name)?.text, action) catch problem { return problem }
  files.get_or_insert(name, File {}).change(change)
  none
}

// Returns a reader who has been through these steps.
pub fn after(history: [Step]) -> Reader {
  claim result.history == history
  claim every i in 0..history.size {
    (result.problems[i] is none) == rules.applies(history[..i], history[i])
  }

  var reader = Reader.new()
  for done, step in history {
    invariant reader.history == history[..done]
    invariant every i in 0..done {
      (reader.problems[i] is none) == rules.applies(history[..i], history[i])
    }

    reader.follow(step)
  }

  reader
}
