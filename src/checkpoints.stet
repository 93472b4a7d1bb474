// The files that a reader has at the end of each chapter.
import unicode
import ./reader { File, Reader }
import ./rules
import ./steps { Step }
import ./tutorial { Tutorial }

pub data Checkpoint { folder: Text, files: Map<Text, File> }

pub data BrokenStep { step: Size }

// Steps that come before any chapter get a checkpoint of their own, numbered 0.
pub fn of(source: Tutorial) -> List<Checkpoint> fails BrokenStep {
  chapters = source.chapters
  ends = chapters.map(chapter => chapter.first_step) + [source.steps.size]
  digits = max("{chapters.size}".size, 2)
  var found = List<Checkpoint>()
  for number, files in files_at(source.steps, ends) {
    if number == 0 and ends[0] == 0 { continue }
    title = if number == 0 { "Start" } else { chapters[number - 1].title }
    found.push(Checkpoint { folder: number.zero_pad(digits) + slug(title), files })
  }

  found
}

spec fn are_files_after(files: Map<Text, File>, history: [Step]) -> Bool {
  every name: Text { files.get(name)?.text.bytes == rules.contents(history, name) }
}

// Returns the reader's files after each of these numbers of steps.
fn files_at(history: [Step], ends: [Size]) -> List<Map<Text, File>> fails BrokenStep {
  require ends.is_sorted(), ends.last() == history.size
  claim succeeds == every i in 0..history.size { rules.applies(history[..i], history[i]) }
  claim if succeeds { result.size == ends.size }
  claim if succeeds {
    every i in 0..ends.size { are_files_after(result[i], history[..ends[i]]) }
  }

  var follower = Reader.new(), found = List<Map<Text, File>>(), done = 0
  for at, end in ends {
    invariant done == if at == 0 { 0 } else { ends[at - 1] }
    invariant follower.history == history[..done] and found.size == at

    // The follower goes through the steps once, and its files are copied at each end.
    invariant every i in 0..at { are_files_after(found[i], history[..ends[i]]) }

    while done < end {
      invariant done <= end and follower.history == history[..done]
      invariant every i in 0..done { rules.applies(history[..i], history[i]) }

      follower.follow(history[done])
      if follower.problems[done] is not none { fail BrokenStep { step: done } }
      done += 1
    }

    found.push(follower.files)
  }

  found
}

// This keeps a folder's name well inside what any disk allows.
const max_slug_bytes = 60

// Returns the title's words, each after a hyphen.
fn slug(title: Str) -> Text {
  lower = unicode.lower(title)
  words =
    unicode.split_where(lower, char => not unicode.is_letter(char) and not unicode.is_digit(char))
  joined = words.filter(word => not word.is_empty()).map(word => "-{word}").join("")
  joined.first_bytes(max_slug_bytes).trim_suffix("-")
}
