// The files that a reader has at the end of each chapter.
import unicode
import ./prose
import ./reader { File, Reader }
import ./rules
import ./steps { Step }
import ./tutorial { Tutorial }

pub type Checkpoint { pub readonly folder: Text, pub readonly files: Map<Text, File> }
  claim rules.stays_inside(@folder.bytes)
  claim every name, _ in @files { rules.stays_inside(name.bytes) }

pub data BrokenStep { step: Size }

// Steps that come before any chapter get a checkpoint of their own, numbered 0.
pub fn of(source: Tutorial) -> List<Checkpoint> fails BrokenStep {
  claim succeeds == rules.all_apply(source.steps)
  claim if succeeds { are_of(result, source) }

  chapters = source.chapters
  ends = chapters.map(chapter => chapter.first_step) + [source.steps.size]
  digits = max("{chapters.size}".size, 2)
  var found = List<Checkpoint>()
  for number, files in files_at(source.steps, ends) {
    invariant found.size == if number > 0 and ends[0] == 0 { number - 1 } else { number }
    invariant every i, checkpoint in found {
      are_files_after(checkpoint.files, source.steps[..ends[if ends[0] == 0 { i + 1 } else { i }]])
    }

    if number == 0 and ends[0] == 0 { continue }
    title = if number == 0 { "Start" } else { chapters[number - 1].title }
    found.push(Checkpoint { folder: folder_name(number, digits, title), files })
  }

  found
}

// Each chapter has a checkpoint, with the files that the reader has when the next one begins, or
// when the tutorial ends. Any steps before the first chapter have one too, and there's no other.
pub spec fn are_of(all: [Checkpoint], source: Tutorial) -> Bool {
  start = steps_before(source, 0)
  extra = if start > 0 { 1 } else { 0 }
  all.size == extra + source.chapters.size
    and (start == 0 or are_files_after(all[0].files, source.steps[..start]))
    and every chapter in 0..source.chapters.size {
      are_files_after(all[extra + chapter].files, source.steps[..steps_before(source, chapter + 1)])
    }
}

spec fn steps_before(source: Tutorial, chapter: Int) -> Int {
  source.chapters.get(chapter)?.first_step else source.steps.size
}

spec fn are_files_after(files: Map<Text, File>, history: [Step]) -> Bool {
  (every name: Text { files.get(name)?.text.bytes == rules.contents(history, name) })
    and every name, _ in files { rules.stays_inside(name.bytes) }
}

// Returns the reader's files after each of these numbers of steps.
fn files_at(history: [Step], ends: [Size]) -> List<Map<Text, File>> fails BrokenStep {
  require ends.is_sorted(), ends.last() == history.size
  claim succeeds == rules.all_apply(history)
  claim if succeeds { result.size == ends.size }
  claim if succeeds {
    every i in 0..ends.size { are_files_after(result[i], history[..ends[i]]) }
  }

  var follower = Reader.new(), found = List<Map<Text, File>>(), done = 0
  for at, end in ends {
    invariant done == if at == 0 { 0 } else { ends[at - 1] }
    invariant follower.history == history[..done] and found.size == at

    // The follower goes through the steps once, and its files are copied at each end.
    invariant every i in 0..at { are_files_after(found[i], history[..ends[i]]) }

    while done < end {
      invariant done <= end and follower.history == history[..done]
      invariant every i in 0..done { rules.applies(history[..i], history[i]) }

      follower.follow(history[done])
      if follower.problems[done] is not none { fail BrokenStep { step: done } }
      done += 1
    }

    found.push(follower.files)
  }

  found
}

fn folder_name(number: Size, digits: Size, title: Str) -> Text {
  claim rules.stays_inside(result.bytes)

  number.zero_pad(digits) + slug(title)
}

// This keeps a folder's name well inside what any disk allows.
const max_slug_bytes = 60

// A folder is named by the words of its heading's images too, even of one that's inside a link.
// HTML and the labels of links stay as they're typed, since reading those would rename folders that
// writers have already exported.
fn printed_title(title: Str) -> Text {
  options = prose.Options { reads_images: true, nests_links: true, reads_html: false }
  prose.print(title, options: options).in_full()
}

// Returns the title's printed words, each after a hyphen.
fn slug(title: Str) -> Text {
  claim every byte in result.bytes { byte is not '/' | '\\' }

  var joined = "", is_in_word = false
  for char in unicode.lower(printed_title(title)).chars {
    // Neither kind of slash is a letter or a digit.
    invariant every byte in joined.bytes { byte is not '/' | '\\' }

    is_kept = unicode.is_letter(char) or unicode.is_digit(char)
    if is_kept and not is_in_word { joined.push('-') }
    if is_kept { joined.push_char(char) }
    is_in_word = is_kept
  }

  joined.first_bytes(max_slug_bytes).trim_suffix("-")
}
