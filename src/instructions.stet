// The sentences that tell a reader what to do with the code blocks below them.

// `misworded` begins like an instruction to change a file, but isn't one of the two.
pub type Verb = create | add_after | replace | misworded

pub data Instruction { verb: Verb, file: Str }

// An instruction ends its line, and other words may come before it. Case doesn't matter.
pub fn read(line: Str) -> Instruction? {
  sentence = try line.trim().strip_suffix(":")

  // The parts at odd positions are the ones in backticks.
  parts = sentence.split('`').list()
  for at in reverse 1..parts.size - 1 {
    if at % 2 == 0 { continue }
    (file, rest) = (parts[at], parts[at + 1].trim_prefix(",").trim().lower_ascii())
    is_last = at == parts.size - 2
    previous = last_word(parts[at - 1])
    if previous == "create" and is_last and rest == "" {
      return Instruction { verb: :create, file }
    }

    if previous != "in" { continue }
    if is_last and rest == "after" { return Instruction { verb: :add_after, file } }
    if is_last and rest == "replace" { return Instruction { verb: :replace, file } }
    if rest.cut(' ').0 is "add" | "after" | "replace" {
      return Instruction { verb: :misworded, file }
    }
  }

  none
}

fn last_word(text: Str) -> Text { (text.words().last() else "").lower_ascii() }

// Reads the line between a step's two blocks, and returns the verb that it goes with.
pub fn read_link(line: Str) -> Verb? {
  match line.trim().lower_ascii() {
    "add:" => :add_after
    "with:" => :replace
    else => none
  }
}

// A file has one spelling, which can't lead out of the reader's folder.
pub fn is_file_name(name: Str) -> Bool {
  not name.has_controls()
    and not name.has('\\')
    and name.split('/').all(part => part == part.trim() and part is not "" | "." | "..")
}

test "an instruction may follow other words" {
  expect read("Create `a.py`:") == Instruction { verb: :create, file: "a.py" }
  expect read("1. To call `f`, in `src/A.py`, after: ")
    == Instruction { verb: :add_after, file: "src/A.py" }
  expect read("IN `a` REPLACE:") == Instruction { verb: :replace, file: "a" }
}

test "other sentences about files are prose" {
  expect read(each("Recreate `a`:", "Create `a`.", "In `a`, you'll see:", "Run it with:", ":"))
    is none
}

test "a near miss is noticed" {
  expect read(each("In `a`, add this:", "In `a`, replace `x` with:", "In `a`, after the loop:"))
    == Instruction { verb: :misworded, file: "a" }
}

test "a file's name stays inside the reader's folder" {
  expect is_file_name(each("a", ".env", "src/my file.py", "a..b"))
  expect not is_file_name(each("", "/a", "a/", "./a", "a/../../b", "a//b", "a\\b", "a\tb", " a"))
}
