test "each step builds on the ones before it" {
  reader = after([
    :clear("a", :create("one\n")),
    :clear("b", :create("one\n")),
    :clear("a", :add_after("one", "two\n")),
    :clear("a", :replace("two", "2\n")),
  ])
  expect reader.files["a"].text == "one\n2\n" and reader.files["b"].text == "one\n"
  expect reader.uncertain.is_empty() and reader.problems.all(problem => problem is none)
}

test "a failed step leaves its file as it was, and uncertain from then on" {
  reader = after([
    :clear("a", :create("one\n")),
    :clear("b", :create("one\n")),
    :clear("a", :replace("gone", "x\n")),
    :clear("a", :add_after("one", "two\n")),
    :clear("a", :create("again\n")),
  ])
  expect reader.problems == [none, none, :quote_missing, none, :file_exists]
  expect reader.files["a"].text == "one\ntwo\n"
  expect reader.uncertain == Map.of_pairs([("a", 2)])
}

test "a file is uncertain after a garbled step, or a step that came before it was created" {
  reader = after([:garbled("a"), :clear("b", :replace("x", "")), :clear("b", :create("x\n"))])
  expect reader.problems == [:garbled, :no_file, none]
  expect reader.uncertain == Map.of_pairs([("a", 0), ("b", 1)])
}

test "each line leads to the last step that wrote any of it" {
  reader = after([
    :clear("a", :create("a\nb\nc\nd\n")),
    :clear("a", :add_after("a", "x\ny\n")),
    :clear("a", :replace("b", "")),
    :clear("a", :replace("c", "f(1,\n2)\n")),
    :clear("a", :replace("2", "3\n")),
  ])
  expect reader.files["a"].text == "a\nx\ny\nf(1,\n3)\nd\n"
  expect reader.files["a"].origins.map(origin => (origin.step, origin.line))
    == [(0, 0), (1, 0), (1, 1), (3, 0), (4, 0), (0, 3)]
}

test "lines that are added at an end leave the others' origins, and a rewrite takes them all" {
  var reader = after([
    :clear("a", :create("b\nc\n")),
    :clear("a", :append("d\n")),
    :clear("a", :prepend("a\n")),
  ])
  expect reader.files["a"].text == "a\nb\nc\nd\n"
  expect reader.files["a"].origins.map(origin => origin.step) == [2, 0, 0, 1]
  reader.follow(:clear("a", :rewrite("b\nx\n")))
  expect reader.files["a"].origins == [Origin { step: 3, line: 0 }, Origin { step: 3, line: 1 }]
}

test "a name is free again once its file is gone, and so is a folder's once it's empty" {
  reader = after([
    :clear("a/b", :create("1\n")),
    :clear("a/c", :create("2\n")),
    :delete("a/b"),
    :clear("a", :create("")),
    :delete("a/c"),
    :delete("a/c"),
    :clear("a", :create("3\n")),
    :delete("a"),
    :clear("a/b", :create("4\n")),
  ])
  expect reader.problems == [none, none, none, :name_clash("a/c"), none, :no_file, none, none, none]
  expect reader.files.keys() == ["a/b"] and reader.files["a/b"].text == "4\n"
  expect reader.uncertain == Map.of_pairs([("a", 3), ("a/c", 5)])
}

test "a rename takes a file's text and origins with it, and never another file's place" {
  start: List<Step> = [
    :clear("a", :create("1\n")),
    :clear("d/b", :create("2\n")),
    :clear("a", :append("3\n")),
  ]
  before = after(start).files
  renamed = after(start + [:rename("a", "d/c")])
  expect renamed.files == Map.of_pairs([("d/c", copy before["a"]), ("d/b", copy before["d/b"])])
  expect renamed.uncertain.is_empty()

  (from, to, problem) = each(
    ("a", "d/b", Problem.file_exists),
    ("a", "a", :file_exists),
    ("a", "d", :name_clash("d/b")),
    ("a", "a/c", :name_clash("a")),
    ("d/b", "d", :name_clash("d/b")),
    ("d", "e", :no_file),
  )
  refused = after(start + [:rename(from, to)])
  expect refused.problems[3] == problem and refused.files == before
  expect refused.uncertain == Map.of_pairs([(copy from, 3), (copy to, 3)])
}

test "a renamed file is uncertain since the first failure on either name" {
  (first, second) = each(("a", "b"), ("b", "a"))
  reader = after([:garbled(first), :garbled(second), :clear("a", :create("")), :rename("a", "b")])
  expect reader.uncertain["b"] == 0 and reader.uncertain.has("a")
}

// The generated steps quote any run of the file's own characters, so that most of them apply.
data Edit { is_addition: Bool, start: u8, size: u8, lines: u8 }

// The model keeps an origin with each character. A line's is that of the newest one in it.
type Marked = List<(Char, Origin)>

fn marked(code: Str, step: Size) -> Marked {
  var result = Marked(), line = 0
  for char in code.chars {
    result.push((char, Origin { step, line }))
    if char == '\n' { line += 1 }
  }

  result
}

fn model_origins(file: Marked) -> List<Origin> {
  var origins = List<Origin>(), line = List<Origin>()
  for (char, origin) in file {
    line.push(origin)
    if char == '\n' {
      origins.push(line.max_by(each => each.step) else panic("it has the line break"))
      line.clear()
    }
  }

  origins
}

test "texts and origins match a model that works by characters" (edits: List<Edit>) {
  var reader = after([:clear("a", :create("αβ\n\nγδε\nζ\n"))]), file = marked("αβ\n\nγδε\nζ\n", 0)
  var fresh = 0x4e00
  for wanted in edits.first_items(30) {
    if file.is_empty() { break }
    start = wanted.start % file.size
    end = min(start + 1 + wanted.size % 8, file.size)
    quote = steps.Quote.of(Text.from_chars(file[start..end].map(each => each.0))) else continue

    // No character but the line break is used twice, so the quote occurs once.
    var code = ""
    for _ in 0..wanted.lines % 4 {
      for _ in 0..wanted.lines / 4 % 3 {
        code.push_char(Char.of(u32(fresh)) else panic("it's a Chinese character"))
        fresh += 1
      }

      code.push('\n')
    }

    step = reader.problems.size
    new = marked(code, step)
    line_end = end + (file[end..].find_where(each => each.0 == '\n') else panic("lines end"))
    if wanted.is_addition {
      reader.follow(:clear("a", :add_after(quote, code)))
      file = file[..=line_end] + new + file[line_end + 1..]
    } else {
      reader.follow(:clear("a", :replace(quote, code)))
      if code.is_empty() and line_end == end and (start == 0 or file[start - 1].0 == '\n') {
        file.remove_range(start, end + 1)
      } else {
        file[line_end].1 = Origin { step, line: max(code.count("\n") - 1, 0) }
        file = file[..start] + new[..max(new.size - 1, 0)] + file[end..]
      }
    }

    expect reader.files["a"].text == Text.from_chars(file.map(each => each.0))
    expect reader.files["a"].origins == model_origins(file)
  }
}
