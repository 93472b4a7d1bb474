fn read_typed(typed: Str, named: Set<Text> = Set()) -> Reading? {
  read(prose.print(typed), :paragraph, has_code_below: true, named: named)
}

const misworded: Meaning = :near_miss(:misworded)

test "an instruction may follow other words" {
  expect read_typed("Create `a.py`:")
    == Reading { meaning: :instruction(:create), file: "a.py", line: 0, body: :code }
  expect read_typed("1. To call `f`, in `src/A.py`, after: ") == Reading {
    meaning: :instruction(:add_after),
    file: "src/A.py",
    line: 0,
    body: :quote_and_code,
  }

  expect read_typed("IN `a` REPLACE:")
    == Reading { meaning: :instruction(:replace), file: "a", line: 0, body: :quote_and_code }
}

test "a comma may follow the name in a \"create\" or an \"in\", but in no other wording" {
  expect read_typed("Create `a`,:")?.meaning == :instruction(:create)
  expect read_typed("In `a` ,after:")?.meaning == :instruction(:add_after)
  expect read_typed(each("Create `a`,,:", "In `a`,, after:", "Add to the end of `a`,:")) is none
}

test "a step begins where \"create\" or \"in\" ends, but where any other first word begins" {
  expect read_typed(each("Cre%ate `a`:", "I%n `a`, after:").replace("%", "<!--\n-->"))?.line == 1
  expect read_typed("Del<!--\n-->ete `a.py`.")?.line == 0
}

test "a comment may leave a space before a comma or a colon" {
  expect read_typed("In `a` <!-- b -->, after <!-- c -->:")?.meaning == :instruction(:add_after)
  expect wordings.read_connector(prose.print("with <!-- d -->:")) == :replace
}

test "other sentences about files are prose" {
  expect read_typed(
    each("Recreate `a`:", "Create `a`.", "In `a`, you'll see:", "Run it with:", ":")
  ) is none
}

test "a near miss is noticed" {
  expect read_typed(
    each("In `a`, add this:", "In `a`, replace `x` with:", "In `a`, after the loop:")
  ) == Reading { meaning: misworded, file: "a", line: 0, body: :quote_and_code }
}

test "a word may have a dash or a comma right beside it, or a space that doesn't break" {
  expect read_typed(each("One more—create `Makefile`:", "Create\u{a0}`Makefile`:"))?.meaning
    == :instruction(:create)
  expect read_typed(
    each("Last—in `Makefile`, add this:", "In `Makefile`, add, at the end:")
  )?.meaning == misworded
}

// What comes right before an instruction's first word, and whether a reader takes that for a word.
table Before | text: Str  | is_apart: Bool {
  nothing    | ""         | true
  space      | "so "      | true
  hard_space | "so\u{a0}" | true
  dash       | "so—"      | true
  hyphens    | "so--"     | true
  comma      | "so,"      | true
  bracket    | "so ("     | true
  quote      | "“"        | true
  letter     | "é"        | false
  compound   | "re-"      | false
  underscore | "re_"      | false
  method     | "User."    | false
  task       | "db:"      | false
  flag       | "with --"  | false
}

table Wording | text: Str                                | meaning: Meaning? {
  create      | "create `a`:"                            | :instruction(:create)
  spaced      | "create `a` :"                           | :instruction(:create)
  add_after   | "in `a`, after:"                         | :instruction(:add_after)
  replace     | "in `a` replace:"                        | :instruction(:replace)
  more_words  | "in `a`, add this:"                      | misworded
  comma       | "in `a`, add, below:"                    | misworded
  dash        | "in `a`, replace—twice—this:"            | misworded
  append      | "add this to the end of `a`:"            | :instruction(:append)
  prepend     | "ADD to the Top of `a` :"                | :instruction(:prepend)
  rewrite     | "replace the contents of `a` with:"      | :instruction(:rewrite)
  other_word  | "add that to the end of `a`:"            | none
  no_colon    | "add to the end of `a`."                 | none
  goes_on     | "replace the contents of `a` with this:" | none
  longer      | "in `a`, addresses go here:"             | none
  compound    | "in `a`, add-ons go here:"               | none
}

test "an instruction is known by its whole words, whatever sets them apart" {
  (before, wording) = (each(Before.all), each(Wording.all))
  space = each(" ", "  ", "\t", "\u{a0}", "\u{202f}")
  found = read_typed(before.text + wording.text.replace(" ", space))
  expect found?.meaning == if before.is_apart { wording.meaning } else { none }
  expect wordings.read_connector(prose.print("with{space}:{space}")) == :replace
}
