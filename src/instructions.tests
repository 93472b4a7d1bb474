fn read_typed(typed: Str) -> Instruction? { read(prose.print(typed)) }

test "an instruction may follow other words" {
  expect read_typed("Create `a.py`:") == Instruction { verb: :create, file: "a.py", line: 0 }
  expect read_typed("1. To call `f`, in `src/A.py`, after: ")
    == Instruction { verb: :add_after, file: "src/A.py", line: 0 }
  expect read_typed("IN `a` REPLACE:") == Instruction { verb: :replace, file: "a", line: 0 }
}

test "a comment may leave a space before a comma or a colon" {
  expect read_typed("In `a` <!-- b -->, after <!-- c -->:")?.verb == :add_after
  expect read_link(prose.print("with <!-- d -->:")) == :replace
}

test "other sentences about files are prose" {
  expect read_typed(
    each("Recreate `a`:", "Create `a`.", "In `a`, you'll see:", "Run it with:", ":")
  ) is none
}

test "a near miss is noticed" {
  expect read_typed(
    each("In `a`, add this:", "In `a`, replace `x` with:", "In `a`, after the loop:")
  ) == Instruction { verb: :misworded, file: "a", line: 0 }
}

test "a word may have a dash or a comma right beside it, or a space that doesn't break" {
  expect read_typed(each("One more—create `Makefile`:", "Create\u{a0}`Makefile`:"))?.verb == :create
  expect read_typed(each("Last—in `Makefile`, add this:", "In `Makefile`, add, at the end:"))?.verb
    == :misworded
}

// What comes right before an instruction's first word, and whether a reader takes that for a word.
table Before | text: Str  | is_apart: Bool {
  nothing    | ""         | true
  space      | "so "      | true
  hard_space | "so\u{a0}" | true
  dash       | "so—"      | true
  hyphens    | "so--"     | true
  comma      | "so,"      | true
  bracket    | "so ("     | true
  quote      | "“"        | true
  letter     | "é"        | false
  compound   | "re-"      | false
  underscore | "re_"      | false
  method     | "User."    | false
  task       | "db:"      | false
  flag       | "with --"  | false
}

table Wording | text: Str                                | verb: Verb? {
  create      | "create `a`:"                            | :create
  spaced      | "create `a` :"                           | :create
  add_after   | "in `a`, after:"                         | :add_after
  replace     | "in `a` replace:"                        | :replace
  more_words  | "in `a`, add this:"                      | :misworded
  comma       | "in `a`, add, below:"                    | :misworded
  dash        | "in `a`, replace—twice—this:"            | :misworded
  append      | "add this to the end of `a`:"            | :append
  prepend     | "ADD to the Top of `a` :"                | :prepend
  rewrite     | "replace the contents of `a` with:"      | :rewrite
  other_word  | "add that to the end of `a`:"            | none
  no_colon    | "add to the end of `a`."                 | none
  goes_on     | "replace the contents of `a` with this:" | none
  longer      | "in `a`, addresses go here:"             | none
  compound    | "in `a`, add-ons go here:"               | none
}

test "an instruction is known by its whole words, whatever sets them apart" {
  (before, wording) = (each(Before.all), each(Wording.all))
  space = each(" ", "  ", "\t", "\u{a0}", "\u{202f}")
  found = read_typed(before.text + wording.text.replace(" ", space))
  expect found?.verb == if before.is_apart { wording.verb } else { none }
  expect read_link(prose.print("with{space}:{space}")) == :replace
}

// What comes before a whole sentence's own words, and whether that leaves it whole.
table Lead | text: Str             | is_whole: Bool {
  nothing  | ""                    | true
  sentence | "Is `f` done? "       | true
  now      | "Now "                | true
  next     | "Done. NEXT, "        | true
  then     | "then\u{a0}"          | true
  finally  | "Finally <!-- c -->," | true
  comma    | ", "                  | false
  two      | "Then, now "          | false
  other    | "The output of "      | false
  code     | "`f` "                | false
  joined   | "Now"                 | false
  colon    | "Note: "              | false
}

// `%` stands for the first name.
table Sentence | text: Str                               | verb: Verb? {
  listing      | "your % should now look like this:"     | :check
  short        | "% SHOULD look like this :"             | :check
  full_stop    | "your % should look like this."         | none
  no_colon     | "your % should look like this"          | none
  delete       | "delete %."                             | :delete
  the_file     | "Delete the file % :"                   | :delete
  no_stop      | "DELETE % "                             | :delete
  just_file    | "delete file %."                        | none
  question     | "delete %?"                             | none
  ellipsis     | "delete %..."                           | none
  goes_on      | "delete % now."                         | none
  rename       | "rename % to `b.py`."                   | :rename
  rename_file  | "Rename the file % to `b`:"             | :rename
  rename_as    | "rename % as `b.py`."                   | none
  rename_both  | "rename % and `c.py` to `b.py`."        | none
  roughly      | "your % should look roughly like this:" | none
}

test "a whole sentence is an instruction if its name is like a file's, or was named" {
  (lead, sentence) = (each(Lead.all), each(Sentence.all))
  if lead is :joined and sentence.text.starts_with("%") { return }  // A backtick ends the word.
  (name, is_file) =
    each(("a.py", true), ("src/", true), ("my notes", true), ("x", false), ("cat a.py", false))
  printed = prose.print(lead.text + sentence.text.replace("%", "`{name}`"))
  found = read_sentence(printed, Set.of(["my notes"]))
  expect found?.verb == if lead.is_whole and is_file { sentence.verb } else { none }
  expect found is none or found?.file == name
}
