fn read_typed(typed: Str) -> Instruction? { read(prose.print(typed)) }

test "an instruction may follow other words" {
  expect read_typed("Create `a.py`:") == Instruction { verb: :create, file: "a.py", line: 0 }
  expect read_typed("1. To call `f`, in `src/A.py`, after: ")
    == Instruction { verb: :add_after, file: "src/A.py", line: 0 }
  expect read_typed("IN `a` REPLACE:") == Instruction { verb: :replace, file: "a", line: 0 }
}

test "a comment may leave a space before a comma or a colon" {
  expect read_typed("In `a` <!-- b -->, after <!-- c -->:")?.verb == :add_after
  expect read_link(prose.print("with <!-- d -->:")) == :replace
}

test "other sentences about files are prose" {
  expect read_typed(
    each("Recreate `a`:", "Create `a`.", "In `a`, you'll see:", "Run it with:", ":")
  ) is none
}

test "a near miss is noticed" {
  expect read_typed(
    each("In `a`, add this:", "In `a`, replace `x` with:", "In `a`, after the loop:")
  ) == Instruction { verb: :misworded, file: "a", line: 0 }
}

test "a word may have a dash or a comma right beside it, or a space that doesn't break" {
  expect read_typed(each("One more—create `Makefile`:", "Create\u{a0}`Makefile`:"))?.verb == :create
  expect read_typed(each("Last—in `Makefile`, add this:", "In `Makefile`, add, at the end:"))?.verb
    == :misworded
}
