import ./samples { above, add_after, create, replacing }

fn first_problem(text: Str) -> Text {
  current = review.of(text)
  step = current.broken_steps()[0]
  about(current, step, files_pane.after(current.tutorial.steps[..=step]))
}

const start = create("a", "one\nlimit = 5\n")

test "a missing quote comes with a clue to where it went" {
  missing = "is broken: the text that it quotes isn't in a."
  expect first_problem(start + replacing("a", "limit = 3", ""))
    == "Step 2 {missing} The nearest line is from step 1."
  expect first_problem(start + replacing("a", "one", "1\n") + add_after("a", "one", ""))
    == "Step 3 {missing} Step 2 replaced it."
  expect first_problem(start + replacing("a", "two", "") + add_after("a", "one", "two\n"))
    == "Step 2 {missing} It's in step 3, which comes later."
  expect first_problem(start + replacing("a", "two", "") + above("Add to the end of `a`:", "two\n"))
    == "Step 2 {missing} It's in step 3, which comes later."
  expect first_problem(create("a", "") + replacing("a", "two", "")) == "Step 2 {missing}"
}

const three_lines = create("a", "one\ntwo\nthree\n")
const skipping = "one\n...\nthree"

test "a step that skipped a missing quote's line is said to have replaced it" {
  removed = three_lines + replacing("a", skipping, "")
  expect first_problem(removed + add_after("a", each("two", "one\ntwo", skipping), ""))
    .ends_with("isn't in a. Step 2 replaced it.")

  // Its dots were never in the file.
  expect first_problem(removed + add_after("a", "...", "")).ends_with("isn't in a.")
}

test "a missing quote that skips lines gets the same clues as one that's written out" {
  step = add_after("a", skipping, "")
  expect first_problem(three_lines + replacing("a", "one\ntwo\nthree", "") + step)
    .ends_with("Step 2 replaced it.")
  expect first_problem(start + step + above("Add to the end of `a`:", "one\n2\nthree\n"))
    .ends_with("It's in step 3, which comes later.")
  expect first_problem(three_lines + replacing("a", "three", "tree\n") + step)
    .ends_with("The nearest line is from step 2.")
}

test "a step that comes before its file says which step creates it" {
  expect first_problem(replacing("a", "one", "") + start)
    == "Step 1 is broken: the reader doesn't have a. Step 2 creates it."
}

const delete = "Delete `a`.\n\n"

test "a step that needs a deleted file says which step deleted it last" {
  expect first_problem(
    start + delete + start + delete + each(delete, replacing("a", "one", "")) + start
  ) == "Step 5 is broken: the reader doesn't have a. Step 4 deleted it."
}

test "a missing quote isn't blamed on a step from before its file began afresh" {
  afresh = each(delete + create("a", ""), above("Replace the contents of `a` with:", ""))
  expect first_problem(start + replacing("a", "one", "") + afresh + replacing("a", "one", ""))
    .ends_with("isn't in a.")
}

test "a folder can't be renamed or deleted" {
  expect first_problem(
    create("a/b/c", "") + each("Delete `a/`.", "Delete `a/b`.", "Rename `a/b` to `c`.")
  ).contains("a folder can't be renamed or deleted")
}

const rename = "Rename `a` to `b`.\n\n"

test "the clues follow a file through a rename" {
  expect first_problem(start + replacing("a", "one", "") + rename + replacing("b", "one", ""))
    .ends_with("isn't in b. Step 2 replaced it.")
  expect first_problem(start + replacing("b", "one", "") + rename)
    .ends_with("doesn't have b. Step 3 renames a to it.")
  expect first_problem(start + create("b", "") + rename).ends_with("the reader already has b.")
}

test "a rename that's in doubt names the file that's uncertain" {
  current = review.of(replacing("b", "one", "") + start + rename)
  expect about(current, 2, files_pane.after(current.tutorial.steps))
    == "Step 3 applies, but an earlier step has left b uncertain."
}
