import ./samples { add_after, create, replacing }

test "steps after a broken one are doubtful, but only on its file" {
  text = create("a", "1\n")
    + create("b", "1\n")
    + add_after("a", "1", "2\n")
    + replacing("a", "3", "")
    + add_after("a", "2", "3\n")
    + add_after("b", "1", "2\n")
  expect of(text).verdicts == [:sound, :sound, :sound, :broken(:quote_missing), :doubtful, :sound]
}

test "a change to an early step breaks a later one" {
  text = create("a", "old\n") + replacing("a", "old", "new\n")
  expect of("Prose.\n" + text, of(text)).broken_steps() == []
  expect of(text.replace_first("old", "older, old"), of(text)).broken_steps() == [1]
}

test "each line has its role" {
  review = of("# A\n## B\n<!-- c -->\n" + replacing("a", "x", "y\n") + "d\n```\n```")
  expect List.filled_by(14, line => review.role(line).name).join(" ")
    == "chapter section comment instruction fence quote fence instruction fence code fence prose listing listing"
}
