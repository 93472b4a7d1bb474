import ./samples { add_after, create, replacing }

test "steps after a broken one are doubtful, but only on its file" {
  text = create("a", "1\n")
    + create("b", "1\n")
    + add_after("a", "1", "2\n")
    + replacing("a", "3", "")
    + add_after("a", "2", "3\n")
    + add_after("b", "1", "2\n")
  expect of(text).verdicts == [:sound, :sound, :sound, :broken(:quote_missing), :doubtful, :sound]
}

test "a change to an early step breaks a later one" {
  text = create("a", "old\n") + replacing("a", "old", "new\n")
  expect of("Prose.\n" + text, of(text)).broken_steps() == []
  expect of(text.replace_first("old", "older, old"), of(text)).broken_steps() == [1]
}

test "a name can't be both a file and a folder" {
  expect of(create("a", "") + create("a/b/c", "")).verdicts == [:sound, :broken(:name_clash("a"))]
  expect of(create("a/b/c", "") + create("a/b", "") + create("a/d", "")).verdicts
    == [:sound, :broken(:name_clash("a/b/c")), :sound]
  expect of(create("a/bc", "") + create("a/b", "") + create("a/bcd/e", "")).broken_steps() == []
}

test "each line has its role" {
  review = of("# A\n## B\n<!-- c -->\n" + replacing("a", "x", "y\n") + "d\n```\n```")
  expect List.filled_by(14, line => review.role(line).name).join(" ")
    == "chapter section comment instruction fence quote fence instruction fence code fence prose plain_code plain_code"
}

test "a comment inside a paragraph has its own role, but a new step goes below the paragraph" {
  review = of("a\n<!--\n-->\nb\n")
  expect List.filled_by(4, line => review.role(line)) == [:prose, :comment, :comment, :prose]
  expect review.line_for_new_step(each(0..4)) == 4
}

// What a writer leaves behind in the middle of typing.
table Scrap   | text: Str {
  letter      | "é"
  space       | " "
  indent      | "     "
  tab         | "\t"
  line_break  | "\n"
  cr          | "\r"
  backtick    | "`"
  backslash   | "\\"
  emphasis    | "_*"
  bullet      | "- "
  number      | "12) "
  quote       | ">"
  heading     | "# "
  underline   | "\n=="
  comment     | "<!--"
  comment_end | "-->"
  fence       | "\n```\n"
  block       | "\n```\nx\n```\n"
  create      | "create `a.py`:"
  replace     | "in `a.py`,\nreplace:"
  connector   | "with:"
}

test "in half-typed text, the steps so far are those that begin above the caret" (
  scraps: List<Scrap>,
) {
  text = scraps.map(scrap => scrap.text).join("")
  review = of(text)
  locations = review.tutorial.locations
  for line in 0..=text.count("\n") {
    expect review.steps_through(line) == locations.count(location => location.lines.first <= line)
    expect review.step_at(line) == locations.find_where(location => location.lines.has(line))
    expect review.role(line) is not :code | :quote or review.step_at(line) is not none
  }

  // Otherwise a step's mark would be on no line.
  expect locations.all(location => location.lines.first <= location.lines.last <= text.count("\n"))
}
