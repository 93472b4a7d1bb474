test "each step builds on the ones before it" {
  reader = after([
    :clear("a", :create("one\n")),
    :clear("b", :create("one\n")),
    :clear("a", :add_after("one", "two\n")),
    :clear("a", :replace("two", "2\n")),
  ])
  expect reader.files["a"].text == "one\n2\n" and reader.files["b"].text == "one\n"
  expect reader.uncertain.is_empty() and reader.problems.all(problem => problem is none)
}

test "a failed step leaves its file as it was, and uncertain from then on" {
  reader = after([
    :clear("a", :create("one\n")),
    :clear("b", :create("one\n")),
    :clear("a", :replace("gone", "x\n")),
    :clear("a", :add_after("one", "two\n")),
    :clear("a", :create("again\n")),
  ])
  expect reader.problems == [none, none, :quote_missing, none, :file_exists]
  expect reader.files["a"].text == "one\ntwo\n"
  expect reader.uncertain == Map.of_pairs([("a", 2)])
}

test "a file is uncertain after a garbled step, or a step that came before it was created" {
  reader = after([:garbled("a"), :clear("b", :replace("x", "")), :clear("b", :create("x\n"))])
  expect reader.problems == [:garbled, :no_file, none]
  expect reader.uncertain == Map.of_pairs([("a", 0), ("b", 1)])
}
