part of origin_rules

proof fn counts_lines(text: [u8], action: Action) {
  require rules.has_whole_lines(text)
  require if action is :create(_) { text == [] } else { rules.can_follow(text, action) }

  spec lines = rewritten(text, action)
  claim 0 <= lines.first <= lines.end <= breaks(text) and lines.added >= 0
  claim breaks(rules.followed(text, action))
    == breaks(text) - (lines.end - lines.first) + lines.added
}

proof fn line_of_join(a: [u8], b: [u8], number: Int) {
  claim line_of(a + b, number) == line_of(a, number) + line_of(b, number - breaks(a))

  if b.size > 0 { line_of_join(a, b[..b.size - 1], number) }
}

proof fn line_of_three(a: [u8], b: [u8], c: [u8], number: Int) {
  claim line_of(a + b + c, number)
    == line_of(a, number)
      + line_of(b, number - breaks(a))
      + line_of(c, number - breaks(a) - breaks(b))

  line_of_join(a + b, c, number)
}

proof fn ends_with_empty_line(text: [u8]) {
  require rules.has_whole_lines(text)
  claim line_of(text, breaks(text)) == []
}

proof fn holds_its_middle(a: [u8], b: [u8], c: [u8]) { claim (a + b + c).contains(b) }

// A step writes the lines whose origin it is, and only moves the others.
spec fn is_moved_or_written(text: [u8], action: Action, number: Int) -> Bool {
  lines = rewritten(text, action)
  line = line_of(rules.followed(text, action), number)
  if number < lines.first { return line == line_of(text, number) }
  if number < lines.first + lines.added { return wrote(action, number - lines.first, line) }
  line == line_of(text, number - lines.first - lines.added + lines.end)
}

proof fn addition_moves_or_writes(text: [u8], action: Action, number: Int) {
  require rules.has_whole_lines(text), rules.can_follow(text, action), action is :add_after(..)
  claim is_moved_or_written(text, action, number)

  if action is :add_after(quote, code) and rules.passage(text, quote.bytes) is some((_, end)) {
    prove text[end..].has('\n')
    below = end + (text[end..].find('\n') else 0) + 1
    (a, c) = (text[..below], text[below..])
    prove breaks(a) == breaks(text[..end]) + 1
    ends_with_empty_line(a)
    line_of_three(a, code.bytes, c, number)
    line_of_join(a, c, number)
    line_of_join(a, c, number - breaks(code.bytes))
  }
}

proof fn replacement_moves_or_writes(text: [u8], action: Action, number: Int) {
  require rules.has_whole_lines(text), rules.can_follow(text, action), action is :replace(..)
  claim is_moved_or_written(text, action, number)

  if action is :replace(quote, code) and rules.passage(text, quote.bytes) is some((start, end)) {
    a = text[..start]
    if code.size == 0 and (a.last() else '\n') == '\n' and text.get(end) == '\n' {
      (gone, c) = (text[start..end + 1], text[end + 1..])
      prove text == a + gone + c and rules.followed(text, action) == a + c
      prove breaks(a) + breaks(gone) == breaks(text[..end]) + 1
      ends_with_empty_line(a)
      line_of_join(a, c, number)
      line_of_three(a, gone, c, number)
      line_of_three(a, gone, c, number + breaks(gone))
    } else {
      (gone, new, c) =
        (text[start..end], code.bytes.first_items(max(code.size - 1, 0)), text[end..])

      // Only the middle of the three parts changes.
      prove text == a + gone + c and rules.followed(text, action) == a + new + c
      prove breaks(a) + breaks(gone) == breaks(text[..end])
      prove rewritten(text, action).added == breaks(new) + 1
      prove line_of(code.bytes, number - breaks(a)) == line_of(new, number - breaks(a))
      line_of_three(a, new, c, number)
      line_of_three(a, gone, c, number)
      line_of_three(a, gone, c, number - breaks(new) + breaks(gone))
      holds_its_middle(
        line_of(a, number),
        line_of(new, number - breaks(a)),
        line_of(c, number - breaks(a) - breaks(new)),
      )
    }
  }
}

proof fn end_moves_or_writes(text: [u8], action: Action, number: Int) {
  require rules.has_whole_lines(text), action is :append(_) | :prepend(_)
  require 0 <= number < breaks(rules.followed(text, action))
  claim is_moved_or_written(text, action, number)

  if action is :append(code) { line_of_join(text, code.bytes, number) }
  if action is :prepend(code) { line_of_join(code.bytes, text, number) }
}

proof fn origin_holds(history: [Step], name: Text, number: Int) {
  require 0 <= number < origins(history, name).size
  claim leads_to(
    origins(history, name)[number],
    history,
    name,
    line_of(rules.contents(history, name) else [], number),
  )
  decreases history.size

  earlier = history[..history.size - 1]
  last = history[history.size - 1]
  if last is :clear(file, action) and file == name and rules.applies(earlier, last) {
    text = rules.contents(earlier, name) else []
    lines = rewritten(text, action)
    counts_lines(text, action)
    if action is :add_after(..) { addition_moves_or_writes(text, action, number) }
    if action is :replace(..) { replacement_moves_or_writes(text, action, number) }
    if action is :append(_) | :prepend(_) { end_moves_or_writes(text, action, number) }
    prove is_moved_or_written(text, action, number)
    if number < lines.first {
      origin_holds(earlier, name, number)
    } else if number >= lines.first + lines.added {
      origin_holds(earlier, name, number - lines.first - lines.added + lines.end)
    }
  } else if last is :rename(from, to) and to == name and rules.applies(earlier, last) {
    origin_holds(earlier, from, number)
  } else {
    origin_holds(earlier, name, number)
  }
}
