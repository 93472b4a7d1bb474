// Writing a step with Ctrl-T, `a` or `r`.
import system { FakeDisk }
import unix { FakeProcess }
import ../passages { Typed }
import ../samples { above, create, replacing }
import ../steps { Step }
import ../view {
  after_step_one, ctrl, down, end, escape, one_line, right, shift_down, start, z_block,
}

with Fs, Disk, FileInfo, FileControl = FakeDisk.new(), Process = FakeProcess.new()

test "a tutorial can be written from templates and the files pane" {
  var writer = start("# One")
  _ = writer.press(ctrl('t') + "ca.py" + down.repeat(3) + "one\rtwo")
  _ = writer.press(ctrl('o') + "a" + "between")
  _ = writer.press(ctrl('o') + shift_down + "r" + "!")
  expect writer.press(ctrl('t') + "rone" + down.repeat(6) + end + "?")
    .contains("4 steps, none broken")
  expect writer.state.files.reader.files["a.py"].text == "?\nbetween\ntwo!\n"
}

// The keys after Ctrl-T, and the step that they make for the file a, which has `tricky` in it.
table Template | keys: Str | step: Step {
  append       | "enew"    | :clear("a", :append("new\n"))
  prepend      | "tnew"    | :clear("a", :prepend("new\n"))
  rewrite      | "w!"      | :clear("a", :rewrite("```\n\n\tx  !\n"))
  rename       | "nnew"    | :rename("a", "new")
  delete       | "d"       | :delete("a")
  check        | "l"       | :clear("a", :check(tricky))
}

const tricky = "```\n\n\tx  \n"

test "Ctrl-T writes each step on a whole file, for the file that the pane shows" {
  template = each(Template.all)
  rest = each("", "More words.\n", "- An item.\n\n  " + create("c", "").replace("\n", "\n  "))
  var writer = start("Create `a`:\n~~~\n{tricky}~~~\n" + create("b", "") + rest)
  before = copy writer.state.review.tutorial.steps
  expect writer.press(down.repeat(9) + ctrl('o') + right + escape).contains("[a]")
  expect writer.press(ctrl('t') + template.keys).contains("none broken")
  expect writer.state.review.tutorial.steps == before[..2] + [template.step] + before[2..]
  expect not writer.session.has_quit()
}

test "Ctrl-T's listing of an empty file is empty" {
  var writer = start(create("a", ""))
  expect writer.press(ctrl('t') + "l").contains("2 steps, none broken")
}

test "a step that's written from the files pane gets no advice meant for the one that it displaces" {
  displaced = each(
    create("b.py", "") + above("`b.py` should look like this:", "z\n".repeat(20)),
    replacing("b.py", "q", "") + create("b.py", "z\n".repeat(20)),
  )
  var writer = start(create("a.py", "x\n") + displaced)
  expect writer.press(ctrl('o') + "r").contains("Step 2 applies to a.py.")
}

test "a new step doesn't cut a wrapped instruction's paragraph in two" {
  var writer = start(after_step_one(one_line, ["We call `f(a,\nb)`, so create `b.py`:", z_block]))
  expect writer.press(down.repeat(8) + ctrl('o') + "ay = 2").contains("3 steps, none broken")
  expect writer.export() == ["01-one/a.py: x = 1\ny = 2\n", "01-one/b.py: z = 3\n"]
}

test "a new step in a list item leaves the item's later steps whole" {
  item = (create("b.py", "y\n") + create("c.py", "z\n")).lines().map(line => "    {line}")
  var writer = start(after_step_one(one_line, ["1. More files.", item.join("\n")]))
  expect writer.press(down.repeat(10) + ctrl('o') + "aone\rtwo").contains("4 steps, none broken")
  expect writer.export()
    == ["01-one/a.py: x = 1\n", "01-one/b.py: y\none\ntwo\n", "01-one/c.py: z\n"]
}

test "a new step doesn't come between a near miss and its code" {
  var writer = start(after_step_one(one_line, ["Add this to `a.py`:", "    z = 3"]))
  expect writer.press(ctrl('n') + ctrl('o') + "ay = 2").contains("3 steps, 1 broken")
}

test "wherever a step is added, it follows the pane's steps and changes no other" (typed: Typed) {
  var writer = start(typed.markdown().replace("^", ""))
  before = writer.state.review.tutorial.steps
  lines = writer.state.editor.buffer.lines
  for line in 0..lines.count() {
    var state = copy writer.state
    state.editor.buffer.move_to(lines.start(line))
    state.refresh()
    so_far = state.files.step_count()
    state.insert_step(:create)
    state.editor.buffer.insert("new")
    state.refresh()
    expect state.review.tutorial.steps
      == before[..so_far] + [:clear("new", :create("\n"))] + before[so_far..]
  }
}

// How a step is set, compared with the one above: in a new list item, in the same one, or outside.
type Move = bullet | number | next_item | same_item | leave

fn outline(moves: [Move]) -> Text {
  var text = "", markers = List<Str>()
  for at, move in moves.first_items(6) {
    if move is :bullet | :number {
      markers.push(if move is :bullet { "- " } else { "10. " })
    }

    if move is :leave { _ = markers.pop() }
    margin = " ".repeat(markers.sum(marker => marker.size))
    if move is not :same_item | :leave and markers.last() is some(marker) {
      text.add("{margin[marker.size..]}{marker}An item.\n\n")
    }

    for line in create("f{at}", "x\n").lines() { text.add("{margin}{line}\n") }
  }

  text
}

test "a new step in any nest of lists changes no other, and has what's quoted and typed" (
  moves: List<Move>,
) {
  var writer = start(create("a", "") + outline(moves))
  before = writer.state.review.tutorial.steps
  lines = writer.state.editor.buffer.lines
  for line in 0..lines.count() {
    var state = copy writer.state
    state.editor.buffer.move_to(lines.start(line))
    state.refresh()
    (so_far, file) = (state.files.step_count(), state.files.name() else panic("it's after a step"))
    state.insert_step(:add_after, "\tq\n\n r")
    state.editor.buffer.insert("new")
    state.refresh()
    expect state.review.tutorial.steps
      == before[..so_far] + [:clear(file, :add_after("\tq\n\n r", "new\n"))] + before[so_far..]
  }
}
