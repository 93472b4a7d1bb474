import ./file_names { FileName }
import ./lines { Span }
import ./passages { Definition, Typed }
import ./samples { above, add_after, create, replacing }
import ./step_parser { Mistake }

fn mistakes(text: Str) -> List<Mistake?> { read(text).locations.map(location => location.mistake) }

test "the three kinds of step are read, with their locations" {
  tutorial =
    read(create("a", "x\n") + "Prose.\n" + add_after("a", "x", "y\n") + replacing("a", "x\ny", ""))
  expect tutorial.steps == [
    :clear("a", :create("x\n")),
    :clear("a", :add_after("x", "y\n")),
    :clear("a", :replace("x\ny", "")),
  ]
  expect tutorial.locations[1] == Location {
    lines: Span { first: 5, last: 12 },
    quote: Span { first: 6, last: 8 },
    code: Span { first: 10, last: 12 },
  }
}

test "code with no instruction, and steps that aren't printed as steps, are left alone" {
  expect read("Run it with:\n```\nmake\n```\nIn `a`, add what you like:\n- a list").steps == []
  expect read("<!--\n" + create("a", "x\n") + "-->\n").steps == []
  expect read("````\n" + create("a", "x\n") + "````\n").steps == []
  expect read("Create `a`:\n\n<!-- note -->\n\n```\n```").steps == [:clear("a", :create(""))]
}

test "a name that isn't like a file's counts once a step has named it, even a broken one" {
  listing = above("Your `Makefile` should look like this:", "")
  expect read(
    listing + each(create("Makefile", ""), "In `Makefile`, after:\n\n") + listing
  ).steps[1..] == [:clear("Makefile", :check(""))]
}

test "a delete is just its paragraph, and is never a heading or code" {
  tutorial = read("First.\nNow\ndelete\n`a.py`:\n" + each("", "```\nrm a.py\n```", "\n    rm a.py"))
  expect tutorial.steps == [:delete("a.py")]
  expect tutorial.locations == [Location { lines: Span { first: 2, last: 3 } }]
  expect read(
    each("## %", "%\n---", "    %", "```\n%\n```", "<!-- % -->").replace("%", "Delete `a.py`")
  ).steps == []
}

test "with no code below it, a delete may follow words that would be a near miss" {
  expect read("In `b`, add what you like. Delete `a.py`:").steps == [:delete("a.py")]
}

test "a rename with a name that isn't valid is a garbled step on the other" {
  expect read(each("Rename `a.py` to `../b`", "Rename `../b` to `a.py`")).steps
    == [:garbled("a.py")]
  expect read("Rename `../a` to `/b`").steps == [:garbled(none)]
}

test "a rename names its new file too" {
  expect read("Rename `a.py` to `b`.\n\nDelete `b`.").steps == [:rename("a.py", "b"), :delete("b")]
}

test "only top headings begin chapters" {
  expect read("# One\n" + create("a", "# no\n") + "## Part\n# Two").chapters
    == [Chapter { title: "One", first_step: 0 }, Chapter { title: "Two", first_step: 1 }]
}

test "each mistake makes one garbled step" {
  replace = replacing("a", "x", "y\n")
  expect mistakes("Create `a`:\n\nProse.\n```\n```") == [:no_block]
  expect mistakes(each("Add to the end of `a`:", "Replace the contents of `a` with:"))
    == [:no_block]
  expect mistakes("> Create `a`:\n> ```\n> x\n> ```") == [:no_block]
  expect mistakes("1. So\n\n\tCreate\n\t`a`:\n\t```\n\tx\n\t```") == [:no_block]
  expect mistakes("Create `a`:\n```\nx\n") == [:open_fence]
  expect mistakes("In `a`, replace:\n- ```\n\tx\n  ```\n\nwith:\n```\n```") == [:open_fence]
  expect mistakes(replace.replace("with:", "add:")) == [:no_connector(:replace)]
  expect mistakes(replace.replace("with:", "by:")) == [:no_connector(:replace)]
  expect mistakes(replace.replace("replace:", "replace this:")) == [:near_miss(:misworded)]
  expect mistakes(replace.replace("replace:", "change:")) == [:near_miss(:lone_connector)]
  expect mistakes(replacing("a", each("", "\nx", "x\n"), "")) == [:unclear_quote]
  expect mistakes(replacing("../a", "x", "")) == [:bad_name]
}

test "a garbled step keeps its file's name, and doesn't swallow the next step" {
  expect read("In `a`, after:\n\n" + create("b", "")).steps
    == [:garbled("a"), :clear("b", :create(""))]
}

test "a near miss is noticed above code that no step could use" {
  expect mistakes("Add this to `a.py`:\n\n    z = 3") == [:near_miss(:misworded)]
  expect mistakes("> Add this to `a.py`:\n> ```\n> z = 3\n> ```") == [:near_miss(:misworded)]
}

test "a misworded \"in\" or a lone \"with:\" is noticed above code that no step could use" {
  expect mistakes("In `a.py`, after the imports:\n\n    z = 3") == [:near_miss(:misworded)]
  expect mistakes("> In `Makefile`, add this:\n> ```\n> all: a\n> ```") == [:near_miss(:misworded)]
  expect mistakes("In `a.py`, change:\n\n    x = 1\n\nwith:\n\n    z = 3")
    == [:near_miss(:lone_connector)]
}

test "code is noticed inside a block quote or a list, behind tabs, and as HTML" {
  expect mistakes(
    each(
      "> Add this to `a.py`:\n>\n>     z = 3",
      "1. Add this to `a.py`:\n\n\t\tz = 3",
      "Add this to `a.py`:\n\n  \tz = 3",
      "Add this to `a.py`:\n\n> - ```\n>   z = 3\n>   ```",
      "Add this to `a.py`:\n\n<pre>\nz = 3\n</pre>",
    )
  ) == [:near_miss(:misworded)]
}

test "what's inside code that no step could use is neither a sentence nor a chapter" {
  expect mistakes("> ```\n> // add to `a.py`\n> ```") == []
  expect read("<pre>\n# a comment\n</pre>").chapters == []
}

test "the rest of a list item isn't code, and code isn't a sentence" {
  expect mistakes("- Add `a.py` to git.\n" + each("\n    More.", "\n\tMore.", "\t- a")) == []
  expect mistakes("- a\n\t- Add `a.py` to git.\n\t- b") == []
  expect mistakes("    // add to `a.py`\n\n    z = 3") == []
}

test "plain code with a tab in a list item doesn't hide the step below it" {
  text = "- Run:\n  ```\n  if x\n\ty\n  ```\n  Create `a`:\n  ```\n  z\n  ```"
  expect read(text).steps == [:clear("a", :create("z\n"))]
}

table Line    | text: Str {
  create      | "Create `a`:"
  after       | "In `a`, after:"
  replace     | "In `a`, replace:"
  near_miss   | "In `a`, add:"
  add         | "add:"
  connector   | "with:"
  fence       | "```"
  block       | "```\nx\n```"
  heading     | "# é"
  comment     | "<!--"
  comment_end | "-->"
  item        | "- ```"
  indented    | "  ```"
  blank       | ""
}

test "in any text, steps are in order, apart and inside it" (lines: List<Line>) {
  text = lines.map(line => line.text).join("\n")
  tutorial = read(text)
  var free = 0
  for at, location in tutorial.locations {
    expect free <= location.lines.first <= location.lines.last <= text.count("\n")
    expect (location.mistake is none) == (tutorial.steps[at] is :clear(..))
    free = location.lines.last + 1
  }
}

test "however they're typed, the steps are the ones that a reader sees" (all: List<Typed>) {
  marked = all.map(typed => typed.markdown()).join("# Next\n")
  var starts = List<Size>()
  for at, line in marked.lines() {
    if line.has('^') { starts.push(at) }
  }

  tutorial = read(marked.replace("^", "") + passages.source)
  expect tutorial.steps == all.filter_map(typed => typed.passage.step)
  expect tutorial.locations.map(location => location.lines.first) == starts
}

test "brackets are a link only where Markdown makes one, and other markup stays" {
  (name, is_link) = each(
    ("[`a.py`]", true),
    ("[`a.py`][]", true),
    ("[`a.py`][`a.py`]", true),
    ("[the file](x) [`a.py`]", true),
    ("[`a.py`][STRASSE]", true),
    ("[`a.py`][undefined]", false),
    ("[`a.py`][hidden]", false),
    ("[the file `a.py`]", false),
    ("[`a.py`] (x)", false),
    ("[`a.py`](x y)", false),
    ("\\[`a.py`](x)", false),
    ("![`a.py`](x)", false),
    ("![`a.py`]", false),
    ("[[`a.py`](x)](y)", false),
    ("<a href=x>`a.py`</a>", false),
    ("<u>`a.py`</u>", false),
    ("<big>`a.py`</big>", false),
    ("\\<b>`a.py`", false),
    ("<b 1>`a.py`", false),
    ("&#160;`a.py`", false),
    ("\\&nbsp;`a.py`", false),
  )
  defined = "[`a.py`]: x\n> [straße]: y\n\n```\n[hidden]: z\n```"
  expect (read("Delete {name}.\n\n{defined}").steps == [:delete("a.py")]) == is_link
}

test "a space of any kind at a paragraph's end doesn't hide the near miss before it" {
  expect mistakes(above("Add this to `a.py`." + each("\u{a0}", "&nbsp;", "\u{202f} "), ""))
    == [:near_miss(:misworded)]
}

test "definitions of links change no step, whatever they come between" (
  all: List<Typed>,
  definition: Definition,
  is_tight: Bool,
) {
  text = all.map(typed => typed.with_definitions(definition, is_tight) + "# Next\n").join("")
  tutorial = read("{definition.text}\n{text}{passages.source}".replace("^", ""))
  expect tutorial.steps == all.filter_map(typed => typed.passage.step)
  expect tutorial.chapters.size == all.size
}

test "definitions of links don't hide the line below them, in any nest" (
  definition: Definition,
  around: List<Container>,
  is_indented: Bool,
) {
  indent = if is_indented { "    " } else { "" }
  expect read(nested("{definition.text}\n{indent}Delete `a.py`.", around)).steps
    == [:delete("a.py")]
}

test "what only looks like a definition is printed, and so comes between a step and its code" {
  text = each(
    "[a]:",
    "[a] : b",
    "[ ]: b",
    "[a[b]]: c",
    "[a]: b c",
    "[a]: b(c",
    "[a]: b)",
    "[a]: <b",
    "[a]: <b\nc>",
    "[a]: <b>'c'",
    "[a]: b 'c' d",
    "[a]: b (c (d)",
    "[a]: b 'c\n\nd'",
    "[a]: b 'c\n- d'",
    "[a]: b\n'c' d",
    "[a]:\n---",
    "[{"a".repeat(1000)}]: b",
    "\\[a]: b",
    "![a]: b",
    "So\n[a]: b",
  )
  expect mistakes("Create `a`:\n\n{text}\n\n```\n```") == [:no_block]
}

// The words of a sentence above a code block. `name` is what's in a word's backticks, if that has
// a "." or a "/" and no space.
table Word    | text: Str                    | is_verb: Bool | name: Str? | ends_sentence: Bool {
  create      | "Create"                     | true          | none       | false
  add         | "(add)"                      | true          | none       | false
  append      | "APPEND"                     | true          | none       | false
  insert      | "insert,"                    | true          | none       | false
  replace     | "**replace**"                | true          | none       | false
  longer      | "address"                    | false         | none       | false
  joined      | "add_user readd add2 addé"   | false         | none       | false
  hidden      | "`add` <!-- add `c.py`. -->" | false         | none       | false
  file        | "`a.py`"                     | false         | "a.py"     | false
  folder      | "_`src/b`_"                  | false         | "src/b"    | false
  outside     | "`../c`"                     | false         | "../c"     | false
  command     | "`python a.py? Yes. `"       | false         | none       | false
  unquoted    | "a.py"                       | false         | none       | false
  period      | "now."                       | false         | none       | true
  exclamation | "**now!**"                   | false         | none       | true
  question    | "now?"                       | false         | none       | true
}

// What's before the words and between them, and what comes between them and the code.
table Above  | start: Str         | gap: Str | end: Str {
  paragraph  | ""                 | " "      | "\n"
  wrapped    | ""                 | "\n"     | "\n\n<!-- c -->\n\n"
  item       | "- Add `z.py`\n- " | "\n  "   | "\n\n"
  quote      | "> "               | "\n> "   | "\n\n"
  chapter    | "# "               | " "      | "\n"
  section    | "Add `z.py`\n### " | " "      | "\n\n"
  closed     | "## "              | " "      | " ##\n"
  underlined | ""                 | "\n"     | "\n---\n"
}

table CodeBlock | text: Str {
  backticks     | "```\nx\n```"
  tildes        | "~~~py\nx\n~~~"
  unclosed      | "```\nx"
  indented      | "\n      x"
  tab           | "\n\tx"
  quoted        | "> ```\n> x\n> ```"
  deep_fence    | "      ```\n      x\n      ```"
}

test "code is a broken step exactly when the sentence above it has a verb and a file" (
  words: List<Word>,
  above: Above,
  code: CodeBlock,
) {
  var has_verb = false, names = List<Str>()
  for at, word in words {
    if at > 0 and words[at - 1].ends_sentence { (has_verb, names) = (false, []) }
    has_verb = has_verb or word.is_verb
    if word.name is some(name) { names.push(name) }
  }

  sentences = words.map(word => word.text).join(above.gap)
  found = read("{above.start}{sentences}{above.end}{code.text}").steps
  is_code = not (above is :item and code is :tab)  // That prints as the item's next paragraph.
  if is_code and has_verb and names.first() is some(name) {
    expect found == [:garbled(if name == "../c" { none } else { name })]
  } else {
    expect found == []
  }
}

// What some text is to a near miss of a rename or a delete. `named` is a file of an earlier step.
type Part = verb | the | file | named(FileName) | other

table Piece | text: Str              | parts: List<Part> {
  delete    | "Delete"               | [:verb]
  remove    | "(**REMOVE**"          | [:verb]
  rename    | "so—rename"            | [:verb]
  move      | "force-move"           | [:verb]
  longer    | "removed"              | [:other]
  joined    | "git_move"             | [:other]
  stop      | "move."                | [:other]
  literal   | "`move`"               | [:other]
  the       | "The"                  | [:the]
  file      | "file"                 | [:file]
  the_file  | "the _file_"           | [:the, :file]
  hidden    | "<!-- move `a.py` -->" | []
  dotted    | "`a.py`"               | [:named("a.py")]
  plain     | "*`b`*,"               | [:named("b"), :other]
  link      | "[`b`](b.html)"        | [:named("b"), :other]
  unnamed   | "`c.py`"               | [:other]
}

// How the paragraph ends, with any blocks below it, and the step that it would be by itself.
table Ending | text: Str                                   | step: Step? {
  prose      | "now."                                      | none
  plain_code | "and run:\n```\nx\n```"                     | none
  create     | "so create `d`:\n```\nx\n```"               | :clear("d", :create("x\n"))
  replace    | "so in `b`, replace:\n```\nx\n```\nwith:\n```\n```" | :clear("b", :replace("x", ""))
  near_miss  | "now. Add this to `d.py`:\n```\nx\n```"     | :garbled("d.py")
  check      | "now. `b` should look like this:\n```\n```" | :clear("b", :check(""))
  rename     | "now. Rename `b` to `a.py`."                | :rename("b", "a.py")
  delete     | "now. Delete the file `b`"                  | :delete("b")
}

test "a paragraph is one broken step exactly when a verb of removal comes right before a named file" (
  pieces: List<Piece>,
  gap: Spacing,
  ending: Ending,
) {
  parts = pieces.flat_map(piece => piece.parts)
  var expected = ending.step
  for at in reverse 0..parts.size {
    if parts[at..] is [:verb, :named(file), ..] | [:verb, :the, :file, :named(file), ..] {
      expected = :garbled(file)
    }
  }

  paragraph = (pieces.map(piece => piece.text) + [ending.text]).join(gap.text)
  found = read(create("a.py", "") + create("b", "") + "So {paragraph}").steps
  expect found[2..] == if expected is some(step) { [step] } else { [] }
}

test "a near miss of a removal begins at its verb, or at its paragraph's step if that's higher" {
  start = create("a", "") + "First\n"
  expect read(start + "we\nmove\n`a`.\n```\n```").locations[1].lines == Span { first: 5, last: 6 }
  expect read(start + "move `a`, and\ncreate `b`:\n```\n```").locations[1].lines
    == Span { first: 4, last: 7 }
  expect read(start + "in `b`, add this and\nmove `a`:\n```\n```").locations[1].lines.first == 4
}

test "a near miss of a removal is only in a paragraph, and only below a step that names the file" {
  elsewhere = each("## %", "%\n---", "    %", "```\n%\n```").replace("%", "So remove `a.py`")
  expect read(create("a.py", "") + elsewhere).steps.size == 1
  expect read("We'll remove `a.py` later. Create `a.py`:\n```\n```").steps
    == [:clear("a.py", :create(""))]
}

// What a reader takes some text for. A `place` is the word in, inside, under or within, a `file` is
// in backticks and has a "." or a "/", and a `stop` ends its sentence.
type Sense = place | word | code | file | stop

table Phrase | text: Str               | senses: List<Sense> {
  capital    | "In"                    | [:place]
  inside     | "(inside"               | [:place]
  under      | "**UNDER**"             | [:place]
  within     | "_within_,"             | [:place]
  after_dash | "so—in"                 | [:word, :place]
  hyphens    | "in--say"               | [:place, :word]
  article    | "the"                   | [:word]
  possessive | "app's"                 | [:word]
  compound   | "top-level"             | [:word]
  dotted     | "Node.js"               | [:word]
  longer     | "plugin"                | [:word]
  joined     | "in_2/iné/built-in"     | [:word]
  no_word    | "& <!-- in `c.py`. -->" | []
  code       | "`in`"                  | [:code]
  file       | "(*`a.py`*),"           | [:file]
  period     | "now."                  | [:stop]
  question   | "**in?**"               | [:stop]
}

table Spacing | text: Str {
  space       | " "
  wrapped     | "\n"
  hard_break  | "\\\n"
  hard_space  | " \u{a0}"
}

test "a \"create\" is broken exactly when its sentence has named a place" (
  phrases: List<Phrase>,
  gap: Spacing,
) {
  var is_placed = false, has_file = false, words_since_place: Int? = none
  for sense in phrases.flat_map(phrase => phrase.senses) {
    match sense {
      :place => words_since_place = 0
      :word => words_since_place = words_since_place.map(count => count + 1)
      :code | :file => is_placed = is_placed or words_since_place is some(0..=2)
      :stop => (is_placed, has_file, words_since_place) = (false, false, none)
    }

    has_file = has_file or sense is :file
  }

  sentences = (phrases.map(phrase => phrase.text) + ["create"]).join(gap.text)
  for (name, own_file) in [("b.py", FileName.of("b.py")), ("Makefile", none)] {
    expected: Step = if is_placed {
      :garbled(if has_file { "a.py" } else { own_file })
    } else {
      :clear(name, :create("x\n"))
    }

    expect read("{sentences} `{name}`:\n```\nx\n```").steps == [expected]
  }
}

test "a \"create\" that names a place is broken even with no code below it" {
  expect read("In `a.py`, create `f`:\n\nLike so.\n```\n```").steps == [:garbled("a.py")]
}

// `first` begins a container's first line, and `rest` each of the others.
table Container | first: Str | rest: Str {
  quote         | "> "       | "> "
  bullet        | "- "       | "  "
  number        | "10. "     | "    "
}

// `%` stands for what's inside. Indented code can't be told from a step that's indented by mistake,
// so it holds nothing like one.
table Below | text: Str                       | is_code: Bool {
  fenced    | "```\n%\n```"                   | true
  deep      | "    ~~~\n    z\n    ~~~"       | true
  indented  | "    z"                         | true
  html      | "<pre><code>\n%\n</code></pre>" | true
  commented | "<!-- c -->\n\n    z"           | true
  paragraph | "More."                         | false
  set_in    | "   More."                      | false
  item      | "- More."                       | false
}

fn nested(text: Str, containers: [Container]) -> Text {
  var lines = text.split('\n').map(line => copy line)
  for container in containers.first_items(3) {
    for at, edit line in lines {
      line.insert(0, if at == 0 { container.first } else { container.rest })
    }
  }

  lines.join("\n")
}

// Spells as much of each line's indentation with tabs as leaves the columns alone.
fn with_tabs(text: Str) -> Text {
  text.split('\n')
    .map(line => {
      tabs = line.bytes.skip(0, " ") / 4
      "\t".repeat(tabs) + line[4 * tabs..]
    })
    .join("\n")
}

// Every kind of sentence that asks for code. `%` stands for a block between two of them.
table Request     | text: Str                               | file: FileName? {
  near_miss       | "Add this to `a.py`:"                   | "a.py"
  misworded       | "In `a`, after the loop:"               | "a"
  lone_add        | "add:"                                  | none
  lone_with       | "with:"                                 | none
  two_blocks      | "Replace this in `a.py`:\n\n%\n\nwith:" | "a.py"
  wrong_connector | "In `a`, replace:\n\n%\n\nadd:"         | "a"
}

test "however they're nested, a near miss is one broken step exactly when code is below it" (
  around_both: List<Container>,
  around_below: List<Container>,
  request: Request,
  below: Below,
  uses_tabs: Bool,
) {
  block = nested(below.text.replace("%", "# h\n\nAdd this to `b.py`:\n\n    z"), around_below)
  text = nested("{request.text}\n\n%".replace("%", block), around_both)
  tutorial = read((if uses_tabs { with_tabs(text) } else { text }) + "\n\n" + create("c", ""))
  is_broken = below.is_code or request is :wrong_connector  // A half-written step is broken too.
  broken: List<Step> = if is_broken { [:garbled(request.file)] } else { [] }
  expect tutorial.steps == broken + [:clear("c", :create(""))]
  expect tutorial.chapters == []
}

// A paragraph that's above a rule, and its step if a.py has been named and no code is below it.
table AboveRule | text: Str                          | step: Step? {
  prose         | "Some words"                       | none
  rename        | "Rename `a.py`\nto `b.py`."        | :rename("a.py", "b.py")
  delete        | "Delete `a.py`."                   | :delete("a.py")
  mention       | "You can now delete `a.py`."       | :garbled("a.py")
  create        | "Create `c.py`:"                   | :garbled("c.py")
  near_miss     | "Add this to `a.py`:"              | none
  numbered      | "That was step\n2. Delete `a.py`." | :delete("a.py")
  commented     | "Delete `a.py`.\n<!-- c -->"       | :delete("a.py")
}

table Rule | text: Str | may_underline: Bool {
  dashes   | "---"     | true
  long     | " ----- " | true
  stars    | "***"     | false
  lines    | "___"     | false
  spaced   | "- - -"   | false
  starry   | "*  *\t*" | false
  dotted   | "_ _ _ _" | false
}

table BelowRule | text: Str              | step: Step? {
  nothing       | ""                     | none
  paragraph     | "Delete `d.py`."       | :delete("d.py")
  fenced        | "```\nx\n```"          | none
  indented      | "\n    Delete `d.py`." | none
}

test "a rule divides what's above it from what's below, with or without a blank line" (
  around_both: List<Container>,
  around_above: List<Container>,
  above: AboveRule,
  rule: Rule,
  below: BelowRule,
  has_blank: Bool,
) {
  gap = if has_blank { "\n\n" } else { "\n" }
  text = nested(above.text, around_above) + gap + rule.text + "\n" + below.text
  is_heading =
    rule.may_underline and around_above.is_empty() and not has_blank and above is not :commented
  own: Step? = if not is_heading {
    above.step
  } else if below is :fenced | :indented and above is :create | :near_miss {
    :garbled(if above is :create { "c.py" } else { "a.py" })
  } else {
    none
  }

  expect read(create("a.py", "") + nested(text, around_both)).steps[1..]
    == [own, below.step].filter_map(step => step)
}

test "a heading that's wrapped before a number leaves no list item open below its underline" {
  expect read("That was step\n2. And so on.\n---\n\n    Delete `d.py`.").steps == []
}

test "from outside its list item or block quote, no line makes a paragraph a heading" {
  start = create("a.py", "") + each("- ", "> ", "1. - ") + "Delete `a.py`.\n"
  expect read(start + "-").steps[1..] == [:delete("a.py")]  // That's an empty item.
  expect read(start + each("--", "=", "===")).steps[1..] == [:garbled("a.py")]  // That's more text.
}
