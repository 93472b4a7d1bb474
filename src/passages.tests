// Passages for drawn tutorials, and the ways in which a writer might type them.
import ./steps { Step }

// Each passage is what a reader sees, with the step that they'd take it for. Its paragraphs are
// divided by "|", each is above a block that holds "x", and ^ is where the step begins. A space
// in backticks is written ~.
pub table Passage  | text: Str                                         | step: Step? {
  create           | "so ^create `my~__init__.py`:"                    | :clear("my __init__.py", :create("x\n"))
  add_after        | "Now, ^in `a`, after:|add:"                       | :clear("a", :add_after("x", "x\n"))
  replace          | "^In `a`, replace:|with:"                         | :clear("a", :replace("x", "x\n"))
  append           | "In `b`, add it. So ^add this to the end of `a`:" | :clear("a", :append("x\n"))
  prepend          | "^Add to the top of `a`:"                         | :clear("a", :prepend("x\n"))
  rewrite          | "Now ^replace the contents of `a` with:"          | :clear("a", :rewrite("x\n"))
  check            | "In `b`, add it. Now, ^your `a.py` should look like this:" | :clear("a.py", :check("x\n"))
  bare_check       | "That's all. ^`a.py` should now look like this:"  | :clear("a.py", :check("x\n"))
  output           | "The output of `a.py` should look like this:"     | none
  delete           | "That's done. Next, ^delete the file `a.py`."     | :delete("a.py")
  not_deleted      | "^In `b`, add this. Delete `a.py`:"               | :garbled("b")
  rename           | "Good! Finally ^rename `a.py` to `my~b`:"         | :rename("a.py", "my b")
  variable         | "Rename `x` to `self.x`."                         | none
  misworded        | "^In `a`, add these lines:"                       | :garbled("a")
  no_connector     | "^In `a`, replace:|Run it with:"                  | :garbled("a")
  near_miss        | "Not `b.py`! To `a.py` we ^append, for `c.py`:"   | :garbled("a.py")
  two_blocks       | "^Replace this in `a.py`:|with:"                  | :garbled("a.py")
  placed           | "Under your new `src` folder, ^create `b.py`:"    | :garbled("b.py")
  placed_connector | "In `a.py`, ^create `main()`:|with:"              | :garbled("a.py")
  not_placed       | "It's in `a.py`. In order to use `f`, ^create `b`:" | :clear("b", :create("x\n"))
  next_sentence    | "We'll add to `a.py` later. Run it:"              | none
  plain_code       | "Run it with:"                                    | none
  mid_sentence     | "We create `User`: it looks like this."           | none
}

// What comes first in the passage's first paragraph.
pub table Lead | text: Str {
  nothing      | ""
  sentence     | "First some words. "
  code         | "Call `f(a,~\"<!--\")` or ``~`~``, not \\`, and "
  number       | "Look back (at step 2) and "
}

// What begins the passage's first line, a line that's wrapped, and any other line.
pub table Setting | first: Str        | wrap: Str | margin: Str {
  plain           | ""                | ""        | ""
  hanging         | ""                | "      "  | ""
  crlf            | ""                | ""        | ""
  bullet          | "- Create\n- "    | "  "      | "  "
  number          | "1. Create\n10. " | "    "    | "    "
  lazy            | "1.  "            | ""        | "    "
  heading         | "## Create\n"     | ""        | ""
}

pub type Gap = space | line_break | hard_break | no_break | entity

// What's typed on each side of a word, or of a whole paragraph, and isn't printed.
pub table Markup | before: Str | after: Str {
  nothing        | ""          | ""
  bold           | "**"        | "**"
  italic         | "_"         | "_"
  both           | "__*"       | "*__"
  comment_before | "<!--`--> " | ""
  comment_after  | ""          | " <!-- create `c.py`: -->"
  long_comment   | ""          | " <!-- check.\nthis -->"
  comment_below  | ""          | "\n<!-- c -->"
}

// What else may be around each word, or around the whole paragraph, but not both: links don't nest.
// A chapter's folder keeps some of these in its name. Their tutorial ends with `source`.
pub table Wrapper | before: Str                              | after: Str {
  nothing         | ""                                       | ""
  link            | "["                                      | "](https://example.com/a_b.py?add=`c`)"
  titled_link     | "["                                      | "](<a. b>\n'Add `z.py`. Or (not).')"
  reference       | "["                                      | "][the\nSOURCE]"
  bold            | "<b>"                                    | "</b>"
  italic          | "<I><em>"                                | "</em ></I>"
  attributes      | "<strong class=\"a. >\"\nid = b hidden>" | "</strong>"
}

pub const source = "\n[The  source]: https://example.com\n"

// `gaps`, `wrappers` and `around_words` are repeated, for as many words as there are.
pub data Typed {
  passage: Passage,
  lead: Lead,
  setting: Setting,
  gaps: List<Gap>,
  around_words: List<Markup>,
  around_paragraph: Markup,
  wrappers: List<Wrapper>,
  wraps_paragraph: Bool,
}

pub fn Typed.markdown(self) -> Text {
  var text = copy @setting.first
  for number, paragraph in (@lead.text + @passage.text).split('|').list() {
    if number > 0 { text.add(@setting.margin) }
    var body = ""
    for at, word in paragraph.words().list() {
      if at > 0 { body.add(@gap(at, word)) }
      markup = if @around_words.is_empty() {
        :nothing
      } else {
        @around_words[at % @around_words.size]
      }

      typed = word.replace("~", @gap(at + 1, ""))
      body.add(@marked_up(if @wraps_paragraph { typed } else { @wrapped(typed, at) }, markup))
    }

    if @wraps_paragraph { body = @wrapped(body, number) }
    text.add(@marked_up(body, @around_paragraph))
    text.add("\n\n" + ["```", "x", "```\n"].map(line => "{@setting.margin}{line}\n").join(""))
  }

  if @setting is :crlf { text.replace("\n", "\r\n") } else { text }
}

fn Typed.marked_up(self, text: Str, markup: Markup) -> Text {
  markup.before + text + markup.after.replace("\n", "\n{@setting.margin}")
}

fn Typed.wrapped(self, text: Str, at: Size) -> Text {
  if @wrappers.is_empty() { return text }
  wrapper = @wrappers[at % @wrappers.size]
  (before, after) = (wrapper.before, wrapper.after)
  before.replace("\n", "\n{@setting.margin}") + text + after.replace("\n", "\n{@setting.margin}")
}

// A gap in backticks has no `next_word`.
fn Typed.gap(self, at: Size, next_word: Str) -> Text {
  // At the start of a line that's outside the item, "2)" would print as the list's next item.
  if @gaps.is_empty() or @setting is :lazy and next_word == "2)" { return " " }
  match @gaps[at % @gaps.size] {
    :space => " "
    :line_break => "\n{@setting.wrap}"
    :hard_break => "  \n{@setting.wrap}"
    :no_break => if next_word == "" { " " } else { "\u{a0}" }
    :entity => if next_word == "" { " " } else { "&nbsp;" }
  }
}

// What Markdown takes for the definitions of links, and doesn't print.
pub table Definition | text: Str {
  plain              | "[docs]: https://example.com"
  comment            | "[//]: # (Add this to `z.py`, and delete `a`.)"
  empty_address      | "[In `a`, add]:<>"
  titled             | "[a\\]b]:\t<my file.md>  \"it's \\\"so\\\"\" "
  wrapped            | "[long\nlabel]:\n      a_(b).html\n  'Create\n`z.py`:'"
  several            | "[a]: a.html\n    [b]: b.html\n(title)\n<!-- c -->\n[c]: c.html"
}

// Puts a definition above each of a passage's paragraphs and code blocks but the first.
pub fn Typed.with_definitions(self, definition: Definition, is_tight: Bool) -> Text {
  (blank, margin) = (if @setting is :crlf { "\r\n\r\n" } else { "\n\n" }, @setting.margin)
  lines = (margin + definition.text.replace("\n", "\n{margin}"))
    + if is_tight { "\n" } else { "\n\n" }
  @markdown().replace(blank, blank + lines.replace("\n", blank[blank.size / 2..]))
}
