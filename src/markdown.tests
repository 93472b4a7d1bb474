fn outline(text: Str) -> Text {
  blocks(text)
    .map(block => {
      summary = match block.content {
        :prose(_) => "prose"
        :heading(level, title) => "h{level} {title}"
        :fenced(fenced) => "{if fenced.is_closed { "code" } else { "open" }} {fenced.code}"
        :stray_code => "stray"
        :rule => "rule"
        :comment => "comment"
        :definitions(labels) => "defines {labels.join(", ")}"
      }

      "{block.first}-{block.last} {summary}"
    })
    .join("|")
}

test "headings, prose and code are told apart" {
  expect outline("") == ""
  expect outline("# One\n\n#hash\n## Two\n```sh\n# not a heading\n```\n")
    == "0-0 h1 One|2-2 prose|3-3 h2 Two|4-6 code # not a heading\n"
  expect outline("    # indented\n```inline```") == "0-0 prose|1-1 prose"
}

test "a paragraph runs to a blank line, a heading, a list item, a block quote or a fence" {
  expect outline("a\n     b\n2) c\n\nd\n# e\nf") == "0-2 prose|4-4 prose|5-5 h1 e|6-6 prose"
  expect outline("a\n1. b\nc\n2. d\n   e\n- f") == "0-0 prose|1-2 prose|3-4 prose|5-5 prose"
  expect outline("a\n> b\n> c\nd\n>\n> e") == "0-0 prose|1-3 prose|5-5 prose"
  expect outline("a\n---\nb\n    ```\nc") == "0-1 prose|2-2 prose|3-3 stray|4-4 prose"
}

test "a fence is closed only by a bare one of its kind that's at least as long" {
  expect outline("````\n```\n~~~~\n````x\n    ````\n`````")
    == "0-5 code ```\n~~~~\n````x\n    ````\n"
  expect outline("~~~\n~~~") == "0-1 code "
  expect outline("```\na\n\n") == "0-2 open a\n\n"
}

test "code loses its fence's indentation and its CRs, and keeps all other space" {
  expect outline("  ```\n    a \n b\n\tc\n  ```") == "0-4 code   a \nb\n\tc\n"
  expect outline("```\r\na\r\n```\r\n") == "0-2 code a\n"
}

test "a comment hides what's in it" {
  expect outline("<!-- a -->\n<!--\n```\n# b\n-->\nc") == "0-0 comment|1-4 comment|5-5 prose"
  expect outline("```\n<!--\n```\nc") == "0-2 code <!--\n|3-3 prose"
}

test "a marker with only spaces after it isn't a heading's underline" {
  expect outline("a (step\n2)  \nb") == "0-2 prose"
  expect outline("- a\n- \n  b") == "0-0 prose|1-2 prose"
}

test "a comment doesn't end a paragraph, or hide the words after it" {
  expect outline("a\n<!--\n\n-->\nb\n<!-- c --> <!-- d -->") == "0-4 prose|1-3 comment|5-5 comment"
  expect outline("<!--\n--> a\n- <!-- b -->\n  c") == "0-1 prose|2-2 comment|3-3 prose"
}

test "a paragraph that begins with a definition stays in its block quote, however it's wrapped" {
  expect outline("> [A  b]: c\nd\n> [e]: f") == "0-0 defines a b|1-2 prose"
}

test "a fence may be indented as far as its list item allows" {
  expect outline("1. a\n\n    ```\n    x\n\n     y\n    ```") == "0-0 prose|2-6 code x\n\n y\n"
  expect outline("- a\n  10) b\n      ```\n      x\n      ```") == "0-1 prose|2-4 code x\n"
  expect outline("- ```\n  x\n  ```\nb") == "0-2 code x\n|3-3 prose"
  expect outline("- a\n\nb\n\n    ```") == "0-0 prose|2-2 prose|4-4 stray"
}

test "code that no step could use is one block, up to its end or its container's" {
  expect outline("> ```\n> a\n>\n> ```\n> b") == "0-3 stray|4-4 prose"
  expect outline("- a\n\t```\n\tb\n- c") == "0-0 prose|1-2 stray|3-3 prose"
  expect outline("<pre lang=\"sh\">\n\n# a\n</pre>\n<press>") == "0-3 stray|4-4 prose"
  expect outline("    ```\n\n    a") == "0-0 stray|2-2 prose"
}

test "a <pre> that's never closed hides nothing below it" {
  expect outline("<pre> is a tag.\n\n# a") == "0-0 stray|2-2 h1 a"
}

test "code that falls out of its list item leaves the fence open, as it would in print" {
  expect outline("- a\n  ```\n  x\ny") == "0-0 prose|1-2 open x\n|3-3 prose"
}

test "a tab in a list item's code leaves the fence open, but its closing fence opens nothing" {
  expect outline("- ```\n  x\n\ty\n  ```\n  b") == "0-3 open x\n|4-4 prose"
}

test "any text can be split" (text: Text) {
  expect blocks(text).all(block => block.first <= block.last)
}
