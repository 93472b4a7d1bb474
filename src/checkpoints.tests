import ./passages { Markup }
import ./samples { add_after, create, replacing, wrapped }

fn summary(text: Str) -> List<Text> {
  of(tutorial.read(text)).map(checkpoint => {
    checkpoint.folder + checkpoint.files.map((name, file) => " {name}={file.text}").join("")
  })
}

test "each chapter has every file as it stands at its end" {
  text = [
    "# Why?\n",
    "# Hello, world\n" + create("a", "1\n") + add_after("a", "1", "2\n"),
    "# A rest\n",
    "# Déjà ../vu\n" + create("b", "x\n") + replacing("a", "1", "one\n"),
  ].join("")
  expect summary(text)
    == ["01-why", "02-hello-world a=1\n2\n", "03-a-rest a=1\n2\n", "04-déjà-vu a=one\n2\n b=x\n"]
}

test "steps before the first chapter have a checkpoint too" {
  expect summary(create("a", "") + "#\n") == ["00-start a=", "01 a="]
  expect summary("Only prose.") == []
}

test "a comment in a chapter's heading isn't in its folder's name" {
  expect summary("# Two <!-- TODO ask legal -->\n") == ["01-two"]
}

test "a folder is named by its heading's printed words, however those are marked up" {
  markup = each(Markup.all)
  if markup.after.has('\n') { return }  // A heading has just one line.
  words = ["Using", "`my_app`", "well"].map(word => markup.before + word + markup.after)
  expect summary("# {words.join(" ")}") == ["01-using-my-app-well"]
}

test "of a link or an image in a heading, only the words are in the folder's name" {
  (heading, folder) = each(
    ("Using [Flask](https://example.com/docs)", "01-using-flask"),
    ("![Logo](img/l.png) Start", "01-logo-start"),
    ("The [`os` module](os.html)", "01-the-os-module"),
    ("Calling `fs[0](x)`", "01-calling-fs-0-x"),
    ("Arrays [part 2] (again)", "01-arrays-part-2-again"),
  )
  expect summary("# {heading}\n") == [folder]
}

test "other markup that a step is read without stays in a folder's name" {
  expect summary("# <b>A</b>&nbsp;[c][d]\n[d]: e\n") == ["01-b-a-b-nbsp-c-d"]
}

// Part of a heading, as it's typed and as a reader sees it.
table Words | typed: Str         | seen: Str {
  plain     | "Go"               | "Go"
  bold      | "**b**"            | "b"
  code      | "`fs[0](x)`"       | "fs 0 x "
  half_code | "`](`"             | " "
  brackets  | "[p] (q)"          | " p q "
  escaped   | "\\[e\\](f)"       | " e f "
  call      | "[0](x, y)"        | " 0 x y "
  parted    | "[g]<!-- ] -->(h)" | " g h "
  image     | "![Logo](l.png)"   | "Logo"
}

// What's in a link's round brackets.
table Address | text: Str {
  url         | "https://example.com/a_b?c=[d]#e"
  empty       | ""
  nested      | "wiki/Go_(game)_rules"
  escaped     | "a\\)b"
  angled      | "<my file).md>"
  titled      | " a.html \"The :) title\" "
  single      | "a.html 'it\\'s'"
  round       | "a.html (title)"
}

type Piece = words(Words) | link(List<Words>, Address) | image(List<Words>, Address)

test "a folder is named by what a reader sees of its heading, whatever links that has" (
  pieces: List<Piece>,
) {
  var typed = List<Text>(), seen = List<Text>()
  for piece in pieces.first_items(4) {
    (open, inside, close): (Str, List<Words>, Text) = match piece {
      :words(words) => ("", [words], "")
      :link(inside, address) => ("[", copy inside, "]({address.text})")
      :image(inside, address) => ("![", copy inside, "]({address.text})")
    }

    // The letters on each side show that a link doesn't divide a word.
    typed.push("x{open}{inside.first_items(2).map(words => words.typed).join(" ")}{close}y")
    seen.push("x{inside.first_items(2).map(words => words.seen).join(" ")}y")
  }

  expect summary("# {typed.join(" ")}") == summary("# {seen.join(" ")}")
}

test "a link that's never closed is printed as it's typed" {
  expect summary("# [a](b" + each("", "(", " \"", " \\")) == ["01-a-b"]
  expect summary("# " + each("a](b)", "[a](<b)", "[a]((b)")) == ["01-a-b"]
}

test "one broken step in any chapter means that there are no checkpoints" {
  expect summary(
    "# A\n" + create("a", "1\n") + "# B\n" + replacing("a", "2", "")
  ) fails BrokenStep { step: 1 }
}

test "folders sort in the chapters' order, however many and long those are" {
  folders = summary("# {"é".repeat(200)}\n".repeat(100))
  expect folders.is_sorted() and folders[99] == "100-" + "é".repeat(29)
}

const word_count: [u8] = embed "../examples/word-count.md"

test "the example has the same checkpoints at whatever width its prose is wrapped" {
  original = word_count.utf8_lossy()
  width = each(12..=100)
  var text = "", is_code = false
  for line in original.lines() {
    if line.starts_with("```") { is_code = not is_code }
    text.add(
      if is_code or line.starts_with("#") { "{line}\n" } else { wrapped(line, width) + "\n" }
    )
  }

  expect tutorial.read(text).steps.size == 6 and summary(text) == summary(original)
}
