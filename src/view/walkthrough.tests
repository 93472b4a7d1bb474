// The example under "Try it" in README.md.
import system { FakeDisk }
import unix { FakeProcess }
import ../view { ctrl, open }
import ../workspace { Paths }

with Fs, Disk, FileInfo, FileControl = FakeDisk.new(), Process = FakeProcess.new()

const word_count: [u8] = embed "../../examples/word-count.md"

test "the sample tutorial is broken, mended and exported as README.md shows" {
  Fs.files["word-count.md"] = copy word_count
  var writer = open(Paths { tutorial: "word-count.md", folder: "checkpoints" })
  expect writer.press("").contains("6 steps, none broken")
  expect writer.press(ctrl('f') + "import sys\rimport os, sys").contains("6 steps, 2 broken")

  screen = writer.press(ctrl('n'))
  expect screen.contains("Step 2 is broken: the text that it quotes isn't in count.py.")
  expect screen.contains("> import os, sys") and writer.marks() == "✓✗?✓✗?"
  expect writer.press(ctrl('o') + "f").contains("6 steps, none broken")

  expect writer.press(ctrl('e')).contains("Exported 3 checkpoints to the folder checkpoints.")
  _ = writer.press(ctrl('q'))
  expect writer.session.has_quit()
  exported = Fs.files.keys().filter(path => path != "word-count.md").sorted()
  expect exported == [
    "checkpoints/.addsup-export",
    "checkpoints/01-counting-words/count.py",
    "checkpoints/02-the-commonest-words/count.py",
    "checkpoints/03-ignoring-filler/count.py",
    "checkpoints/03-ignoring-filler/filler.py",
  ]
  for path in exported {
    expect Fs.files[path].starts_with("import os, sys\n") == path.ends_with("count.py")
  }
}
