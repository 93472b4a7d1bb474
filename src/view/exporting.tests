// Ctrl-E, and its question about another tutorial's export.
import file_details
import io
import system { FakeDisk }
import tasks
import unix { FakeProcess }
import ../samples { create }
import ../view { after_step_one, ctrl, end, escape, one_line, open, sample, saved, start }
import ../workspace { Paths }

with Fs, Disk, FileInfo, FileControl = FakeDisk.new(), Process = FakeProcess.new()

test "Ctrl-E saves, and exports every chapter wherever the caret is" {
  var writer = start(sample)
  expect writer.press(end + "!" + ctrl('e')).contains("Exported 2 checkpoints to the folder out.")
  expect saved().starts_with("# One!")
  expect Fs.files["out/01-one/a.py"] == "limit = 4\nprint(limit)\n".bytes
  expect Fs.files["out/02-two/a.py"] == "limit = 4\nprint(limit)\ndone()\n".bytes
}

test "Ctrl-E doesn't export a text that another program has since changed or removed" {
  var writer = start(sample)
  revised = sample.replace("done()", "stop()")
  if each(true, false) { io.save("t.md", revised) } else { io.remove("t.md") }
  on_disk = copy Fs.files
  expect writer.press(ctrl('e')).contains("Another program") and Fs.files == on_disk
  expect writer.press("o" + ctrl('e')).contains("Exported") and saved() == sample
}

test "Ctrl-E doesn't write to a tutorial that's saved already" {
  var writer = start(sample)
  before = io.stat("t.md")
  _ = tasks.sleep(1h)
  expect writer.press(ctrl('e')).contains("Exported") and io.stat("t.md") == before
}

test "with a broken step, Ctrl-E goes to it and writes nothing" {
  var writer = start(sample.replace("print\n", "puts\n"))
  expect writer.press(ctrl('e')).contains("Nothing was exported, since step 3 is broken.")
  expect writer.state.caret_line() == 15 and Fs.files.keys() == ["t.md"]
}

test "an export that can't be made says why" {
  var writer = start(sample)
  Fs.free_bytes = 0
  expect writer.press(ctrl('e')).contains("The export failed")
  Fs.files["out/mine"] = []
  expect writer.press(ctrl('e')).contains("that would destroy out/mine")
}

const alpha = "# Alpha\n" + create("a", "1\n")
const beta = "# Beta\n" + create("b", "2\n")
const question = "another tutorial"

test "another tutorial's export is replaced only when the writer says so" {
  (first, second): (Path, Path) = each(("one.md", "two.md"), ("a/index.md", "b/index.md"))
  var one = start(alpha, first), two = start(beta, second)
  expect one.press(ctrl('e')).contains("Exported")
  before = copy Fs.files
  screen = two.press(ctrl('e'))
  expect screen.contains(question) and screen.contains("../{first}")
  expect not two.press(escape).contains(question) and Fs.files == before

  expect two.press(ctrl('e') + "o").contains("Exported")
  expect io.list_names("out") == [".addsup-export", "01-beta"]
  expect two.press(ctrl('e')).contains("Exported")
  expect one.press(ctrl('e')).contains("../{second}")
}

test "the question about another tutorial's export fits a standard terminal, however deep its path" {
  var one = start(alpha, system.any_path("deep/".repeat(20) + "one.md")), two = start(beta)
  _ = one.press(ctrl('e'))
  two.session.resize((80, 24))
  screen = two.press(ctrl('e'))
  expect screen.contains("/one.md") and screen.contains("Go back") and not screen.contains("…")
}

test "replacing another tutorial's export destroys no file that was added or edited meanwhile" {
  var one = start(alpha, "one.md"), two = start(beta, "two.md")
  _ = one.press(ctrl('e'))
  expect two.press(ctrl('e')).contains(question)
  name = each("notes.txt", "01-alpha/a", ".addsup-export")
  Fs.files["out/{name}"] = (copy Fs.files.get("out/{name}") else []) + copy "mine\n".bytes
  before = copy Fs.files
  expect two.press("o").contains("would destroy out/{name}") and Fs.files == before
}

test "`o` doesn't replace a third tutorial's export that was made while the question was up" {
  var one = start(alpha, "one.md"), two = start(beta, "two.md"), three = start(sample, "three.md")
  _ = one.press(ctrl('e'))
  expect two.press(ctrl('e')).contains("../one.md")
  expect three.press(ctrl('e') + "o").contains("Exported")
  before = copy Fs.files
  expect two.press("o").contains("../three.md") and Fs.files == before
}

test "each `o` answers only the question that's on the screen" {
  var one = start(alpha, "one.md"), two = start(beta, "two.md")
  _ = one.press(ctrl('e'))
  expect two.press(ctrl('e')).contains(question)
  io.save("two.md", "theirs")
  expect two.press("o").contains("Another program") and Fs.files["two.md"] == "theirs"
  expect two.press("o" + ctrl('e')).contains(question) and io.exists("out/01-alpha")
}

// Tutorials that share the export folder a/out. Their paths are from the folder that has them all.
table Neighbor | path: Str {
  above        | "one.md"
  beside       | "a/one.md"
  below        | "a/a/one.md"
  cousin       | "b/one.md"
  namesake     | "out/one.md"
  odd          | "a/é 100%41\r\n.md"
}

// Ways to name a path, in which `@` is the folder that has them all, and `$` is the rest.
table Spelling | pattern: Str {
  plain        | "@/$"
  dotted       | "./@//./$"
  absolute     | "/here/@/$"
  roundabout   | "@/b/../$"
  linked       | "link-to-@/$"
}

fn Spelling.of(self, home: Str, path: Str) -> Path {
  system.any_path(@pattern.replace("@", home).replace("$", path))
}

// `forget` leaves the export as a version that didn't name its tutorial would have written it.
type Turn =
  | export(Neighbor, tutorial: Spelling, folder: Spelling, agrees: Bool)
  | rename(Neighbor)
  | move_all
  | forget

test "Ctrl-E asks exactly when the export is another tutorial's, however they're named or moved" (
  turns: List<Turn>,
) {
  var home = "home", names = Neighbor.all.map(each_one => copy each_one.path), owner: Text? = none
  for at, name in names { Fs.files["home/{name}"] = copy "# T{at}\n".bytes }
  file_details.make_symlink("home", "link-to-home")
  for turn in turns.first_items(10) {
    match turn {
      :export(which, tutorial, folder, agrees) => {
        name = names[Int(which)]
        var writer =
          open(Paths { tutorial: tutorial.of(home, name), folder: folder.of(home, "a/out") })
        before = copy Fs.files
        asks = writer.press(ctrl('e')).contains(question)
        expect asks == (owner is not none and owner != name)
        if asks {
          _ = writer.press(if agrees { "o" } else { escape })
        }

        if asks and not agrees {
          expect Fs.files == before
          continue
        }

        expect io.list_names("./{home}/a/out") == [".addsup-export", "01-t{Int(which)}"]
        expect not io.read_text("./{home}/a/out/.addsup-export").contains("home")
        owner = name
      }
      :rename(which) => {
        edit name = names[Int(which)]
        io.rename(Spelling.plain.of(home, name), Spelling.plain.of(home, name + "x"))
        name.add("x")
      }
      :move_all => {
        io.rename("./{home}", "./{home}x")
        home.add("x")
        file_details.make_symlink(system.any_path(home), "./link-to-{home}")
      }
      :forget => {
        // These chapters have no files to list.
        if owner.take() is not none { io.save("./{home}/a/out/.addsup-export", "") }
      }
    }
  }
}

test "with no chapter or step, Ctrl-E neither saves nor makes a folder" {
  var writer = start("")
  expect writer.press("").contains("Press Ctrl-T to write the first step.")
  screen = writer.press("Only prose." + ctrl('e'))
  expect screen.contains("There's no chapter or step to export.") and screen.contains("(unsaved)")
  expect saved() == "" and io.list_names(".") == ["t.md"]
}

test "an export's record has its tutorial's path and each file's, with their hashes" {
  Fs.files["my \u{e9}.md"] = copy after_step_one(one_line, []).bytes
  var writer = open(Paths { tutorial: "my \u{e9}.md", folder: "checkpoints" })
  expect writer.press(ctrl('e')).contains("Exported")
  expect io.read_text("checkpoints/.addsup-export")
    == "# 50795ebe32bcb61bbd4182b6b1349887313d72cfb4ccda779c43c3ddc27d8abe  ../my %C3%A9.md\n"
      + "9e26bf369911c45c243c684147b23fc9e1dcfcf257d299a1c632016a6fcd33f4  01-one/a.py\n"
}
