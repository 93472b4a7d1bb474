import system { FakeDisk }

with Fs, Disk, FileInfo, FileControl = FakeDisk.new()

table Piece | text: Str {
  letter    | "é"
  lf        | "\n"
  cr        | "\r"
  crlf      | "\r\n"
  mark      | "\u{feff}"
}

test "saving what was opened keeps every byte" (pieces: List<Piece>) {
  contents = pieces.map(piece => piece.text).join("")
  Fs.files["t.md"] = copy contents.bytes
  var document = open("t.md")
  document.save("t.md", document.text)
  expect Fs.files["t.md"] == contents.bytes
}

test "a file from Windows is edited as plain lines, and saved as it came" {
  Fs.files["t.md"] = copy "\u{feff}a\r\nb\r\n".bytes
  var document = open("t.md")
  expect document.text == "a\nb\n"
  document.save("t.md", "a\nb\nc\n")
  expect Fs.files["t.md"] == "\u{feff}a\r\nb\r\nc\r\n".bytes
}

test "a missing file is created by the first save" {
  var document = open("t.md")
  expect document.text == "" and not Fs.files.has("t.md")
  document.save("t.md", "one")
  document.save("t.md", "two")
  expect Fs.files["t.md"] == "two".bytes
}

test "of two editors on one file, the second to save is refused" {
  var first = open("t.md"), second = open("t.md")
  first.save("t.md", "first")
  expect second.save("t.md", "second") fails io.Error { reason: :changed, .. }
  expect Fs.files["t.md"] == "first".bytes and second.text == ""
}

test "a power cut during a save leaves the old text or the new" {
  io.save("t.md", "old")
  var document = open("t.md")
  Disk.power_loss_after = each(0..10)
  document.save("t.md", "new") catch _ {}
  Disk.restart(each(0..10))
  expect open("t.md").text == document.text or open("t.md").text == "new"
}
