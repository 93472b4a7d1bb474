// The tutorial's file on the disk.
import file_changes { Snapshot }
import io
import ./rules { breaks }

part proofs/line_breaks

const byte_order_mark = "\u{feff}"

// How a file spells its text. The editor sees neither the mark nor the CRs, and a save puts them
// back.
type Encoding { has_mark: Bool, uses_crlf: Bool }

spec fn spelled(text: [u8], encoding: Encoding) -> [u8] {
  (if encoding.has_mark { byte_order_mark.bytes } else { [] })
    + if encoding.uses_crlf { text.replace("\n", "\r\n") } else { text }
}

fn decode(contents: Str) -> (Text, Encoding) {
  claim spelled(result.0.bytes, result.1) == contents.bytes

  text = contents.trim_prefix(byte_order_mark)

  // A file with both kinds of line break keeps its CRs in the text, so that saving changes none.
  uses_crlf = text.has('\n') and text.count("\r\n") == text.count("\n")
  proof crlf_comes_back(text.bytes)
  encoding = Encoding { has_mark: text.size < contents.size, uses_crlf }
  (if uses_crlf { text.replace("\r\n", "\n") } else { copy text }, encoding)
}

fn encode(text: Str, encoding: Encoding) -> Text {
  claim result.bytes == spelled(text.bytes, encoding)

  mark = if encoding.has_mark { byte_order_mark } else { "" }
  if encoding.uses_crlf { mark + text.replace("\n", "\r\n") } else { mark + text }
}

// `text` is what was last read or saved, and `on_disk` is the bytes that it was.
pub type Document { pub readonly text: Text, encoding: Encoding, on_disk: Snapshot }
  claim spelled(@text.bytes, @encoding) == (@on_disk.bytes else [])

// What the file would hold if it had this text.
pub spec fn Document.bytes_for(self, text: Str) -> [u8] { spelled(text.bytes, @encoding) }

// A missing file is an empty tutorial, which the first save creates.
pub fn open(path: Path) -> Document {
  on_disk = file_changes.snapshot(path)
  bytes = on_disk.bytes else []
  (text, encoding) = decode(bytes.utf8() else fail io.error(path, :not_utf8))
  Document { text, encoding, on_disk }
}

// Whether the file is still as it was read or saved.
pub fn Document.is_on_disk(self, path: Path) -> Bool {
  file_changes.snapshot(path).bytes == @on_disk.bytes
}

// Unless it `overwrites`, this fails with `changed` if another program has written the file since
// it was read or saved.
pub fn Document.save(edit self, path: Path, text: Str, overwrites: Bool = false) {
  claim if succeeds { @text == text } else { identical(self, old self) }
  claim if succeeds {
    io.save returned _ or Snapshot.replace_if_unchanged returned _
  }

  claim before io.save(to, bytes, _) {
    overwrites and to == path and bytes == spelled(text.bytes, old @encoding)
  }

  claim before Snapshot.replace_if_unchanged(seen, to, bytes) {
    seen == old @on_disk and to == path and bytes == spelled(text.bytes, old @encoding)
  }

  bytes = encode(text, @encoding).into_bytes()
  if overwrites { io.save(path, bytes) } else { @on_disk.replace_if_unchanged(path, bytes) }
  @on_disk = Snapshot { bytes }
  @text = text
}
