// The file in which an export lists what it wrote, in the format of sha256sum, below a comment that
// has its source.
import codec
import sha256

pub const file_name = ".addsup-export"

// An export from an older version has no `source`. A record `is_edited` if it has a line that no
// export would write.
pub type Record { pub readonly source: Text?, pub readonly is_edited: Bool, lines: Set<Text> }

pub fn parse(text: Str) -> Record {
  lines = text.lines()
  source = if lines.first() is some(line) { source_in(line) } else { none }
  listed = lines[if source is none { 0 } else { 1 }..]
  Record {
    source,
    is_edited: not listed.all(is_file_line),
    lines: Set.of(listed.map(line => copy line)),
  }
}

// Whether the export wrote just this file.
pub fn Record.has(self, path: Str, contents: [u8]) -> Bool { @lines.has(file_line(path, contents)) }

const plain_in_source = ascii_set_where(c => c is ' '..='~' and c != '%')

// The hash is of the source itself, and shows whether someone has edited the line.
pub fn source_line(source: Str) -> Text {
  "# {file_line(source.percent_encode(plain_in_source), source.bytes)}"
}

fn source_in(line: Str) -> Text? {
  source = try (try line.cut_text("  ").1).percent_decode()
  if line == source_line(source) { source } else { none }
}

pub fn file_line(path: Str, contents: [u8]) -> Text {
  "{codec.hex(sha256.sha256(contents))}  {path}"
}

const hash_digits = 64

fn is_file_line(line: Str) -> Bool {
  (hash, some(_)) = line.cut_text("  ") else return false
  hash.size == hash_digits and codec.from_hex(hash) is not none
}
