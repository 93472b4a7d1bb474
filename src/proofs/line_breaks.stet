part of document

// If every line break has a CR, then taking those out and putting them back changes nothing.
proof fn crlf_comes_back(text: [u8]) {
  claim text.count_occurrences("\r\n") <= breaks(text)
  claim if text.count_occurrences("\r\n") == breaks(text) {
    text.replace("\r\n", "\n").replace("\n", "\r\n") == text
  }

  decreases text.size

  if text.find_bytes("\r\n") is some(at) {
    (line, rest) = (text[..at], text[at + 2..])
    crlf_comes_back(rest)
    if breaks(line) == 0 {
      plain = rest.replace("\r\n", "\n")
      joined = line + ['\n'] + plain
      prove appears_at(joined, "\n", at)
      prove joined.find_bytes("\n") == at
    }
  }
}
