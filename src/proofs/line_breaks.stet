part of document

proof fn counts_breaks(text: [u8]) {
  claim text.count_occurrences("\n") == breaks(text)
  decreases text.size

  if text.find_bytes("\n") is some(at) {
    prove breaks(text[..at]) == 0
    prove text == text[..at] + ['\n'] + text[at + 1..]
    counts_breaks(text[at + 1..])
  }
}

// If every line break has a CR, then taking those out and putting them back changes nothing.
proof fn crlf_comes_back(text: [u8]) {
  claim text.count_occurrences("\r\n") <= breaks(text)
  claim if text.count_occurrences("\r\n") == breaks(text) {
    text.replace("\r\n", "\n").replace("\n", "\r\n") == text
  }

  decreases text.size

  if text.find_bytes("\r\n") is some(at) {
    (line, rest) = (text[..at], text[at + 2..])
    prove text == line + "\r\n".bytes + rest
    prove breaks(text) == breaks(line) + 1 + breaks(rest)
    crlf_comes_back(rest)
    if breaks(line) == 0 {
      plain = rest.replace("\r\n", "\n")
      joined = line + ['\n'] + plain
      prove not line.has('\n')
      prove appears_at(joined, "\n", at)
      prove joined.find_bytes("\n") == at
      prove joined.replace("\n", "\r\n") == line + "\r\n".bytes + plain.replace("\n", "\r\n")
    }
  }
}
