// Which step each line of a reader's file belongs to. Like ./rules, this is only for proofs.
import ./rules
import ./steps { Action, Step }

// A step, and a line of its new code.
pub spec data Link { step: Int, line: Int }

pub spec fn breaks(text: [u8]) -> Int { text.count(byte => byte == '\n') }

// A link for each line of the file that a reader has after these steps.
pub spec fn links(history: [Step], name: Text) -> [Link] {
  claim result.size == breaks(rules.contents(history, name) else [])

  last = history.last() else return []
  earlier = history[..history.size - 1]
  before = links(earlier, name)
  if last is :clear(file, action) and file == name and rules.applies(earlier, last) {
    text = rules.contents(earlier, name) else []
    proof counts_lines(text, action)
    return relinked(before, rewritten(text, action), earlier.size)
  }

  before
}

// The lines from `first` up to `end` give way to `added` new ones.
pub spec data Rewrite { first: Int, end: Int, added: Int }

pub spec fn relinked(before: [Link], lines: Rewrite, step: Int) -> [Link] {
  before.first_items(lines.first)
    + range_list(0, lines.added).map(line => Link { step, line })
    + before.last_items(before.size - lines.end)
}

// A replacement rewrites every line that its quote touches, even if it leaves one as it was.
pub spec fn rewritten(text: [u8], action: Action) -> Rewrite {
  match action {
    :create(lines) => Rewrite { first: 0, end: 0, added: breaks(lines.bytes) }
    :add_after(quote, lines) => {
      start = text.find_bytes(quote.bytes) else 0
      below = breaks(text.first_items(start + quote.size)) + 1
      Rewrite { first: below, end: below, added: breaks(lines.bytes) }
    }
    :replace(quote, lines) => {
      start = text.find_bytes(quote.bytes) else 0
      end = start + quote.size
      is_whole_lines = (text.get(start - 1) else '\n') == '\n' and text.get(end) == '\n'
      Rewrite {
        first: breaks(text.first_items(start)),
        end: breaks(text.first_items(end)) + 1,
        added: if lines.size == 0 and not is_whole_lines { 1 } else { breaks(lines.bytes) },
      }
    }
  }
}

proof fn counts_lines(text: [u8], action: Action) {
  require rules.has_whole_lines(text)
  require if action is :create(_) { text == [] } else { rules.can_follow(text, action) }

  spec lines = rewritten(text, action)
  claim 0 <= lines.first <= lines.end <= breaks(text) and lines.added >= 0
  claim breaks(rules.followed(text, action))
    == breaks(text) - (lines.end - lines.first) + lines.added
}
