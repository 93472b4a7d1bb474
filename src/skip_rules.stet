// What a quote's dots never do. Like ./rules, this is only for proofs.
import ./origin_rules
import ./rules
import ./steps { Action, Code, Quote }

// Take any whole lines that the file has between the sides of a quote that skips, and write them in
// place of its dots. If the step applied, it still does, and leaves the same file, origins and
// mark.
pub proof fn skipping_is_writing_out(
  text: [u8],
  short: Quote,
  skipped: Code,
  full: Quote,
  code: Code,
) {
  require rules.skips(text, short.bytes), rules.fits_once(text, short.bytes)
  require skipped.size > 0, text.contains(full.bytes)
  require rules.sides(short.bytes) is some((above, below))
    and full.bytes == above + skipped.bytes + below[1..]
  claim does_the_same(text, :add_after(full, code), :add_after(short, code))
  claim does_the_same(text, :replace(full, code), :replace(short, code))
  claim rules.splits_word(text, full.bytes) == rules.splits_word(text, short.bytes)

  if rules.sides(short.bytes) is some((above, below))
      and text.find_bytes(full.bytes) is some(start) {
    last_break = start + full.size - below.size

    // Any occurrence of the full quote is a passage that the short one fits, and there's only one.
    prove every at in 0..text.size {
      if appears_at(text, full.bytes, at) {
        rules.surrounds(text, above, below, at, at + full.size - below.size)
      }
    }

    only_passage_is_first(text, short.bytes, above, below, start, last_break)
  }
}

proof fn only_passage_is_first(
  text: [u8],
  quote: [u8],
  above: [u8],
  below: [u8],
  start: Int,
  last_break: Int,
) {
  require not text.contains(quote), rules.sides(quote) == (above, below)
  require above.size > 0, below.size > 0
  require rules.surrounds_once(text, above, below)
  require rules.surrounds(text, above, below, start, last_break)
  claim rules.passage(text, quote) == (start, last_break + below.size)
}

spec fn does_the_same(text: [u8], action: Action, other: Action) -> Bool {
  rules.can_follow(text, action)
    and rules.followed(text, action) == rules.followed(text, other)
    and origin_rules.rewritten(text, action) == origin_rules.rewritten(text, other)
}

// A quote that's in the file as it's written stands for just that text, whatever dots it or the new
// code has. So a step that applied before quotes could skip lines still does, at the same spot.
pub proof fn written_quotes_skip_nothing(text: [u8], quote: Quote, code: Code, at: Int) {
  require appears_at(text, quote.bytes, at)

  spec is_once = rules.occurs_once(text, quote.bytes)
  claim rules.can_follow(text, :add_after(quote, code)) == is_once
  claim rules.can_follow(text, :replace(quote, code)) == is_once
  claim if is_once { rules.passage(text, quote.bytes) == (at, at + quote.size) }
}
