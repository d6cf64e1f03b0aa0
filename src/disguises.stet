// JSON escapes stick to the word before them, so that failed\n is split as one word. Saved files
// depend on that, so the word stays whole, and is marked with what it says without them.
import ./kinds
import ./tokens { Token }

// What a word says without its disguise, if a slot would refuse that.
pub type Hidden = outcome | severity

// Sets `hides` in each of a line's tokens.
pub fn mark(edit line: List<Token>) {
  for at in 0..line.size {
    bare = bare_word(line, at) else continue
    line[at].hides = hidden_in(bare)
  }
}

fn hidden_in(bare: [u8]) -> Hidden? {
  parts = tokens.split_unmarked(bare)
  if parts.any(part => tokens.is_severity(part.text)) { return :severity }
  if parts.any(part => kinds.is_status(part.text)) { :outcome } else { none }
}

// Returns a token's text without its disguise, or none if it has no disguise.
fn bare_word(line: [Token], at: Size) -> [u8]? {
  text = line[at].text
  is_quote_escaped = text.ends_with("\\") and is_followed_by(line, at, "\"")
  if is_quote_escaped or ends_with_escape(text) { without_escapes(text) } else { none }
}

fn is_followed_by(line: [Token], at: Size, mark: [u8]) -> Bool {
  line.get(at + 1) is some(next) and next.gap.is_empty() and next.text == mark
}

fn ends_with_escape(text: [u8]) -> Bool { text is [.., '\\', 'n' | 'r' | 't'] }

// JSON inside JSON has more backslashes. A stop is no part of a word once it's at the end.
const backslash_or_stop = ascii_set_where(byte => byte == '\\' or tokens.stops.has(byte))

fn without_escapes(text: [u8]) -> [u8] {
  var rest = text.trim_end_chars(backslash_or_stop)
  while ends_with_escape(rest) {
    rest = rest[..rest.size - 1].trim_end_chars(backslash_or_stop)
  }

  rest
}
