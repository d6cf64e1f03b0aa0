// Splits a line into words and punctuation marks, and keeps the spacing between them.

// A word or a mark, and the spacing before it. A line's last token has no text: its gap is the
// trailing spacing and the line ending.
pub data Token { gap: [u8], text: [u8] }

const blanks = ascii_set(" \t\r\n")

// Each of these is a mark wherever it stands.
const separators = ascii_set("=,;()[]\{}<>\"'|")

// These are marks only at the end of a word, so that 10:30:00 and 1.5 stay whole.
const stops = ascii_set(".:!?")

const word_ends = ascii_set_where(byte => blanks.has(byte) or separators.has(byte))
const location_ends = ascii_set_where(byte => word_ends.has(byte) and byte != '=')
const label_bytes = ascii_set_where(byte => byte.is_letter() or byte.is_digit() or "_-+.".has(byte))

pub spec fn joined(tokens: [Token]) -> [u8] { tokens.flat_map(token => token.gap + token.text) }

// Each line keeps its line feed, which the last one may lack.
pub fn lines(log: [u8]) -> List<[u8]> { log.split_inclusive('\n') }

pub fn split(line: [u8]) -> List<Token> {
  // No byte is lost, added or moved.
  claim joined(result) == line

  var tokens = List<Token>(), at = 0
  loop {
    invariant 0 <= at <= line.size and joined(tokens) == line[..at]

    start = line.skip(at, blanks)
    end = start + token_size(line[start..])
    tokens.push(Token { gap: line[at..start], text: line[start..end] })
    if start == line.size { return tokens }
    at = end
  }
}

pub fn join(tokens: [Token]) -> List<u8> {
  claim result == joined(tokens)

  var line = List<u8>()
  for token in tokens {
    line.extend(token.gap)
    line.extend(token.text)
  }

  line
}

// Says whether a token's text is a word, and not a mark or the end of the line.
pub fn is_word(text: [u8]) -> Bool {
  text.last() is some(last) and not separators.has(last) and not stops.has(last)
}

// Returns the size of the word or mark that `rest` begins with.
fn token_size(rest: [u8]) -> Size {
  claim result <= rest.size

  first = rest.first() else return 0
  if separators.has(first) { return 1 }

  var end = rest.find_in_or_end(word_ends)

  // A path or a URL keeps its query, or each number of parameters would need its own template.
  if rest.get(end) == '=' and (first == '/' or rest[..end].contains("://")) {
    end = rest.find_in_or_end(location_ends)
  }

  word = rest[..end].trim_end_chars(stops)
  if word.is_empty() { return end }
  colon = label_colon(word) else return word.size
  max(colon, 1)
}

// Finds the colon in a word such as status:200 or :8080, but not in a time, a URL or an address.
fn label_colon(word: [u8]) -> Size? {
  claim if result is some(colon) { colon < word.size }

  if word.first() is some(first) and first.is_digit() { return none }
  colon = word.skip(0, label_bytes)
  if word.get(colon) != ':' { return none }
  value = word[colon + 1..]
  if value.has(':') or value.starts_with("/") or value.starts_with("\\") { return none }
  colon
}
