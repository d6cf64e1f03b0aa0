// Splits a line into words and punctuation marks, and keeps the spacing between them.
part disguises, meanings

import ./current_rules
import ./former_rules

// A word or a mark, and the spacing before it. A line's last token has no text: its gap is the
// trailing spacing and the line ending. The slash in INFO/web is a mark, though / alone is a path.
// `disguised` is what a word such as failed\n really means, where its text would mislead.
pub data Token { gap: [u8], text: [u8], is_joining_slash: Bool = false, disguised: Meaning? = none }

// Returns the token that some text is by itself, where nothing can disguise it.
pub fn Token.at_face_value(text: [u8]) -> Token { Token { gap: [], text } }

// The former rules knew nothing of severities or colour codes. Saved files depend on both, so what
// they do must never change. older_templates.stet says where the former ones are still used.
pub type Rules = current | former

const blanks = ascii_set(" \t\r\n")

// Each of these is a mark wherever it stands.
const separators = ascii_set("=,;()[]\{}<>\"'|")

// These are marks only at the end of a word, so that 10:30:00 and 1.5 stay whole.
const stops = ascii_set(".:!?")

const word_ends = ascii_set_where(byte => blanks.has(byte) or separators.has(byte))
const location_ends = ascii_set_where(byte => word_ends.has(byte) and byte != '=')
const label_bytes = ascii_set_where(byte => byte.is_letter() or byte.is_digit() or "_-+.".has(byte))

const byte_order_mark = "\u{feff}"

const capitals = ascii_set_where(byte => byte is 'A'..='Z')
const colour_start = "\u{1b}["
const colour_parameters = ascii_set("0123456789;")

pub spec fn joined(tokens: [Token]) -> [u8] { tokens.flat_map(token => token.gap + token.text) }

spec fn differ_only_in_disguises(tokens: [Token], others: [Token]) -> Bool {
  tokens.size == others.size and every at, token in tokens {
    Token { ..token, disguised: others[at].disguised } == others[at]
  }
}

// A severity begins the word before : or /, or ends it after a dot, and it isn't a path or a URL.
pub spec fn has_joined_severity(word: [u8]) -> Bool {
  starts_with_severity(word)
    or (ends_with_severity(word) and not is_path(word) and not is_url(word))
}

spec fn starts_with_severity(word: [u8]) -> Bool {
  any at, byte in word { byte is ':' | '/' and is_severity(word[..at]) }
}

spec fn ends_with_severity(word: [u8]) -> Bool {
  any at, byte in word { byte == '.' and is_severity(word[at + 1..]) }
}

// `line` is any number of byte-order marks, and then `rest`.
pub spec fn is_after_byte_order_marks(rest: [u8], line: [u8]) -> Bool {
  decreases line.size

  line == rest
    or (line.starts_with([0xef, 0xbb, 0xbf]) and is_after_byte_order_marks(rest, line[3..]))
}

// Each line keeps its line feed, which the last one may lack.
pub fn lines(log: [u8]) -> List<[u8]> { log.split_inclusive('\n') }

// Returns what each line says. Only records keep the rest of it.
pub fn messages(log: [u8]) -> List<[u8]> {
  claim result.size == lines(log).size
  claim every at, line in lines(log) { is_message_of(result[at], line) }

  lines(log).map(line => message(line))
}

// A line's message is all that follows the byte-order marks at its start.
pub spec fn is_message_of(rest: [u8], line: [u8]) -> Bool {
  is_after_byte_order_marks(rest, line) and not rest.starts_with([0xef, 0xbb, 0xbf])
}

fn message(line: [u8]) -> [u8] {
  claim is_message_of(result, line)
  claim line.ends_with(result)

  var rest = line
  while rest.strip_prefix(byte_order_mark) is some(after) {
    invariant every each: [u8] {
      if is_after_byte_order_marks(each, rest) { is_after_byte_order_marks(each, line) }
    }

    rest = after
  }

  rest
}

// More byte-order marks before a line leave its message the same.
pub proof fn has_same_message(marked: [u8], marked_message: [u8], line: [u8], line_message: [u8]) {
  require is_after_byte_order_marks(line, marked)
  require is_message_of(marked_message, marked), is_message_of(line_message, line)
  decreases marked.size
  claim marked_message == line_message

  if marked.starts_with([0xef, 0xbb, 0xbf]) {
    has_same_message(
      marked[3..],
      marked_message,
      if marked == line { line[3..] } else { line },
      line_message,
    )
  }
}

// Splits a line's message, and keeps the byte-order marks before it in the first token's spacing.
pub fn split_whole_line(line: [u8], rules: Rules = :current) -> List<Token> {
  claim joined(result) == line

  text = message(line)
  var tokens = split(text, rules)
  tokens[0].gap = line[..line.size - text.size + tokens[0].gap.size]
  tokens
}

pub fn split(line: [u8], rules: Rules = :current) -> List<Token> {
  claim joined(result) == line

  // Finding disguises changes nothing else, so the claims below hold of this split too.
  claim differ_only_in_disguises(result, split_at_face_value(line, rules))

  var tokens = split_at_face_value(line, rules)
  find_disguises(edit tokens)
  tokens
}

// This finds no disguise, so no template may be fitted to its result.
fn split_at_face_value(line: [u8], rules: Rules = :current) -> List<Token> {
  // No byte is lost, added or moved.
  claim joined(result) == line

  // A joined severity is never left inside a word, where a slot could hold it.
  claim if rules == :current {
    every token in result { not has_joined_severity(token.text) }
  }

  // Saved files depend on both rules, so they stay as they were.
  claim if rules == :former { result == former_rules.tokens_from(line, 0) }
  claim if rules == :current { result == current_rules.tokens_from(line, 0, 0, false) }

  var tokens = List<Token>(), at = 0, word_end = 0
  tokens.reserve(24)  // Most lines then need just one allocation.
  loop {
    invariant 0 <= at <= line.size and joined(tokens) == line[..at]
    invariant word_end <= line.size and every i in at..word_end { can_be_in_ending(line[i]) }
    invariant if rules == :current {
      every token in tokens { not has_joined_severity(token.text) }
    }

    invariant if rules == :former {
      word_end <= at
        and tokens + former_rules.tokens_from(line, at) == former_rules.tokens_from(line, 0)
    }

    invariant if rules == :current {
      is_after_severity = tokens.last() is some(last) and current_rules.is_severity(last.text)
      tokens + current_rules.tokens_from(line, at, word_end, is_after_severity)
        == current_rules.tokens_from(line, 0, 0, false)
    }

    start = line.skip(at, blanks)
    rest = line[start..]
    is_joint = rules == :current
      and start == at
      and starts_with_joint(rest)
      and tokens.last() is some(last)
      and is_severity(last.text)

    size = if is_joint {
      1
    } else if start < word_end {
      ending_token_size(rest)
    } else {
      Sizes { token, with_ending } = measure(rest, rules)
      word_end = start + with_ending
      token
    }

    prove (size == 0) == (start == line.size)
    end = start + size
    is_joining_slash = is_joint and rest[0] == '/'
    tokens.push(Token { gap: line[at..start], text: line[start..end], is_joining_slash })
    if start == line.size { return tokens }
    at = end
  }
}

pub fn join(tokens: [Token]) -> List<u8> {
  claim result == joined(tokens)

  var line = List<u8>()
  for token in tokens {
    line.extend(token.gap)
    line.extend(token.text)
  }

  line
}

pub fn is_colour_code(text: [u8]) -> Bool { text.starts_with(colour_start) }

pub fn is_url(word: [u8]) -> Bool { word.contains("://") }

pub fn is_path(word: [u8]) -> Bool {
  ["/", "./", "../", "~/"].any(start => word.starts_with(start)) or word.slice(1, 3) == `:\`.bytes
}

pub fn starts_with_joint(rest: [u8]) -> Bool { rest.first() is some(':' | '/') }

// An ending is the severities that end a word after a dot, as .INFO does in shop.INFO. It's
// measured just once, or a long chain of them would take quadratic time.
data Sizes { token: Size, with_ending: Size = 0 }

spec fn can_be_in_ending(byte: u8) -> Bool { stops.has(byte) or capitals.has(byte) }

// Measures the word or mark that `rest` begins with.
fn measure(rest: [u8], rules: Rules) -> Sizes {
  claim result.token <= rest.size and result.with_ending <= rest.size
  claim if rest.first() is some(first) and not blanks.has(first) { result.token > 0 }
  claim if rules == :current { not has_joined_severity(rest[..result.token]) }
  claim every at in result.token..result.with_ending { can_be_in_ending(rest[at]) }
  claim if rules == :former {
    result.token == former_rules.token_size(rest) and result.with_ending <= result.token
  }

  claim if rules == :current {
    result.token == current_rules.sizes(rest).0
      and result.with_ending == current_rules.sizes(rest).1
  }

  first = rest.first() else return Sizes { token: 0 }
  if separators.has(first) { return Sizes { token: 1 } }
  if rules == :current and (first == colour_start[0] or capitals.has(first)) {
    if (colour_size(rest) else joined_severity_size(rest)) is some(token) { return Sizes { token } }
  }

  var end = rest.find_in_or_end(word_ends)

  // A path or a URL keeps its query, or each number of parameters would need its own template.
  if rest.get(end) == '=' and (first == '/' or is_url(rest[..end])) {
    end = rest.find_in_or_end(location_ends)
  }

  // The word has stopped at a colour code's bracket, one byte too late.
  if rules == :current and rest.get(end) == '[' and colour_size(rest[end - 1..]) is not none {
    end -= 1
  }

  var word = rest[..end].trim_end_chars(stops)
  if word.is_empty() { return Sizes { token: end } }

  // The head is split as if it stood alone, and a label may have an ending of its own.
  var head = without_ending(word, rules)
  if label_colon(head) is some(colon) {
    if colon == 0 { return Sizes { token: 1 } }
    word = head[..colon]
    head = without_ending(word, rules)
  }

  token = if head.is_empty() { ending_token_size(rest) } else { head.size }
  Sizes { token, with_ending: word.size }
}

// Takes off each severity that ends a word after a dot, with the stops before it.
fn without_ending(word: [u8], rules: Rules) -> [u8] {
  claim result.is_prefix_of(word)
  claim if rules == :current and ends_with_severity(result) { is_path(result) or is_url(result) }
  claim every at in result.size..word.size { can_be_in_ending(word[at]) }
  claim result == if rules == :former { word } else { current_rules.head_of(word) }

  if rules == :former or word.last() is not some('A'..='Z') { return word }
  var head = word
  while head.cut_last('.') is (before, some(name)) and is_severity(name) {
    invariant current_rules.without_ending(head) == current_rules.without_ending(word)
    invariant head.is_prefix_of(word)
    invariant every at in head.size..word.size { can_be_in_ending(word[at]) }

    head = before.trim_end_chars(stops)
  }

  if head.size < word.size and (is_path(word) or is_url(word)) { word } else { head }
}

// An ending has only severities and stops. The dot before each severity is a mark by itself.
fn ending_token_size(rest: [u8]) -> Size {
  claim result <= rest.size
  claim not has_joined_severity(rest[..result])

  stops_size = rest.skip(0, stops)
  if stops_size == 0 { rest.skip(0, capitals) } else { max(stops_size - 1, 1) }
}

// Returns the size of the severity that `rest` begins with, if a colon or a slash follows it.
fn joined_severity_size(rest: [u8]) -> Size? {
  claim if result is some(size) {
    size <= rest.size and is_severity(rest[..size])
  } else {
    not starts_with_severity(rest)
  }

  size = rest.skip(0, capitals)
  if starts_with_joint(rest[size..]) and is_severity(rest[..size]) { size } else { none }
}

// Returns the size of the colour code that `rest` begins with, if it has one.
fn colour_size(rest: [u8]) -> Size? {
  claim if result is some(size) { size <= rest.size and not has_joined_severity(rest[..size]) }

  if not rest.starts_with(colour_start) { return none }
  end = rest.skip(colour_start.size, colour_parameters)
  if rest.get(end) == 'm' { end + 1 } else { none }
}

// Finds the colon in a word such as status:200 or :8080, but not in a time, a URL or an address.
fn label_colon(word: [u8]) -> Size? {
  claim if result is some(colon) { colon < word.size }
  claim result == former_rules.label_colon(word)

  if word.first() is some(first) and first.is_digit() { return none }
  colon = word.skip(0, label_bytes)
  if word.get(colon) != ':' { return none }
  value = word[colon + 1..]
  if value.has(':') or value.starts_with("/") or value.starts_with("\\") { return none }
  colon
}
