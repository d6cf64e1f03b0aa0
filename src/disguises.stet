// JSON escapes stick to the word before them, so that failed\n is split as one word. The terminal
// codes ESC(B and ESC[K are split at their brackets, and their ends stick to the words beside them.
// Saved files depend on that, so such a word stays whole, and its token says what it disguises.
part of tokens

// Sets `disguised` in each of a line's tokens.
pub fn find_disguises(edit line: List<Token>) {
  for at in reverse 0..line.size {
    bare = bare_word(line, at) else continue
    line[at].disguised = meaning_of(bare)
  }
}

// Returns the token as it reads in text that a quote closes. There, a backslash disguises a word
// even if it's no JSON escape, as in \'ERROR\'. Only the backslashes come off, and the rest isn't
// split again, so this is less than `find_disguises` does for an escape.
pub fn Token.between_quotes(self) -> Token {
  if @disguised is not none or not @text.ends_with("\\") { return self }
  meaning = Token.at_face_value(@text.trim_end_chars("\\")).meaning()
  if meaning.has_status { Token { ..self, disguised: meaning } } else { self }
}

const joints = ascii_set(".:/")

// Returns none for plain words, since their token's text misleads nobody.
fn meaning_of(bare: [u8]) -> Meaning? {
  // JSON inside JSON has many such tokens in each line, and few need to be split again.
  if bare.is_empty() { return :no_word }
  if bare.find_in(joints) is none and not Token.at_face_value(bare).meaning().has_status {
    return none
  }

  var words = split_at_face_value(bare)
  words.retain(token => token.is_word())
  if words.is_empty() { return :no_word }
  if words.any(word => word.has_severity()) { return :severity }
  if not words.any(word => word.meaning().has_status) { return none }
  if words.size == 1 { :lone_outcome } else { :outcome_among_words }
}

// Returns a token's text without its disguise, or none if it has no disguise. The tokens after it
// have to have theirs found already.
fn bare_word(line: [Token], at: Size) -> [u8]? {
  text = line[at].text
  rest = if at >= 2 and begins_code(line[at - 2..]) { text[1..] } else { text }
  if begins_code(line[at..]) { return without_escapes(rest[..rest.size - 1]) }

  is_quote_escaped = text.ends_with("\\") and is_followed_by(line, at, "\"")
  if is_quote_escaped or ends_with_escape(text) or is_false_label(line, at) {
    return without_escapes(rest)
  }

  if rest.size < text.size and line[at].is_word() { rest } else { none }
}

// Says whether the first token's last byte begins ESC(B or ESC[K, which ends in the third token.
fn begins_code(line: [Token]) -> Bool {
  [first, bracket, third, ..] = line else return false
  first.text.ends_with("\u{1b}")
    and bracket.gap.is_empty()
    and third.gap.is_empty()
    and (bracket.text, third.text) is (['('], ['B', ..]) | (['['], ['K', ..])
}

// In ERROR.:!\n the last token is taken for a value, and so the first keeps its dot, as a label.
fn is_false_label(line: [Token], at: Size) -> Bool {
  line[at].text.ends_with(".")
    and is_followed_by(line, at, ":")
    and line.get(at + 2) is some(value)
    and value.gap.is_empty()
    and value.disguised == :no_word
}

fn is_followed_by(line: [Token], at: Size, mark: [u8]) -> Bool {
  line.get(at + 1) is some(next) and next.gap.is_empty() and next.text == mark
}

fn ends_with_escape(text: [u8]) -> Bool { text is [.., '\\', 'n' | 'r' | 't'] }

// JSON inside JSON has more backslashes. A stop is no part of a word once it's at the end.
const backslash_or_stop = ascii_set_where(byte => byte == '\\' or stops.has(byte))

fn without_escapes(text: [u8]) -> [u8] {
  var rest = text.trim_end_chars(backslash_or_stop)
  while ends_with_escape(rest) {
    rest = rest[..rest.size - 1].trim_end_chars(backslash_or_stop)
  }

  rest
}
