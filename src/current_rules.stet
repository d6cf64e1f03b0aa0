// How lines are split today. Saved catalogs are read this way, and saved records count their
// positions this way, so never change this file, and share nothing of it with tokens.stet. Another
// way to split needs another case of tokens.Rules. It's never run: tokens.split is proved to agree
// with it.
import ./former_rules { blanks, label_colon, location_ends, separators, stops, word_ends }
import ./tokens { Token }

const capitals = ascii_set("ABCDEFGHIJKLMNOPQRSTUVWXYZ")
const colour_parameters = ascii_set("0123456789;")

pub spec fn is_severity(text: [u8]) -> Bool {
  text is "TRACE" | "DEBUG" | "INFO" | "NOTICE" | "WARN" | "WARNING" | "ERR" | "ERROR"
    or text is "CRIT" | "CRITICAL" | "ALERT" | "FATAL" | "PANIC" | "SEVERE"
}

// Up to `word_end`, what's left of the last word is severities and the stops before them.
pub spec fn tokens_from(line: [u8], at: Int, word_end: Int, is_after_severity: Bool) -> [Token] {
  require 0 <= at <= line.size
  decreases line.size - at

  start = line.skip(at, blanks)
  rest = line[start..]
  is_joint = is_after_severity and start == at and rest.first() is some(':' | '/')
  (size, next_word_end) = if is_joint {
    (1, word_end)
  } else if start < word_end {
    (ending_token_size(rest), word_end)
  } else {
    (sizes(rest).0, start + sizes(rest).1)
  }

  text = line[start..start + size]
  token = Token { gap: line[at..start], text, is_joining_slash: is_joint and rest[0] == '/' }
  if size == 0 { return [token] }
  [token] + tokens_from(line, start + size, next_word_end, is_severity(text))
}

// Returns the size of the first token, and that of its word with any severities that end it.
pub spec fn sizes(rest: [u8]) -> (Int, Int) {
  claim 0 <= result.0 <= rest.size

  first = rest.first() else return (0, 0)
  if separators.has(first) { return (1, 0) }
  if colour_size(rest) is some(size) { return (size, 0) }
  name_size = rest.skip(0, capitals)
  if is_severity(rest[..name_size]) and rest.get(name_size) is some(':' | '/') {
    return (name_size, 0)
  }

  var end = rest.find_in_or_end(word_ends)
  if rest.get(end) == '=' and (first == '/' or rest[..end].contains("://")) {
    end = rest.find_in_or_end(location_ends)
  }

  if end > 0 and rest.get(end) == '[' and colour_size(rest[end - 1..]) is not none { end -= 1 }

  var word = rest[..end].trim_end_chars(stops)
  if word.is_empty() { return (end, 0) }
  if label_colon(head_of(word)) is some(colon) {
    if colon == 0 { return (1, 0) }
    word = head_of(word)[..colon]
  }

  (if head_of(word).is_empty() { ending_token_size(rest) } else { head_of(word).size }, word.size)
}

// A path or a URL keeps its ending.
pub spec fn head_of(word: [u8]) -> [u8] {
  claim result.size <= word.size

  is_path = word.starts_with("/")
    or word.starts_with("./")
    or word.starts_with("../")
    or word.starts_with("~/")
    or word.slice(1, 3) == `:\`.bytes
  if is_path or word.contains("://") { word } else { without_ending(word) }
}

pub spec fn without_ending(word: [u8]) -> [u8] {
  decreases word.size
  claim result == word or result.size < word.size

  if word.cut_last('.') is (before, some(name)) and is_severity(name) {
    without_ending(before.trim_end_chars(stops))
  } else {
    word
  }
}

pub spec fn ending_token_size(rest: [u8]) -> Int {
  stops_size = rest.skip(0, stops)
  if stops_size == 0 { rest.skip(0, capitals) } else { max(stops_size - 1, 1) }
}

pub spec fn colour_size(rest: [u8]) -> Int? {
  if not rest.starts_with("\u{1b}[") { return none }
  end = rest.skip(2, colour_parameters)
  if rest.get(end) == 'm' { end + 1 } else { none }
}
