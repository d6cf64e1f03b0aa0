// How lines were split before severities and colour codes were split off. Saved records count their
// positions this way, so never change this file, and share nothing of it with tokens.stet. It's
// never run: tokens.split is proved to agree with it.
import ./tokens { Token }

pub const blanks = ascii_set(" \t\r\n")
pub const separators = ascii_set("=,;()[]\{}<>\"'|")
pub const stops = ascii_set(".:!?")
pub const word_ends = ascii_set(" \t\r\n=,;()[]\{}<>\"'|")
pub const location_ends = ascii_set(" \t\r\n,;()[]\{}<>\"'|")
const label_bytes = ascii_set("abcdefghijklmnopqrstuvwxyzABCDEFGHIJKLMNOPQRSTUVWXYZ0123456789_-+.")

pub spec fn tokens_from(line: [u8], at: Int) -> [Token] {
  require 0 <= at <= line.size
  decreases line.size - at

  start = line.skip(at, blanks)
  end = start + token_size(line[start..])
  token = Token { gap: line[at..start], text: line[start..end] }
  if start == line.size { [token] } else { [token] + tokens_from(line, end) }
}

pub spec fn token_size(rest: [u8]) -> Int {
  claim 0 <= result <= rest.size
  claim if rest.first() is some(first) and not blanks.has(first) { result > 0 }

  first = rest.first() else return 0
  if separators.has(first) { return 1 }

  var end = rest.find_in_or_end(word_ends)
  if rest.get(end) == '=' and (first == '/' or rest[..end].contains("://")) {
    end = rest.find_in_or_end(location_ends)
  }

  word = rest[..end].trim_end_chars(stops)
  if word.is_empty() { return end }
  colon = label_colon(word) else return word.size
  max(colon, 1)
}

pub spec fn label_colon(word: [u8]) -> Int? {
  if word.first() is some(first) and first.is_digit() { return none }
  colon = word.skip(0, label_bytes)
  if word.get(colon) != ':' { return none }
  value = word[colon + 1..]
  if value.has(':') or value.starts_with("/") or value.starts_with("\\") { return none }
  colon
}
