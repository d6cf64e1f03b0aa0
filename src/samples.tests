// Helpers for tests.
import ./catalogs { Catalog }
import ./notation

// Generated lines are built from a few awkward scraps, so that they often resemble each other.
pub table Scrap   | bytes: [u8] {
  space           | " "
  tab             | "\t"
  carriage_return | "\r"
  user            | "user "
  ann             | "ann"
  bob             | "bob"
  letter          | "x"
  status          | "failed"
  number          | "12"
  colon           | ":"
  dot             | "."
  slash           | "/"
  equals          | "="
  bracket         | "["
  slot            | "<int>"
  backslash       | "\\"
  accent          | "é"
  not_utf8        | not_utf8_bytes
}

const not_utf8_bytes: [u8; 2] = [0xff, 0]

pub fn line_of(scraps: [Scrap]) -> List<u8> { scraps.flat_map(scrap => copy scrap.bytes) + ['\n'] }

pub fn catalog_of(texts: [Str]) -> Catalog { Catalog.of(texts.map(text => notation.read(text))) }

pub fn log_of(lines: [List<Scrap>]) -> List<u8> { lines.flat_map(line => line_of(line)) }

// These lines have the same length and few words, so that many templates compete for them.
pub type Name = ann | bob | cy | di | n1
pub type Chatter = List<[Name; 4]>

pub fn chatter_log(chatter: Chatter) -> List<u8> {
  var log = List<u8>()
  for [a, b, c, d] in chatter { log.extend("{a.name} {b.name} {c.name}, {d.name}\n") }
  log
}
