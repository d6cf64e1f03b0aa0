// Helpers for tests.
import ./catalogs { Catalog }
import ./notation

// Generated lines are built from a few awkward scraps, so that they often resemble each other.
pub table Scrap   | bytes: [u8] {
  space           | " "
  tab             | "\t"
  carriage_return | "\r"
  user            | "user "
  ann             | "ann"
  bob             | "bob"
  letter          | "x"
  status          | "failed"
  number          | "12"
  colon           | ":"
  dot             | "."
  slash           | "/"
  equals          | "="
  bracket         | "["
  slot            | "<int>"
  backslash       | "\\"
  accent          | "é"
  not_utf8        | not_utf8_bytes
}

const not_utf8_bytes: [u8; 2] = [0xff, 0]

pub fn line_of(scraps: [Scrap]) -> List<u8> { scraps.flat_map(scrap => copy scrap.bytes) + ['\n'] }

pub fn catalog_of(texts: [Str]) -> Catalog {
  var catalog = Catalog.new()
  for text in texts { catalog.add(notation.read(text)) }
  catalog
}
