// Writes any bytes as one line of UTF-8 that's safe to print, and reads them back.
import unicode

// What a backslash and the character after it stand for. Any other byte is written as \xHH.
table Escape      | letter: u8 | byte: u8 {
  backslash       | '\\'       | '\\'
  tab             | 't'        | '\t'
  carriage_return | 'r'        | '\r'
  line_feed       | 'n'        | '\n'
  space           | 's'        | ' '
  angle_bracket   | '<'        | '<'
}

// `reserved` has the printable characters that mean something else where the text is going.
pub fn add_escaped(edit out: List<u8>, text: [u8], reserved: AsciiSet) {
  var at = 0
  while at < text.size {
    byte = text[at]
    is_reserved = byte == '\\' or reserved.has(byte)
    if not is_reserved
        and text.decode_char(at) is some((char, size))
        and not char.is_unsafe_to_print() {
      out.extend(text[at..at + size])
      at += size
    } else {
      add_escape(edit out, byte)
      at += 1
    }
  }
}

// Escapes all that Unicode calls white space at the end of some text that `add_escaped` wrote.
pub fn escape_trailing_space(edit out: List<u8>) {
  text = out.utf8() else panic("escaped text is UTF-8")
  size = unicode.split_suffix_where(text, char => char.is_space()).0.size
  for byte in out.split_off(size) { add_escape(edit out, byte) }
}

fn add_escape(edit out: List<u8>, byte: u8) {
  out.push('\\')
  match Escape.all.first_where(escape => escape.byte == byte) {
    some(escape) => out.push(escape.letter)
    none => out.extend("x{Int(byte).hex(2)}")
  }
}

// Returns none if a backslash doesn't begin an escape.
pub fn unescape(text: [u8]) -> List<u8>? {
  var out = List<u8>(), rest = text
  while rest.find('\\') is some(at) {
    out.extend(rest[..at])
    letter = try rest.get(at + 1)
    if letter == 'x' {
      out.push(u8(try (try rest.slice(at + 2, at + 4)).parse_digits(16)))
      rest = rest[at + 4..]
    } else {
      out.push((try Escape.all.first_where(escape => escape.letter == letter)).byte)
      rest = rest[at + 2..]
    }
  }

  out.extend(rest)
  out
}
