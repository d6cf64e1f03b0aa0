fn escaped(text: [u8]) -> List<u8> {
  var out = List<u8>()
  add_escaped(edit out, text, ascii_set(" <"))
  out
}

test "readable text stays readable" {
  expect escaped("größe>1") == "größe>1".bytes
  expect escaped("a <b\t\\\r\n") == `a\s\<b\t\\\r\n`.bytes
  expect escaped([0, 0x1b, 0xff, 0xe2, 0x80, 0xae]) == `\x00\x1b\xff\xe2\x80\xae`.bytes
}

test "any bytes read back, and are safe to print meanwhile" (text: List<u8>) {
  written = escaped(text)
  expect unescape(written) == text
  expect written.utf8() is some(shown) and not shown.char_list().any(c => c.is_unsafe_to_print())
}

test "a broken escape is refused" {
  expect unescape(each(`a\`, `\q`, `\x`, `\x1`, `\xg0`, `\x-1`)) is none
}
