fn fixed(gap: Str, text: Str) -> Piece { Piece { gap: gap.bytes, part: :fixed(text.bytes) } }

// größe=<int> kg
fn weight() -> Template {
  slot = Piece { gap: [], part: :slot(:int) }
  Template { pieces: [fixed("", "größe"), fixed("", "="), slot, fixed(" ", "kg"), fixed("\n", "")] }
}

test "a line fits whatever its spacing, and comes back with it" {
  line = each("größe=12 kg\n", " größe = -3\tkg \r\n", "größe=007  kg")
  expect weight().fits(tokens.split(line))
  expect weight().fill(weight().extract(tokens.split(line))) is some(back) and back == line.bytes
}

test "a line with another word, type or length doesn't fit" {
  line = each("größe=12 lb\n", "größe=1.5 kg\n", "größe=12 kg net\n", "größe=12\n", "\n")
  expect not weight().fits(tokens.split(line))
}

test "only values and unusual spacing are extracted" {
  same = Variation {}
  expect weight().extract(tokens.split("größe=12  kg\n"))
    == [same, same, Variation { value: "12".bytes }, Variation { gap: "  ".bytes }, same]
}

test "a slot can't be filled without a value" {
  expect weight().fill(List.filled(each(4, 5), Variation {})) is none
}

test "fixed text is counted in characters, without spacing" { expect weight().fixed_size() == 8 }

test "in a word that isn't UTF-8, each byte is a character" {
  latin1 = Piece { gap: [], part: :fixed([0xb0, 'C', 0xe9]) }
  expect Template { pieces: [latin1] }.fixed_size() == 3
}
