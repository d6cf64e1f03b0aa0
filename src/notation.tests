import ./samples { Scrap, line_of }

test "a template reads as the sentence that it stands for" {
  template = read("sshd[<int>]: <word> left")
  expect template.fits(tokens.split("sshd[42]: ann left\n"))
  expect not template.fits(tokens.split("sshd[ann]: 42 left\n"))
}

test "text that looks like a slot stays fixed" {
  expect read(`got \<int>`).fits(tokens.split("got <int>\n"))
  expect not read(`got \<int>`).fits(tokens.split("got 12\n"))
}

test "a template is written as it was read" {
  text = each("", `  a\t<ip>:`, `C\\ <path>`, `x <word> x\s\r`, `\<<int>>\xff`)
  expect write(read(text)) == text.bytes
}

test "mistakes are named" {
  expect read(`a \q`) fails :bad_escape
  expect read(`a\nb`) fails :line_feed
  expect read(each("<float>", "a < b", "<int")) fails :unknown_slot
  expect read(each("id-<int>", "<int>ms", "<int><int>")) fails :slot_inside_word
}

test "any line's template reads back, whichever words are slots" (scraps: List<Scrap>, picks: u8) {
  line = line_of(scraps)
  var pieces = List<Piece>()
  for at, token in tokens.split(line) {
    is_slot = tokens.is_word(token.text) and ((picks >> (at % 8)) & 1) == 1
    pieces.push(Piece {
      gap: token.gap,
      part: if is_slot { :slot(:word) } else { :fixed(token.text) },
    })
  }

  template = Template { pieces }
  expect read(write(template)) == template
}
