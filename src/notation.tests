import ./older_templates
import ./samples { Scrap, line_of }

test "a template reads as the sentence that it stands for" {
  template = read("sshd[<int>]: <word> left")
  expect template.fits(tokens.split("sshd[42]: ann left\n"))
  expect not template.fits(tokens.split("sshd[ann]: 42 left\n"))
}

test "text that looks like a slot stays fixed" {
  expect read(`got \<int>`).fits(tokens.split("got <int>\n"))
  expect not read(`got \<int>`).fits(tokens.split("got 12\n"))
}

test "a template is written as it was read" {
  text = each("", `  a\t<ip>:`, `C\\ <path>`, `x <word> x\s\r`, `\<<int>>\xff`, "(<list>)")
  expect write(read(text)) == text.bytes
}

test "a space that isn't ASCII is only escaped at the end" {
  expect write(read("a\u{3000}b\u{a0} \u{3000}"))
    == concat(["a\u{3000}b", `\xc2\xa0\s\xe3\x80\x80`])
}

test "mistakes are named" {
  expect read(`a \q`) fails :bad_escape
  expect read(`a\nb`) fails :line_feed
  expect read(each("<float>", "a < b", "<int")) fails :unknown_slot
  expect read(each("id-<int>", "<int>ms", "<int><int>", "<list>s")) fails :slot_inside_word
}

test "any line's template reads back, whichever words are slots" (scraps: List<Scrap>, picks: u8) {
  line = line_of(scraps)
  var pieces = List<Piece>()
  for at, token in tokens.split(line) {
    can_vary = token.is_word() and not tokens.Token.at_face_value(token.text).has_severity()
    is_slot = can_vary and ((picks >> (at % 8)) & 1) == 1
    pieces.push(Piece {
      gap: token.gap,
      part: if is_slot { :slot(:word) } else { Part.fixed_as(token) },
    })
  }

  template = Template { pieces }
  expect read(write(template)) == template
}

// The word that stands in for a slot could be a label where a number can't, as in 1.:.ERR.
test "a template reads back, whatever stands between a value and a severity" {
  scraps = ["", ".", ":", "!", "/", "a", "=", ".ERR", "ERR"]
  for a in scraps {
    for b in scraps {
      for c in scraps { expect_reads_back("1{a}{b}{c}.ERR\n") }
    }
  }
}

fn expect_reads_back(line: [u8]) {
  pieces = tokens.split(line).map(token => Piece {
    gap: token.gap,
    part: if Part.slot(:value).accepts(token) { :slot(:value) } else { Part.fixed_as(token) },
  })

  expect read(write(Template { pieces })) == Template { pieces }
}

// Old records count the pieces of this reading, so it has to be the template that was saved.
fn expect_former_reading(line: [u8]) {
  pieces = tokens.split(line, :former).map(token => Piece {
    gap: token.gap,
    part: if Part.slot(:value).accepts(token) { :slot(:value) } else { Part.fixed_as(token) },
  })

  text = write(Template { pieces })
  expect (older_templates.second_reading(read(text)) else read(text)) == Template { pieces }
  expect write(read(text)) == text
}

test "a template of the former rules keeps its text and its pieces" (scraps: List<Scrap>) {
  expect_former_reading(line_of(scraps))
}

test "the templates of every short line read back, by either rules" {
  for line in samples.short_lines() {
    expect_reads_back(line)
    expect_former_reading(line)
  }
}
