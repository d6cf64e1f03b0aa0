// Proofs of what a slot never holds, in any template that fits a line.
part of templates

// The token is a severity, or was found to disguise one.
spec fn says_severity(token: Token) -> Bool {
  current_rules.is_severity(token.text) or token.disguised == :severity
}

// Lines that fit one template have the same severities, in the same places.
pub proof fn severities_stay_apart(template: Template, line: [Token], other: [Token]) {
  require template.fits(line), template.fits(other)

  claim if not template.has_stretch() {
    line.size == other.size and every at, token in line {
      if says_severity(token) { other[at].text == token.text }
    }
  }

  // With slots of several words, a place is a piece of the template.
  claim if template.holders(line) returns holders and template.holders(other) returns others {
    every at, token in line {
      if says_severity(token) {
        any there in 0..other.size {
          others[there] == holders[at] and other[there].text == token.text
        }
      }
    }
  }

  if template.holders(other) returns others {
    no_piece_is_skipped(template, other, others, other.size)
  }
}

// Every piece that some tokens have begun holds one of them.
proof fn no_piece_is_skipped(template: Template, line: [Token], holders: [Int], count: Int) {
  require lines_up(template, line, holders), 0 <= count <= line.size
  decreases count
  claim every piece in 0..pieces_begun(holders, count) {
    any at in 0..count { holders[at] == piece }
  }

  if count > 0 { no_piece_is_skipped(template, line, holders, count - 1) }
}

// A slot of several words never holds a severity, or the quote or bracket that closes it.
pub proof fn wide_slots_stay_in_bounds(template: Template, line: [Token]) {
  require template.fits(line)

  claim if template.holders(line) returns holders {
    every at, holder in holders {
      if template.pieces[holder].part is :stretch(_) {
        not says_severity(line[at])
          and not (line[at].text is "\"" | "'" | ")" | "]" | "}"
            and holder + 1 < template.pieces.size
            and template.pieces[holder + 1].part is :fixed(next)
            and next == line[at].text)
      }
    }
  }
}

// No slot of one word holds a word that was found to disguise a severity or an outcome.
pub proof fn disguised_words_stay_out(template: Template, line: [Token]) {
  require template.fits(line)

  claim if template.holders(line) returns holders {
    every at, holder in holders {
      if template.pieces[holder].part is :slot(_) {
        line[at].disguised is none | some(:no_word | :plain_word)
      }
    }
  }
}
