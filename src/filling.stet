// A template takes a line apart into what varies, and puts it back together.
part of templates

// What a line has at one piece that the template doesn't tell: unusual spacing, or a slot's value.
pub data Variation { gap: [u8]? = none, value: List<u8>? = none }

// Returns a variation for each piece. The template has to fit the line.
pub fn Template.extract(self, line: [Token]) -> List<Variation> {
  claim if @fits(line) { restores(self, result, line) }

  var variations = List<Variation>()
  holders = @holders(line)
  for at, holder in holders {
    invariant if lines_up(self, line, holders) {
      variations.size == pieces_begun(holders, at) and spells(@pieces, variations, line[..at])
    }

    token = line[at]
    if holder == variations.size {
      variations.push(@pieces[holder].variation(token))
    } else if edit variations[holder].value is some(value) {
      value.extend(token.gap)
      value.extend(token.text)
    }
  }

  variations
}

// Returns the line, or none unless there's a variation for each piece, and a value for each slot.
pub fn Template.fill(self, variations: [Variation]) -> List<u8>? {
  claim if variations.size == @pieces.size and has_values(@pieces, variations) {
    result is some(rebuilt) and rebuilt == spelled(@pieces, variations)
  }

  if variations.size != @pieces.size { return none }
  var line = List<Token>()
  for at, piece in @pieces { line.push(try piece.token(variations[at])) }

  tokens.join(line)
}

fn Piece.variation(self, token: Token) -> Variation {
  Variation {
    gap: if token.gap == @gap { none } else { token.gap },
    value: if @part.is_slot() { token.text } else { none },
  }
}

fn Piece.token(self, variation: Variation) -> Token? {
  value = if @part.is_slot() { (try variation.value)[..] } else { "".bytes }
  @part.token(variation.gap else @gap[..], value)
}

spec fn restores(template: Template, variations: [Variation], line: [Token]) -> Bool {
  template.pieces.size == variations.size and spells(template.pieces, variations, line)
}

// The first pieces, as many as there are variations, come to the same bytes as these tokens.
spec fn spells(pieces: [Piece], variations: [Variation], line: [Token]) -> Bool {
  has_values(pieces, variations) and spelled(pieces, variations) == tokens.joined(line)
}

spec fn has_values(pieces: [Piece], variations: [Variation]) -> Bool {
  variations.size <= pieces.size and every at, variation in variations {
    pieces[at].part.is_slot() == (variation.value is not none)
  }
}

spec fn spelled(pieces: [Piece], variations: [Variation]) -> [u8] {
  decreases variations.size

  last = variations.size - 1
  if not (0 <= last < pieces.size) { return [] }
  token = pieces[last].token(variations[last]) else return []
  spelled(pieces, variations[..last]) + token.gap + token.text
}

// Any template that fits a line gives it back exactly, from the values and spacing that it took.
pub proof fn fill_undoes_extract(template: Template, line: [u8], rules: Rules) {
  require template.fits(tokens.split_whole_line(line, rules))

  claim if template.extract(tokens.split_whole_line(line, rules)) returns variations {
    template.fill(variations) is some(rebuilt) and rebuilt == line
  }
}
