// A template is a sentence with slots. It takes a line apart into what varies, and puts it back.
import ./kinds { Kind, Kinds }
import ./tokens { Rules, Token }

pub type Part = fixed(List<u8>) | joining_slash | slot(Kind)

// What a template has for one token. `gap` is only the usual spacing: a line with other spacing
// still fits, or "Jan  9" and "Jan 10" would be two kinds of message.
pub data Piece { gap: List<u8>, part: Part }

// Like a line's last token, the last piece has no text, and holds the line ending.
pub data Template { pieces: List<Piece> }

// What a line has at one piece that the template doesn't tell: unusual spacing, or a slot's value.
pub data Variation { gap: [u8]? = none, value: [u8]? = none }

pub fn Part.fixed_as(token: Token) -> Part {
  if token.is_joining_slash { :joining_slash } else { :fixed(token.text) }
}

pub fn Part.accepts(self, token: Token) -> Bool {
  match self {
    :fixed(text) => not token.is_joining_slash and token.text == text
    :joining_slash => token.is_joining_slash and token.text == "/".bytes
    :slot(kind) => not token.is_joining_slash and Kinds.accepting(token.text).has(kind)
  }
}

pub fn Template.fits(self, line: [Token]) -> Bool {
  @pieces.size == line.size and every at in 0..line.size { @pieces[at].part.accepts(line[at]) }
}

// Says whether a template of the former rules fits the line as they split it, and spells out its
// severity. A slot may then hold part of a colour code, but never of a severity or an outcome.
pub fn Template.fits_by_former_rules(self, line: [Token]) -> Bool {
  if not tokens.may_split_otherwise(line) { return false }
  text = tokens.join(line)
  former = tokens.split(text, :former)
  if not @fits(former) { return false }

  // Both rules leave out the same spacing, so the other bytes line up.
  var is_in_slot = List<Bool>(), offset = 0
  for at, token in former {
    is_in_slot.grow_by(token.text.size, @pieces[at].part is :slot(_))
  }

  for token in line {
    if kinds.is_status(token.text) and is_in_slot[offset] { return false }
    offset += token.text.size
  }

  line.any(token => tokens.is_severity(token.text))
}

// The number of characters in the fixed words and marks. Spacing doesn't count.
pub spec fn fixed_text(template: Template) -> Int {
  template.pieces.sum(piece => match piece.part {
    :fixed(text) => characters(text)
    :joining_slash => 1
    :slot(_) => 0
  })
}

// In a word that isn't UTF-8, each byte counts as a character.
spec fn characters(text: [u8]) -> Int {
  if is_utf8(text) { text.char_count() } else { text.size }
}

pub fn Template.fixed_size(self) -> Int {
  claim result == fixed_text(self)

  @pieces.sum(piece => match piece.part {
    :fixed(text) => character_count(text)
    :joining_slash => 1
    :slot(_) => 0
  })
}

fn character_count(text: [u8]) -> Size {
  claim result == characters(text)

  // A word that's spelled out always counts for more than a slot.
  claim min(text.size, 1) <= result <= text.size

  text.utf8()?.char_count() else text.size
}

// Returns a variation for each piece. The template has to fit the line.
pub fn Template.extract(self, line: [Token]) -> List<Variation> {
  require line.size == @pieces.size
  claim if @fits(line) { restores(self, result, line) }

  var variations = List<Variation>()
  for at, token in line { variations.push(@pieces[at].variation(token)) }
  variations
}

// Returns the line, or none unless there's a variation for each piece, and a value for each slot.
pub fn Template.fill(self, variations: [Variation]) -> List<u8>? {
  claim every original: [Token] {
    if restores(self, variations, original) {
      result is some(rebuilt) and rebuilt == tokens.joined(original)
    }
  }

  if variations.size != @pieces.size { return none }
  var line = List<Token>()
  for at, piece in @pieces { line.push(try piece.token(variations[at])) }
  tokens.join(line)
}

fn Piece.variation(self, token: Token) -> Variation {
  Variation {
    gap: if token.gap == @gap { none } else { token.gap },
    value: if @part is :slot(_) { token.text } else { none },
  }
}

fn Piece.token(self, variation: Variation) -> Token? {
  gap = variation.gap else @gap[..]
  match @part {
    :fixed(text) => Token { gap, text }
    :joining_slash => Token { gap, text: "/".bytes, is_joining_slash: true }
    :slot(_) => Token { gap, text: try variation.value }
  }
}

spec fn restores(template: Template, variations: [Variation], line: [Token]) -> Bool {
  template.pieces.size == variations.size == line.size
    and every at in 0..line.size { template.pieces[at].token(variations[at]) == line[at] }
}

// Any template that fits a line gives it back exactly, from the values and spacing that it took.
pub proof fn fill_undoes_extract(template: Template, line: [u8], rules: Rules) {
  require template.fits(tokens.split_whole_line(line, rules))

  claim template.fill(template.extract(tokens.split_whole_line(line, rules))) is some(rebuilt)
    and rebuilt == line
}

// Lines that fit one template word for word have the same severities, in the same places.
pub proof fn severities_stay_apart(template: Template, line: [Token], other: [Token]) {
  require template.fits(line), template.fits(other)

  claim line.size == other.size and every at, token in line {
    if tokens.is_severity(token.text) { other[at].text == token.text }
  }
}
