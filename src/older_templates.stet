// Why the former rules for splitting are still used, and how.
//
// The first versions left a severity inside a word, as in shop.INFO, and split a colour code at its
// bracket. Users have catalogs and records from then, and nothing in a catalog says which rules
// made a template. So any template may be an older one, and this is what's done about it.
//
// - Reading. `notation.read` splits a template by the current rules. It only uses the former ones
//   if a slot would otherwise be inside a word.
// - A second reading. The former rules may split a template into other pieces, as they do
//   `shop.INFO: paid <int>`. The catalog then keeps and indexes both readings. Most have just one,
//   which serves for both rules.
// - Fitting. A line is split by both rules if they may differ. It fits a template by the current
//   ones, or else as `fits` below allows, so that an older template keeps its lines but hides no
//   error.
// - Records. A field of spacing says which piece it's for, and its brackets say which rules count
//   the pieces. Both readings spell the same text, so a record with no such field suits either.
//
// New templates are only ever made by the current rules. `tokens.split` has both, and is proved to
// agree with former_rules.stet and current_rules.stet.
import ./notation
import ./templates { Part, Template }
import ./tokens { Token }

// A line as each of the rules splits it. `former` is none if they're known to agree.
pub data SplitLine { current: List<Token>, former: List<Token>? }

pub fn SplitLine.of(line: [u8]) -> SplitLine {
  // The claims on which template wins rest on this function, so it has to be just the two splits.
  claim result.current == tokens.split(line)
  claim if may_split_otherwise(result.current) {
    result.former is some(former) and former == tokens.split(line, :former)
  } else {
    result.former is none
  }

  current = tokens.split(line)
  former = if may_split_otherwise(current) { some(tokens.split(line, :former)) } else { none }
  SplitLine { current, former }
}

// Returns the template as the former rules split it. It's none if they'd give the same pieces, or
// couldn't have made this template at all.
pub fn second_reading(template: Template) -> Template? {
  if not may_split_otherwise(template.pieces.map(piece => piece.sample())) { return none }
  former = notation.read_by(notation.write(template), :former) catch _ { return none }
  if former.pieces == template.pieces { none } else { former }
}

// Says whether a template's reading by the former rules fits the line as they split it, and spells
// out its severity. A slot may then hold part of a colour code, but never of a severity or an
// outcome. One of several words keeps its own rule for outcomes, and holds no part of a colour
// code.
pub fn fits(reading: Template, line: SplitLine) -> Bool {
  former = line.former else return false
  if not reading.fits(former) { return false }

  // Both rules leave out the same spacing, so the other bytes line up.
  var holder_of_byte = List<Int>(), offset = 0
  for at, holder in reading.holders(former) { holder_of_byte.grow_by(former[at].text.size, holder) }

  for token in line.current {
    for holder in holder_of_byte[offset..offset + token.text.size] {
      if would_hide(reading.pieces[holder].part, token) { return false }
    }

    offset += token.text.size
  }

  line.current.any(token => is_bare_severity(token))
}

// Says whether a template that got this line can only have got it by the former rules.
pub fn needs_former_rules(template: Template, line: [Token]) -> Bool {
  may_split_otherwise(line) and not template.fits(line)
}

// Says whether a part mustn't hold any of a token that the former rules split otherwise.
fn would_hide(part: Part, token: Token) -> Bool {
  match part {
    :fixed(_) | :joining_slash => false
    :slot(_) => token.meaning().has_status
    :stretch(_) => token.has_severity() or tokens.is_colour_code(token.text)
  }
}

// Says whether the line has a colour code or seems to have a joined severity. If not, both rules
// split it alike.
fn may_split_otherwise(line: [Token]) -> Bool {
  for at, token in line {
    if tokens.is_colour_code(token.text) { return true }
    if not is_bare_severity(token) { continue }
    if line.get(at - 1)?.text == ".".bytes { return true }
    if line[at + 1..] is [next, after, ..] and tokens.starts_with_joint(next.text) {
      // "INFO: text" is too common to pay for a second look.
      if next.text != ":".bytes or after.gap.is_empty() { return true }
    }
  }

  false
}

// The rules only differ over a severity that's a word of its own. They split a disguised one alike.
fn is_bare_severity(token: Token) -> Bool { token.disguised is none and token.has_severity() }
