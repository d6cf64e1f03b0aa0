// A template is a sentence with slots.
part fitting, filling, slot_proofs

import ./current_rules
import ./kinds { Kind, Kinds }
import ./stretches { Held, Stretch, WideSlot }
import ./tokens { Rules, Token }

pub type Part = fixed(List<u8>) | joining_slash | slot(Kind) | stretch(Stretch)

// What a template has for one token, or for a stretch of them. `gap` is only the usual spacing: a
// line with other spacing still fits, or "Jan  9" and "Jan 10" would be two kinds of message.
pub data Piece { gap: List<u8>, part: Part }

// Like a line's last token, the last piece has no text, and holds the line ending.
// A catalog only keeps a forgotten template so that old records still rebuild.
pub data Template { pieces: List<Piece>, is_forgotten: Bool = false }

pub fn Part.fixed_as(token: Token) -> Part {
  if token.is_joining_slash { :joining_slash } else { :fixed(token.text) }
}

pub fn Part.is_slot(self) -> Bool { self is :slot(_) | :stretch(_) }

// Says whether the token is all that this part needs, and all that it can take.
pub fn Part.accepts(self, token: Token) -> Bool {
  match self {
    :fixed(text) => not token.is_joining_slash and token.text == text
    :joining_slash => token.is_joining_slash and token.text == "/".bytes
    :slot(kind) => Kinds.accepting(token).has(kind)
    :stretch(_) => false
  }
}

// Returns the token that this part stands for. Only a slot uses `value`.
fn Part.token(self, gap: [u8], value: [u8]) -> Token {
  match self {
    :fixed(text) => Token { gap, text }
    :joining_slash => Token { gap, text: "/".bytes, is_joining_slash: true }
    :slot(_) | :stretch(_) => Token { gap, text: value }
  }
}

// Returns a token that this piece could have been made from, so that a template can be looked at as
// a line is. Quoted text can follow a plain word but not data, so <word> gets a letter, and every
// other slot a digit. Neither is a severity, an outcome or a disguise.
pub fn Piece.sample(self) -> Token {
  @part.token(@gap, if @part is :slot(:word) { "x".bytes } else { "0".bytes })
}

pub fn Template.has_stretch(self) -> Bool { @pieces.any(piece => piece.part is :stretch(_)) }

// Returns the slot at this position, if it's one of several words.
pub fn Template.wide_slot(self, at: Int) -> WideSlot? {
  :stretch(stretch) = (try @pieces.get(at)).part else return none
  if @pieces.get(at + 1) is some(next) and next.part is :fixed(text) { return stretch.before(text) }
  WideSlot { stretch, closer: none }
}

// Says whether a template of the former rules fits the line as they split it, and spells out its
// severity. A slot may then hold part of a colour code, but never of a severity or an outcome.
// One of several words keeps its own rule for outcomes, and holds no part of a colour code.
pub fn Template.fits_by_former_rules(self, line: [Token]) -> Bool {
  if not tokens.may_split_otherwise(line) { return false }
  text = tokens.join(line)
  former = tokens.split(text, :former)
  if not @fits(former) { return false }

  // Both rules leave out the same spacing, so the other bytes line up.
  var holder_of_byte = List<Int>(), offset = 0
  for at, holder in @holders(former) { holder_of_byte.grow_by(former[at].text.size, holder) }

  for token in line {
    for holder in holder_of_byte[offset..offset + token.text.size] {
      if @pieces[holder].part.would_hide(token) { return false }
    }

    offset += token.text.size
  }

  line.any(token => token.has_severity() and token.disguised is none)
}

// Says whether this part mustn't hold any of a token that the former rules split otherwise.
fn Part.would_hide(self, token: Token) -> Bool {
  match self {
    :fixed(_) | :joining_slash => false
    :slot(_) => token.meaning().has_status
    :stretch(_) => token.has_severity() or tokens.is_colour_code(token.text)
  }
}

// The number of characters in the fixed words and marks. Spacing doesn't count.
pub spec fn fixed_text(template: Template) -> Int {
  template.pieces.sum(piece => match piece.part {
    :fixed(text) => characters(text)
    :joining_slash => 1
    :slot(_) | :stretch(_) => 0
  })
}

// In a word that isn't UTF-8, each byte counts as a character.
spec fn characters(text: [u8]) -> Int {
  if is_utf8(text) { text.char_count() } else { text.size }
}

pub fn Template.fixed_size(self) -> Int {
  claim result == fixed_text(self)

  @pieces.sum(piece => match piece.part {
    :fixed(text) => character_count(text)
    :joining_slash => 1
    :slot(_) | :stretch(_) => 0
  })
}

fn character_count(text: [u8]) -> Size {
  claim result == characters(text)

  // A word that's spelled out always counts for more than a slot.
  claim min(text.size, 1) <= result <= text.size

  text.utf8()?.char_count() else text.size
}
