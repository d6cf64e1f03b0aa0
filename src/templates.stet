// A template is a sentence with slots.
part fitting, filling, slot_proofs

import ./current_rules
import ./kinds { Kind, Kinds }
import ./stretches { Held, Stretch, WideSlot }
import ./tokens { Rules, Token }

pub type Part = fixed(List<u8>) | joining_slash | slot(Kind) | stretch(Stretch)

// What a template has for one token, or for a stretch of them. `gap` is only the usual spacing: a
// line with other spacing still fits, or "Jan  9" and "Jan 10" would be two kinds of message.
pub data Piece { gap: List<u8>, part: Part }

// Like a line's last token, the last piece has no text, and holds the line ending.
// A catalog only keeps a forgotten template so that old records still rebuild.
pub data Template { pieces: List<Piece>, is_forgotten: Bool = false }

pub fn Part.fixed_as(token: Token) -> Part {
  if token.is_joining_slash { :joining_slash } else { :fixed(token.text) }
}

pub fn Part.is_slot(self) -> Bool { self is :slot(_) | :stretch(_) }

// Says whether the token is all that this part needs, and all that it can take.
pub fn Part.accepts(self, token: Token) -> Bool {
  match self {
    :fixed(text) => not token.is_joining_slash and token.text == text
    :joining_slash => token.is_joining_slash and token.text == "/".bytes
    :slot(kind) => Kinds.accepting(token).has(kind)
    :stretch(_) => false
  }
}

// Returns the token that this part stands for. Only a slot uses `value`.
fn Part.token(self, gap: [u8], value: [u8]) -> Token {
  match self {
    :fixed(text) => Token { gap, text }
    :joining_slash => Token { gap, text: "/".bytes, is_joining_slash: true }
    :slot(_) | :stretch(_) => Token { gap, text: value }
  }
}

// Returns a token that this piece could have been made from, so that a template can be looked at as
// a line is. Quoted text can follow a plain word but not data, so <word> gets a letter, and every
// other slot a digit. Neither is a severity, an outcome or a disguise.
pub fn Piece.sample(self) -> Token {
  @part.token(@gap, if @part is :slot(:word) { "x".bytes } else { "0".bytes })
}

pub fn Template.has_stretch(self) -> Bool { @pieces.any(piece => piece.part is :stretch(_)) }

// Returns the slot at this position, if it's one of several words.
pub fn Template.wide_slot(self, at: Int) -> WideSlot? {
  :stretch(stretch) = (try @pieces.get(at)).part else return none
  if @pieces.get(at + 1) is some(next) and next.part is :fixed(text) { return stretch.before(text) }
  WideSlot { stretch, closer: none }
}

// The number of characters in the fixed words and marks. Spacing doesn't count.
pub spec fn fixed_text(template: Template) -> Int {
  template.pieces.sum(piece => match piece.part {
    :fixed(text) => characters(text)
    :joining_slash => 1
    :slot(_) | :stretch(_) => 0
  })
}

// In a word that isn't UTF-8, each byte counts as a character.
spec fn characters(text: [u8]) -> Int {
  if is_utf8(text) { text.char_count() } else { text.size }
}

pub fn Template.fixed_size(self) -> Int {
  claim result == fixed_text(self)

  @pieces.sum(piece => match piece.part {
    :fixed(text) => character_count(text)
    :joining_slash => 1
    :slot(_) | :stretch(_) => 0
  })
}

fn character_count(text: [u8]) -> Size {
  claim result == characters(text)

  // A word that's spelled out always counts for more than a slot.
  claim min(text.size, 1) <= result <= text.size

  text.utf8()?.char_count() else text.size
}
