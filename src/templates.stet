// A template is a sentence with slots. It takes a line apart into what varies, and puts it back.
import ./current_rules
import ./kinds { Kind, Kinds }
import ./stretches { Held, Stretch, WideSlot }
import ./tokens { Rules, Token }

pub type Part = fixed(List<u8>) | joining_slash | slot(Kind) | stretch(Stretch)

// What a template has for one token, or for a stretch of them. `gap` is only the usual spacing: a
// line with other spacing still fits, or "Jan  9" and "Jan 10" would be two kinds of message.
pub data Piece { gap: List<u8>, part: Part }

// Like a line's last token, the last piece has no text, and holds the line ending.
// A catalog only keeps a forgotten template so that old records still rebuild.
pub data Template { pieces: List<Piece>, is_forgotten: Bool = false }

// What a line has at one piece that the template doesn't tell: unusual spacing, or a slot's value.
pub data Variation { gap: [u8]? = none, value: List<u8>? = none }

// How far some tokens have come through a template: the pieces begun, and what the last one holds.
pub data Progress { begun: Size, held: Held }

const start = Progress { begun: 0, held: :enough }

pub fn Part.fixed_as(token: Token) -> Part {
  if token.is_joining_slash { :joining_slash } else { :fixed(token.text) }
}

pub fn Part.is_slot(self) -> Bool { self is :slot(_) | :stretch(_) }

// Says whether the token is all that this part needs, and all that it can take.
pub fn Part.accepts(self, token: Token) -> Bool {
  match self {
    :fixed(text) => not token.is_joining_slash and token.text == text
    :joining_slash => token.is_joining_slash and token.text == "/".bytes
    :slot(kind) => Kinds.accepting(token).has(kind)
    :stretch(_) => false
  }
}

// Returns the token that this part stands for. Only a slot uses `value`.
fn Part.token(self, gap: [u8], value: [u8]) -> Token {
  match self {
    :fixed(text) => Token { gap, text }
    :joining_slash => Token { gap, text: "/".bytes, is_joining_slash: true }
    :slot(_) | :stretch(_) => Token { gap, text: value }
  }
}

// Returns a token that this piece could have been made from, so that a template can be looked at as
// a line is. Quoted text can follow a plain word but not data, so <word> gets a letter, and every
// other slot a digit. Neither is a severity, an outcome or a disguise.
pub fn Piece.sample(self) -> Token {
  @part.token(@gap, if @part is :slot(:word) { "x".bytes } else { "0".bytes })
}

pub fn Template.has_stretch(self) -> Bool { @pieces.any(piece => piece.part is :stretch(_)) }

// Returns the slot at this position, if it's one of several words.
pub fn Template.wide_slot(self, at: Int) -> WideSlot? {
  :stretch(stretch) = (try @pieces.get(at)).part else return none
  if @pieces.get(at + 1) is some(next) and next.part is :fixed(text) { return stretch.before(text) }
  WideSlot { stretch, closer: none }
}

// `holders` has the position of the piece that holds each token. The pieces take their turns, each
// with one token that it accepts, or with some that its slot of several words may hold.
pub spec fn lines_up(template: Template, line: [Token], holders: [Int]) -> Bool {
  holders.size == line.size
    and pieces_begun(holders, line.size) == template.pieces.size
    and every at in 0..line.size {
      takes_turn(template, pieces_begun(holders, at), holders[at], line[at])
    }
}

// The number of pieces that the first `count` tokens have begun.
pub spec fn pieces_begun(holders: [Int], count: Int) -> Int {
  if 0 < count <= holders.size { holders[count - 1] + 1 } else { 0 }
}

pub spec fn takes_turn(template: Template, begun: Int, holder: Int, token: Token) -> Bool {
  0 <= holder < template.pieces.size
    and if template.wide_slot(holder) is some(slot) {
      begun - 1 <= holder <= begun and slot.may_hold(token)
    } else {
      holder == begun and template.pieces[holder].part.accepts(token)
    }
}

pub fn Template.fits(self, line: [Token]) -> Bool {
  claim if result {
    any holders: [Int] { lines_up(self, line, holders) }
  }

  claim result == if @has_stretch() { @search(line) is not none } else { @fits_word_for_word(line) }

  if @has_stretch() {
    way = @search(line) else return false
    prove lines_up(self, line, way[1..].map(progress => progress.begun - 1))
    return true
  }

  prove if @fits_word_for_word(line) { lines_up(self, line, range_list(0, line.size)) }
  @fits_word_for_word(line)
}

fn Template.fits_word_for_word(self, line: [Token]) -> Bool {
  @pieces.size == line.size and every at in 0..line.size { @pieces[at].part.accepts(line[at]) }
}

// Finds the way to fit the line in which each slot, from the left, takes as little as it can. A way
// is the progress before each token, and at the end. No dead end is tried twice, so the time is at
// most in proportion to the pieces times the tokens.
fn Template.search(self, line: [Token]) -> List<Progress>? {
  claim if result is some(way) { is_way(self, line, way) }

  // Skipping dead ends never loses a way.
  claim if result is none {
    every other: [Progress] { not is_way(self, line, other) }
  }

  var way: List<Progress> = [start]
  var dead_ends = Set<(Size, Progress)>()
  while way.last() is some(last) {
    invariant if way.is_empty() { dead_ends.has((0, start)) } else { way[0] == start }
    invariant every i in 0..way.size - 1 { leads(self, way[i], line[i], way[i + 1]) }
    invariant every other: [Progress] {
      if is_way(self, line, other) {
        every i in 0..other.size { not dead_ends.has((i, other[i])) }
      }
    }

    progress = copy last
    at = way.size - 1
    if at == line.size {
      if progress.begun == @pieces.size and progress.held.can_end { return way }
    } else if @begin_piece(progress, line[at]) is some(next) and not dead_ends.has((at + 1, next)) {
      way.push(next)
      continue
    } else if @go_on(progress, line[at]) is some(next) and not dead_ends.has((at + 1, next)) {
      way.push(next)
      continue
    }

    dead_ends.add((at, progress))
    way.pop()
  }

  none
}

spec fn is_way(template: Template, line: [Token], way: [Progress]) -> Bool {
  way.size == line.size + 1
    and way[0] == start
    and way[line.size].begun == template.pieces.size
    and way[line.size].held.can_end
    and every at in 0..line.size { leads(template, way[at], line[at], way[at + 1]) }
}

spec fn leads(template: Template, before: Progress, token: Token, after: Progress) -> Bool {
  template.begin_piece(before, token) == after or template.go_on(before, token) == after
}

// Gives the token to the next piece.
fn Template.begin_piece(self, progress: Progress, token: Token) -> Progress? {
  if not progress.held.can_end { return none }
  piece = try @pieces.get(progress.begun)
  begun = progress.begun + 1
  if piece.part.accepts(token) { return Progress { begun, held: :enough } }
  @go_on(Progress { begun, held: :nothing }, token)
}

// Gives the token to the piece that was begun last.
fn Template.go_on(self, progress: Progress, token: Token) -> Progress? {
  slot = try @wide_slot(progress.begun - 1)
  Progress { ..progress, held: try slot.after(progress.held, token) }
}

// Returns the position of the piece that holds each token. The template has to fit the line.
fn Template.holders(self, line: [Token]) -> List<Int> {
  claim if @fits(line) { lines_up(self, line, result) }

  if not @has_stretch() { return List.filled_by(line.size, at => at) }
  way = @search(line) else panic("the template fits the line")
  way[1..].map(progress => progress.begun - 1)
}

// Says whether a template of the former rules fits the line as they split it, and spells out its
// severity. A slot may then hold part of a colour code, but never of a severity or an outcome.
// One of several words keeps its own rule for outcomes, and holds no part of a colour code.
pub fn Template.fits_by_former_rules(self, line: [Token]) -> Bool {
  if not tokens.may_split_otherwise(line) { return false }
  text = tokens.join(line)
  former = tokens.split(text, :former)
  if not @fits(former) { return false }

  // Both rules leave out the same spacing, so the other bytes line up.
  var holder_of_byte = List<Int>(), offset = 0
  for at, holder in @holders(former) { holder_of_byte.grow_by(former[at].text.size, holder) }

  for token in line {
    for holder in holder_of_byte[offset..offset + token.text.size] {
      if @pieces[holder].part.would_hide(token) { return false }
    }

    offset += token.text.size
  }

  line.any(token => token.has_severity() and token.disguised is none)
}

// Says whether this part mustn't hold any of a token that the former rules split otherwise.
fn Part.would_hide(self, token: Token) -> Bool {
  match self {
    :fixed(_) | :joining_slash => false
    :slot(_) => token.meaning().has_status
    :stretch(_) => token.has_severity() or tokens.is_colour_code(token.text)
  }
}

// The number of characters in the fixed words and marks. Spacing doesn't count.
pub spec fn fixed_text(template: Template) -> Int {
  template.pieces.sum(piece => match piece.part {
    :fixed(text) => characters(text)
    :joining_slash => 1
    :slot(_) | :stretch(_) => 0
  })
}

// In a word that isn't UTF-8, each byte counts as a character.
spec fn characters(text: [u8]) -> Int {
  if is_utf8(text) { text.char_count() } else { text.size }
}

pub fn Template.fixed_size(self) -> Int {
  claim result == fixed_text(self)

  @pieces.sum(piece => match piece.part {
    :fixed(text) => character_count(text)
    :joining_slash => 1
    :slot(_) | :stretch(_) => 0
  })
}

fn character_count(text: [u8]) -> Size {
  claim result == characters(text)

  // A word that's spelled out always counts for more than a slot.
  claim min(text.size, 1) <= result <= text.size

  text.utf8()?.char_count() else text.size
}

// Returns a variation for each piece. The template has to fit the line.
pub fn Template.extract(self, line: [Token]) -> List<Variation> {
  claim if @fits(line) { restores(self, result, line) }

  var variations = List<Variation>()
  holders = @holders(line)
  for at, holder in holders {
    invariant if lines_up(self, line, holders) {
      variations.size == pieces_begun(holders, at) and spells(@pieces, variations, line[..at])
    }

    token = line[at]
    if holder == variations.size {
      variations.push(@pieces[holder].variation(token))
    } else if edit variations[holder].value is some(value) {
      value.extend(token.gap)
      value.extend(token.text)
    }
  }

  variations
}

// Returns the line, or none unless there's a variation for each piece, and a value for each slot.
pub fn Template.fill(self, variations: [Variation]) -> List<u8>? {
  claim if variations.size == @pieces.size and has_values(@pieces, variations) {
    result is some(rebuilt) and rebuilt == spelled(@pieces, variations)
  }

  if variations.size != @pieces.size { return none }
  var line = List<Token>()
  for at, piece in @pieces { line.push(try piece.token(variations[at])) }

  tokens.join(line)
}

fn Piece.variation(self, token: Token) -> Variation {
  Variation {
    gap: if token.gap == @gap { none } else { token.gap },
    value: if @part.is_slot() { token.text } else { none },
  }
}

fn Piece.token(self, variation: Variation) -> Token? {
  value = if @part.is_slot() { (try variation.value)[..] } else { "".bytes }
  @part.token(variation.gap else @gap[..], value)
}

spec fn restores(template: Template, variations: [Variation], line: [Token]) -> Bool {
  template.pieces.size == variations.size and spells(template.pieces, variations, line)
}

// The first pieces, as many as there are variations, come to the same bytes as these tokens.
spec fn spells(pieces: [Piece], variations: [Variation], line: [Token]) -> Bool {
  has_values(pieces, variations) and spelled(pieces, variations) == tokens.joined(line)
}

spec fn has_values(pieces: [Piece], variations: [Variation]) -> Bool {
  variations.size <= pieces.size and every at, variation in variations {
    pieces[at].part.is_slot() == (variation.value is not none)
  }
}

spec fn spelled(pieces: [Piece], variations: [Variation]) -> [u8] {
  decreases variations.size

  last = variations.size - 1
  if not (0 <= last < pieces.size) { return [] }
  token = pieces[last].token(variations[last]) else return []
  spelled(pieces, variations[..last]) + token.gap + token.text
}

// Any template that fits a line gives it back exactly, from the values and spacing that it took.
pub proof fn fill_undoes_extract(template: Template, line: [u8], rules: Rules) {
  require template.fits(tokens.split_whole_line(line, rules))

  claim if template.extract(tokens.split_whole_line(line, rules)) returns variations {
    template.fill(variations) is some(rebuilt) and rebuilt == line
  }
}

// The token is a severity, or was found to disguise one.
spec fn says_severity(token: Token) -> Bool {
  current_rules.is_severity(token.text) or token.disguised == :severity
}

// Lines that fit one template have the same severities, in the same places.
pub proof fn severities_stay_apart(template: Template, line: [Token], other: [Token]) {
  require template.fits(line), template.fits(other)

  claim if not template.has_stretch() {
    line.size == other.size and every at, token in line {
      if says_severity(token) { other[at].text == token.text }
    }
  }

  // With slots of several words, a place is a piece of the template.
  claim if template.holders(line) returns holders and template.holders(other) returns others {
    every at, token in line {
      if says_severity(token) {
        any there in 0..other.size {
          others[there] == holders[at] and other[there].text == token.text
        }
      }
    }
  }

  if template.holders(other) returns others {
    no_piece_is_skipped(template, other, others, other.size)
  }
}

// Every piece that some tokens have begun holds one of them.
proof fn no_piece_is_skipped(template: Template, line: [Token], holders: [Int], count: Int) {
  require lines_up(template, line, holders), 0 <= count <= line.size
  decreases count
  claim every piece in 0..pieces_begun(holders, count) {
    any at in 0..count { holders[at] == piece }
  }

  if count > 0 { no_piece_is_skipped(template, line, holders, count - 1) }
}

// A slot of several words never holds a severity, or the quote or bracket that closes it.
pub proof fn wide_slots_stay_in_bounds(template: Template, line: [Token]) {
  require template.fits(line)

  claim if template.holders(line) returns holders {
    every at, holder in holders {
      if template.pieces[holder].part is :stretch(_) {
        not says_severity(line[at])
          and not (line[at].text is "\"" | "'" | ")" | "]" | "}"
            and holder + 1 < template.pieces.size
            and template.pieces[holder + 1].part is :fixed(next)
            and next == line[at].text)
      }
    }
  }
}

// No slot of one word holds a word that was found to disguise a severity or an outcome.
pub proof fn disguised_words_stay_out(template: Template, line: [Token]) {
  require template.fits(line)

  claim if template.holders(line) returns holders {
    every at, holder in holders {
      if template.pieces[holder].part is :slot(_) {
        line[at].disguised is none | some(:no_word | :plain_word)
      }
    }
  }
}
