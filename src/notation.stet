// How a template is written for people and in a catalog, as in `user <word> left at <time>`.
import ./escapes
import ./kinds { Kind }
import ./stretches { Stretch }
import ./templates { Part, Piece, Template }
import ./tokens { Rules }

pub table Mistake  | message: Str {
  bad_escape       | "a backslash doesn't begin an escape"
  unknown_slot     | "a < doesn't begin a known type of slot"
  slot_inside_word | "a slot has to stand for a whole word"
  line_feed        | "a template can't hold a line feed"
}

// The line feed that ends every template is left out.
pub fn write(template: Template) -> List<u8> {
  var out = List<u8>()
  for piece in template.pieces {
    if piece.gap.strip_suffix("\n") is some(trailing) {
      escapes.add_escaped(edit out, trailing, " ")  // An editor might trim plain spaces.
    } else {
      escapes.add_escaped(edit out, piece.gap, "<")
    }

    match piece.part {
      :fixed(text) => escapes.add_escaped(edit out, text, "<")
      :joining_slash => out.push('/')
      :slot(kind) => out.extend("<{kind.name}>")
      :stretch(stretch) => out.extend("<{stretch.name}>")
    }
  }

  // A space that isn't ASCII is part of a word, but an editor might trim that too.
  escapes.escape_trailing_space(edit out)
  out
}

// A saved template such as INFO:/a?b=<int> only makes sense by the former rules, as
// older_templates.stet explains.
pub fn read(text: [u8]) -> Template {
  read_by(text, :current) catch :slot_inside_word { read_by(text, :former) }
}

// Puts a word in place of each slot, and splits the result just as a log's line would be.
pub fn read_by(text: [u8], rules: Rules) -> Template {
  var sample = List<u8>(), slots = Map<Int, Part>(), rest = text
  while find_slot(rest) is some(at) {
    sample.append(unescape(rest[..at]))
    (name, some(after)) = rest[at + 1..].cut('>') else fail Mistake.unknown_slot
    slots[sample.size] = slot_named(name.utf8_lossy()) else fail Mistake.unknown_slot
    sample.extend(stand_in)
    rest = after
  }

  sample.append(unescape(rest))
  if sample.has('\n') { fail Mistake.line_feed }
  sample.push('\n')

  var pieces = List<Piece>(), offset = 0
  for token in tokens.split(sample, rules) {
    offset += token.gap.size
    part: Part = if token.text == stand_in.bytes and slots.swap_remove(offset) is some(slot) {
      slot
    } else {
      Part.fixed_as(token)
    }

    pieces.push(Piece { gap: token.gap, part })
    offset += token.text.size
  }

  if not slots.is_empty() { fail Mistake.slot_inside_word }
  Template { pieces }
}

fn slot_named(name: Str) -> Part? {
  if Stretch.from_name(name) is some(stretch) { return :stretch(stretch) }
  :slot(try Kind.from_name(name))
}

// Unlike a piece's sample, this gets split. It's a letter whatever the slot, since a word that
// begins with a digit keeps its colon, and <value>:<int> has to be three pieces.
const stand_in = "x"

// Finds the first < that isn't escaped.
fn find_slot(text: [u8]) -> Size? {
  var at = 0
  while at < text.size {
    if text[at] == '<' { return at }
    at += if text[at] == '\\' { 2 } else { 1 }
  }

  none
}

fn unescape(text: [u8]) -> List<u8> { escapes.unescape(text) else fail Mistake.bad_escape }
