// Groups lines with similar shapes, and proposes a template for each group.
//
// Words that look like data are slots from the start. Lines with the same length, marks and status
// words form a family. A family becomes one template if that still reads as a sentence. If not,
// it's divided by the position that varies least, which is the likeliest to be fixed text.
// Before that, quoted text and lists may become slots, which outlines.stet decides.
part outlines

import ./kinds { Kinds }
import ./stretches { Span, Stretch }
import ./templates { Part, Piece, Template }
import ./tokens { Token }

// One position in a shape. A slot has the kinds that accept every word that was seen there.
// A token with a severity or an outcome is a `status`, which never becomes a slot. So the text of a
// `fixed` cell disguises neither, and can be taken at face value.
type Cell = fixed([u8]) | status([u8]) | joining_slash | slot(Kinds) | stretch(Stretch)

// What some lines have in common.
type Shape {
  cells: List<Cell>,
  first_line: Size?,          // This is none if the shape comes only from saved templates.
  wordings: Size = 1,         // This many different wordings were merged into it.
  outlines: List<Size> = [],  // If it's a group of outlines, these are their positions.
}

// A template that's half word slots needs this many wordings. So "cache hit" and "cache miss" stay
// apart, while "hello" with many names gets a slot.
const min_wordings_for_half_slots = 4

// Returns templates, in order of first appearance, so that each line fits at least one. The saved
// templates count as evidence of what varies: after "user ann left", bob's line gets a slot.
// Forgotten ones don't count.
pub fn propose(lines: [[u8]], saved: [Template]) -> List<Template> {
  var seen = Wordings { plain: Map(), with_stretches: Map() }
  for at, line in lines {
    words = tokens.split(line)
    cells = words.map(token => cell_for_token(token))
    seen.add(Shape { cells, first_line: at }, stretches.find(words))
  }

  for template in saved {
    if template.is_forgotten { continue }
    var words = template.pieces.map(piece => piece.sample())
    tokens.find_disguises(edit words)
    cells = List.filled_by(words.size, at => cell_for_part(template.pieces[at].part, words[at]))
    seen.add(Shape { cells, first_line: none }, stretches.find(words))
  }

  Wordings { plain, with_stretches } = take seen
  outlines = with_stretches.map(((_, spans), shape) => Outline.of(shape, spans))
  Sorted { with_slots, unchanged } = take slot_stretches(outlines)
  var wordings = plain
  for shape in take unchanged { add_wording(edit wordings, shape) }

  var proposals = List<(Size, Template)>()
  for shape in with_slots + grouped(wordings.values()) {
    if shape.first_line is some(at) { proposals.push((at, shape.template(lines[at]))) }
  }

  proposals.sort_by(proposal => proposal.0)
  proposals.map(proposal => proposal.1)
}

// A shape for each wording. Spacing decides whether a quote opens a stretch, so one wording may be
// seen both with and without it.
type Wordings {
  plain: Map<List<Cell>, Shape>,
  with_stretches: Map<(List<Cell>, List<Span>), Shape>,
}

fn Wordings.add(edit self, take shape: Shape, take spans: List<Span>) {
  if spans.is_empty() and not shape.has_stretch() {
    add_wording(edit @plain, shape)
  } else {
    add_shape(edit @with_stretches, (shape.wording(), spans), shape)
  }
}

fn add_wording(edit wordings: Map<List<Cell>, Shape>, take shape: Shape) {
  add_shape(edit wordings, shape.wording(), shape)
}

fn add_shape<K: Key + Copy>(edit shapes: Map<K, Shape>, take key: K, take shape: Shape) {
  if edit shapes.get(key) is some(known) { known.widen(shape) } else { shapes[key] = shape }
}

// Merges as many of these shapes as it can. They all have different wordings.
fn grouped(take shapes: List<Shape>) -> List<Shape> {
  var merged = List<Shape>()
  for family in take families(shapes) {
    merged.append(generalize(family, shape => shape.is_sentence()))
  }

  merged
}

fn families(take shapes: List<Shape>) -> List<List<Shape>> {
  divide(shapes, shape => shape.skeleton())
}

// Merges as many of a family's shapes as it's allowed to.
fn generalize(take shapes: List<Shape>, is_allowed: fn(Shape) -> Bool) -> List<Shape> {
  whole = merge(shapes)
  if shapes.size == 1 or is_allowed(whole) { return [whole] }

  column = least_varied_column(shapes)
  var parts = List<Shape>()
  for part in take divide(shapes, shape => shape.cells[column].wording()) {
    parts.append(generalize(part, is_allowed))
  }

  // The column may have been a variable with few values, such as a host's name. If so, the same
  // template has turned up in several parts.
  var rejoined = List<Shape>()
  for twins in take divide(parts, shape => shape.wording_without(column)) {
    joined = merge(twins)
    if is_allowed(joined) { rejoined.push(joined) } else { rejoined.append(twins) }
  }

  rejoined
}

// Unlike group_by, this moves the shapes. A copy at each level of `generalize` can take gigabytes.
fn divide<K: Key + Copy>(take shapes: List<Shape>, key: fn(Shape) -> K) -> List<List<Shape>> {
  var ids = Map<K, Size>(), group_of = List<Size>()
  for shape in shapes { group_of.push(ids.get_or_insert(key(shape), ids.size)) }

  var groups = List.filled(ids.size, List<Shape>())
  for at, shape in take shapes { groups[group_of[at]].push(shape) }
  groups
}

// Of the columns that vary, returns the first that has the fewest different words.
fn least_varied_column(shapes: [Shape]) -> Size {
  var least: Size? = none, fewest = Int.max_value()
  for column in 0..shapes[0].cells.size {
    var seen = Set<Cell>()
    for shape in shapes {
      seen.add(shape.cells[column].wording())
      if seen.size >= fewest { break }
    }

    if 1 < seen.size < fewest { (least, fewest) = (column, seen.size) }
  }

  least else panic("different wordings differ in some column")
}

fn merge(shapes: [Shape]) -> Shape {
  var merged = copy shapes[0]
  for shape in shapes[1..] {
    merged.widen(shape)
    merged.wordings += shape.wordings
  }

  merged
}

fn Shape.widen(edit self, other: Shape) {
  for at, cell in other.cells {
    if @cells[at] != cell {
      @cells[at] = :slot(@cells[at].kinds().shared_with(cell.kinds()))
    }
  }

  if other.first_line is some(line) { @first_line = min(line, @first_line else line) }
  @outlines.extend(other.outlines)
}

// Says whether there's enough fixed text to tell one message from another. Two word slots in a row
// are never allowed, since they're more often two messages behind the same header.
fn Shape.is_sentence(self) -> Bool {
  for at in 1..@cells.size {
    if @cells[at - 1].is_word_slot() and @cells[at].is_word_slot() { return false }
  }

  word_slots = @cells.count(cell => cell.is_word_slot() or cell is :stretch(_))

  // A stretch is only a slot once it has had enough wordings of its own.
  has_varied = @wordings >= min_wordings_for_half_slots or @has_stretch()
  fixed = fixed_words(@cells)
  fixed > word_slots or (fixed == word_slots and has_varied)
}

fn fixed_words(cells: [Cell]) -> Int {
  cells.count(cell => cell is :fixed(text) | :status(text) and Token.at_face_value(text).is_word())
}

fn Shape.has_stretch(self) -> Bool { @cells.any(cell => cell is :stretch(_)) }

fn Shape.skeleton(self) -> List<Cell> { @cells.map(cell => cell.skeleton()) }

fn Shape.wording(self) -> List<Cell> { wording_of(@cells) }

fn wording_of(cells: [Cell]) -> List<Cell> { cells.map(cell => cell.wording()) }

fn Shape.wording_without(self, column: Size) -> List<Cell> {
  var wording = @wording()
  _ = wording.remove(column)
  wording
}

// The template takes its usual spacing from one of its lines.
fn Shape.template(self, line: [u8]) -> Template {
  words = tokens.split(line)
  var pieces = List<Piece>(), at = 0
  for column, cell in @cells {
    pieces.push(Piece { gap: words[at].gap, part: cell.part() })
    at += 1

    // A stretch ends at its closing mark, which is the next cell.
    while cell is :stretch(_) and @cells[column + 1] != :fixed(words[at].text) { at += 1 }
  }

  if not line.ends_with("\n") { pieces[pieces.size - 1].gap.push('\n') }
  Template { pieces }
}

// A date or a number is a slot even if it never varies in this log, as it will in the next.
fn cell_for_token(token: Token) -> Cell {
  if token.is_joining_slash { return :joining_slash }
  kinds = Kinds.accepting(token)
  if kinds.has(:value) { :slot(kinds) } else { fixed_cell(token) }
}

fn fixed_cell(token: Token) -> Cell {
  if token.meaning().has_status { :status(token.text) } else { :fixed(token.text) }
}

fn cell_for_part(part: Part, sample: Token) -> Cell {
  match part {
    :fixed(_) => fixed_cell(sample)
    :joining_slash => :joining_slash
    :slot(kind) => :slot(Kinds.covering(kind))
    :stretch(stretch) => :stretch(stretch)
  }
}

fn Cell.part(self) -> Part {
  match self {
    :fixed(text) | :status(text) => :fixed(text)
    :joining_slash => :joining_slash
    :slot(kinds) => :slot(kinds.narrowest() else panic("a family only varies in words"))
    :stretch(stretch) => :stretch(stretch)
  }
}

fn Cell.kinds(self) -> Kinds {
  match self {
    :fixed(text) => Kinds.accepting(Token.at_face_value(text))
    :status(_) | :joining_slash | :stretch(_) => Kinds.empty()
    :slot(kinds) => kinds
  }
}

fn Cell.is_word_slot(self) -> Bool { self is :slot(kinds) and not kinds.has(:value) }

// Forgets which kind of data a slot holds, as that doesn't make for another message.
fn Cell.wording(self) -> Cell {
  if self is :slot(kinds) and kinds.has(:value) { :slot(Kinds.covering(:value)) } else { self }
}

// Forgets all but the marks and status words.
fn Cell.skeleton(self) -> Cell {
  if @kinds().has(:word) { :slot(Kinds.covering(:word)) } else { self }
}
