// A shape is what some lines have in common, position by position. It's a template in the making.
part of discovery

// One position in a shape. A slot has the kinds that accept every word that was seen there.
// A token with a severity or an outcome is a `status`, which never becomes a slot. So the text of a
// `fixed` cell disguises neither, and can be taken at face value.
type Cell = fixed([u8]) | status([u8]) | joining_slash | slot(Kinds) | stretch(Stretch)

// `first_line` is none if the shape comes only from saved templates.
type Shape { cells: List<Cell>, first_line: Size? }

// Some cells without their kinds of data. Lines with one wording are plainly the same message.
type Wording = List<Cell>

// A template that's half word slots needs this many wordings. So "cache hit" and "cache miss" stay
// apart, while "hello" with many names gets a slot.
const min_wordings_for_half_slots = 4

fn Shape.widen(edit self, other: Shape) {
  for at, cell in other.cells {
    if @cells[at] != cell {
      @cells[at] = :slot(@cells[at].kinds().shared_with(cell.kinds()))
    }
  }

  if other.first_line is some(line) { @first_line = min(line, @first_line else line) }
}

// Says whether there's enough fixed text to tell one message from another. Two word slots in a row
// are never allowed, since they're more often two messages behind the same header.
// `wording_count` is how many wordings were merged to make this shape.
fn Shape.is_sentence(self, wording_count: Size) -> Bool {
  for at in 1..@cells.size {
    if @cells[at - 1].is_word_slot() and @cells[at].is_word_slot() { return false }
  }

  word_slots = @cells.count(cell => cell.is_word_slot() or cell is :stretch(_))

  // A stretch is only a slot once it has had enough wordings of its own.
  has_varied = wording_count >= min_wordings_for_half_slots or @has_stretch()
  fixed = fixed_words(@cells)
  fixed > word_slots or (fixed == word_slots and has_varied)
}

fn fixed_words(cells: [Cell]) -> Int {
  cells.count(cell => cell is :fixed(text) | :status(text) and Token.at_face_value(text).is_word())
}

fn Shape.has_stretch(self) -> Bool { @cells.any(cell => cell is :stretch(_)) }

fn Shape.skeleton(self) -> List<Cell> { @cells.map(cell => cell.skeleton()) }

fn Shape.wording(self) -> Wording { wording_of(@cells) }

fn wording_of(cells: [Cell]) -> Wording { cells.map(cell => cell.wording()) }

fn Shape.wording_without(self, column: Size) -> Wording {
  var wording = @wording()
  _ = wording.remove(column)
  wording
}

// The template takes its usual spacing from one of its lines.
fn Shape.template(self, line: [u8]) -> Template {
  words = tokens.split(line)
  var pieces = List<Piece>(), at = 0
  for column, cell in @cells {
    pieces.push(Piece { gap: words[at].gap, part: cell.part() })
    at += 1

    // A stretch ends at its closing mark, which is the next cell.
    while cell is :stretch(_) and @cells[column + 1] != :fixed(words[at].text) { at += 1 }
  }

  if not line.ends_with("\n") { pieces[pieces.size - 1].gap.push('\n') }
  Template { pieces }
}

// A date or a number is a slot even if it never varies in this log, as it will in the next.
fn cell_for_token(token: Token) -> Cell {
  if token.is_joining_slash { return :joining_slash }
  kinds = Kinds.accepting(token)
  if kinds.has(:value) { :slot(kinds) } else { fixed_cell(token) }
}

fn fixed_cell(token: Token) -> Cell {
  if token.meaning().has_status { :status(token.text) } else { :fixed(token.text) }
}

fn cell_for_part(part: Part, sample: Token) -> Cell {
  match part {
    :fixed(_) => fixed_cell(sample)
    :joining_slash => :joining_slash
    :slot(kind) => :slot(Kinds.covering(kind))
    :stretch(stretch) => :stretch(stretch)
  }
}

fn Cell.part(self) -> Part {
  match self {
    :fixed(text) | :status(text) => :fixed(text)
    :joining_slash => :joining_slash
    :slot(kinds) => :slot(kinds.narrowest() else panic("a family only varies in words"))
    :stretch(stretch) => :stretch(stretch)
  }
}

fn Cell.kinds(self) -> Kinds {
  match self {
    :fixed(text) => Kinds.accepting(Token.at_face_value(text))
    :status(_) | :joining_slash | :stretch(_) => Kinds.empty()
    :slot(kinds) => kinds
  }
}

fn Cell.is_word_slot(self) -> Bool { self is :slot(kinds) and not kinds.has(:value) }

// Forgets which kind of data a slot holds, as that doesn't make for another message.
fn Cell.wording(self) -> Cell {
  if self is :slot(kinds) and kinds.has(:value) { :slot(Kinds.covering(:value)) } else { self }
}

// Forgets all but the marks and status words.
fn Cell.skeleton(self) -> Cell {
  if @kinds().has(:word) { :slot(Kinds.covering(:word)) } else { self }
}
