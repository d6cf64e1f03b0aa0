// Whether a template fits a line, and which of its pieces then holds each token.
part of templates

// How far some tokens have come through a template: the pieces begun, and what the last one holds.
pub data Progress { begun: Size, held: Held }

const start = Progress { begun: 0, held: :enough }

// `holders` has the position of the piece that holds each token. The pieces take their turns, each
// with one token that it accepts, or with some that its slot of several words may hold.
pub spec fn lines_up(template: Template, line: [Token], holders: [Int]) -> Bool {
  holders.size == line.size
    and pieces_begun(holders, line.size) == template.pieces.size
    and every at in 0..line.size {
      takes_turn(template, pieces_begun(holders, at), holders[at], line[at])
    }
}

// The number of pieces that the first `count` tokens have begun.
pub spec fn pieces_begun(holders: [Int], count: Int) -> Int {
  if 0 < count <= holders.size { holders[count - 1] + 1 } else { 0 }
}

pub spec fn takes_turn(template: Template, begun: Int, holder: Int, token: Token) -> Bool {
  0 <= holder < template.pieces.size
    and if template.wide_slot(holder) is some(slot) {
      begun - 1 <= holder <= begun and slot.may_hold(token)
    } else {
      holder == begun and template.pieces[holder].part.accepts(token)
    }
}

pub fn Template.fits(self, line: [Token]) -> Bool {
  claim if result {
    any holders: [Int] { lines_up(self, line, holders) }
  }

  claim result == if @has_stretch() { @search(line) is not none } else { @fits_word_for_word(line) }

  if @has_stretch() {
    way = @search(line) else return false
    prove lines_up(self, line, way[1..].map(progress => progress.begun - 1))
    return true
  }

  prove if @fits_word_for_word(line) { lines_up(self, line, range_list(0, line.size)) }
  @fits_word_for_word(line)
}

fn Template.fits_word_for_word(self, line: [Token]) -> Bool {
  @pieces.size == line.size and every at in 0..line.size { @pieces[at].part.accepts(line[at]) }
}

// Finds the way to fit the line in which each slot, from the left, takes as little as it can. A way
// is the progress before each token, and at the end. No dead end is tried twice, so the time is at
// most in proportion to the pieces times the tokens.
fn Template.search(self, line: [Token]) -> List<Progress>? {
  claim if result is some(way) { is_way(self, line, way) }

  // Skipping dead ends never loses a way.
  claim if result is none {
    every other: [Progress] { not is_way(self, line, other) }
  }

  var way: List<Progress> = [start]
  var dead_ends = Set<(Size, Progress)>()
  while way.last() is some(last) {
    invariant if way.is_empty() { dead_ends.has((0, start)) } else { way[0] == start }
    invariant every i in 0..way.size - 1 { leads(self, way[i], line[i], way[i + 1]) }
    invariant every other: [Progress] {
      if is_way(self, line, other) {
        every i in 0..other.size { not dead_ends.has((i, other[i])) }
      }
    }

    progress = copy last
    at = way.size - 1
    if at == line.size {
      if progress.begun == @pieces.size and progress.held.can_end { return way }
    } else if @begin_piece(progress, line[at]) is some(next) and not dead_ends.has((at + 1, next)) {
      way.push(next)
      continue
    } else if @go_on(progress, line[at]) is some(next) and not dead_ends.has((at + 1, next)) {
      way.push(next)
      continue
    }

    dead_ends.add((at, progress))
    way.pop()
  }

  none
}

spec fn is_way(template: Template, line: [Token], way: [Progress]) -> Bool {
  way.size == line.size + 1
    and way[0] == start
    and way[line.size].begun == template.pieces.size
    and way[line.size].held.can_end
    and every at in 0..line.size { leads(template, way[at], line[at], way[at + 1]) }
}

spec fn leads(template: Template, before: Progress, token: Token, after: Progress) -> Bool {
  template.begin_piece(before, token) == after or template.go_on(before, token) == after
}

// Gives the token to the next piece.
fn Template.begin_piece(self, progress: Progress, token: Token) -> Progress? {
  if not progress.held.can_end { return none }
  piece = try @pieces.get(progress.begun)
  begun = progress.begun + 1
  if piece.part.accepts(token) { return Progress { begun, held: :enough } }
  @go_on(Progress { begun, held: :nothing }, token)
}

// Gives the token to the piece that was begun last.
fn Template.go_on(self, progress: Progress, token: Token) -> Progress? {
  slot = try @wide_slot(progress.begun - 1)
  Progress { ..progress, held: try slot.after(progress.held, token) }
}

// Returns the position of the piece that holds each token. The template has to fit the line.
pub fn Template.holders(self, line: [Token]) -> List<Int> {
  claim if @fits(line) { lines_up(self, line, result) }

  if not @has_stretch() { return List.filled_by(line.size, at => at) }
  way = @search(line) else panic("the template fits the line")
  way[1..].map(progress => progress.begun - 1)
}
