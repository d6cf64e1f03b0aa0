// Groups lines with similar shapes, and proposes a template for each group.
//
// Words that look like data are slots from the start (shapes.stet). Then quoted text and lists may
// become slots (outlines.stet), and last, other words that vary (grouping.stet).
part shapes, outlines, grouping

import ./kinds { Kinds }
import ./stretches { Span, Stretch }
import ./templates { Part, Piece, Template }
import ./tokens { Token }

// Returns templates, in order of first appearance, so that each line fits at least one. The saved
// templates count as evidence of what varies: after "user ann left", bob's line gets a slot.
// Forgotten ones don't count.
pub fn propose(lines: [[u8]], saved: [Template]) -> List<Template> {
  var seen = Wordings { plain: Map(), with_stretches: Map() }
  for at, line in lines {
    words = tokens.split(line)
    cells = words.map(token => cell_for_token(token))
    seen.add(Shape { cells, first_line: at }, stretches.find(words))
  }

  for template in saved {
    if template.is_forgotten { continue }
    var words = template.pieces.map(piece => piece.sample())
    tokens.find_disguises(edit words)
    cells = List.filled_by(words.size, at => cell_for_part(template.pieces[at].part, words[at]))
    seen.add(Shape { cells, first_line: none }, stretches.find(words))
  }

  Wordings { plain, with_stretches } = take seen
  outlines = with_stretches.map(((_, spans), shape) => Outline.of(shape, spans))
  Sorted { with_slots, unchanged } = take slot_stretches(outlines)
  var wordings = plain
  for shape in take unchanged { add_wording(edit wordings, shape) }

  var proposals = List<(Size, Template)>()
  for shape in with_slots + grouped(wordings.values()) {
    if shape.first_line is some(at) { proposals.push((at, shape.template(lines[at]))) }
  }

  proposals.sort_by(proposal => proposal.0)
  proposals.map(proposal => proposal.1)
}

// A shape for each wording. Spacing decides whether a quote opens a stretch, so one wording may be
// seen both with and without it.
type Wordings {
  plain: Map<List<Cell>, Shape>,
  with_stretches: Map<(List<Cell>, List<Span>), Shape>,
}

fn Wordings.add(edit self, take shape: Shape, take spans: List<Span>) {
  if spans.is_empty() and not shape.has_stretch() {
    add_wording(edit @plain, shape)
  } else {
    add_shape(edit @with_stretches, (shape.wording(), spans), shape)
  }
}

fn add_wording(edit wordings: Map<List<Cell>, Shape>, take shape: Shape) {
  add_shape(edit wordings, shape.wording(), shape)
}

fn add_shape<K: Key + Copy>(edit shapes: Map<K, Shape>, take key: K, take shape: Shape) {
  if edit shapes.get(key) is some(known) { known.widen(shape) } else { shapes[key] = shape }
}
