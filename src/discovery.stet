// Groups lines with similar shapes, and proposes a template for each group.
//
// Words that look like data are slots from the start (shapes.stet). Then quoted text and lists may
// become slots (outlines.stet), and last, other words that vary (grouping.stet).
part shapes, outlines, grouping

import ./kinds { Kinds }
import ./stretches { Span, Stretch }
import ./templates { Part, Piece, Template }
import ./tokens { Token }

// Returns templates, in order of first appearance, so that each line fits at least one. The saved
// templates count as evidence of what varies: after "user ann left", bob's line gets a slot.
// Forgotten ones don't count.
pub fn propose(lines: [[u8]], saved: [Template]) -> List<Template> {
  Evidence { plain, with_stretches } = take Evidence.of(lines, saved)
  outlines = with_stretches.map(((_, spans), shape) => Outline.of(shape, spans))
  Decision { finished, restored } = take decide_stretches(outlines)

  var ungrouped = plain
  for shape in take restored { ungrouped.add(shape) }
  templates_in_order(finished + ungrouped.grouped(), lines)
}

// The shapes of the lines and the saved templates. Spacing decides whether a quote opens a stretch,
// so one wording may be seen both with and without it.
type Evidence { plain: DistinctShapes, with_stretches: Map<(Wording, List<Span>), Shape> }

fn Evidence.of(lines: [[u8]], saved: [Template]) -> Evidence {
  var evidence = Evidence { plain: DistinctShapes {}, with_stretches: Map() }
  for at, line in lines {
    words = tokens.split(line)
    cells = words.map(token => cell_for_token(token))
    evidence.add(Shape { cells, first_line: at }, stretches.find(words))
  }

  for template in saved {
    if template.is_forgotten { continue }
    var words = template.pieces.map(piece => piece.sample())
    tokens.find_disguises(edit words)
    cells = List.filled_by(words.size, at => cell_for_part(template.pieces[at].part, words[at]))
    evidence.add(Shape { cells, first_line: none }, stretches.find(words))
  }

  evidence
}

fn Evidence.add(edit self, take shape: Shape, take spans: List<Span>) {
  if spans.is_empty() and not shape.has_stretch() {
    @plain.add(shape)
  } else {
    add_or_widen(edit @with_stretches, (shape.wording(), spans), shape)
  }
}

// A shape that comes only from saved templates isn't proposed again.
fn templates_in_order(shapes: [Shape], lines: [[u8]]) -> List<Template> {
  var proposals = List<(Size, Template)>()
  for shape in shapes {
    if shape.first_line is some(at) { proposals.push((at, shape.template(lines[at]))) }
  }

  proposals.sort_by(proposal => proposal.0)
  proposals.map(proposal => proposal.1)
}
