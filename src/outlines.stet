// Decides which stretches become slots. The lines are first grouped by their outlines, as if their
// stretches were all the same, and each group's stretches are then judged by their wordings.
part of discovery

// With fewer, the stretch is likelier to be part of the message.
const min_wordings_for_stretch = 4

// A shape whose stretches are one cell each. `insides` has what they hold.
type Outline { shape: Shape, insides: List<List<Cell>> }

// Outlines that would share a template if their stretches were the same. `frame` is what they have
// in common outside those, and `positions` says which outlines they are.
type Candidate { frame: Group, positions: List<Int> }

// A finished shape has a slot for some stretch, and is grouped already. A restored one has all its
// stretches' words back, and is still to be grouped with the lines that had none.
type Decision { finished: List<Shape> = [], restored: List<Shape> = [] }

fn decide_stretches(outlines: [Outline]) -> Decision {
  // Outlines are alike if they have the same wording outside their stretches.
  alike = divide(List.filled_by(outlines.size, at => at), at => outlines[at].shape.wording())
  frames = alike.map(positions => common_shape(positions.map(at => outlines[at].shape)))

  var decision = Decision {}
  for family in take families(frames) {
    whole = Candidate.of(merge(family), alike)

    // A stretch such as a process's id has one wording, so many logs needn't be grouped twice.
    if not whole.is_slot_by_stretch(outlines).has(true) {
      decision.restored.append(whole.originals(outlines))
      continue
    }

    groups = generalize(family, group => Candidate.of(group, alike).is_sentence(outlines))
    for group in take groups { decision.add(Candidate.of(group, alike), outlines) }
  }

  decision
}

fn Decision.add(edit self, take candidate: Candidate, outlines: [Outline]) {
  from candidate, outlines

  is_slot = candidate.is_slot_by_stretch(outlines)
  originals = candidate.originals(outlines)
  if not is_slot.has(true) or share_one_template(originals) { return @restored.append(originals) }

  if candidate.is_sentence(outlines) {
    var shapes = DistinctShapes {}
    for at in candidate.positions {
      shapes.add(outlines[at].expanded(keeping_slot: stretch => is_slot[stretch]))
    }

    return @finished.append(shapes.grouped())
  }

  // There are too few fixed words for all these slots, so the stretch that varies least is fixed.
  stretch = candidate.least_varied_stretch(outlines) else return @restored.append(originals)
  parts = divide(candidate.positions, at => wording_of(outlines[at].insides[stretch]))
  for positions in take parts {
    @add(Candidate { frame: copy candidate.frame, positions }, outlines)
  }
}

fn share_one_template(shapes: [Shape]) -> Bool {
  skeleton = shapes[0].skeleton()
  shapes.all(shape => shape.skeleton() == skeleton)
    and common_shape(shapes).is_sentence(shapes.size)
}

fn common_shape(shapes: [Shape]) -> Shape {
  var common = copy shapes[0]
  for shape in shapes[1..] { common.widen(shape) }
  common
}

fn Candidate.of(take frame: Group, alike: [List<Int>]) -> Candidate {
  positions = frame.members.flat_map(member => copy alike[member])
  Candidate { frame, positions }
}

// Returns the shapes that the outlines were made from.
fn Candidate.originals(self, outlines: [Outline]) -> List<Shape> {
  from outlines, self

  @positions.map(at => outlines[at].expanded(keeping_slot: _ => false))
}

// Says for each stretch whether it has been seen to vary enough for a slot.
fn Candidate.is_slot_by_stretch(self, outlines: [Outline]) -> List<Bool> {
  @wordings_by_stretch(outlines).map(seen => {
    seen.size >= min_wordings_for_stretch or seen.any(wording => wording is [:stretch(_)])
  })
}

fn Candidate.least_varied_stretch(self, outlines: [Outline]) -> Size? {
  counts = @wordings_by_stretch(outlines).map(seen => seen.size)
  counts.find(try counts.filter(count => count > 1).min())
}

fn Candidate.wordings_by_stretch(self, outlines: [Outline]) -> List<Set<Wording>> {
  List.filled_by(outlines[@positions[0]].insides.size, stretch => {
    Set.of(@positions.map(at => wording_of(outlines[at].insides[stretch])))
  })
}

// Says whether one template for all the outlines would be a sentence, if each stretch that isn't a
// slot were the same in all of them. Such a stretch is given its wording with the fewest fixed
// words, so that any would do.
fn Candidate.is_sentence(self, outlines: [Outline]) -> Bool {
  is_slot = @is_slot_by_stretch(outlines)
  insides = List.filled_by(is_slot.size, stretch => {
    barest = @positions.min_by(at => fixed_words(outlines[at].insides[stretch]))
    copy outlines[barest else panic("a candidate has an outline")].insides[stretch]
  })

  Outline { shape: @frame.shape, insides }
    .expanded(keeping_slot: stretch => is_slot[stretch])
    .is_sentence(@frame.members.size)
}

// A saved slot of several words counts as a stretch, wherever it stands.
fn Outline.of(shape: Shape, spans: [Span]) -> Outline {
  var cells = List<Cell>(), insides = List<List<Cell>>(), at = 0, rest = spans
  while shape.cells.get(at) is some(cell) {
    if rest.first() is some(span) and span.start == at {
      cells.push(:stretch(span.stretch))
      insides.push(shape.cells[at..span.end])
      (at, rest) = (span.end, rest[1..])
    } else {
      cells.push(cell)
      if cell is :stretch(_) { insides.push([cell]) }
      at += 1
    }
  }

  Outline { shape: Shape { cells, first_line: shape.first_line }, insides }
}

// Returns the shape with what each stretch held put back, unless that stretch keeps its slot.
fn Outline.expanded(self, keeping_slot: fn(Size) -> Bool) -> Shape {
  var cells = List<Cell>(), stretch: Size = 0
  for cell in @shape.cells {
    if cell is :stretch(_) and not keeping_slot(stretch) {
      cells.extend(@insides[stretch])
    } else {
      cells.push(cell)
    }

    if cell is :stretch(_) { stretch += 1 }
  }

  Shape { cells, first_line: @shape.first_line }
}
