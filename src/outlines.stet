// Decides which stretches become slots. The lines are first grouped by their outlines, as if their
// stretches were all the same, and each group's stretches are then judged by their wordings.
part of discovery

// With fewer, the stretch is likelier to be part of the message.
const min_wordings_for_stretch = 4

// A wording that has stretches. `shape` has one cell for each, and `insides` has what they hold.
type Outline { shape: Shape, insides: List<List<Cell>> }

// The merged shapes that have slots for stretches, and the wordings that get no such slot.
type Sorted { with_slots: List<Shape>, unchanged: List<Shape> }

fn slot_stretches(outlines: [Outline]) -> Sorted {
  var wordings = Map<List<Cell>, Shape>()
  for at, outline in outlines {
    add_wording(edit wordings, Shape { ..outline.shape, outlines: [at] })
  }

  var sorted = Sorted { with_slots: [], unchanged: [] }
  for family in take families(wordings.values()) {
    whole = merge(family)

    // A stretch such as a process's id has one wording, so many logs needn't be grouped twice.
    groups: List<Shape> = if whole.slotted(outlines).has(true) {
      generalize(family, group => group.as_one(outlines).is_sentence())
    } else {
      [whole]
    }

    for group in groups { sorted.add(group, outlines) }
  }

  sorted
}

fn Sorted.add(edit self, group: Shape, outlines: [Outline]) {
  from group, outlines

  slotted = group.slotted(outlines)
  originals = group.outlines.map(at => outlines[at].with_slots(_ => false))
  if not slotted.has(true) or share_one_template(originals) { return @unchanged.append(originals) }

  if group.as_one(outlines).is_sentence() {
    var wordings = Map<List<Cell>, Shape>()
    for at in group.outlines {
      add_wording(edit wordings, outlines[at].with_slots(stretch => slotted[stretch]))
    }

    return @with_slots.append(grouped(wordings.values()))
  }

  // There are too few fixed words for all these slots, so the stretch that varies least is fixed.
  stretch = group.least_varied_stretch(outlines) else return @unchanged.append(originals)
  for _, part in group.outlines.group_by(at => wording_of(outlines[at].insides[stretch])) {
    @add(Shape { cells: copy group.cells, first_line: none, outlines: part }, outlines)
  }
}

fn share_one_template(shapes: [Shape]) -> Bool {
  skeleton = shapes[0].skeleton()
  shapes.all(shape => shape.skeleton() == skeleton) and merge(shapes).is_sentence()
}

// Says for each of a group's stretches whether it has been seen to vary enough for a slot.
fn Shape.slotted(self, outlines: [Outline]) -> List<Bool> {
  @stretch_wordings(outlines).map(seen => {
    seen.size >= min_wordings_for_stretch or seen.any(wording => wording is [:stretch(_)])
  })
}

fn Shape.least_varied_stretch(self, outlines: [Outline]) -> Size? {
  sizes = @stretch_wordings(outlines).map(seen => seen.size)
  sizes.find(try sizes.filter(size => size > 1).min())
}

fn Shape.stretch_wordings(self, outlines: [Outline]) -> List<Set<List<Cell>>> {
  List.filled_by(outlines[@outlines[0]].insides.size, stretch => {
    Set.of(@outlines.map(at => wording_of(outlines[at].insides[stretch])))
  })
}

// Returns the group's one template, if each stretch that isn't a slot were the same in all its
// lines. Such a stretch is given its wording with the fewest fixed words, so that any would do.
fn Shape.as_one(self, outlines: [Outline]) -> Shape {
  slotted = @slotted(outlines)
  insides = List.filled_by(slotted.size, stretch => {
    barest = @outlines.min_by(at => fixed_words(outlines[at].insides[stretch]))
    copy outlines[barest else panic("a group has an outline")].insides[stretch]
  })

  Outline { shape: self, insides }.with_slots(stretch => slotted[stretch])
}

// A saved slot of several words counts as a stretch, wherever it stands.
fn Outline.of(shape: Shape, spans: [Span]) -> Outline {
  var cells = List<Cell>(), insides = List<List<Cell>>(), at = 0, rest = spans
  while shape.cells.get(at) is some(cell) {
    if rest.first() is some(span) and span.start == at {
      cells.push(:stretch(span.stretch))
      insides.push(shape.cells[at..span.end])
      (at, rest) = (span.end, rest[1..])
    } else {
      cells.push(cell)
      if cell is :stretch(_) { insides.push([cell]) }
      at += 1
    }
  }

  Outline { shape: Shape { cells, first_line: shape.first_line }, insides }
}

// Puts back what each stretch held, unless it's to be a slot.
fn Outline.with_slots(self, is_slot: fn(Size) -> Bool) -> Shape {
  var cells = List<Cell>(), stretch: Size = 0
  for cell in @shape.cells {
    if cell is :stretch(_) and not is_slot(stretch) {
      cells.extend(@insides[stretch])
    } else {
      cells.push(cell)
    }

    if cell is :stretch(_) { stretch += 1 }
  }

  Shape { cells, first_line: @shape.first_line, wordings: @shape.wordings }
}
