// Merges shapes that differ in a few words.
//
// Shapes with the same length, marks and status words form a family. A family becomes one template
// if that still reads as a sentence. If not, it's divided by the position that varies least, which
// is the likeliest to be fixed text.
part of discovery

// Merges as many of these shapes as it can. They all have different wordings.
fn grouped(take shapes: List<Shape>) -> List<Shape> {
  var merged = List<Shape>()
  for family in take families(shapes) {
    merged.append(generalize(family, shape => shape.is_sentence()))
  }

  merged
}

fn families(take shapes: List<Shape>) -> List<List<Shape>> {
  divide(shapes, shape => shape.skeleton())
}

// Merges as many of a family's shapes as it's allowed to.
fn generalize(take shapes: List<Shape>, is_allowed: fn(Shape) -> Bool) -> List<Shape> {
  whole = merge(shapes)
  if shapes.size == 1 or is_allowed(whole) { return [whole] }

  column = least_varied_column(shapes)
  var parts = List<Shape>()
  for part in take divide(shapes, shape => shape.cells[column].wording()) {
    parts.append(generalize(part, is_allowed))
  }

  // The column may have been a variable with few values, such as a host's name. If so, the same
  // template has turned up in several parts.
  var rejoined = List<Shape>()
  for twins in take divide(parts, shape => shape.wording_without(column)) {
    joined = merge(twins)
    if is_allowed(joined) { rejoined.push(joined) } else { rejoined.append(twins) }
  }

  rejoined
}

// Unlike group_by, this moves the shapes. A copy at each level of `generalize` can take gigabytes.
fn divide<K: Key + Copy>(take shapes: List<Shape>, key: fn(Shape) -> K) -> List<List<Shape>> {
  var ids = Map<K, Size>(), group_of = List<Size>()
  for shape in shapes { group_of.push(ids.get_or_insert(key(shape), ids.size)) }

  var groups = List.filled(ids.size, List<Shape>())
  for at, shape in take shapes { groups[group_of[at]].push(shape) }
  groups
}

// Of the columns that vary, returns the first that has the fewest different words.
fn least_varied_column(shapes: [Shape]) -> Size {
  var least: Size? = none, fewest = Int.max_value()
  for column in 0..shapes[0].cells.size {
    var seen = Set<Cell>()
    for shape in shapes {
      seen.add(shape.cells[column].wording())
      if seen.size >= fewest { break }
    }

    if 1 < seen.size < fewest { (least, fewest) = (column, seen.size) }
  }

  least else panic("different wordings differ in some column")
}

fn merge(shapes: [Shape]) -> Shape {
  var merged = copy shapes[0]
  for shape in shapes[1..] {
    merged.widen(shape)
    merged.wordings += shape.wordings
  }

  merged
}
