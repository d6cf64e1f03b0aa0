// Merges shapes that differ in a few words.
//
// Shapes with the same length, marks and status words form a family. A family becomes one template
// if that still reads as a sentence. If not, it's divided by the position that varies least, which
// is the likeliest to be fixed text.
part of discovery

// One shape for each wording, which is as wide as all the lines that have that wording.
type DistinctShapes { by_wording: Map<Wording, Shape> = Map() }

fn DistinctShapes.add(edit self, take shape: Shape) {
  add_or_widen(edit @by_wording, shape.wording(), shape)
}

fn add_or_widen<K: Key + Copy>(edit shapes: Map<K, Shape>, take key: K, take shape: Shape) {
  if edit shapes.get(key) is some(known) { known.widen(shape) } else { shapes[key] = shape }
}

// Merges as many of the shapes as it can.
fn DistinctShapes.grouped(take self) -> List<Shape> {
  var shapes = List<Shape>(), merged = List<Shape>()
  for _, shape in take @by_wording { shapes.push(shape) }
  for family in take families(shapes) {
    for group in take generalize(family, group => group.shape.is_sentence(group.members.size)) {
      merged.push(take group.shape)
    }
  }

  merged
}

// Some shapes with different wordings, merged into one. `members` has their positions in the list
// that `families` was given.
type Group { shape: Shape, members: List<Size> }

// Each shape starts as a group of its own. They all have to have different wordings.
fn families(take shapes: List<Shape>) -> List<List<Group>> {
  var groups = List<Group>()
  for at, shape in take shapes { groups.push(Group { shape, members: [at] }) }
  divide(groups, group => group.shape.skeleton())
}

// Merges as many of a family's groups as it's allowed to.
fn generalize(take groups: List<Group>, is_allowed: fn(Group) -> Bool) -> List<Group> {
  if groups.size == 1 { return groups }
  whole = merge(groups)
  if is_allowed(whole) { return [whole] }

  column = least_varied_column(groups)
  var parts = List<Group>()
  for part in take divide(groups, group => group.shape.cells[column].wording()) {
    parts.append(generalize(part, is_allowed))
  }

  // The column may have been a variable with few values, such as a host's name. If so, the same
  // template has turned up in several parts.
  var rejoined = List<Group>()
  for twins in take divide(parts, group => group.shape.wording_without(column)) {
    joined = merge(twins)
    if is_allowed(joined) { rejoined.push(joined) } else { rejoined.append(twins) }
  }

  rejoined
}

// Unlike group_by, this moves the items. A copy at each level of `generalize` can take gigabytes.
fn divide<T: Copy, K: Key + Copy>(take items: List<T>, key: fn(T) -> K) -> List<List<T>> {
  var ids = Map<K, Size>(), part_of = List<Size>()
  for item in items { part_of.push(ids.get_or_insert(key(item), ids.size)) }

  var parts = List.filled(ids.size, List<T>())
  for at, item in take items { parts[part_of[at]].push(item) }
  parts
}

// Of the columns that vary, returns the first that has the fewest different words.
fn least_varied_column(groups: [Group]) -> Size {
  var least: Size? = none, fewest = Int.max_value()
  for column in 0..groups[0].shape.cells.size {
    var seen = Set<Cell>()
    for group in groups {
      seen.add(group.shape.cells[column].wording())
      if seen.size >= fewest { break }
    }

    if 1 < seen.size < fewest { (least, fewest) = (column, seen.size) }
  }

  least else panic("different wordings differ in some column")
}

fn merge(groups: [Group]) -> Group {
  var merged = copy groups[0]
  for group in groups[1..] {
    merged.shape.widen(group.shape)
    merged.members.extend(group.members)
  }

  merged
}
