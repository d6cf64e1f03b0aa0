import ./templates { Piece }

// A number suits several types, so a line would have to follow every route that they had.
test "templates that differ only in their types of data share one route" (rows: List<[Kind; 3]>) {
  var index = Index.new()
  for at, row in rows.filter(row => not row.has(:word)) {
    index.add(Template { pieces: row.map(kind => Piece { gap: [], part: :slot(kind) }) }, at)
    expect index.trie.nodes.size == row.size + 1
  }
}
