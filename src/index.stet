// Finds the templates that fit a line, without trying each in turn. It's a trie with an edge for
// each piece of a template.
import ./kinds { Kind, Kinds }
import ./templates { Part, Template }
import ./tokens { Token }

type Node {
  slots: List<(Kind, Size)> = [],
  ending_here: List<Size> = [],  // These are the ids of templates.
}

// A node is known by its position in `nodes`, and the root is the first.
pub type Index {
  nodes: List<Node>,
  text_ids: Map<List<u8>, Size>,
  fixed_edges: Map<(Size, Size), Size>,  // The key is a node and a text's id.
}

pub fn Index.new() -> Index {
  Index { nodes: [Node {}], text_ids: Map(), fixed_edges: Map() }
}

pub fn Index.add(edit self, template: Template, id: Size) {
  var node: Size = 0
  for piece in template.pieces { node = @child(node, piece.part) }
  @nodes[node].ending_here.push(id)
}

// Returns the ids of the templates that fit, in no special order. It takes any slash for any other,
// so it may return some more.
pub fn Index.find(self, line: [Token]) -> List<Size> {
  var reached: List<Size> = [0], next = List<Size>()
  for token in line {
    text_id = @text_ids.get(token.text)
    has_slots = reached.any(node => not @nodes[node].slots.is_empty())
    kinds = if has_slots { Kinds.accepting(token.text) } else { Kinds.empty() }
    for node in reached {
      if text_id is some(id) and @fixed_edges.get((node, id)) is some(child) { next.push(child) }
      for (kind, child) in @nodes[node].slots {
        if kinds.has(kind) { next.push(child) }
      }
    }

    if next.is_empty() { return [] }
    swap(edit reached, edit next)
    next.clear()
  }

  reached.flat_map(node => copy @nodes[node].ending_here)
}

// Follows an edge, and makes it if it's new.
fn Index.child(edit self, node: Size, part: Part) -> Size {
  unused = @nodes.size
  child = match part {
    :fixed(text) => @fixed_child(node, text)
    :joining_slash => @fixed_child(node, "/")
    :slot(kind) => {
      if @nodes[node].slots.first_where(edge => edge.0 == kind) is some(edge) { return edge.1 }
      @nodes[node].slots.push((kind, unused))
      unused
    }
  }

  if child == unused { @nodes.push(Node {}) }
  child
}

fn Index.fixed_child(edit self, node: Size, text: [u8]) -> Size {
  text_id = @text_ids.get_or_insert(text, @text_ids.size)
  @fixed_edges.get_or_insert((node, text_id), @nodes.size)
}
