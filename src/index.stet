// Finds the templates that fit a line, without trying each in turn. It's a trie with an edge for
// each piece of a template. A slot of several words leads to a node that has the same edge to
// itself.
import ./kinds { Kind, Kinds }
import ./stretches { WideSlot }
import ./templates { Part, Template, lines_up, pieces_begun }
import ./tokens { Token }

type Node {
  slots: List<(Kind, Size)> = [],
  wide_slots: List<(WideSlot, Size)> = [],
  ending_here: List<Size> = [],  // These are the ids of templates.
}

// A node is known by its position in `nodes`, and the root is the first.
type Trie {
  nodes: List<Node>,
  text_ids: Map<List<u8>, Size>,
  fixed_edges: Map<(Size, Size), Size>,  // The key is a node and a text's id.
}

// A template that was added, and the nodes that its pieces lead through.
pub spec data Entry { template: Template, id: Int, route: [Int] }

// The entries are only for proofs, and take no memory.
pub type Index { trie: Trie, pub readonly entries: ProofOnly<List<Entry>> }
  claim every entry in @entries { leads_to(@trie, entry) }

pub spec fn Index.holds(self, template: Template, id: Int) -> Bool {
  any entry in @entries { entry.template == template and entry.id == id }
}

pub fn Index.new() -> Index {
  trie = Trie { nodes: [Node {}], text_ids: Map(), fixed_edges: Map() }
  Index { trie, entries: proof_only([]) }
}

pub fn Index.add(edit self, template: Template, id: Size) {
  claim @entries.size == old @entries.size + 1 and (old @entries).is_prefix_of(@entries)
  claim @entries[@entries.size - 1].template == template and @entries[@entries.size - 1].id == id

  var node: Size = 0
  spec var route: [Int] = [0]
  for at, piece in template.pieces {
    invariant route.size == at + 1 and route[0] == 0 and route[at] == node
    invariant every i in 0..at { has_step(@trie, route[i], template, i, route[i + 1]) }

    node = if template.wide_slot(at) is some(slot) {
      @trie.wide_child(node, slot)
    } else {
      @trie.child(node, piece.part)
    }

    spec route = route + [node]
  }

  @trie.nodes[node].ending_here.push(id)
  @entries = proof_only(@entries + [Entry { template, id, route }])
}

// Returns the ids of the templates that fit, in no special order. It takes any slash for any other,
// any type of data for any other, and a stretch's tokens in any order, so it may return some more.
pub fn Index.find(self, line: [Token]) -> List<Size> {
  claim every entry in @entries {
    if entry.template.fits(line) returns _ and entry.template.fits(line) { result.has(entry.id) }
  }

  var reached: List<Size> = [0], next = List<Size>()
  for at, token in line {
    invariant every entry in @entries {
      every holders: [Int] {
        if lines_up(entry.template, line, holders) {
          reached.has(entry.route[pieces_begun(holders, at)])
        }
      }
    }

    @trie.follow(reached, token, edit next)
    prove every entry in @entries {
      every holders: [Int] {
        if lines_up(entry.template, line, holders) { next.has(entry.route[holders[at] + 1]) }
      }
    }

    if next.is_empty() { return [] }
    swap(edit reached, edit next)
    next.clear()
  }

  reached.flat_map(node => copy @trie.nodes[node].ending_here)
}

// Adds to `next` the nodes that a token leads to from those that have been reached.
inline fn Trie.follow(self, reached: [Size], token: Token, edit next: List<Size>) {
  claim every node in reached {
    has_fixed_child(self, node, token.text, next)
      and has_slot_children(self, node, Kinds.accepting(token), next)
      and has_wide_children(self, node, token, next)
  }

  text_id = @text_ids.get(token.text)
  has_slots = reached.any(node => not @nodes[node].slots.is_empty())
  kinds = if has_slots { Kinds.accepting(token) } else { Kinds.empty() }
  for at, node in reached {
    invariant every done in reached[..at] {
      has_fixed_child(self, done, token.text, next)
        and has_slot_children(self, done, kinds, next)
        and has_wide_children(self, done, token, next)
    }

    if text_id is some(id) and @fixed_edges.get((node, id)) is some(child) { next.push(child) }
    for done, (kind, child) in @nodes[node].slots {
      invariant every edge in @nodes[node].slots[..done] {
        if kinds.has(edge.0) { next.has(edge.1) }
      }

      if kinds.has(kind) { next.push(child) }
    }

    for done, (slot, child) in @nodes[node].wide_slots {
      invariant every edge in @nodes[node].wide_slots[..done] {
        if edge.0.may_hold(token) { next.has(edge.1) }
      }

      if slot.may_hold(token) { next.push_unique(child) }
    }
  }
}

// Follows an edge, and makes it if it's new.
fn Trie.child(edit self, node: Size, part: Part) -> Size {
  claim has_edge(self, node, part, result) and grows_into(old self, self)

  unused = @nodes.size
  child = match part {
    :fixed(text) => @fixed_child(node, text)
    :joining_slash => @fixed_child(node, "/")
    :slot(slot_kind) => {
      kind = edge_kind(slot_kind)
      if @nodes[node].slots.first_where(edge => edge.0 == kind) is some(edge) { return edge.1 }
      @nodes[node].slots.push((kind, unused))
      unused
    }
    :stretch(_) => panic("wide_child makes this edge")
  }

  if child == unused { @nodes.push(Node {}) }
  child
}

// All types of data share an edge. Otherwise a line's routes could double at each number in it.
fn edge_kind(kind: Kind) -> Kind {
  if kind == :word { :word } else { :value }
}

fn Trie.wide_child(edit self, node: Size, slot: WideSlot) -> Size {
  claim has_wide_edge(self, node, slot, result) and has_wide_edge(self, result, slot, result)
  claim grows_into(old self, self)

  known = @nodes[node].wide_slots.first_where(edge => edge.0 == slot)?.1
  child = known else @nodes.size
  if known is none {
    @nodes[node].wide_slots.push((slot, child))
    @nodes.push(Node {})
  }

  @nodes[child].wide_slots.push_unique((slot, child))
  child
}

fn Trie.fixed_child(edit self, node: Size, text: [u8]) -> Size {
  text_id = @text_ids.get_or_insert(text, @text_ids.size)
  @fixed_edges.get_or_insert((node, text_id), @nodes.size)
}

spec fn has_step(trie: Trie, node: Int, template: Template, at: Int, child: Int) -> Bool {
  if template.wide_slot(at) is some(slot) {
    has_wide_edge(trie, node, slot, child) and has_wide_edge(trie, child, slot, child)
  } else {
    0 <= at < template.pieces.size and has_edge(trie, node, template.pieces[at].part, child)
  }
}

spec fn has_wide_edge(trie: Trie, node: Int, slot: WideSlot, child: Int) -> Bool {
  0 <= node < trie.nodes.size
    and any edge in trie.nodes[node].wide_slots { edge.0 == slot and edge.1 == child }
}

spec fn has_edge(trie: Trie, node: Int, part: Part, child: Int) -> Bool {
  match part {
    :fixed(text) => has_fixed_edge(trie, node, text, child)
    :joining_slash => has_fixed_edge(trie, node, "/", child)
    :slot(kind) => 0 <= node < trie.nodes.size
      and any edge in trie.nodes[node].slots { edge.0 == edge_kind(kind) and edge.1 == child }
    :stretch(_) => false
  }
}

spec fn has_fixed_edge(trie: Trie, node: Int, text: [u8], child: Int) -> Bool {
  Size.of(node) is some(from)
    and trie.text_ids.get(text) is some(id)
    and trie.fixed_edges.get((from, id)) == child
}

spec fn has_fixed_child(trie: Trie, node: Size, text: [u8], next: [Size]) -> Bool {
  if trie.text_ids.get(text) is some(id) and trie.fixed_edges.get((node, id)) is some(child) {
    next.has(child)
  } else {
    true
  }
}

spec fn has_slot_children(trie: Trie, node: Size, kinds: Kinds, next: [Size]) -> Bool {
  node < trie.nodes.size and every edge in trie.nodes[node].slots {
    if kinds.has(edge.0) { next.has(edge.1) }
  }
}

spec fn has_wide_children(trie: Trie, node: Size, token: Token, next: [Size]) -> Bool {
  node < trie.nodes.size and every edge in trie.nodes[node].wide_slots {
    if edge.0.may_hold(token) { next.has(edge.1) }
  }
}

spec fn ends_at(trie: Trie, node: Int, id: Int) -> Bool {
  0 <= node < trie.nodes.size and any each in trie.nodes[node].ending_here { each == id }
}

spec fn leads_to(trie: Trie, entry: Entry) -> Bool {
  Entry { template, id, route } = entry
  route.size == template.pieces.size + 1
    and route[0] == 0
    and ends_at(trie, route[template.pieces.size], id)
    and every at in 0..template.pieces.size {
      has_step(trie, route[at], template, at, route[at + 1])
    }
}

// No edge or id is lost.
spec fn grows_into(earlier: Trie, later: Trie) -> Bool {
  earlier.nodes.size <= later.nodes.size
    and (every text, id in earlier.text_ids { later.text_ids.get(text) == id })
    and (every key, child in earlier.fixed_edges { later.fixed_edges.get(key) == child })
    and every at, node in earlier.nodes {
      node.slots.is_prefix_of(later.nodes[at].slots)
        and node.wide_slots.is_prefix_of(later.nodes[at].wide_slots)
        and node.ending_here.is_prefix_of(later.nodes[at].ending_here)
    }
}
