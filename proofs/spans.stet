// How the subtrees of the splay trees make up paths.

part of layout

// The nodes of a subtree, read down from the root or up toward it.
pub spec fn Layout.span(self, subtree: Int?, is_down: Bool) -> [Int] {
  node = subtree else return []
  spot = @at(node)
  if is_down { @shape.path(spot.first, spot.last) } else { @shape.path(spot.last, spot.first) }
}

proof fn Layout.children_lead_to_ends(self, node: Int) {
  spec spot = @at(node)

  require @has(node)

  claim @shape.path(spot.first, node) == @span(spot.head, true) + [node]
  claim @shape.path(node, spot.first) == [node] + @span(spot.head, false)
  claim @shape.path(node, spot.last) == [node] + @span(spot.tail, true)
  claim @shape.path(spot.last, node) == @span(spot.tail, false) + [node]

  @look_around(node)
  if spot.head is some(head) {
    @is_in_one_tree(head)
    @shape.path_crosses_link(spot.first, @at(head).last, node, node)
  }

  if spot.tail is some(tail) {
    @ends_are_in_path(tail)
    @shape.ancestors_chain(@at(tail).first, tail, spot.last)
    @shape.path_crosses_link(node, node, @at(tail).first, spot.last)
  }
}

pub proof fn Layout.span_splits(self, node: Int) {
  spec spot = @at(node)

  require @has(node)

  claim @span(node, true) == @span(spot.head, true) + [node] + @span(spot.tail, true)
  claim @span(node, false) == @span(spot.tail, false) + [node] + @span(spot.head, false)

  @look_around(node)
  @children_lead_to_ends(node)
  if spot.head is some(head) {
    @is_in_one_tree(head)
    @ends_are_in_path(node)
    @shape.path_crosses_link(spot.first, @at(head).last, node, spot.last)
  }
}
