// How the subtrees of the splay trees make up paths.

part of layout

// The nodes of a subtree, read down from the root or up toward it.
pub spec fn Layout.span(self, subtree: Int?, is_down: Bool) -> [Int] {
  node = subtree else return []
  spot = @at(node)
  if is_down { @shape.path(spot.first, spot.last) } else { @shape.path(spot.last, spot.first) }
}

proof fn Layout.children_lead_to_ends(self, node: Int) {
  spec spot = @at(node)

  require @has(node)

  claim @shape.path(spot.first, node) == @span(spot.head, true) + [node]
  claim @shape.path(node, spot.first) == [node] + @span(spot.head, false)
  claim @shape.path(node, spot.last) == [node] + @span(spot.tail, true)
  claim @shape.path(spot.last, node) == @span(spot.tail, false) + [node]

  @look_around(node)
  if spot.head is some(head) {
    @is_in_one_tree(head)
    @shape.path_crosses_link(spot.first, @at(head).last, node, node)
  }

  if spot.tail is some(tail) {
    @ends_are_in_path(tail)
    @shape.ancestors_chain(@at(tail).first, tail, spot.last)
    @shape.path_crosses_link(node, node, @at(tail).first, spot.last)
  }
}

pub proof fn Layout.span_splits(self, node: Int) {
  spec spot = @at(node)

  require @has(node)

  claim @span(node, true) == @span(spot.head, true) + [node] + @span(spot.tail, true)
  claim @span(node, false) == @span(spot.tail, false) + [node] + @span(spot.head, false)

  @look_around(node)
  @children_lead_to_ends(node)
  if spot.head is some(head) {
    @is_in_one_tree(head)
    @ends_are_in_path(node)
    @shape.path_crosses_link(spot.first, @at(head).last, node, spot.last)
  }
}

// The path from `start` has come to `reached`, and goes on into one end of a subtree: the first
// node if it's going down, and the last if it's going up.
pub spec fn Layout.enters(self, start: Int, reached: Int, node: Int, is_down: Bool) -> Bool {
  opaque

  spot = @at(node)
  @has(node)
    and @shape.is_connected(start, node)
    and if is_down {
      @shape.parent(spot.first) == reached and not @shape.is_ancestor(spot.first, start)
    } else {
      @shape.parent(reached) == spot.last
        and @shape.is_ancestor(reached, start)
        and @top(reached) == @top(node)
    }
}

pub proof fn Layout.path_leaves_meeting(self, a: Arrival, b: Arrival, node: Int, below: Int) {
  require @meet_at(a, b, node) and b.below == below and @shape.is_connected(a.start, node)
  claim @enters(a.start, node, below, not @is_head(below))

  @look_above(below)
  @is_in_one_tree(below)
  @arrival_shows_ancestor(a, node)
  if a.below is some(other) { @branches_start_apart(other, below, node) }
  if not @is_head(below) and @shape.is_ancestor(@at(below).first, a.start) {
    @shape.child_is_toward(node, @at(below).first, a.start)
  }
}

// To get to a subtree's own node, a path goes through all of the nearer child.
pub proof fn Layout.path_comes_to_node(self, start: Int, reached: Int, node: Int, is_down: Bool) {
  spec near = if is_down { @at(node).head } else { @at(node).tail }

  require @enters(start, reached, node, is_down)

  claim @shape.path(start, node) == @shape.path(start, reached) + @span(near, is_down) + [node]
  claim @shape.path(node, start) == [node] + @span(near, not is_down) + @shape.path(reached, start)

  @ends_are_in_path(node)
  @is_in_one_tree(node)
  @children_lead_to_ends(node)
  if is_down {
    @shape.path_crosses_link(start, reached, @at(node).first, node)
  } else {
    @shape.path_crosses_link(node, @at(node).last, reached, start)
  }
}

// A path gets to the nearer child before the node, and to anything else below the node after it.
pub proof fn Layout.path_goes_below(
  self,
  start: Int,
  reached: Int,
  node: Int,
  is_down: Bool,
  below: Int,
) {
  require @enters(start, reached, node, is_down) and @is_below(below, node)
  claim if not @at(below).is_top() and @is_head(below) == is_down {
    @enters(start, reached, below, is_down)
  } else {
    @enters(start, node, below, not @is_head(below))
  }

  @look_above(below)
  @is_in_one_tree(below)
  @ends_are_in_path(node)
  if not is_down { @descent_follows_path(node, reached, start) }
  if not @is_head(below) and @shape.is_ancestor(@at(below).first, start) {
    @shape.child_is_toward(node, @at(below).first, start)
    @shape.ancestors_chain(@at(node).first, node, start)
    @ends_are_in_path(below)
    @path_goes_on_to_its_end(node)
  }
}
