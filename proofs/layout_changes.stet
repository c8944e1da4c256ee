// The changes that the code makes to a Layout. Each is proved to leave every node fitting.

part of layout

pub spec fn Layout.empty() -> Layout { Layout { shape: Shape.empty(), spots: [] } }

pub spec fn Layout.with_new_node(self) -> Layout {
  opaque

  claim result.shape == @shape.with_new_node()
  claim every node in 0..=@shape.size() { result.at(node) == @at(node) }

  shape = @shape.with_new_node()
  spots = @spots + [Spot.alone(@spots.size)]
  prove every node in 0..shape.size() { fits(shape, spots, node) } by {
    if @has(node) { @look_around(node) }
  }

  Layout { shape, spots }
}

// Puts a node in the place of the one above it.
pub spec fn Layout.rotated(self, id: Int) -> Layout {
  opaque

  require not @at(id).is_top()
  claim result.shape == @shape
  claim every node in 0..@shape.size() { result.at(node) == @rotated_spot(id, node) }

  spots = range_list(0, @shape.size()).map(node => @rotated_spot(id, node))
  prove every node in 0..@shape.size() { spot_in(spots, node) == @rotated_spot(id, node) }
  prove every node in 0..@shape.size() { fits(@shape, spots, node) } by {
    @rotation_fits(id, spots, node)
  }

  Layout { shape: @shape, spots }
}

proof fn Layout.rotation_fits(self, id: Int, spots: [Spot], node: Int) {
  require not @at(id).is_top() and @has(node)
  require every other in 0..@shape.size() { spot_in(spots, other) == @rotated_spot(id, other) }
  claim fits(@shape, spots, node)

  parent = @at(id).above
  @look_above(id)
  @look_above(parent)
  @look_at(node)
  if @inner_child(id) is some(inner) { @look_at(inner) }
  if node == id {
    prove fits(@shape, spots, node) by { cases @at(id).role is :head, @at(parent).role }
  } else if node == parent {
    prove fits(@shape, spots, node) by { cases @at(id).role is :head }
  } else if @inner_child(id) == node {
    prove fits(@shape, spots, node) by { cases @at(id).role is :head }
  } else if node == @at(parent).above {
    prove fits(@shape, spots, node) by { cases @at(id).role is :head, @at(parent).role }
  } else {
    prove fits(@shape, spots, node) by { cases @at(id).role is :head }
  }
}

// The child that lies between a node and the one above it.
pub spec fn Layout.inner_child(self, id: Int) -> Int? {
  if @at(id).role is :head { @at(id).tail } else { @at(id).head }
}

pub spec fn Layout.rotated_spot(self, id: Int, node: Int) -> Spot {
  (spot, lower, inner) = (@at(node), @at(id), @inner_child(id))
  parent = lower.above
  upper = @at(parent)
  if node == id {
    Spot {
      ..upper,
      above: if upper.role is :apex { id } else { upper.above },
      head: if lower.role is :head { lower.head } else { some(parent) },
      tail: if lower.role is :head { some(parent) } else { lower.tail },
    }
  } else if node == parent and lower.role is :head {
    first = if inner is some(child) { @at(child).first } else { node }
    Spot { ..spot, role: :tail, above: id, head: inner, first }
  } else if node == parent {
    last = if inner is some(child) { @at(child).last } else { node }
    Spot { ..spot, role: :head, above: id, tail: inner, last }
  } else if inner == node {
    Spot { ..spot, role: lower.role, above: parent }
  } else if node == upper.above and upper.role is :head {
    Spot { ..spot, head: id }
  } else if node == upper.above and upper.role is :tail {
    Spot { ..spot, tail: id }
  } else {
    spot
  }
}

pub spec fn Layout.hangs_from(self, top: Int, above: Int) -> Bool {
  @at(top).role is :top and @at(top).above == above
}

// The paths that hung from a node still do, with the same tops.
pub spec fn Layout.keeps_paths_from(self, before: Layout, node: Int) -> Bool {
  every top in 0..before.shape.size() {
    if before.hangs_from(top, node) { @at(top) == before.at(top) }
  }
}

pub proof fn Layout.rotation_keeps_paths(self, id: Int, node: Int) {
  require not @at(id).is_top() and not @at(node).is_top() and (node == id or @at(node).above == id)
  claim @rotated(id).keeps_paths_from(self, node)

  @look_at(node)
  @look_around(id)
  @look_above(@at(id).above)
}

// Swaps the rest of a top's path for one that hangs from it, or for nothing.
pub spec fn Layout.with_tail(self, top: Int, tail: Int?) -> Layout {
  opaque

  require @has(top) and @at(top).is_top()
  require if tail is some(child) { @hangs_from(child, top) }
  claim result.shape == @shape
  claim every node in 0..@shape.size() { result.at(node) == @spot_with_tail(top, tail, node) }

  spots = range_list(0, @shape.size()).map(node => @spot_with_tail(top, tail, node))
  prove every node in 0..@shape.size() { spot_in(spots, node) == @spot_with_tail(top, tail, node) }
  prove every node in 0..@shape.size() { fits(@shape, spots, node) } by {
    @look_around(top)
    @look_at(node)
    if tail is some(child) { @look_at(child) }
    cases node == top, tail == node, @at(top).tail == node
  }

  Layout { shape: @shape, spots }
}

pub spec fn Layout.spot_with_tail(self, top: Int, tail: Int?, node: Int) -> Spot {
  spot = @at(node)
  if node == top {
    Spot { ..spot, tail, last: if tail is some(child) { @at(child).last } else { top } }
  } else if tail == node {
    Spot { ..spot, role: :tail }
  } else if @at(top).tail == node {
    Spot { ..spot, role: :top }
  } else {
    spot
  }
}

// Turns an apex's path around, so that its last node becomes the root.
pub spec fn Layout.reversed(self, apex: Int) -> Layout {
  opaque

  require @has(apex) and @at(apex).role is :apex and @has(@at(apex).last)
  claim result.shape == @shape.rerooted(@at(apex).last)
  claim every node in 0..@shape.size() { result.at(node) == @reversed_spot(apex, node) }

  root = @at(apex).last
  shape = @shape.rerooted(root)
  spots = range_list(0, @shape.size()).map(node => @reversed_spot(apex, node))
  prove every node in 0..@shape.size() { spot_in(spots, node) == @reversed_spot(apex, node) }
  prove every node in 0..@shape.size() { fits(shape, spots, node) } by {
    spot = @at(node)
    @look_around(node)
    @rerooting_turns_subtree(apex, node)
    if spot.head is some(head) { @rerooting_turns_subtree(apex, head) }
    if spot.tail is some(tail) { @rerooting_turns_subtree(apex, tail) }
    cases @top(node) == apex
  }

  Layout { shape, spots }
}

pub spec fn Layout.reversed_spot(self, apex: Int, node: Int) -> Spot {
  spot = @at(node)
  if @top(node) != apex { return spot }
  role: Role = match spot.role {
    :head => :tail
    :tail => :head
    else => spot.role
  }

  Spot { ..spot, role, head: spot.tail, tail: spot.head, first: spot.last, last: spot.first }
}

// What re-rooting at the end of an apex's path does to a subtree's order, and to the link between
// it and the node above.
proof fn Layout.rerooting_turns_subtree(self, apex: Int, node: Int) {
  spec root = @at(apex).last
  spec after = @shape.rerooted(root)
  spec spot = @at(node)

  require @has(apex) and @at(apex).role is :apex and @has(root) and @has(node)

  claim if @top(node) == apex {
    after.rank(spot.last) <= after.rank(node) <= after.rank(spot.first) and match spot.role {
      :apex | :top => after.parent(spot.last) is none
      :head => after.parent(spot.last) == spot.above
      :tail => after.parent(spot.above) == spot.first
    }
  }

  claim if @top(node) != apex {
    after.rank(spot.first) <= after.rank(node) <= after.rank(spot.last)
      and after.parent(spot.first) == @shape.parent(spot.first)
      and after.parent(node) == @shape.parent(node)
  }

  @look_above(node)
  @ends_are_in_path(node)
  @apex_holds_path_from_root(apex, node)
  @apex_holds_path_from_root(apex, spot.first)
  @apex_holds_path_from_root(apex, spot.last)
  @apex_holds_path_from_root(apex, spot.above)
  if @top(node) == apex {
    if spot.role is :head { @shape.rerooting_turns_link(root, spot.above, spot.last) }
    if spot.role is :tail { @shape.rerooting_turns_link(root, spot.first, spot.above) }
  }
}

pub spec fn Layout.can_hang(self, apex: Int, above: Int) -> Bool {
  @has(apex) and @has(above) and @at(apex).role is :apex and not @shape.is_connected(apex, above)
}

// Hangs an apex's path from a node of another tree.
pub spec fn Layout.hung(self, apex: Int, above: Int) -> Layout {
  opaque

  require @can_hang(apex, above)
  claim result.shape == @shape.hung(@shape.root(apex), above)
  claim every node in 0..@shape.size() {
    result.at(node)
      == if node == apex { Spot { ..@at(apex), role: :top, above } } else { @at(node) }
  }

  shape = @shape.hung(@shape.root(apex), above)
  spots = @spots.with_item_at(apex, Spot { ..@at(apex), role: :top, above })
  prove every node in 0..@shape.size() { fits(shape, spots, node) } by {
    @look_around(node)
    @is_in_one_tree(node)
    if @at(node).role is :apex { @tree_has_one_apex(node, apex) }
    cases node == apex
  }

  Layout { shape, spots }
}

// Cuts a top from its parent. Its head, if it has one, takes its place.
pub spec fn Layout.split(self, top: Int) -> Layout {
  opaque

  require @has(top) and @at(top).is_top()
  claim result.shape == @shape.cut(top)
  claim every node in 0..@shape.size() { result.at(node) == @split_spot(top, node) }

  shape = @shape.cut(top)
  spots = range_list(0, @shape.size()).map(node => @split_spot(top, node))
  prove every node in 0..@shape.size() { spot_in(spots, node) == @split_spot(top, node) }
  prove every node in 0..@shape.size() { fits(shape, spots, node) } by {
    @look_around(top)
    @look_around(node)
    @top_starts_no_other_subtree(top, node)
    if @at(node).tail is some(tail) { @top_starts_no_other_subtree(top, tail) }
    cases node == top, @at(top).head == node
  }

  Layout { shape, spots }
}

pub spec fn Layout.split_spot(self, top: Int, node: Int) -> Spot {
  spot = @at(node)
  if node == top {
    Spot { ..spot, role: :apex, above: top, head: none, first: top }
  } else if @at(top).head == node {
    Spot {
      ..spot,
      role: @at(top).role,
      above: if @at(top).role is :apex { node } else { @at(top).above },
    }
  } else {
    spot
  }
}

proof fn Layout.top_starts_no_other_subtree(self, top: Int, node: Int) {
  require @has(node) and @at(top).is_top()
  decreases @width(node)
  claim node == top or @at(node).first != top

  if @at(node).head is some(head) { @top_starts_no_other_subtree(top, head) }
}
