// Link-cut trees as a textbook draws them, with no bits or mirrors, and how they stand for a forest
// of parent pointers. splay.stet proves that its lists encode one of these.

part climbs, layout_changes, spans

import ../shape { Shape }

// A `head` or a `tail` is the child that comes before or after the node above it in their path. A
// `top` hangs from the node above it, and an `apex` from nothing.
pub spec type Role = apex | top | head | tail

// A node's place in its splay tree. Its subtree holds the path from `first` down to `last`.
pub spec data Spot { role: Role, above: Int, head: Int?, tail: Int?, first: Int, last: Int }

pub spec type Layout { pub readonly shape: Shape, spots: List<Spot> }
  claim @spots.size == @shape.size()
  claim all_fit(@shape, @spots)

spec fn all_fit(shape: Shape, spots: [Spot]) -> Bool {
  opaque

  every node in 0..shape.size() { fits(shape, spots, node) }
}

// A node agrees with those next to it in its splay tree, and with the parent pointers.
spec fn fits(shape: Shape, spots: [Spot], node: Int) -> Bool {
  spot = spot_in(spots, node)
  fits_head = if spot.head is some(child) {
    head = spot_in(spots, child)
    head.role is :head
      and head.above == node
      and head.first == spot.first
      and shape.parent(node) == head.last
  } else {
    spot.first == node
  }

  fits_tail = if spot.tail is some(child) {
    tail = spot_in(spots, child)
    tail.role is :tail
      and tail.above == node
      and tail.last == spot.last
      and shape.parent(tail.first) == node
  } else {
    spot.last == node
  }

  fits_above = match spot.role {
    :apex => spot.above == node and shape.parent(spot.first) is none
    :top => shape.parent(spot.first) == spot.above
    :head => spot_in(spots, spot.above).head == node
    :tail => spot_in(spots, spot.above).tail == node
  }

  is_inside = shape.has(spot.above) and shape.has(spot.first) and shape.has(spot.last)
  is_in_order = shape.rank(spot.first) <= shape.rank(node) <= shape.rank(spot.last)
  is_inside and is_in_order and fits_head and fits_tail and fits_above
}

spec fn spot_in(spots: [Spot], node: Int) -> Spot {
  if 0 <= node < spots.size { spots[node] } else { Spot.alone(node) }
}

pub spec fn Spot.alone(node: Int) -> Spot {
  Spot { role: :apex, above: node, head: none, tail: none, first: node, last: node }
}

pub spec fn Spot.is_top(self) -> Bool { @role is :apex or @role is :top }

pub spec fn Layout.at(self, node: Int) -> Spot { spot_in(@spots, node) }

pub spec fn Layout.has(self, node: Int) -> Bool { @shape.has(node) }

pub spec fn Layout.fits_at(self, node: Int) -> Bool { fits(@shape, @spots, node) }

// `all_fit` is opaque so that a proof doesn't follow pointers forever. These say which nodes
// matter.
pub proof fn Layout.look_at(self, node: Int) {
  require @has(node)
  claim @fits_at(node)
}

pub proof fn Layout.look_above(self, node: Int) {
  require @has(node)
  claim @fits_at(node) and @fits_at(@at(node).above)
}

pub proof fn Layout.look_around(self, node: Int) {
  require @has(node)
  claim @fits_at(node) and @fits_at(@at(node).above)
  claim if @at(node).head is some(head) { @fits_at(head) }
  claim if @at(node).tail is some(tail) { @fits_at(tail) }
}

// Each step up from a node lowers the first of these, or else keeps it and lowers the second.
pub spec fn Layout.room_before(self, node: Int) -> Int { @shape.rank(@at(node).first) }

pub spec fn Layout.room_after(self, node: Int) -> Int {
  @shape.rank_limit() - @shape.rank(@at(node).last)
}

// Each step down lowers this.
pub spec fn Layout.width(self, node: Int) -> Int {
  @shape.rank(@at(node).last) - @shape.rank(@at(node).first)
}

// Two nodes are in the same path if they have the same top.
pub spec fn Layout.top(self, node: Int) -> Int {
  decreases (@room_before(node), @room_after(node))
  claim @at(result).is_top() and @has(result) == @has(node)

  if @at(node).is_top() { return node }
  proof @look_above(node)
  @top(@at(node).above)
}

pub proof fn Layout.ends_are_in_path(self, node: Int) {
  spec spot = @at(node)

  require @has(node)
  decreases @width(node)

  claim @shape.is_ancestor(spot.first, node) and @shape.is_ancestor(node, spot.last)
  claim @top(spot.first) == @top(node) and @top(spot.last) == @top(node)

  @look_around(node)
  if spot.head is some(head) { @ends_are_in_path(head) }

  if spot.tail is some(tail) {
    @ends_are_in_path(tail)
    @shape.ancestors_chain(node, @at(tail).first, tail)
  }
}

proof fn Layout.middle_is_in_path(self, node: Int, middle: Int) {
  spec spot = @at(node)

  require @has(node)
  require @shape.is_ancestor(middle, spot.last) and @shape.rank(spot.first) <= @shape.rank(middle)
  decreases @width(node)

  claim @top(middle) == @top(node)

  @look_around(node)
  @ends_are_in_path(node)
  @shape.ancestors_line_up(middle, node, spot.last)
  if @shape.rank(middle) < @shape.rank(node) and spot.head is some(head) {
    @middle_is_in_path(head, middle)
  }

  if @shape.rank(middle) > @shape.rank(node) and spot.tail is some(tail) {
    @ends_are_in_path(tail)
    @shape.ancestors_chain(@at(tail).first, tail, spot.last)
    @shape.ancestors_line_up(middle, @at(tail).first, spot.last)
    @middle_is_in_path(tail, middle)
  }
}

pub proof fn Layout.path_goes_on_to_its_end(self, node: Int) {
  spec end = @at(@top(node)).last

  require @has(node)
  decreases (@room_before(node), @room_after(node))

  claim @shape.is_ancestor(@at(node).last, end) and @shape.is_ancestor(node, end)
  claim @room_before(@top(node)) <= @room_before(node)

  @look_above(node)
  @ends_are_in_path(node)
  if not @at(node).is_top() { @path_goes_on_to_its_end(@at(node).above) }
  if @at(node).role is :head { @shape.ancestors_chain(@at(node).last, @at(node).above, end) }
}

pub proof fn Layout.apex_holds_path_from_root(self, apex: Int, node: Int) {
  require @has(apex) and @has(node) and @at(apex).role is :apex
  claim (@top(node) == apex) == @shape.is_ancestor(node, @at(apex).last)

  @path_goes_on_to_its_end(node)
  if @shape.is_ancestor(node, @at(apex).last) {
    @is_in_one_tree(apex)
    @shape.ancestor_is_connected(node, @at(apex).last)
    @shape.root_is_ancestor(node)
    @middle_is_in_path(apex, node)
  }
}

pub proof fn Layout.is_in_one_tree(self, node: Int) {
  spec spot = @at(node)

  require @has(node)

  claim @shape.is_connected(node, spot.first) and @shape.is_connected(node, spot.last)
  claim @shape.is_connected(node, spot.above)
  claim if spot.role is :apex { @shape.root(node) == spot.first }
  claim (spot.above == node) == (spot.role is :apex)

  @look_above(node)
  @ends_are_in_path(node)
  @shape.ancestor_is_connected(spot.first, node)
}

pub proof fn Layout.tree_has_one_apex(self, a: Int, b: Int) {
  require @has(a) and @has(b) and @at(a).role is :apex and @at(b).role is :apex
  claim @shape.is_connected(a, b) == (a == b)

  @is_in_one_tree(a)
  @is_in_one_tree(b)
  @ends_are_in_path(a)
  @ends_are_in_path(b)
}
