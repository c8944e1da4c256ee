// How the lists of a Trees encode its Layout.

part of splay

pub spec fn Trees.is_sound(self) -> Bool { @is_sound_except(no_node, no_node) }

// During a splay, the pointers down to two nodes may be out of date. So may the one up from either,
// if it has become an apex, and the folds above them may not have been forgotten yet.
spec fn Trees.is_sound_except(self, a: Int, b: Int) -> Bool {
  opaque

  every node in 0..@size() { @encodes(node, a, b) }
}

spec fn Trees.encodes(self, node: Int, a: Int, b: Int) -> Bool {
  require 0 <= node < @size()

  (spot, flags, head_side) = (@layout.at(node), @flags[node].meaning(), @head_side_of(node))
  has_role = flags.is_top == spot.is_top() and flags.is_apex == (spot.role is :apex)
  has_above = @above[node] == spot.above or (spot.role is :apex and (node == a or node == b))
  has_head = @children[node][head_side] == (spot.head else node) or is_either(spot.head, a, b)
  has_tail = @children[node][1 - head_side] == (spot.tail else node) or is_either(spot.tail, a, b)
  has_sides = if spot.is_top() {
    head_side == flags.mirror
  } else {
    upper_side = @head_side_of(spot.above)
    head_side == flipped(upper_side, flags.mirror)
      and (flags.side == upper_side) == (spot.role is :head)
  }

  // A node that's flagged as never linked has no links.
  is_flag_true = not flags.was_never_linked or @shape().has_no_links(node)

  // A fold is only cached if those below it are.
  is_nested =
    spot.is_top() or node == a or node == b or @has_any_fold(node) or not @has_any_fold(spot.above)
  has_role and has_above and has_head and has_tail and has_sides and is_flag_true and is_nested
}

spec fn is_either(child: Int?, a: Int, b: Int) -> Bool { child == a or child == b }

pub spec fn Trees.head_side_of(self, node: Int) -> Side {
  if 0 <= node < @head_sides.size { @head_sides[node] } else { 0 }
}

// The node at one end of a subtree.
spec fn Trees.end_on(self, node: Int, side: Side) -> Int {
  if side == @head_side_of(node) { @layout.at(node).first } else { @layout.at(node).last }
}

spec fn Trees.reversed_head_sides(self, apex: Int) -> List<Side> {
  opaque

  claim result.size == @size()
  claim every node in 0..@size() { result[node] == @reversed_head_side(apex, node) }

  range_list(0, @size()).map(node => @reversed_head_side(apex, node))
}

spec fn Trees.reversed_head_side(self, apex: Int, node: Int) -> Side {
  if @layout.top(node) == apex { flipped(@head_side_of(node), 1) } else { @head_side_of(node) }
}

// Makes known all that's true of one node.
pub proof fn Trees.look_at(self, node: Int) {
  require @is_sound() and 0 <= node < @size()
  claim @encodes(node, no_node, no_node) and @layout.fits_at(node)
}

proof fn Trees.look_during_splay(self, node: Int, a: Int, b: Int) {
  require @is_sound_except(a, b) and 0 <= node < @size()
  claim @encodes(node, a, b) and @layout.fits_at(node)
}

proof fn Trees.loosen(self, a: Int, b: Int, c: Int, d: Int) {
  require @is_sound_except(a, b)
  require (a == no_node or a == c or a == d) and (b == no_node or b == c or b == d)
  claim @is_sound_except(c, d)
}

// A climb stays in one tree, and stops just at its apex.
pub proof fn Trees.look_up_from(self, node: Int) {
  require @is_sound() and 0 <= node < @size()
  claim @above[node] == @layout.at(node).above and @shape().is_connected(node, @above[node])
  claim (@above[node] == node) == (@layout.at(node).role is :apex)

  @layout.is_in_one_tree(node)
}
