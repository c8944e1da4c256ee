// Which nodes each cached fold stands for, and what keeps that true.

part of splay

// The nodes of a subtree, read from one side.
pub spec fn Trees.span(self, node: Int, start: Side) -> [Int] {
  @layout.span(node, start == @head_side_of(node))
}

// The part of that which is under one of its children.
pub spec fn Trees.child_span(self, node: Int, side: Side, start: Side) -> [Int] {
  (spot, head_side) = (@layout.at(node), @head_side_of(node))
  @layout.span(if side == head_side { spot.head } else { spot.tail }, start == head_side)
}

pub spec fn Trees.has_fold(self, node: Int, start: Side) -> Bool {
  0 <= node < @flags.size and @flags[node].meaning().has_fold(start)
}

pub spec fn Trees.has_any_fold(self, node: Int) -> Bool { @has_fold(node, 0) or @has_fold(node, 1) }

pub spec fn Trees.only_gains_folds(self, before: Trees) -> Bool {
  has_same_links =
    @layout == before.layout and @head_sides == before.head_sides and @children == before.children
  has_same_links and every node in 0..@size() {
    (now, was) = (@flags[node].meaning(), before.flags[node].meaning())
    now.mirror == was.mirror
      and now.has_fold_0 >= was.has_fold_0
      and now.has_fold_1 >= was.has_fold_1
  }
}

// The nodes that a cached fold stands for, or none if it isn't cached.
pub spec fn Trees.cached_span(self, node: Int, start: Side) -> [Int]? {
  opaque

  claim (result is not none) == @has_fold(node, start)

  if @has_fold(node, start) { @span(node, start) } else { none }
}

// Each fold that's cached was cached before, and stands for the same nodes in the same order.
pub spec fn Trees.keeps_folds_true(self, before: Trees) -> Bool {
  every node in 0..@size() {
    @keeps_fold_true(before, node, 0) and @keeps_fold_true(before, node, 1)
  }
}

pub spec fn Trees.keeps_fold_true(self, before: Trees, node: Int, start: Side) -> Bool {
  span = @cached_span(node, start)
  span is none or (node < before.size() and span == before.cached_span(node, start))
}

// The node has no new fold, and if it has any, its subtree has the same ends.
spec fn Trees.keeps_ends(self, before: Trees, node: Int) -> Bool {
  if not @has_any_fold(node) { return true }
  (before.has_fold(node, 0) or not @has_fold(node, 0))
    and (before.has_fold(node, 1) or not @has_fold(node, 1))
    and @end_on(node, 0) == before.end_on(node, 0)
    and @end_on(node, 1) == before.end_on(node, 1)
}

proof fn Trees.same_ends_keep_folds(self, before: Trees) {
  spec (new, was) = (@shape(), before.shape())

  require every node in 0..@size() { @keeps_ends(before, node) }
  require new == was or new.has_paths_of(was) or was.has_paths_of(new)

  claim @keeps_folds_true(before)

  prove every node in 0..@size() {
    @keeps_fold_true(before, node, 0) and @keeps_fold_true(before, node, 1)
  } by {
    if @has_any_fold(node) {
      (a, b) = (@end_on(node, 0), @end_on(node, 1))
      @layout.is_in_one_tree(node)
      before.layout.is_in_one_tree(node)
      if new.has_paths_of(was) { new.keeps_path(was, a, b) }
      if was.has_paths_of(new) { was.keeps_path(new, a, b) }
    }
  }
}

// A fold is only cached if those below it are, so a node that has none isn't in any.
pub proof fn Trees.node_is_in_no_fold(self, id: Int, node: Int) {
  require @is_sound() and @has_any_fold(node) and not @has_any_fold(id)
  decreases @layout.width(node)
  claim not @layout.span(node, true).has(id) and not @layout.span(node, false).has(id)

  @layout.look_around(node)
  @layout.span_splits(node)
  if @layout.at(node).head is some(head) {
    @look_at(head)
    @node_is_in_no_fold(id, head)
  }

  if @layout.at(node).tail is some(tail) {
    @look_at(tail)
    @node_is_in_no_fold(id, tail)
  }
}
