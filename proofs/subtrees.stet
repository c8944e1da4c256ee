// Which nodes each cached fold stands for, and what keeps that true.

part of splay

// The nodes of a subtree, read from one side.
pub spec fn Trees.span(self, node: Int, start: Side) -> [Int] {
  @layout.span(node, start == @head_side_of(node))
}

// The part of that which is under one of its children.
pub spec fn Trees.child_span(self, node: Int, side: Side, start: Side) -> [Int] {
  (spot, head_side) = (@layout.at(node), @head_side_of(node))
  @layout.span(if side == head_side { spot.head } else { spot.tail }, start == head_side)
}

pub spec fn Trees.folds_of(self, node: Int) -> u8 {
  if 0 <= node < @flags.size { @flags[node].meaning().folds } else { 0 }
}

pub spec fn Trees.has_fold(self, node: Int, kind: Kind, start: Side) -> Bool {
  0 <= node < @flags.size and @flags[node].meaning().has_fold(kind, start)
}

pub spec fn Trees.has_any_fold(self, node: Int) -> Bool { @folds_of(node) != 0 }

pub spec fn Trees.has_no_folds(self, kind: Kind) -> Bool {
  every node in 0..@size() {
    @cached_span(node, kind, 0) is none and @cached_span(node, kind, 1) is none
  }
}

// The only change is that more folds of this kind are cached.
pub spec fn Trees.only_gains_folds(self, before: Trees, kind: Kind) -> Bool {
  has_same_pointers =
    @layout == before.layout and @head_sides == before.head_sides and @children == before.children
  has_same_pointers and every node in 0..@size() {
    (now, was) = (@flags[node].meaning(), before.flags[node].meaning())
    now.mirror == was.mirror
      and now.has_fold(kind, 0) >= was.has_fold(kind, 0)
      and now.has_fold(kind, 1) >= was.has_fold(kind, 1)
      and now.has_fold(kind.other(), 0) == was.has_fold(kind.other(), 0)
      and now.has_fold(kind.other(), 1) == was.has_fold(kind.other(), 1)
  }
}

// The nodes that a cached fold stands for, or none if it isn't cached.
pub spec fn Trees.cached_span(self, node: Int, kind: Kind, start: Side) -> [Int]? {
  opaque

  claim (result is not none) == @has_fold(node, kind, start)

  if @has_fold(node, kind, start) { @span(node, start) } else { none }
}

// Each fold that's cached was cached before, and stands for the same nodes in the same order.
pub spec fn Trees.keeps_folds_true(self, before: Trees) -> Bool {
  @keeps_cache_true(before, :nodes) and @keeps_cache_true(before, :links)
}

pub spec fn Trees.keeps_cache_true(self, before: Trees, kind: Kind) -> Bool {
  every node in 0..@size() {
    @keeps_fold_true(before, node, kind, 0) and @keeps_fold_true(before, node, kind, 1)
  }
}

pub spec fn Trees.keeps_fold_true(self, before: Trees, node: Int, kind: Kind, start: Side) -> Bool {
  span = @cached_span(node, kind, start)
  span is none or (node < before.size() and span == before.cached_span(node, kind, start))
}

proof fn Trees.gains_no_fold(self, before: Trees, node: Int) {
  require @keeps_folds_true(before) and 0 <= node < @size() and not before.has_any_fold(node)
  claim not @has_any_fold(node)
}

pub proof fn Trees.other_cache_stays_true(self, before: Trees, kind: Kind) {
  require @only_gains_folds(before, kind)
  claim @keeps_cache_true(before, kind.other())
}

// The node has no new fold, and if it has any, its subtree has the same ends.
spec fn Trees.keeps_ends(self, before: Trees, node: Int) -> Bool {
  if not @has_any_fold(node) { return true }
  @folds_of(node) == before.folds_of(node)
    and @end_on(node, 0) == before.end_on(node, 0)
    and @end_on(node, 1) == before.end_on(node, 1)
}

proof fn Trees.same_ends_keep_folds(self, before: Trees) {
  spec (new, was) = (@shape(), before.shape())

  require every node in 0..@size() { @keeps_ends(before, node) }
  require new == was or new.has_paths_of(was) or was.has_paths_of(new)

  claim @keeps_folds_true(before)

  // The same argument covers both caches.
  @same_ends_keep_cache(before, :nodes)
  @same_ends_keep_cache(before, :links)
}

proof fn Trees.same_ends_keep_cache(self, before: Trees, kind: Kind) {
  spec (new, was) = (@shape(), before.shape())

  require every node in 0..@size() { @keeps_ends(before, node) }
  require new == was or new.has_paths_of(was) or was.has_paths_of(new)

  claim @keeps_cache_true(before, kind)

  prove every node in 0..@size() {
    @keeps_fold_true(before, node, kind, 0) and @keeps_fold_true(before, node, kind, 1)
  } by {
    if @has_any_fold(node) {
      (a, b) = (@end_on(node, 0), @end_on(node, 1))
      @layout.is_in_one_tree(node)
      before.layout.is_in_one_tree(node)
      if new.has_paths_of(was) { new.keeps_path(was, a, b) }
      if was.has_paths_of(new) { was.keeps_path(new, a, b) }
    }
  }
}

// A fold is only cached if those below it are, so a node that has none isn't in any.
pub proof fn Trees.node_is_in_no_fold(self, id: Int, node: Int) {
  require @is_sound() and @has_any_fold(node) and not @has_any_fold(id)
  decreases @layout.width(node)
  claim not @layout.span(node, true).has(id) and not @layout.span(node, false).has(id)

  @layout.look_around(node)
  @layout.span_splits(node)
  if @layout.at(node).head is some(head) {
    @look_at(head)
    @node_is_in_no_fold(id, head)
  }

  if @layout.at(node).tail is some(tail) {
    @look_at(tail)
    @node_is_in_no_fold(id, tail)
  }
}
