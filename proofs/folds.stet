// What the cache holds.

part of folds

spec fn Folds.is_fold(self, path: [Int], total: M.Total) -> Bool { @values.is_fold(path, total) }

spec fn Folds.is_within(self, size: Int) -> Bool {
  @size() == size and every reading in @stale { reading.id < size }
}

// Every fold that the trees flag as cached is in the cache, and is right.
pub spec fn Folds.matches(self, trees: Trees) -> Bool { @matches_values(trees, @values) }

pub spec fn Folds.matches_values(self, trees: Trees, values: M) -> Bool {
  (every reading in @stale { reading.id < trees.size() }) and every id in 0..trees.size() {
    @is_right(trees, values, id, 0) and @is_right(trees, values, id, 1)
  }
}

pub spec fn Folds.is_right(self, trees: Trees, values: M, id: Int, start: Side) -> Bool {
  span = trees.cached_span(id, M.kind, start) else return true
  0 <= id < @cache.size and values.is_fold(span, @cache[id][start])
}

pub proof fn Folds.still_matches(self, before: M, trees: Trees, id: Int) {
  require @matches_values(trees, before) and @values.differs_only_at(before, id)
  require trees.is_sound() and not trees.has_any_fold(id)
  claim @matches(trees)

  prove every node in 0..trees.size() {
    @is_right(trees, @values, node, 0) and @is_right(trees, @values, node, 1)
  } by {
    @is_still_right(before, trees, id, node, 0)
    @is_still_right(before, trees, id, node, 1)
  }
}

proof fn Folds.is_still_right(self, before: M, trees: Trees, id: Int, node: Int, start: Side) {
  require @is_right(trees, before, node, start) and @values.differs_only_at(before, id)
  require trees.is_sound() and not trees.has_any_fold(id)
  claim @is_right(trees, @values, node, start)

  if trees.has_fold(node, M.kind, start) {
    trees.node_is_in_no_fold(id, node)

    // The node isn't in this span, so its fold is as it was.
    prove @values.keeps_fold(before, id, trees.span(node, start), @cache[node][start])
  }
}

spec fn span_of(trees: Trees, subtree: Reading?) -> [Int] {
  if subtree is some(part) { trees.span(part.id, part.start) } else { [] }
}

spec fn Reading.run(self, trees: Trees) -> Run { Run { nodes: span_of(trees, self) } }

// These join nodes just as the code joins their folds, which leaves an empty subtree out.
spec fn prepended(trees: Trees, subtree: Reading?, nodes: [Int]) -> [Int] {
  if subtree is some(part) { trees.span(part.id, part.start) + nodes } else { nodes }
}

spec fn appended(trees: Trees, nodes: [Int], subtree: Reading?) -> [Int] {
  if subtree is some(part) { nodes + trees.span(part.id, part.start) } else { nodes }
}

proof fn Reading.child_has_its_span(self, trees: Trees, side: Side) {
  require @id < trees.size() and trees.is_sound()
  claim span_of(trees, @child(trees, side)) == trees.child_span(@id, side, @start)

  trees.look_at(@id)
  trees.look_at(trees.children[@id][side])
  cases side == trees.head_side_of(@id), @start == trees.head_side_of(@id)
}

proof fn Reading.span_splits(self, trees: Trees) {
  require @id < trees.size() and trees.is_sound()
  claim span_of(trees, self)
    == appended(trees, prepended(trees, @before(trees), [@id]), @after(trees))

  @child_has_its_span(trees, @start)
  @child_has_its_span(trees, opposite(@start))
  trees.layout.span_splits(@id)
}

// The subtree is empty, or its fold is cached.
spec fn is_ready(trees: Trees, kind: Kind, subtree: Reading?) -> Bool {
  if subtree is some(part) { trees.has_fold(part.id, kind, part.start) } else { true }
}

// It's ready, or else it's listed at or after `from`.
spec fn is_planned(
  trees: Trees,
  kind: Kind,
  subtree: Reading?,
  stale: [Reading],
  from: Int,
) -> Bool {
  is_ready(trees, kind, subtree) or any at in max(from, 0)..stale.size { subtree == stale[at] }
}

// The parts of one of the stale folds are ready, or are listed after it.
spec fn has_parts_planned(trees: Trees, kind: Kind, stale: [Reading], at: Int) -> Bool {
  opaque

  stale.get(at) is some(whole)
    and whole.id < trees.size()
    and is_planned(trees, kind, whole.before(trees), stale, at + 1)
    and is_planned(trees, kind, whole.after(trees), stale, at + 1)
}

proof fn parts_are_ready(before: Trees, trees: Trees, kind: Kind, plan: [Reading], at: Int) {
  require 0 <= at < plan.size and plan[at].id < trees.size()
  require has_parts_planned(before, kind, plan, at) and trees.only_gains_folds(before, kind)
  require every later in at + 1..plan.size { is_ready(trees, kind, plan[later]) }
  claim is_ready(trees, kind, plan[at].before(trees))
    and is_ready(trees, kind, plan[at].after(trees))
}

spec fn Folds.holds(self, trees: Trees, part: Reading) -> Bool {
  part.id < @cache.size and @is_fold(span_of(trees, part), @cache[part.id][part.start])
}

proof fn Folds.ready_fold_is_right(self, trees: Trees, subtree: Reading?) {
  require @matches(trees) and is_ready(trees, M.kind, subtree)
  claim if subtree is some(part) { @holds(trees, part) }
}

// A route that was found `before` the stale folds were worked out is still the same one.
proof fn route_is_ready(
  before: Trees,
  trees: Trees,
  kind: Kind,
  route: Route,
  start: Id,
  fork: Id,
  direction: Direction,
) {
  require trees.only_gains_folds(before, kind) and route.is_within(trees.size())
  require route.carries_on(before, start, fork, route.size)
  require every stop in 0..route.size {
    is_ready(trees, kind, subtree(before, route, stop, direction))
  }

  claim route.carries_on(trees, start, fork, route.size)
  claim every stop in 0..route.size {
    is_ready(trees, kind, subtree(trees, route, stop, direction))
  }
}

proof fn stop_extends_path(
  trees: Trees,
  route: Route,
  start: Id,
  fork: Id,
  stop: Step,
  direction: Direction,
) {
  spec (shape, node, reached) = (trees.shape(), Int(route.ids[stop]), route.reached(fork, stop))
  spec part = subtree(trees, route, stop, direction)

  require trees.is_sound() and route.is_within(trees.size()) and stop < route.size
  require route.carries_on(trees, start, fork, route.size)

  claim if direction is :outward {
    shape.path(start, node) == appended(trees, shape.path(start, reached), part) + [node]
  } else {
    shape.path(node, start) == [node] + prepended(trees, part, shape.path(reached, start))
  }

  side = route.sides[stop]
  whole = Reading { id: route.ids[stop], start: start_of(side, direction) }
  whole.child_has_its_span(trees, side)
}
