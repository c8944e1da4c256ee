// What a sweep's marks and folds stand for.

part of sweep

pub spec fn Sweep.matches(self, values: M, shape: Shape) -> Bool {
  @has_true_neighbors(shape) and every id in 0..@size() { @is_right(values, shape, id) }
}

// A mark's neighbor is really linked to its node.
pub spec fn Sweep.has_true_neighbors(self, shape: Shape) -> Bool {
  every id in 0..@size() {
    @neighbor_of(id) == id or shape.is_linked(id, @neighbor_of(id))
  }
}

pub spec fn Sweep.neighbor_of(self, id: Int) -> Int {
  if 0 <= id < @size() { @marks[id].neighbor } else { id }
}

pub spec fn Sweep.has_reached(self, id: Int) -> Bool {
  @anchor is not none and 0 <= id < @size() and @marks[id].round == @round
}

// A node that's been reached has the fold of its path, and all of that path has been reached.
pub spec fn Sweep.is_right(self, values: M, shape: Shape, id: Int) -> Bool {
  anchor = @anchor else return true
  if not @has_reached(id) { return true }
  shape.is_connected(anchor, id)
    and values.is_fold(@path_of(shape, id), @folds[id])
    and are_marked(@marks, @round, shape.path(anchor, id))
}

pub spec fn Sweep.path_of(self, shape: Shape, id: Int) -> [Int] {
  anchor = @anchor else return []
  if @direction is :outward { shape.path(anchor, id) } else { shape.path(id, anchor) }
}

spec fn are_marked(marks: [Mark], round: u32, nodes: [Int]) -> Bool {
  opaque

  every node in nodes { 0 <= node < marks.size and marks[node].round == round }
}

pub spec fn Sweep.knows(self, from: Id, to: Id) -> Bool {
  @far_end(from, to) is some(far) and @has_reached(far)
}

// The nodes that have been reached are connected, so the path to one that's next to them goes
// through its neighbor.
proof fn Sweep.path_goes_through_neighbor(self, values: M, shape: Shape, neighbor: Id, id: Id) {
  require @matches(values, shape) and @can_reach(shape, neighbor, id)
  claim @is_right(values, shape, neighbor)
  claim @anchor is some(anchor)
    and shape.is_just_past(anchor, neighbor, id)
    and shape.is_connected(anchor, id)

  if @anchor is some(anchor) {
    shape.one_end_of_link_is_nearer(anchor, neighbor, id)
    shape.path_has_its_end(anchor, id)

    // All of the neighbor's path has been reached, and this node hasn't.
    prove not shape.path(anchor, neighbor).has(id)
  }
}

spec fn Sweep.can_reach(self, shape: Shape, neighbor: Id, id: Id) -> Bool {
  @has_reached(neighbor) and id < @size() and not @has_reached(id) and shape.is_linked(neighbor, id)
}

// Each node's parent is the next one, or else `end`, and none of them has been reached.
spec fn Sweep.is_new_climb(self, shape: Shape, path: [Id], end: Id) -> Bool {
  (every id in path {
    id < @size() and not @has_reached(id) and shape.rank(end) < shape.rank(id)
  })
    and (every step in 0..path.size {
      shape.parent(path[step]) == Int(path.get(step + 1) else end)
    })
    and every upper in 0..path.size {
      every lower in 0..upper { shape.rank(path[upper]) < shape.rank(path[lower]) }
    }
}

proof fn Sweep.has_grown(self, before: Sweep<M>, values: M, shape: Shape, neighbor: Id, id: Id) {
  require before.matches(values, shape) and before.can_reach(shape, neighbor, id)
  require @anchor == before.anchor and @direction == before.direction and @round == before.round
  require @marks == before.marks.with_item_at(id, Mark { ..before.marks[id], round: @round })
  require identical(@folds, before.folds.with_item_at(id, @folds[id]))
  require values.is_fold(@path_of(shape, id), @folds[id])
  claim @matches(values, shape)

  before.path_goes_through_neighbor(values, shape, neighbor, id)
}

// New links and re-rooting leave a sweep right.
pub proof fn Sweep.outlasts(self, values: M, before: Shape, shape: Shape) {
  require @matches(values, before) and @size() <= before.size() and shape.has_links_of(before)
  claim @matches(values, shape)

  shape.same_links_give_same_paths(before)
}

// So do new values at a node that it hasn't reached.
pub proof fn Sweep.ignores_change(self, before: M, values: M, shape: Shape, changed: Int) {
  require @matches(before, shape) and values.differs_only_at(before, changed)
  require not @has_reached(changed)
  claim @matches(values, shape)

  prove every id in 0..@size() { @is_right(values, shape, id) } by {
    if @anchor is some(anchor) and @has_reached(id) {
      shape.path_back_has_same_nodes(anchor, id, changed)

      // All of this path has been reached, so the changed node isn't on it.
      prove values.keeps_fold(before, changed, @path_of(shape, id), @folds[id])
    }
  }
}
