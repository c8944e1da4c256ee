// Shares work among a run of folds that have one end in common, such as from a root to every node.
//
// It keeps the fold between that end, the anchor, and each node that the run has reached. Those
// nodes are always a connected part of the tree. So if a node is next to one of them, its path goes
// through that one, and its fold takes a single `combine`.

part proofs/sweep

import ./measure { Direction, Measure, Run }
import ./shape { Shape }
import ./splay { Id, Trees, max_walk }

// A sweep starts after this many folds in a row have shared an end.
const min_run = 4

// The first one needs a longer run in a large forest, since it takes memory for every node.
const nodes_per_first_fold = 1024

// After a fold that it couldn't help with, a sweep sits out some more, up to this many.
const max_pause = 255

// Most climbs are short, so a run can leave a sweep too far behind for one. Each fold that it
// misses earns some steps toward a long climb, and a long climb that fails doubles the next. A run
// that asks about parents first gains at most a step with each miss, so any rate above 2 catches up
// with it.
const steps_per_miss = 3
const first_long_climb = 192

type Pause = u8 where it <= max_pause
type Steps = Int where 0 <= it <= 1 << 32

type Mark {
  // A node that this one has a link with, or else this node.
  neighbor: Id,

  // The last round that reached the node, or 0.
  round: u32 = 0,
}

pub type Sweep<M: Measure> {
  // The last fold's start and end, and how many folds before it in a row had each of those.
  last_from: Id = 0,
  last_to: Id = 0,
  from_run: Int = 0,
  to_run: Int = 0,

  // While there's an anchor, `folds` has the fold of every node whose mark has this round.
  anchor: Id? = none,
  round: u32 = 0,
  marks: List<Mark> = [],
  folds: List<M.Total> = [],

  // Whether the folds start at the anchor, or end there.
  direction: Direction = :outward,

  pause: Pause = 0,
  pause_left: Pause = 0,

  // The steps that this sweep has earned, and how many it needs for a long climb.
  credit: Steps = 0,
  long_climb: Steps = first_long_climb,
}
  claim @folds.size == @marks.size and (@anchor is none or @round > 0)
  claim every mark in @marks { mark.neighbor < @marks.size and mark.round <= @round }

internal fn Sweep.new() -> Sweep<M> { Sweep {} }

// The number of nodes that it has room for.
internal fn Sweep.size(self) -> Size { @marks.size }

// New nodes, links and re-rooting change no path, so only new values and cuts end a sweep.
internal fn Sweep.stop(edit self) { (@anchor, @from_run, @to_run) = (none, 0, 0) }

internal fn Sweep.note_cut(edit self, a: Id, b: Id) {
  claim @anchor is none and @size() == (old self).size()
  claim every id in 0..@size() {
    @neighbor_of(id) == if id == a or id == b { id } else { (old self).neighbor_of(id) }
  }

  @stop()
  for id in [a, b] {
    if id < @marks.size { @marks[id].neighbor = id }
  }
}

// Folds a path whose far end has been reached, or is next to a node that has. That's the usual
// case, and it's apart from `search` so that it compiles to a small function.
internal inline fn Sweep.step(
  edit self,
  values: M,
  from: Id,
  to: Id,
  shape: ProofOnly<Shape>,
) -> M.Total? {
  proved require @size() <= values.node_count() and @matches(values, shape)
  claim @matches(values, shape)
  claim if result is some(total) {
    values.is_answer(shape, from, to, total)
  } else {
    not @knows(from, to)
  }

  far = try @far_end(from, to)
  mark = try @marks.get(far)
  if mark.round == @round { return @folds[far] }
  if @marks[mark.neighbor].round != @round { return none }

  // Reading this back from `folds` would make the caller wait for the store.
  total = @extended(values, mark.neighbor, far, shape)
  @keep(far, total)
  proof @has_grown(old self, values, shape, mark.neighbor, far)
  total
}

// Tries a path that `step` couldn't fold, and returns none if the sweep can't help with it.
internal fn Sweep.search(edit self, edit trees: Trees, values: M, from: Id, to: Id) -> M.Total? {
  proved require @size() <= values.node_count() == trees.size()
  proved require from < trees.size() and to < trees.size()
  proved require trees.is_sound()
  proved require @matches(values, trees.shape()) and not @knows(from, to)
  claim @matches(values, trees.shape())
  claim if result is some(total) { values.is_answer(trees.shape(), from, to, total) }
  claim trees.is_sound() and trees.shape() == (old trees).shape()
  claim @size() <= values.node_count()
  claim trees.keeps_folds_true(old trees)

  far = @far_end(from, to) else {
    @watch(values, from, to, proof_only(trees.shape()))
    return none
  }

  @make_room(values, proof_only(trees.shape()))
  if not @climb(edit trees, values, far) { return none }
  @folds[far]
}

// If a path has the anchor at the right end, this is its other end.
inline fn Sweep.far_end(self, from: Id, to: Id) -> Id? {
  (near, far) = if @direction is :outward { (from, to) } else { (to, from) }
  if @anchor == near { far } else { none }
}

// Starts a sweep if enough folds in a row have shared an end.
inline fn Sweep.watch(edit self, values: M, from: Id, to: Id, shape: ProofOnly<Shape>) {
  proved require @size() <= values.node_count() <= 1 << 32
    and from < values.node_count()
    and to < values.node_count()
  proved require @matches(values, shape)
  claim @matches(values, shape)
  claim @size() <= values.node_count()

  if from == @last_from { @from_run += 1 } else { @from_run = 0 }
  if to == @last_to { @to_run += 1 } else { @to_run = 0 }
  (@last_from, @last_to) = (from, to)
  needed = min_run + (values.node_count() - @marks.size) / nodes_per_first_fold
  if @from_run >= needed {
    @start(values, from, :outward, shape)
  } else if @to_run >= needed {
    @start(values, to, :inward, shape)
  }
}

fn Sweep.start(edit self, values: M, anchor: Id, direction: Direction, shape: ProofOnly<Shape>) {
  proved require @size() <= values.node_count() <= 1 << 32 and anchor < values.node_count()
  proved require @matches(values, shape)
  claim @matches(values, shape)
  claim @size() == values.node_count()

  @make_room(values, shape)
  if @round == u32.max_value() {
    for edit mark in @marks { mark.round = 0 }
    @round = 0
  }

  (@anchor, @direction, @from_run, @to_run) = (anchor, direction, 0, 0)
  (@credit, @long_climb) = (0, first_long_climb)
  @round += 1
  @keep(anchor, values.single(anchor))
}

// Makes room for the nodes that have been added since it last did.
inline fn Sweep.make_room(edit self, values: M, shape: ProofOnly<Shape>) {
  proved require @size() <= values.node_count() <= 1 << 32 and @matches(values, shape)
  claim @size() == values.node_count() and @matches(values, shape)
  claim every id in 0..@size() { @has_reached(id) == (old self).has_reached(id) }

  for id in @marks.size..values.node_count() {
    @marks.push(Mark { neighbor: Id(id) })
    @folds.push(values.single(Id(id)))
  }
}

// The fold of a node whose neighbor has been reached.
inline fn Sweep.extended(
  self,
  values: M,
  neighbor: Id,
  id: Id,
  shape: ProofOnly<Shape>,
) -> M.Total {
  proved require neighbor < @size() and id < values.node_count()
  proved require @matches(values, shape) and @can_reach(shape, neighbor, id)
  claim values.is_fold(@path_of(shape, id), result)

  proof @path_goes_through_neighbor(values, shape, neighbor, id)
  spec near = Run { nodes: @path_of(shape, neighbor) }
  if @direction is :outward {
    values.append(@folds[neighbor], id, proof_only(near))
  } else {
    values.prepend(id, @folds[neighbor], proof_only(near))
  }
}

inline fn Sweep.keep(edit self, id: Id, take total: M.Total) {
  proved require id < @size()

  @folds[id] = total
  @marks[id].round = @round
}

// Looks for an ancestor that has been reached, and comes back down from it.
fn Sweep.climb(edit self, edit trees: Trees, values: M, id: Id) -> Bool {
  proved require id < @size() and @size() == values.node_count() == trees.size()
  proved require trees.is_sound()
  proved require @matches(values, trees.shape()) and @anchor is not none and not @has_reached(id)
  claim @matches(values, trees.shape()) and (not result or @has_reached(id))
  claim trees.is_sound() and trees.shape() == (old trees).shape()
  claim trees.keeps_folds_true(old trees)

  is_long = @credit == @long_climb
  if @pause_left > 0 and not is_long {
    @pause_left -= 1
    @earn_credit()
    return false
  }

  limit = if is_long { @long_climb } else { max_walk }
  var path = List<Id>(), at = id
  while path.size < limit {
    invariant @matches(values, trees.shape()) and at < @size() and not @has_reached(at)

    // The nodes so far lead up from `id` to `at`, and the sweep has reached none of them.
    invariant @is_new_climb(trees.shape(), path, at) and (path.first() else at) == id

    parent = trees.previous(at) else break
    @note_link(at, parent, values, proof_only(trees.shape()))
    path.push(at)
    at = parent
    if @marks[at].round == @round {
      @descend(values, path, at, proof_only(trees.shape()))
      (@pause, @pause_left) = (0, 0)
      if path.size > max_walk { @credit -= path.size }
      return true
    }
  }

  @pause = Pause(min(2 * Int(@pause) + 1, max_pause))
  @pause_left = @pause
  if is_long { (@credit, @long_climb) = (0, min(2 * @long_climb, 1 << 32)) }
  @earn_credit()
  false
}

inline fn Sweep.earn_credit(edit self) { @credit = min(@credit + steps_per_miss, @long_climb) }

inline fn Sweep.note_link(edit self, id: Id, neighbor: Id, values: M, shape: ProofOnly<Shape>) {
  proved require id < @size() and neighbor < @size() and shape.is_linked(id, neighbor)
  proved require @matches(values, shape)
  claim @matches(values, shape)
  claim every node in 0..@size() { @has_reached(node) == (old self).has_reached(node) }

  @marks[id].neighbor = neighbor
}

// Reaches each node of a climb, which ended at a node that's been reached.
inline fn Sweep.descend(edit self, values: M, path: [Id], end: Id, shape: ProofOnly<Shape>) {
  proved require @size() <= values.node_count() and path.size > 0
  proved require @matches(values, shape) and @is_new_climb(shape, path, end) and @has_reached(end)
  claim @matches(values, shape) and @has_reached(path[0])

  var parent = end
  for step, id in reverse path {
    invariant parent == (path.get(step) else end)
    invariant @matches(values, shape) and @has_reached(parent)
    invariant every below in 0..step { not @has_reached(path[below]) }

    spec before = self
    @keep(id, @extended(values, parent, id, shape))
    proof @has_grown(before, values, shape, parent, id)
    parent = id
  }
}
