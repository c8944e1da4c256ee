// The values that folds combine, and a cache of each splay subtree's fold in both directions.
//
// A change to a splay tree only marks folds as out of date. They're worked out when a query needs
// them, and just in the direction that it needs, so no other call has to run `combine`. Each one
// that's worked out is paid for by the step that marked it.

part proofs/folds

import ./flags { Kind, Side, flip, opposite }
import ./measure { Direction, Measure, Run }
import ./splay { Id, Trees, is_within }
import ./trail { Route, Step, Trail }

// A list of stale folds that has grown longer than this is freed, since few queries need one.
const max_idle_stale = 1024

pub type Folds<M: Measure> {
  // Whoever changes a value has to forget the folds that the old one was in.
  pub values: M,

  // `cache[id][side]` reads a node's subtree starting from that side. It only means something while
  // the node's flags say `has_fold(side)`. The list only grows when a fold is stored, so a forest
  // that has never folded through a splay tree has none.
  cache: List<[M.Total; 2]> = [],

  // The folds that the current query has to work out, each before those of its children.
  stale: List<Reading> = [],
}

internal fn Folds.new(take values: M) -> Folds<M> { Folds { values } }

internal fn Folds.size(self) -> Size { @values.node_count() }

// Folds the path between the nodes that two trails start from, if they're in the same tree.
internal fn Folds.fold(edit self, edit trees: Trees, from: Trail, to: Trail) -> M.Total? {
  proved require 0 < @size() == trees.size()
  proved require from.is_within(trees.size()) and to.is_within(trees.size())
  proved require @matches(trees)
  proved require trees.is_sound() and from.climbs(trees.layout) and to.climbs(trees.layout)
  claim trees.is_sound() and trees.shape() == (old trees).shape()
  claim @matches(trees) and trees.keeps_cache_true(old trees, M.kind.other())
  claim (result is not none) == trees.shape().is_connected(from.ids[0], to.ids[0])
  claim if result is some(total) { @is_fold(trees.shape().path(from.ids[0], to.ids[0]), total) }

  proof from.apexes_show_connection(to, trees.layout)
  (from_step, to_step) = try from.meet(to)
  fork = from.ids[from_step]
  var back = Route.new(), forth = Route.new()
  proof from.path_goes_by_meeting(from_step, to, to_step, trees.layout)
  back.follow(trees, from, from_step, proof_only(fork))
  forth.follow(trees, to, to_step, proof_only(from.ids[0]))

  // Both routes start at the fork, so the path reads one inward and then the other outward.
  // Everything is asked for before any of it is used, so that the waits for memory overlap.
  @request_all(trees, back, :inward)
  @request_all(trees, forth, :outward)
  if not @stale.is_empty() { @refresh(edit trees) }
  proof trees.other_cache_stays_true(old trees, M.kind)
  proof route_is_ready(old trees, trees, M.kind, back, fork, fork, :inward)
  proof route_is_ready(old trees, trees, M.kind, forth, from.ids[0], fork, :outward)

  var total = @values.single(fork)
  for stop in 0..back.size {
    spec done = Run { nodes: trees.shape().path(back.reached(fork, stop), fork) }

    // The total so far runs from the last stop to the fork.
    invariant @is_fold(done.nodes, total)

    proof stop_extends_path(trees, back, fork, fork, stop, :inward)
    @prepend_stop(
      trees,
      back.ids[stop],
      subtree(trees, back, stop, :inward),
      edit total,
      proof_only(done),
    )
  }

  for stop in 0..forth.size {
    spec done = Run { nodes: trees.shape().path(from.ids[0], forth.reached(fork, stop)) }

    invariant @is_fold(done.nodes, total)

    proof stop_extends_path(trees, forth, from.ids[0], fork, stop, :outward)
    @append_stop(
      trees,
      edit total,
      subtree(trees, forth, stop, :outward),
      forth.ids[stop],
      proof_only(done),
    )
  }

  total
}

// Puts a node and a subtree before `total`, which is the fold of `run`.
inline fn Folds.prepend_stop(
  self,
  trees: Trees,
  id: Id,
  subtree: Reading?,
  edit total: M.Total,
  run: ProofOnly<Run>,
) {
  spec nodes = prepended(trees, subtree, run.nodes)

  proved require id < @size() and @matches(trees) and is_ready(trees, M.kind, subtree)
  proved require @is_fold(run.nodes, total)
  claim @is_fold([Int(id)] + nodes, total)

  proof @ready_fold_is_right(trees, subtree)
  if subtree is some(part) { total = @prepend(trees, part, total, run) }
  total = @values.prepend(id, total, proof_only(Run { nodes }))
}

// Puts a subtree and a node after `total`, which is the fold of `run`.
inline fn Folds.append_stop(
  self,
  trees: Trees,
  edit total: M.Total,
  subtree: Reading?,
  id: Id,
  run: ProofOnly<Run>,
) {
  spec nodes = appended(trees, run.nodes, subtree)

  proved require id < @size() and @matches(trees) and is_ready(trees, M.kind, subtree)
  proved require @is_fold(run.nodes, total)
  claim @is_fold(nodes + [Int(id)], total)

  proof @ready_fold_is_right(trees, subtree)
  if subtree is some(part) { total = @append(trees, total, part, run) }
  total = @values.append(total, id, proof_only(Run { nodes }))
}

// A subtree, and the side that it's read from.
type Reading { id: Id, start: Side }

// The subtree at one of a route's stops. A route leads outward from the fork.
inline fn subtree(trees: Trees, route: Route, stop: Int, direction: Direction) -> Reading? {
  proved require 0 <= stop < route.size and route.is_within(trees.size())

  side = route.sides[stop]
  Reading { id: route.ids[stop], start: start_of(side, direction) }.child(trees, side)
}

// The side that a stop is read from, given the one that faces the fork.
inline fn start_of(near: Side, direction: Direction) -> Side {
  if direction is :outward { near } else { opposite(near) }
}

// What's read before the subtree's own node.
inline fn Reading.before(self, trees: Trees) -> Reading? {
  proved require @id < trees.size()

  @child(trees, @start)
}

// What's read after the subtree's own node.
inline fn Reading.after(self, trees: Trees) -> Reading? {
  proved require @id < trees.size()

  @child(trees, opposite(@start))
}

inline fn Reading.child(self, trees: Trees, side: Side) -> Reading? {
  proved require @id < trees.size()

  id = try trees.child(@id, side)
  Reading { id, start: flip(@start, trees.flags[id].mirror()) }
}

inline fn Folds.request_all(edit self, trees: Trees, route: Route, direction: Direction) {
  proved require @is_within(trees.size()) and route.is_within(trees.size())
  claim @is_within(trees.size()) and (old @stale).is_prefix_of(@stale)
  claim every stop in 0..route.size {
    is_planned(trees, M.kind, subtree(trees, route, stop, direction), @stale, 0)
  }

  for stop in 0..route.size { @request(trees, subtree(trees, route, stop, direction)) }
}

// Starts to load a subtree's fold, and lists it if it's out of date.
inline fn Folds.request(edit self, trees: Trees, subtree: Reading?) {
  proved require @is_within(trees.size()) and is_within(subtree?.id, trees.size())
  claim @is_within(trees.size())
  claim (old @stale).is_prefix_of(@stale)
    and is_planned(trees, M.kind, subtree, @stale, old @stale.size)

  part = subtree else return
  @cache.prefetch(part.id)
  if not trees.flags[part.id].has_fold(M.kind, part.start) {
    trees.children.prefetch(part.id)
    @values.prefetch(part.id)
    @stale.push(part)
  }
}

// Works out the stale folds, and those that they need. A splay tree can be as deep as it's large,
// so this doesn't recurse.
fn Folds.refresh(edit self, edit trees: Trees) {
  proved require @size() == trees.size() and trees.is_sound() and @matches(trees)
  claim trees.is_sound() and trees.only_gains_folds(old trees, M.kind) and @matches(trees)
  claim every part in old @stale { is_ready(trees, M.kind, part) }

  @grow_cache()
  @request_parts(trees)
  listed = @stale.size
  spec plan = @stale
  while @stale.pop() is some(whole) {
    invariant @cache.size >= @size() and @stale.is_prefix_of(plan)

    // Working out a fold changes no pointer, and leaves the cache right.
    invariant trees.is_sound() and trees.only_gains_folds(old trees, M.kind) and @matches(trees)
    invariant every at in @stale.size..plan.size { is_ready(trees, M.kind, plan[at]) }

    proof parts_are_ready(old trees, trees, M.kind, plan, @stale.size)
    @work_out(edit trees, whole)
  }

  if listed > max_idle_stale { @stale = [] }
}

inline fn Folds.grow_cache(edit self) {
  proved require @size() <= 1 << 32
  claim @cache.size >= @size() and @cache.size >= old @cache.size
  claim every id in 0..old @cache.size { identical(@cache[id], (old @cache)[id]) }

  for id in @cache.size..@size() {
    @cache.push([@values.single(Id(id)), @values.single(Id(id))])
  }
}

// Lists the stale parts of each stale fold, after it.
inline fn Folds.request_parts(edit self, trees: Trees) {
  proved require @is_within(trees.size())
  claim @is_within(trees.size()) and (old @stale).is_prefix_of(@stale)
  claim every at in 0..@stale.size { has_parts_planned(trees, M.kind, @stale, at) }

  var next = 0
  while next < @stale.size {
    // Each fold before `next` has had its stale parts listed.
    invariant every at in 0..next { has_parts_planned(trees, M.kind, @stale, at) }

    whole = @stale[next]
    @request(trees, whole.before(trees))
    @request(trees, whole.after(trees))

    next += 1
  }
}

inline fn Folds.work_out(edit self, edit trees: Trees, whole: Reading) {
  proved require whole.id < trees.size() == @size() and @size() <= @cache.size
  proved require trees.is_sound() and @matches(trees)
  proved require is_ready(trees, M.kind, whole.before(trees))
    and is_ready(trees, M.kind, whole.after(trees))
  claim trees.is_sound() and trees.only_gains_folds(old trees, M.kind)
  claim @matches(trees) and is_ready(trees, M.kind, whole)

  @cache[whole.id][whole.start] = @fold_of_parts(trees, whole)
  trees.note_fold(whole.id, M.kind, whole.start)
  prove every id in 0..trees.size() {
    every start: Side { @is_right(trees, @values, id, start) }
  } by {
    prove (old self).is_right(old trees, @values, id, start)
    unfold trees.cached_span(id, M.kind, start)
    unfold (old trees).cached_span(id, M.kind, start)
  }
}

inline fn Folds.fold_of_parts(self, trees: Trees, whole: Reading) -> M.Total {
  proved require whole.id < trees.size() == @size() and trees.is_sound() and @matches(trees)
  proved require is_ready(trees, M.kind, whole.before(trees))
    and is_ready(trees, M.kind, whole.after(trees))
  claim @is_fold(span_of(trees, whole), result)

  proof whole.span_splits(trees)

  // Without these, the proof takes a long search for each value type.
  proof {
    @ready_fold_is_right(trees, whole.before(trees))
    @ready_fold_is_right(trees, whole.after(trees))
  }

  id = whole.id
  match (whole.before(trees), whole.after(trees)) {
    (some(first), some(last)) => {
      half = @values.append(@cached(first), id, proof_only(first.run(trees)))
      @append(trees, half, last, proof_only(Run { nodes: span_of(trees, first) + [Int(id)] }))
    }
    (some(first), none) => @values.append(@cached(first), id, proof_only(first.run(trees)))
    (none, some(last)) => @values.prepend(id, @cached(last), proof_only(last.run(trees)))
    (none, none) => @values.single(id)
  }
}

// Puts a cached fold before `total`, which is the fold of `run`.
inline fn Folds.prepend(
  self,
  trees: Trees,
  part: Reading,
  total: M.Total,
  run: ProofOnly<Run>,
) -> M.Total {
  proved require @holds(trees, part) and @is_fold(run.nodes, total)
  claim @is_fold(prepended(trees, part, run.nodes), result)

  @values.join(@cached(part), total, proof_only(part.run(trees)), run)
}

// Puts a cached fold after `total`, which is the fold of `run`.
inline fn Folds.append(
  self,
  trees: Trees,
  total: M.Total,
  part: Reading,
  run: ProofOnly<Run>,
) -> M.Total {
  proved require @holds(trees, part) and @is_fold(run.nodes, total)
  claim @is_fold(appended(trees, run.nodes, part), result)

  @values.join(total, @cached(part), run, proof_only(part.run(trees)))
}

fn Folds.cached(self, reading: Reading) -> read M.Total {
  proved require reading.id < @cache.size

  @cache[reading.id][reading.start]
}
