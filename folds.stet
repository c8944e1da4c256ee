// The nodes' values, and a cache of each splay subtree's fold in both directions.
//
// A change to a splay tree only marks folds as out of date. They're worked out when a query needs
// them, and just in the direction that it needs, so no other call has to run `combine`. Each one
// that's worked out is paid for by the step that marked it.

import ./flags { Side, flip, opposite }
import ./splay { Id, Trees, is_within }
import ./trail { Route, Trail }

// A list of stale folds that has grown longer than this is freed, since few queries need one.
const max_idle_stale = 1024

pub type Folds<T: Owned + Copy> {
  combine: fn(T, T) -> T,
  values: List<T> = [],

  // `cache[id][side]` reads a node's subtree starting from that side. It only means something while
  // the node's flags say `has_fold(side)`. The list only grows when a fold is stored, so a forest
  // that has never folded through a splay tree has none.
  cache: List<[T; 2]> = [],

  // The folds that the current query has to work out, each before those of its children.
  stale: List<Reading> = [],
}
  claim every reading in @stale { reading.id < @values.size }

// The cache has room for every fold that the trees say is in it.
pub spec fn Folds.covers(self, trees: Trees) -> Bool {
  every id in 0..trees.size() {
    if trees.has_any_fold(id) { id < @cache.size }
  }
}

pub fn Folds.new(take combine: fn(T, T) -> T) -> Folds<T> { Folds { combine } }

pub fn Folds.size(self) -> Size { @values.size }

pub fn Folds.add(edit self, take value: T) { @values.push(value) }

pub fn Folds.value(self, id: Id) -> read T {
  proved require id < @values.size

  @values[id]
}

// The caller has to forget the folds that the old value was in.
pub fn Folds.set_value(edit self, id: Id, take value: T) {
  proved require id < @values.size

  @values[id] = value
}

// Every call of `combine` goes through this, so that a claim can say which functions make them.
pub inline fn Folds.join(self, first: T, second: T) -> T { @combine(first, second) }

pub inline fn Folds.prefetch(self, id: Id) { @values.prefetch(id) }

// Folds the path between the nodes that two trails start from, if they're in the same tree.
pub fn Folds.fold(edit self, edit trees: Trees, from: Trail, to: Trail) -> T? {
  proved require 0 < @size() == trees.size()
  proved require from.is_within(trees.size()) and to.is_within(trees.size())
  proved require @covers(trees)
  proved require trees.is_sound()
  claim trees.is_sound() and trees.shape() == (old trees).shape()
  claim @covers(trees)

  (from_step, to_step) = try from.meet(to)
  var back = Route.new(), forth = Route.new()
  back.follow(trees, from, from_step)
  forth.follow(trees, to, to_step)

  // Everything is asked for before any of it is used, so that the waits for memory overlap.
  @request_all(trees, back, 1)
  @request_all(trees, forth, 0)
  if not @stale.is_empty() { @refresh(edit trees) }

  var total: T = @value(from.ids[from_step])
  for stop in 0..back.size {
    if subtree(trees, back, stop, 1) is some(part) { total = @join(@cached(part), total) }
    total = @join(@value(back.ids[stop]), total)
  }

  for stop in 0..forth.size {
    if subtree(trees, forth, stop, 0) is some(part) { total = @join(total, @cached(part)) }
    total = @join(total, @value(forth.ids[stop]))
  }

  total
}

// A subtree, and the side that it's read from.
type Reading { id: Id, start: Side }

// The subtree at one of a route's stops. It's read against the route if `mirror` is 1.
inline fn subtree(trees: Trees, route: Route, stop: Int, mirror: Side) -> Reading? {
  proved require 0 <= stop < route.size and route.is_within(trees.size())

  side = route.sides[stop]
  Reading { id: route.ids[stop], start: flip(side, mirror) }.child(trees, side)
}

// What's read before the subtree's own node.
inline fn Reading.before(self, trees: Trees) -> Reading? {
  proved require @id < trees.size()

  @child(trees, @start)
}

// What's read after the subtree's own node.
inline fn Reading.after(self, trees: Trees) -> Reading? {
  proved require @id < trees.size()

  @child(trees, opposite(@start))
}

inline fn Reading.child(self, trees: Trees, side: Side) -> Reading? {
  proved require @id < trees.size()

  id = try trees.child(@id, side)
  Reading { id, start: flip(@start, trees.flags[id].mirror()) }
}

// The subtree is empty, or its fold is cached.
spec fn is_ready(trees: Trees, subtree: Reading?) -> Bool {
  if subtree is some(part) { trees.has_fold(part.id, part.start) } else { true }
}

inline fn Folds.request_all(edit self, trees: Trees, route: Route, mirror: Side) {
  proved require @size() == trees.size() and route.is_within(trees.size())
  claim @stale.size >= old @stale.size
  claim every stop in 0..route.size {
    is_ready(trees, subtree(trees, route, stop, mirror)) or not @stale.is_empty()
  }

  for stop in 0..route.size { @request(trees, subtree(trees, route, stop, mirror)) }
}

// Starts to load a subtree's fold, and lists it if it's out of date.
inline fn Folds.request(edit self, trees: Trees, subtree: Reading?) {
  proved require @size() == trees.size() and is_within(subtree?.id, trees.size())

  part = subtree else return
  @cache.prefetch(part.id)
  if not trees.flags[part.id].has_fold(part.start) {
    trees.children.prefetch(part.id)
    @prefetch(part.id)
    @stale.push(part)
  }
}

// Works out the stale folds, and those that they need. A splay tree can be as deep as it's large,
// so this doesn't recurse.
fn Folds.refresh(edit self, edit trees: Trees) {
  proved require @size() == trees.size()
  proved require trees.is_sound()
  claim trees.is_sound() and trees.shape() == (old trees).shape()
  claim @cache.size >= @size()

  for id in @cache.size..@values.size { @cache.push([@values[id], @values[id]]) }

  var next = 0
  while next < @stale.size {
    whole = @stale[next]
    @request(trees, whole.before(trees))
    @request(trees, whole.after(trees))
    next += 1
  }

  while @stale.pop() is some(whole) {
    invariant trees.is_sound() and trees.layout == old trees.layout

    value = @value(whole.id)
    @cache[whole.id][whole.start] = match (whole.before(trees), whole.after(trees)) {
      (some(first), some(last)) => @join(@join(@cached(first), value), @cached(last))
      (some(first), none) => @join(@cached(first), value)
      (none, some(last)) => @join(value, @cached(last))
      (none, none) => value
    }

    trees.note_fold(whole.id, whole.start)
  }

  if next > max_idle_stale { @stale = [] }
}

fn Folds.cached(self, reading: Reading) -> read T {
  proved require reading.id < @cache.size

  @cache[reading.id][reading.start]
}
