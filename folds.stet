// The nodes' values, and a cache of each splay subtree's fold in both directions.
//
// A change to a splay tree only marks folds as out of date. They're worked out when a query needs
// them, and just in the direction that it needs, so no other call has to run `combine`. Each one
// that's worked out is paid for by the step that marked it.

import ./splay { Id, Side, Trees, is_within, opposite }

// `folds[side]` reads the node's subtree starting from that side. It only means something while the
// node's flags say `has_fold(side)`.
pub type Cell<T: Owned + Copy> { value: T, folds: [T; 2] }

pub type Folds<T: Owned + Copy> { combine: fn(T, T) -> T, pub readonly cells: List<Cell<T>> }

pub fn Folds.new(take combine: fn(T, T) -> T) -> Folds<T> { Folds { combine, cells: [] } }

pub fn Folds.add(edit self, take value: T) { @cells.push(Cell { folds: [value, value], value }) }

pub fn Folds.value(self, id: Id) -> read T {
  proved require id < @cells.size

  @cells[id].value
}

pub fn Folds.set_value(edit self, edit trees: Trees, id: Id, take value: T) {
  proved require id < @cells.size and @cells.size == trees.size()

  // At the top, a node's value is in no fold but its own.
  trees.splay(id)
  trees.forget_folds(id)
  @cells[id].value = value
}

// Folds a route that goes up the whole path of `climb`, through `turn`, and then down the rest of
// the path that `turn` is in. Both are tops, and `climb` hangs from `turn`.
pub fn Folds.fold_route(edit self, edit trees: Trees, climb: Id?, turn: Id) -> T {
  proved require @cells.size == trees.size()
  proved require is_within(climb, @cells.size) and turn < @cells.size

  up = climb.map(top => Reading { id: top, start: opposite(trees.flags[top].mirror()) })
  down = Reading { id: turn, start: trees.flags[turn].mirror() }.after(trees)
  if up is some(reading) { @refresh(edit trees, reading) }
  if down is some(reading) { @refresh(edit trees, reading) }
  @combine_around(up, turn, down)
}

// A subtree, and the side that it's read from.
type Reading { id: Id, start: Side }

// What's read before the subtree's own node.
fn Reading.before(self, trees: Trees) -> Reading? {
  proved require @id < trees.size()

  @child(trees, @start)
}

// What's read after the subtree's own node.
fn Reading.after(self, trees: Trees) -> Reading? {
  proved require @id < trees.size()

  @child(trees, opposite(@start))
}

fn Reading.child(self, trees: Trees, side: Side) -> Reading? {
  proved require @id < trees.size()

  id = try trees.child(@id, side)
  Reading { id, start: @start ^ trees.flags[id].mirror() }
}

fn Reading.is_cached(self, trees: Trees) -> Bool {
  proved require @id < trees.size()

  trees.flags[@id].has_fold(@start)
}

// Brings a subtree's fold up to date, children first. A splay tree can be as deep as it's large, so
// this climbs back by the links and doesn't recurse.
fn Folds.refresh(edit self, edit trees: Trees, whole: Reading) {
  proved require whole.id < @cells.size and @cells.size == trees.size()

  var at = whole
  while not at.is_cached(trees) {
    before = at.before(trees)
    after = at.after(trees)
    if before is some(part) and not part.is_cached(trees) {
      at = part
    } else if after is some(part) and not part.is_cached(trees) {
      at = part
    } else {
      @cells[at.id].folds[at.start] = @combine_around(before, at.id, after)
      trees.note_fold(at.id, at.start)
      if at.id == whole.id { return }
      at = Reading { id: trees.above[at.id], start: at.start ^ trees.flags[at.id].mirror() }
    }
  }
}

// Combines a node's value with the cached folds on each side of it.
fn Folds.combine_around(self, before: Reading?, id: Id, after: Reading?) -> T {
  proved require id < @cells.size
  proved require is_within(before?.id, @cells.size) and is_within(after?.id, @cells.size)

  value = @value(id)
  match (before, after) {
    (some(first), some(last)) => @combine(@combine(@cached(first), value), @cached(last))
    (some(first), none) => @combine(@cached(first), value)
    (none, some(last)) => @combine(value, @cached(last))
    (none, none) => value
  }
}

fn Folds.cached(self, reading: Reading) -> read T {
  proved require reading.id < @cells.size

  @cells[reading.id].folds[reading.start]
}
