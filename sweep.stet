// Shares work among a run of folds that have one end in common, such as from a root to every node.
//
// It keeps the fold between that end, the anchor, and each node that the run has reached. Those
// nodes are always a connected part of the tree. So if a node is next to one of them, its path goes
// through that one, and its fold takes a single `combine`.

import ./folds { Folds }
import ./flags { Side }
import ./splay { Id, Trees, max_walk }

// A sweep starts after this many folds in a row have shared an end.
const min_run = 4

// The first one needs a longer run in a large forest, since it takes memory for every node.
const nodes_per_first_fold = 1024

// After a fold that it couldn't help with, a sweep sits out some more, up to this many.
const max_pause = 255

type Pause = Int where 0 <= it <= max_pause

type Mark {
  // A node that this one has a link with, or else this node.
  neighbor: Id,

  // The last round that reached the node, or 0.
  round: u32 = 0,
}

pub type Sweep<T: Owned + Copy> {
  // The last fold's start and end, and how many folds before it in a row had each of those.
  last_from: Id = 0,
  last_to: Id = 0,
  from_run: Int = 0,
  to_run: Int = 0,

  // While there's an anchor, `folds` has the fold of every node whose mark has this round.
  anchor: Id? = none,
  round: u32 = 0,
  marks: List<Mark> = [],
  folds: List<T> = [],

  // This is 0 if the folds start at the anchor, and 1 if they end there.
  anchor_end: Side = 0,

  pause: Pause = 0,
  pause_left: Pause = 0,
}
  claim @folds.size == @marks.size
  claim every mark in @marks { mark.neighbor < @marks.size }

pub fn Sweep.new() -> Sweep<T> { Sweep {} }

// The number of nodes that it has room for.
pub fn Sweep.size(self) -> Size { @marks.size }

// Links and re-rooting change no path, so only new values and cuts end a sweep.
pub fn Sweep.note_new_value(edit self) { @stop() }

pub fn Sweep.note_cut(edit self, a: Id, b: Id) {
  @stop()
  for id in [a, b] {
    if id < @marks.size { @marks[id].neighbor = id }
  }
}

fn Sweep.stop(edit self) { (@anchor, @from_run, @to_run) = (none, 0, 0) }

// Folds a path whose far end has been reached, or is next to a node that has. That's the usual
// case, and it's apart from `search` so that it compiles to a small function.
pub inline fn Sweep.step(edit self, values: Folds<T>, from: Id, to: Id) -> T? {
  proved require @size() <= values.size()

  far = try @far_end(from, to)
  mark = @marks[far]
  if mark.round == @round { return @folds[far] }
  if @marks[mark.neighbor].round != @round { return none }

  // Reading this back from `folds` would make the caller wait for the store.
  total = @extended(values, mark.neighbor, far)
  @keep(far, total)
  total
}

// Tries a path that `step` couldn't fold, and returns none if the sweep can't help with it.
pub fn Sweep.search(edit self, edit trees: Trees, values: Folds<T>, from: Id, to: Id) -> T? {
  proved require @size() <= values.size() == trees.size()
  proved require from < trees.size() and to < trees.size()
  proved require trees.is_sound()
  claim trees.is_sound() and trees.shape() == (old trees).shape()
  claim @size() <= values.size()
  claim trees.keeps_folds_true(old trees)

  far = @far_end(from, to) else {
    @watch(values, from, to)
    return none
  }

  if @climb(edit trees, values, far) { @folds[far] } else { none }
}

// If a path has the anchor at the right end, this is its other end, provided there's room for that.
inline fn Sweep.far_end(self, from: Id, to: Id) -> Id? {
  (near, far) = if @anchor_end == 0 { (from, to) } else { (to, from) }
  if @anchor == near and far < @marks.size { far } else { none }
}

// Starts a sweep if enough folds in a row have shared an end.
inline fn Sweep.watch(edit self, values: Folds<T>, from: Id, to: Id) {
  proved require @size() <= values.size() <= 1 << 32 and from < values.size() and to < values.size()
  claim @size() <= values.size()

  if from == @last_from { @from_run += 1 } else { @from_run = 0 }
  if to == @last_to { @to_run += 1 } else { @to_run = 0 }
  (@last_from, @last_to) = (from, to)
  needed = min_run + (values.size() - @marks.size) / nodes_per_first_fold
  if @from_run >= needed {
    @start(values, from, 0)
  } else if @to_run >= needed {
    @start(values, to, 1)
  }
}

fn Sweep.start(edit self, values: Folds<T>, anchor: Id, end: Side) {
  proved require @size() <= values.size() <= 1 << 32 and anchor < values.size()
  claim @size() == values.size()

  if @round == u32.max_value() {
    for edit mark in @marks { mark.round = 0 }
    @round = 0
  }

  for id in @marks.size..values.size() {
    @marks.push(Mark { neighbor: Id(id) })
    @folds.push(values.value(Id(id)))
  }

  (@anchor, @anchor_end, @from_run, @to_run) = (anchor, end, 0, 0)
  @round += 1
  @keep(anchor, values.value(anchor))
}

// The fold of a node whose neighbor has been reached.
inline fn Sweep.extended(self, values: Folds<T>, neighbor: Id, id: Id) -> T {
  proved require neighbor < @size() and id < values.size()

  if @anchor_end == 0 {
    values.combiner.join(@folds[neighbor], values.value(id))
  } else {
    values.combiner.join(values.value(id), @folds[neighbor])
  }
}

inline fn Sweep.keep(edit self, id: Id, take total: T) {
  proved require id < @size()

  @folds[id] = total
  @marks[id].round = @round
}

// Looks for a near ancestor that has been reached, and comes back down from it.
fn Sweep.climb(edit self, edit trees: Trees, values: Folds<T>, id: Id) -> Bool {
  proved require id < @size() <= values.size() == trees.size()
  proved require trees.is_sound()
  claim trees.is_sound() and trees.shape() == (old trees).shape()
  claim trees.keeps_folds_true(old trees)

  if @pause_left > 0 {
    @pause_left -= 1
    return false
  }

  var path = [id; max_walk + 1]
  for step in 0..max_walk {
    invariant trees.is_sound() and trees.shape() == (old trees).shape()
    invariant trees.keeps_folds_true(old trees)

    parent = trees.previous(path[step]) else break
    if parent >= @marks.size { break }
    @marks[path[step]].neighbor = parent
    path[step + 1] = parent
    if @marks[parent].round == @round {
      for below in reverse 0..=step {
        @keep(path[below], @extended(values, path[below + 1], path[below]))
      }

      @pause = 0
      return true
    }
  }

  @pause = min(2 * @pause + 1, max_pause)
  @pause_left = @pause
  false
}
