// Some values, with the cache and the sweep that make their folds fast. A forest has one of these
// for its nodes, in Nodes, and one for its links, in Links.
//
// Only those two types change the values. Each of their methods forgets the cached folds and ends
// the sweep if it has to, so their callers never do.

import ./folds { Folds }
import ./measure { Measure }
import ./shape { Shape }
import ./splay { Id, Trees }
import ./sweep { Sweep }
import ./trail { Trail, find_trails }

pub type FoldState<M: Measure> { folds: Folds<M>, sweep: Sweep<M> }

internal fn FoldState.new(take values: M) -> FoldState<M> {
  FoldState { folds: Folds.new(values), sweep: Sweep.new() }
}

internal inline fn FoldState.values(self) -> edit M { @folds.values }

internal inline fn FoldState.size(self) -> Size { @folds.size() }

// Answers a fold if the sweep can in one step. Otherwise it returns none, and `search` has to.
internal inline fn FoldState.step(
  edit self,
  from: Id,
  to: Id,
  shape: ProofOnly<Shape>,
) -> M.Total? {
  proved require @sweep_matches(shape)

  @sweep.step(@folds.values, from, to, shape)
}

// Answers any other fold. It returns none if the nodes are in different trees.
internal fn FoldState.search(edit self, edit trees: Trees, from: Id, to: Id) -> M.Total? {
  proved require trees.is_sound() and @matches(trees) and @size() == trees.size()
  proved require from < trees.size() and to < trees.size() and not @knows(from, to)
  claim trees.is_sound() and trees.shape() == (old trees).shape()
  claim @matches(trees) and trees.keeps_cache_true(old trees, M.kind.other())
  claim @is_answer(trees.shape(), from, to, result)

  if @sweep.search(edit trees, @folds.values, from, to) is some(total) { return total }
  var up = Trail.new(), down = Trail.new()
  find_trails(edit trees, from, to, edit up, edit down, (climbed, id) => {
    climbed.prefetch(id)
    @folds.values.prefetch(id)
  })

  @folds.fold(edit trees, up, down)
}

internal inline fn FoldState.end_sweep(edit self) { @sweep.stop() }

// Ends the sweep too.
internal inline fn FoldState.note_cut(edit self, a: Id, b: Id) { @sweep.note_cut(a, b) }

pub spec fn FoldState.matches(self, trees: Trees) -> Bool {
  @cache_matches(trees) and @sweep_matches(trees.shape())
}

pub spec fn FoldState.cache_matches(self, trees: Trees) -> Bool { @folds.matches(trees) }

pub spec fn FoldState.sweep_matches(self, shape: Shape) -> Bool {
  @sweep.size() <= @folds.size() <= shape.size() and @sweep.matches(@folds.values, shape)
}

pub spec fn FoldState.knows(self, from: Id, to: Id) -> Bool { @sweep.knows(from, to) }

pub spec fn FoldState.has_reached(self, id: Int) -> Bool { @sweep.has_reached(id) }

pub spec fn FoldState.is_answer(self, shape: Shape, from: Id, to: Id, answer: M.Total?) -> Bool {
  total = answer else return not shape.is_connected(from, to)
  @folds.values.is_answer(shape, from, to, total)
}

// New nodes, new links and re-rooting leave a sweep right.
pub proof fn FoldState.outlasts(self, before: Shape, shape: Shape) {
  require @sweep_matches(before) and before.size() <= shape.size() and shape.has_links_of(before)
  claim @sweep_matches(shape)

  @sweep.outlasts(@folds.values, before, shape)
}

// A change to the values leaves the cache right, if it's at a node that's in no cached fold.
pub proof fn FoldState.cache_ignores_change(self, before: M, trees: Trees, id: Int) {
  require @folds.matches_values(trees, before) and @folds.values.differs_only_at(before, id)
  require trees.is_sound() and not trees.has_any_fold(id)
  claim @cache_matches(trees)

  @folds.still_matches(before, trees, id)
}

// It leaves the sweep right, if it's at a node that the sweep hasn't reached.
pub proof fn FoldState.sweep_ignores_change(self, before: M, shape: Shape, id: Int) {
  require @sweep.matches(before, shape) and @folds.values.differs_only_at(before, id)
  require not @has_reached(id)
  claim @sweep.matches(@folds.values, shape)

  @sweep.ignores_change(before, @folds.values, shape, id)
}
