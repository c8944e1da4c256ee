// All that a forest keeps for its links' values, once it has any.

import ./combiner { Combiner }
import ./fold_state { FoldState }
import ./link_values { LinkValues, Stretch }
import ./measure { Measure }
import ./shape { Shape, no_node }
import ./splay { Id, Trees }

pub type Links<T: Owned + Copy> { state: FoldState<LinkValues<T>> }

internal fn Links.new(take combiner: Combiner<T>, trees: ProofOnly<Trees>) -> Links<T> {
  proved require trees.has_no_folds(:links)
  claim result.matches(trees) and identical(result.values().combiner, old combiner)
  claim every from: Id {
    every to: Id { result.values().between(from, to) is none }
  }

  Links { state: FoldState.new(LinkValues.new(combiner)) }
}

// The value for going from one node to another, if they have a link with values.
internal inline fn Links.get(self, from: Id, to: Id) -> read T? { @state.values().get(from, to) }

// Gives values to a link that the sweep can't have crossed, such as a new one. The sweep goes on.
internal fn Links.add(
  edit self,
  edit trees: Trees,
  child: Id,
  parent: Id,
  take up: T,
  take down: T,
) {
  proved require trees.is_sound() and @matches(trees) and trees.shape().is_linked(child, parent)
  proved require not @may_have_crossed(child, parent)
  claim trees.is_sound()
    and trees.shape() == (old trees).shape()
    and trees.keeps_folds_true(old trees)
  claim @matches(trees) and @values().keeps_all_but((old self).values(), child, parent)
  claim identical(@values().between(child, parent), some(old up))
  claim identical(@values().between(parent, child), some(old down))

  @make_room(trees)
  spec before = @values()
  trees.forget_folds(child)
  @state.values().set(child, parent, up, down)
  proof @state.cache_ignores_change(before, trees, child)
  spec unreached = if @state.has_reached(child) { parent } else { child }
  proof @state.sweep_ignores_change(before, trees.shape(), unreached)
}

// Gives any link new values, which ends the sweep.
internal inline fn Links.set(
  edit self,
  edit trees: Trees,
  child: Id,
  parent: Id,
  take up: T,
  take down: T,
) {
  proved require trees.is_sound() and @matches(trees) and trees.shape().is_linked(child, parent)

  @state.end_sweep()
  @add(edit trees, child, parent, up, down)
}

// Drops the values of a link that the trees have just lost, which ends the sweep.
internal fn Links.note_cut(
  edit self,
  edit trees: Trees,
  child: Id,
  parent: Id,
  before: ProofOnly<Shape>,
) {
  proved require before.parent(child) == Int(parent) and trees.shape() == before.cut(child)
  proved require trees.is_sound() and @state.cache_matches(trees) and @fits(before)
  claim trees.is_sound()
    and trees.shape() == (old trees).shape()
    and trees.keeps_folds_true(old trees)
  claim @matches(trees) and @values().keeps_all_but((old self).values(), child, parent)
  claim @values().between(child, parent) is none and @values().between(parent, child) is none

  trees.forget_folds(child)
  @state.values().remove(child, parent)
  @state.note_cut(child, parent)
  proof @state.cache_ignores_change((old self).values(), trees, child)
}

// Returns none if the nodes are in different trees.
internal inline fn Links.fold(edit self, edit trees: Trees, from: Id, to: Id) -> Stretch<T>? {
  proved require trees.is_sound() and @matches(trees) and from < trees.size() and to < trees.size()

  if @state.step(from, to, proof_only(trees.shape())) is some(whole) { return whole }
  @search(edit trees, from, to)
}

// This is apart from `fold`, so that a fold in a run compiles to a small function.
fn Links.search(edit self, edit trees: Trees, from: Id, to: Id) -> Stretch<T>? {
  proved require trees.is_sound() and @matches(trees) and from < trees.size() and to < trees.size()
  proved require not @state.knows(from, to)
  claim trees.is_sound() and trees.shape() == (old trees).shape()
  claim @matches(trees) and trees.keeps_cache_true(old trees, :nodes)
  claim @values().keeps_all_but((old self).values(), no_node, no_node)
  claim @state.is_answer(trees.shape(), from, to, result)

  @make_room(trees)
  @state.search(edit trees, from, to)
}

// Makes room for the nodes that have been added since it last did, so that `Forest.add` doesn't
// have to.
fn Links.make_room(edit self, trees: Trees) {
  proved require trees.is_sound() and @matches(trees)
  claim @matches(trees) and @state.size() == trees.size()
  claim @values().keeps_all_but((old self).values(), no_node, no_node)

  @state.values().grow_to(trees.size())
  proof @state.cache_ignores_change((old self).values(), trees, no_node)
  proof @state.sweep_ignores_change((old self).values(), trees.shape(), no_node)
}

pub spec fn Links.values(self) -> LinkValues<T> { @state.values() }

pub spec fn Links.matches(self, trees: Trees) -> Bool {
  @state.cache_matches(trees) and @fits(trees.shape())
}

pub spec fn Links.fits(self, shape: Shape) -> Bool {
  @values().fits(shape) and @state.sweep_matches(shape)
}

pub spec fn Links.may_have_crossed(self, a: Id, b: Id) -> Bool {
  @state.has_reached(a) and @state.has_reached(b)
}

// New nodes, new links and re-rooting leave the values on links, and a sweep right.
pub proof fn Links.outlasts(self, before: Shape, shape: Shape) {
  require @fits(before) and before.size() <= shape.size() and shape.has_links_of(before)
  claim @fits(shape)

  @values().outlasts(before, shape)
  @state.outlasts(before, shape)
}
