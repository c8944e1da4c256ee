// All that a forest keeps for its links' values, once it has any.

import ./combiner { Combiner }
import ./folds { Folds }
import ./link_values { LinkValues }
import ./measure { Measure }
import ./shape { Shape, no_node }
import ./splay { Id, Trees }
import ./sweep { Sweep }

pub type Links<T: Owned + Copy> { pub folds: Folds<LinkValues<T>>, pub sweep: Sweep<LinkValues<T>> }

pub spec fn Links.values(self) -> LinkValues<T> { @folds.values }

pub spec fn Links.matches(self, trees: Trees) -> Bool {
  @folds.matches(trees) and @fits(trees.shape())
}

pub spec fn Links.fits(self, shape: Shape) -> Bool {
  @values().fits(shape)
    and @sweep.size() <= @folds.size() <= shape.size()
    and @sweep.matches(@values(), shape)
}

// New nodes, new links and re-rooting leave the values on links, and a sweep right.
pub proof fn Links.outlasts(self, before: Shape, shape: Shape) {
  require @fits(before) and before.size() <= shape.size() and shape.has_links_of(before)
  claim @fits(shape)

  @values().outlasts(before, shape)
  @sweep.outlasts(@values(), before, shape)
}

internal fn Links.new(take combiner: Combiner<T>, trees: ProofOnly<Trees>) -> Links<T> {
  proved require trees.has_no_folds(:links)
  claim result.matches(trees) and identical(result.values().combiner, old combiner)
  claim every from: Id {
    every to: Id { result.values().between(from, to) is none }
  }

  Links { folds: Folds.new(LinkValues.new(combiner)), sweep: Sweep.new() }
}

// Makes room for the nodes that have been added since it last did, so that `add` doesn't have to.
internal fn Links.make_room(edit self, trees: Trees) {
  proved require trees.is_sound() and @matches(trees)
  claim @matches(trees) and @folds.size() == trees.size()
  claim @values().keeps_all_but((old self).values(), no_node, no_node)

  @folds.values.grow_to(trees.size())
  proof @folds.still_matches(old @folds.values, trees, no_node)
  proof @sweep.ignores_change(old @folds.values, @values(), trees.shape(), no_node)
}

// If the sweep may have crossed the link, the caller has to end it first. It can't have crossed a
// new one.
internal fn Links.set(
  edit self,
  edit trees: Trees,
  child: Id,
  parent: Id,
  take up: T,
  take down: T,
) {
  proved require trees.is_sound() and @matches(trees) and trees.shape().is_linked(child, parent)
  proved require not (@sweep.has_reached(child) and @sweep.has_reached(parent))
  claim trees.is_sound()
    and trees.shape() == (old trees).shape()
    and trees.keeps_folds_true(old trees)
  claim @matches(trees) and @values().keeps_all_but((old self).values(), child, parent)
  claim identical(@values().between(child, parent), some(old up))
  claim identical(@values().between(parent, child), some(old down))

  @make_room(trees)
  spec before = @values()
  trees.forget_folds(child)
  @folds.values.set(child, parent, up, down)
  proof @folds.still_matches(before, trees, child)
  spec unreached = if @sweep.has_reached(child) { parent } else { child }
  proof @sweep.ignores_change(before, @values(), trees.shape(), unreached)
}

// Drops the values of a link that the trees have just lost.
internal fn Links.note_cut(
  edit self,
  edit trees: Trees,
  child: Id,
  parent: Id,
  before: ProofOnly<Shape>,
) {
  proved require before.parent(child) == Int(parent) and trees.shape() == before.cut(child)
  proved require trees.is_sound() and @folds.matches(trees) and @fits(before)
  claim trees.is_sound()
    and trees.shape() == (old trees).shape()
    and trees.keeps_folds_true(old trees)
  claim @matches(trees) and @values().keeps_all_but((old self).values(), child, parent)
  claim @values().between(child, parent) is none and @values().between(parent, child) is none

  trees.forget_folds(child)
  @folds.values.remove(child, parent)
  @sweep.note_cut(child, parent)
  proof @folds.still_matches(old @folds.values, trees, child)
}
