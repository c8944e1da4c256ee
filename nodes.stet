// All that a forest keeps for its nodes' values.

import ./combiner { Combiner }
import ./fold_state { FoldState }
import ./node_values { NodeValues }
import ./shape { Shape }
import ./splay { Id, Trees }

pub type Nodes<T: Owned + Copy> { state: FoldState<NodeValues<T>> }

internal fn Nodes.new(take combine: fn(T, T) -> T) -> Nodes<T> {
  Nodes { state: FoldState.new(NodeValues.new(combine)) }
}

internal inline fn Nodes.size(self) -> Size { @state.size() }

internal inline fn Nodes.combiner(self) -> read Combiner<T> { @state.values().combiner }

internal inline fn Nodes.get(self, id: Id) -> read T {
  proved require id < @size()

  @state.values().items[id]
}

// Gives a value to the node that the trees have just gained. It's on no path yet.
internal inline fn Nodes.add(edit self, take value: T, trees: ProofOnly<Trees>) {
  spec id = (old self).size()

  proved require trees.is_sound() and @matches(trees)
  proved require trees.size() == @size() + 1 and not trees.has_any_fold(@size())
  claim @matches(trees) and identical(@values().items, (old self).values().items + [old value])

  @state.values().add(value)
  proof @state.cache_ignores_change((old self).values(), trees, id)
  proof @state.sweep_ignores_change((old self).values(), trees.shape(), id)
}

// Replaces a node's value, which ends the sweep.
internal inline fn Nodes.set(edit self, edit trees: Trees, id: Id, take value: T) {
  proved require trees.is_sound() and @matches(trees) and id < @size()
  claim trees.is_sound() and trees.shape() == (old trees).shape()
  claim @matches(trees) and trees.keeps_folds_true(old trees)
  claim identical(@values().items, (old self).values().items.with_item_at(id, old value))

  @state.values().set(id, value)
  trees.forget_folds(id)
  proof @state.cache_ignores_change((old self).values(), trees, id)
  @state.end_sweep()
}

// The trees have just lost a link, which ends the sweep.
internal inline fn Nodes.note_cut(edit self, child: Id, parent: Id) {
  @state.note_cut(child, parent)
}

// Returns none if the nodes are in different trees.
internal inline fn Nodes.fold(edit self, edit trees: Trees, from: Id, to: Id) -> T? {
  proved require trees.is_sound() and @matches(trees) and @size() == trees.size()
  proved require from < trees.size() and to < trees.size()

  if @state.step(from, to, proof_only(trees.shape())) is some(total) { return total }
  @state.search(edit trees, from, to)
}

pub spec fn Nodes.values(self) -> NodeValues<T> { @state.values() }

pub spec fn Nodes.matches(self, trees: Trees) -> Bool { @state.matches(trees) }

// New nodes, new links and re-rooting leave a sweep right.
pub proof fn Nodes.outlasts(self, before: Shape, shape: Shape) {
  require @state.sweep_matches(before)
  require before.size() <= shape.size() and shape.has_links_of(before)
  claim @state.sweep_matches(shape)

  @state.outlasts(before, shape)
}
