// What a fold combines along a path. The cache of folds and the sweeps only know it by this trait.

import ./flags { Kind }
import ./shape { Shape }
import ./splay { Id }

// Which way a fold reads a path, as seen from a node at one end of it: away from that node, or
// toward it.
pub type Direction = outward | inward

// Some nodes in a row. A ProofOnly list's own Ints would have to be proved to fit in 64 bits.
pub spec data Run { nodes: List<Int> }

// The claims have conditions in place of `proved require`, which the prover can't check on a member
// if `combine` builds a text or a list.
internal trait Measure {
  // What a path comes to.
  type Total: Owned + Copy

  // The flags that say which of its folds are cached.
  const kind: Kind

  spec is_fold(self, path: [Int], total: Self.Total) -> Bool

  // Any path that was folded before has the same fold now, unless it has this node.
  spec differs_only_at(self, before: Self, id: Int) -> Bool

  // Says that of one fold. It's a spec function because a trait can't have a lemma.
  spec keeps_fold(self, before: Self, id: Int, path: [Int], total: Self.Total) -> Bool
    require @differs_only_at(before, id) and before.is_fold(path, total) and not path.has(id)
    claim result and @is_fold(path, total)

  // The number of nodes.
  node_count(self) -> Size

  // Starts to load what a node adds to a fold.
  prefetch(self, id: Id)

  // The fold of a path of one node.
  single(self, id: Id) -> Self.Total
    require id < @node_count()
    claim @is_fold([id], result)

  // Puts a node before `total`, which is the fold of `run`.
  prepend(self, id: Id, total: Self.Total, run: ProofOnly<Run>) -> Self.Total
    require id < @node_count()
    claim if @is_fold(run.nodes, total) { @is_fold([Int(id)] + run.nodes, result) }

  // Puts a node after `total`, which is the fold of `run`.
  append(self, total: Self.Total, id: Id, run: ProofOnly<Run>) -> Self.Total
    require id < @node_count()
    claim if @is_fold(run.nodes, total) { @is_fold(run.nodes + [Int(id)], result) }

  // Joins the folds of `head` and `tail`.
  join(
    self,
    first: Self.Total,
    second: Self.Total,
    head: ProofOnly<Run>,
    tail: ProofOnly<Run>,
  ) -> Self.Total
    claim if @is_fold(head.nodes, first) and @is_fold(tail.nodes, second) {
      @is_fold(head.nodes + tail.nodes, result)
    }
}

internal spec fn Measure.is_answer(
  self,
  shape: Shape,
  from: Id,
  to: Id,
  total: Self.Total,
) -> Bool {
  shape.is_connected(from, to) and @is_fold(shape.path(from, to), total)
}
