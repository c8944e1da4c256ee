// The links' values, one for each direction, and what it means to fold them.
//
// They're kept by the two nodes that a link joins, and not by which is the parent. So re-rooting
// and splaying never have to touch them.

part proofs/link_values

import ./combiner { Combiner, Grouping }
import ./measure { Measure, Run }
import ./shape { Shape, no_node }
import ./splay { Id }

// A tree has fewer links than nodes, so each node has room to hold one link's values. A new link
// goes to its child if that's free, as it is unless the tree has been re-rooted, or else to its
// parent. Only those that fit neither go in a hash table, since a lookup there takes as long as all
// the rest of a fold in a run.
pub type LinkValues<T: Owned + Copy> {
  pub readonly combiner: Combiner<T>,

  // The node at the other end of the link that each node holds, or else that node itself. This
  // and `held` may not have room yet for the newest nodes.
  partners: List<Id> = [],

  // The values for going from each node to its partner, and for coming back.
  held: List<[T; 2]?> = [],

  // The key has the lower id first, and the values are for going from that node and coming back.
  spilled: Map<(Id, Id), [T; 2]> = Map(),
}
  claim @held.size == @partners.size

  // A link has a value for both directions, or for neither.
  claim every from: Id {
    every to: Id { (@between(from, to) is none) == (@between(to, from) is none) }
  }

// The value for going from one node to another, if they have a link with values.
pub spec fn LinkValues.between(self, from: Int, to: Int) -> T? {
  opaque

  if from == to { return none }
  (a, b) = (try Id.of(from), try Id.of(to))
  if @partners.get(a) == b { return (try @held[a])[0] }
  if @partners.get(b) == a { return (try @held[b])[1] }
  (try @spilled.get((min(a, b), max(a, b))))[Int(a > b)]
}

// Every other link has the values that it had before.
pub spec fn LinkValues.keeps_all_but(self, before: LinkValues<T>, a: Int, b: Int) -> Bool {
  every from: Id {
    every to: Id {
      is_same_link(from, to, a, b) or identical(@between(from, to), before.between(from, to))
    }
  }
}

pub spec fn is_same_link(from: Int, to: Int, a: Int, b: Int) -> Bool {
  (from == a and to == b) or (from == b and to == a)
}

// Only nodes that are linked have values between them.
pub spec fn LinkValues.fits(self, shape: Shape) -> Bool {
  opaque

  every from: Id {
    every to: Id { @between(from, to) is none or shape.is_linked(from, to) }
  }
}

// What the links of a path come to with some brackets, if each join returns. A pair joins its head,
// the link between the two, and its tail. The combiner is passed in, so that a proof can use the
// same one for the values before and after a change.
pub spec fn LinkValues.total(self, combiner: Combiner<T>, grouping: Grouping) -> T?? {
  :pair(head, tail) = grouping else return some(none)
  link = @between(head.nodes()[head.nodes().size - 1], tail.nodes()[0])
  half = try combiner.joined_present(try @total(combiner, head), link)
  combiner.joined_present(half, try @total(combiner, tail))
}

// `total` combines the values for going from each node of the path to the next, in order, with some
// placing of brackets. It leaves plain links out.
pub spec fn LinkValues.is_link_fold(self, combiner: Combiner<T>, path: [Int], total: T?) -> Bool {
  opaque

  any grouping: Grouping { @shows_fold(combiner, grouping, path, total) }
}

pub spec fn LinkValues.shows_fold(
  self,
  combiner: Combiner<T>,
  grouping: Grouping,
  path: [Int],
  total: T?,
) -> Bool {
  grouping.nodes() == path and identical(@total(combiner, grouping), some(total))
}

pub spec fn LinkValues.is_plain(self, path: [Int]) -> Bool {
  every step in 1..path.size { @between(path[step - 1], path[step]) is none }
}

internal fn LinkValues.new(take combiner: Combiner<T>) -> LinkValues<T> {
  claim result.node_count() == 0 and identical(result.combiner, old combiner)
  claim every from: Id {
    every to: Id { result.between(from, to) is none }
  }

  LinkValues { combiner }
}

// Makes room for this many nodes.
internal fn LinkValues.grow_to(edit self, size: Size) {
  proved require @node_count() <= size <= 1 << 32
  claim @node_count() == size
  claim @keeps_all_but(old self, no_node, no_node) and @differs_only_at(old self, no_node)

  for id in @partners.size..size {
    @partners.push(Id(id))
    @held.push(none)
  }

  proof @keeps_other_folds(old self, no_node, no_node)
}

internal inline fn LinkValues.get(self, from: Id, to: Id) -> read T? {
  claim identical(result, @between(from, to))

  if from == to { return none }
  if @partners.get(from) == to { return (try @held[from])[0] }
  if @partners.get(to) == from { return (try @held[to])[1] }
  (try @spilled.get(key(from, to)))[Int(from > to)]
}

// After `set` or `remove`, the caller has to forget the folds that cross the link.
internal fn LinkValues.set(edit self, child: Id, parent: Id, take up: T, take down: T) {
  proved require child != parent and child < @node_count() and parent < @node_count()
  claim @node_count() == (old self).node_count()
  claim identical(@between(child, parent), some(old up))
  claim identical(@between(parent, child), some(old down))
  claim @keeps_all_but(old self, child, parent)
  claim @differs_only_at(old self, child) and @differs_only_at(old self, parent)

  @remove(child, parent)
  if @partners[child] == child {
    (@partners[child], @held[child]) = (parent, [up, down])
  } else if @partners[parent] == parent {
    (@partners[parent], @held[parent]) = (child, [down, up])
  } else {
    @spilled[key(child, parent)] = if child < parent { [up, down] } else { [down, up] }
  }

  proof @keeps_other_folds(old self, child, parent)
  proof @keeps_other_folds(old self, parent, child)
}

internal fn LinkValues.remove(edit self, a: Id, b: Id) {
  claim @node_count() == (old self).node_count()
  claim @between(a, b) is none and @between(b, a) is none and @keeps_all_but(old self, a, b)
  claim @differs_only_at(old self, a)

  if @partners.get(a) == b { (@partners[a], @held[a]) = (a, none) }
  if @partners.get(b) == a { (@partners[b], @held[b]) = (b, none) }
  @spilled.swap_remove(key(a, b))

  // The prover needs this if the values hold forests of their own type.
  prove every other: (Id, Id) {
    other == key(a, b) or identical(@spilled.get(other), (old @spilled).get(other))
  }

  proof @keeps_other_folds(old self, a, b)
}

fn key(a: Id, b: Id) -> (Id, Id) { (min(a, b), max(a, b)) }

// The fold of a path's links, which is none if they're all plain. It has the path's ends too, to
// find the link between this path and the next.
pub data Stretch<T: Owned + Copy> { first: Id, last: Id, total: T? }

pub LinkValues<T: Owned + Copy> is Measure {
  Total = Stretch<T>
  kind = :links

  spec fn is_fold(self, path: [Int], whole: Stretch<T>) -> Bool {
    whole.first < @partners.size
      and whole.last < @partners.size
      and path.first() == Int(whole.first)
      and path.last() == Int(whole.last)
      and @is_link_fold(@combiner, path, whole.total)
  }

  spec fn differs_only_at(self, before: LinkValues<T>, id: Int) -> Bool {
    opaque

    before.partners.size <= @partners.size and every grouping: Grouping {
      grouping.nodes().has(id)
        or identical(@total(@combiner, grouping), before.total(before.combiner, grouping))
    }
  }

  spec fn keeps_fold(
    self,
    _before: LinkValues<T>,
    _id: Int,
    path: [Int],
    whole: Stretch<T>,
  ) -> Bool {
    @is_fold(path, whole)
  }

  inline fn node_count(self) -> Size { @partners.size }

  inline fn prefetch(self, id: Id) { @partners.prefetch(id) }

  inline fn single(self, id: Id) -> Stretch<T> {
    proof @one_node_has_no_total(id)
    Stretch { first: id, last: id, total: none }
  }

  inline fn prepend(self, id: Id, rest: Stretch<T>, run: ProofOnly<Run>) -> Stretch<T> {
    @join(@single(id), rest, proof_only(Run { nodes: [id] }), run)
  }

  inline fn append(self, rest: Stretch<T>, id: Id, run: ProofOnly<Run>) -> Stretch<T> {
    @join(rest, @single(id), run, proof_only(Run { nodes: [id] }))
  }

  inline fn join(
    self,
    first: Stretch<T>,
    second: Stretch<T>,
    head: ProofOnly<Run>,
    tail: ProofOnly<Run>,
  ) -> Stretch<T> {
    half = @combiner.join_present(first.total, @get(first.last, second.first))
    whole = Stretch {
      first: first.first,
      last: second.last,
      total: @combiner.join_present(half, second.total),
    }

    proof if @is_fold(head.nodes, first) and @is_fold(tail.nodes, second) {
      @folds_join(head.nodes, first, tail.nodes, second, half, whole)
    }

    whole
  }
}
