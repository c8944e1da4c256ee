// The nodes' values, which are what `Forest.fold` combines.

import ./combiner { Combiner, Grouping }
import ./measure { Measure, Run }
import ./splay { Id }

pub type NodeValues<T: Owned + Copy> {
  pub readonly combiner: Combiner<T>,
  pub readonly items: List<T> = [],
}

internal fn NodeValues.new(take combine: fn(T, T) -> T) -> NodeValues<T> {
  NodeValues { combiner: Combiner.new(combine) }
}

internal fn NodeValues.add(edit self, take value: T) {
  claim identical(@items, old @items + [old value])
  claim @differs_only_at(old self, old @items.size)

  @items.push(value)
  proof @keeps_other_folds(old @items, old @items.size)
}

// The caller has to forget the folds that the old value was in.
internal fn NodeValues.set(edit self, id: Id, take value: T) {
  proved require id < @items.size
  claim identical(@items, (old @items).with_item_at(id, old value))
  claim @differs_only_at(old self, id)

  @items[id] = value
  proof @keeps_other_folds(old @items, id)
}

pub NodeValues<T: Owned + Copy> is Measure {
  Total = T
  kind = :nodes

  spec fn is_fold(self, path: [Int], total: T) -> Bool { @combiner.is_fold(@items, path, total) }

  spec fn differs_only_at(self, before: NodeValues<T>, id: Int) -> Bool {
    opaque

    every grouping: Grouping {
      if before.combiner.total(before.items, grouping) is some(total)
          and not grouping.nodes().has(id) {
        identical(@combiner.total(@items, grouping), some(total))
      }
    }
  }

  spec fn keeps_fold(self, _before: NodeValues<T>, _id: Int, path: [Int], total: T) -> Bool {
    @is_fold(path, total)
  }

  inline fn node_count(self) -> Size { @items.size }

  inline fn prefetch(self, id: Id) { @items.prefetch(id) }

  inline fn single(self, id: Id) -> T {
    proof @combiner.value_is_fold(@items, id)
    @items[id]
  }

  inline fn prepend(self, id: Id, total: T, run: ProofOnly<Run>) -> T {
    proof @combiner.value_is_fold(@items, id)
    @join(@items[id], total, proof_only(Run { nodes: [id] }), run)
  }

  inline fn append(self, total: T, id: Id, run: ProofOnly<Run>) -> T {
    proof @combiner.value_is_fold(@items, id)
    @join(total, @items[id], run, proof_only(Run { nodes: [id] }))
  }

  inline fn join(self, first: T, second: T, head: ProofOnly<Run>, tail: ProofOnly<Run>) -> T {
    total = @combiner.join(first, second)
    proof if @is_fold(head.nodes, first) and @is_fold(tail.nodes, second) {
      @combiner.folds_join(@items, head.nodes, first, tail.nodes, second, total)
    }

    total
  }
}

// This takes just the old items, since `identical` doesn't let one combiner stand in for another.
proof fn NodeValues.keeps_other_folds(self, before: [T], id: Int) {
  require before.size <= @items.size
  require every other in 0..before.size { other == id or identical(@items[other], before[other]) }

  claim every grouping: Grouping {
    if @combiner.total(before, grouping) is some(total) and not grouping.nodes().has(id) {
      identical(@combiner.total(@items, grouping), some(total))
    }
  } by {
    @combiner.total_ignores_other_values(before, @items, grouping)
  }
}
