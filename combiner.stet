// The user's combining function, and what it means to fold a path with it.

// The function is private, so that other modules can only call it through `join`.
//
// It's always there, but its type is optional. A program may mention a forest of some T, as an
// uncalled helper does, and store no function that combines those. The prover can't read code about
// a record that has to hold one.
pub type Combiner<T: Owned + Copy> { combine: (fn(T, T) -> T)? } where combine is not none

pub fn Combiner.new(take combine: fn(T, T) -> T) -> Combiner<T> { Combiner { combine } }

pub spec fn Combiner.function(self) -> (fn(T, T) -> T)? { @combine }

// A claim can ask whether this returns, which it can't of a stored function.
inline fn Combiner.call(self, first: T, second: T) -> T {
  combine = @combine else never
  combine(first, second)
}

pub inline fn Combiner.join(self, first: T, second: T) -> T {
  claim @joins(first, second, result)

  @call(first, second)
}

pub spec fn Combiner.joins(self, first: T, second: T, total: T) -> Bool {
  opaque

  @call(first, second) returns _ and identical(@call(first, second), total)
}

// Joins whichever of two values there are.
pub inline fn Combiner.join_present(self, first: read T?, second: read T?) -> T? {
  claim @joins_present(first, second, result)

  a = first else return second
  b = second else return first
  some(@join(a, b))
}

pub spec fn Combiner.joins_present(self, first: T?, second: T?, total: T?) -> Bool {
  a = first else return identical(total, second)
  b = second else return identical(total, first)
  total is some(joined) and @joins(a, b, joined)
}

// One placing of brackets among some nodes, with what each pair of them came to.
pub spec type Grouping<T> = single(Int, T) | pair(Grouping<T>, Grouping<T>, T)

pub spec fn Grouping.nodes(self) -> [Int] {
  match self {
    :single(node, _) => [node]
    :pair(head, tail, _) => head.nodes() + tail.nodes()
  }
}

pub spec fn Grouping.total(self) -> T {
  match self {
    :single(_, total) | :pair(_, _, total) => total
  }
}

pub spec fn Combiner.is_right(self, values: [T], grouping: Grouping<T>) -> Bool {
  match grouping {
    :single(node, value) => 0 <= node < values.size and identical(values[node], value)
    :pair(head, tail, total) => @is_right(values, head)
      and @is_right(values, tail)
      and @joins(head.total(), tail.total(), total)
  }
}

// `total` combines the values of just these nodes, in this order, with some placing of brackets. If
// `combine` is associative, only one total does.
pub spec fn Combiner.is_fold(self, values: [T], path: [Int], total: T) -> Bool {
  opaque

  any grouping: Grouping<T> { @shows_fold(grouping, values, path, total) }
}

pub spec fn Combiner.shows_fold(
  self,
  grouping: Grouping<T>,
  values: [T],
  path: [Int],
  total: T,
) -> Bool {
  @is_right(values, grouping) and grouping.nodes() == path and identical(grouping.total(), total)
}

pub proof fn Combiner.value_is_fold(self, values: [T], node: Int) {
  require 0 <= node < values.size
  claim @is_fold(values, [node], values[node])

  prove @shows_fold(:single(node, values[node]), values, [node], values[node])
}

// A fold depends on no value that's off its path.
pub proof fn Combiner.fold_ignores_other_values(
  self,
  values: [T],
  changed: [T],
  path: [Int],
  total: T,
) {
  require @is_fold(values, path, total) and agree_on(values, changed, path)
  claim @is_fold(changed, path, total)

  prove every grouping: Grouping<T> {
    if @shows_fold(grouping, values, path, total) { @is_right(changed, grouping) }
  } by {
    @grouping_ignores_other_values(values, changed, grouping)
  }
}

pub spec fn agree_on<T: Owned + Copy>(values: [T], changed: [T], nodes: [Int]) -> Bool {
  values.size <= changed.size and every node in nodes {
    if 0 <= node < values.size { identical(changed[node], values[node]) }
  }
}

proof fn Combiner.grouping_ignores_other_values(
  self,
  values: [T],
  changed: [T],
  grouping: Grouping<T>,
) {
  require @is_right(values, grouping) and agree_on(values, changed, grouping.nodes())
  claim @is_right(changed, grouping)

  if grouping is :pair(head, tail, _) {
    @grouping_ignores_other_values(values, changed, head)
    @grouping_ignores_other_values(values, changed, tail)
  }
}

pub proof fn Combiner.folds_join(
  self,
  values: [T],
  head: [Int],
  first: T,
  tail: [Int],
  second: T,
  total: T,
) {
  require @is_fold(values, head, first) and @is_fold(values, tail, second)
  require @joins(first, second, total)
  claim @is_fold(values, head + tail, total)

  prove every a: Grouping<T> {
    every b: Grouping<T> {
      if @shows_fold(a, values, head, first) and @shows_fold(b, values, tail, second) {
        @is_fold(values, head + tail, total)
      }
    }
  } by {
    prove @shows_fold(:pair(a, b, total), values, head + tail, total)
  }
}
