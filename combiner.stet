// The user's combining function, and what it means to fold a path with it.

// The function is private, so that other modules can only call it through `join`.
//
// It's always there, but its type is optional. A program may mention a forest of some T, as an
// uncalled helper does, and store no function that combines those. The prover can't read code about
// a record that has to hold one.
pub type Combiner<T: Owned + Copy> { combine: (fn(T, T) -> T)? } where combine is not none

pub fn Combiner.new(take combine: fn(T, T) -> T) -> Combiner<T> { Combiner { combine } }

pub spec fn Combiner.function(self) -> (fn(T, T) -> T)? { @combine }

// This is the only code that runs the function.
inline fn Combiner.call(self, first: T, second: T) -> T {
  combine = @combine else never
  combine(first, second)
}

pub inline fn Combiner.join(self, first: T, second: T) -> T {
  claim identical(@joined(first, second), some(result))

  @call(first, second)
}

// What joining two values comes to, or none if that would panic or never end.
pub spec fn Combiner.joined(self, earlier: T, later: T) -> T? {
  opaque

  if @applied(earlier, later) returns _ { some(@applied(earlier, later)) } else { none }
}

// What the function gives for two values, in their path's order. Only claims use this, and they
// mustn't use `call` in its place, or they'd share any mistake in that. It isn't a spec function,
// since a claim can only ask whether a call returns if it's a call of an ordinary one.
inline fn Combiner.applied(self, earlier: T, later: T) -> T {
  function = @combine else never
  function(earlier, later)
}

// Joins whichever of two values there are.
pub inline fn Combiner.join_present(self, first: read T?, second: read T?) -> T? {
  claim identical(@joined_present(first, second), some(result))

  a = first else return second
  b = second else return first
  some(@join(a, b))
}

// As for `joined`, this is none if the join doesn't return.
pub spec fn Combiner.joined_present(self, first: T?, second: T?) -> T?? {
  a = first else return some(second)
  b = second else return some(first)
  some(some(try @joined(a, b)))
}

// One placing of brackets among some nodes. It holds none of their values, so that an `every` or an
// `any` can range over it. The prover can't range over a user's values if they hold forests of
// their own type, or have a `where` that isn't proved to return.
pub spec type Grouping = single(Int) | pair(Grouping, Grouping)

pub spec fn Grouping.nodes(self) -> [Int] {
  claim result.size > 0

  match self {
    :single(node) => [node]
    :pair(head, tail) => head.nodes() + tail.nodes()
  }
}

// What the nodes' values come to with those brackets, if they all have one and each join returns.
pub spec fn Combiner.total(self, values: [T], grouping: Grouping) -> T? {
  match grouping {
    :single(node) => if 0 <= node < values.size { some(values[node]) } else { none }
    :pair(head, tail) => @joined(try @total(values, head), try @total(values, tail))
  }
}

// `total` combines the values of just these nodes, in this order, with some placing of brackets. If
// `combine` is associative, only one total does.
pub spec fn Combiner.is_fold(self, values: [T], path: [Int], total: T) -> Bool {
  opaque

  any grouping: Grouping { @shows_fold(grouping, values, path, total) }
}

pub spec fn Combiner.shows_fold(
  self,
  grouping: Grouping,
  values: [T],
  path: [Int],
  total: T,
) -> Bool {
  grouping.nodes() == path and identical(@total(values, grouping), some(total))
}

pub proof fn Combiner.value_is_fold(self, values: [T], node: Int) {
  require 0 <= node < values.size
  claim @is_fold(values, [node], values[node])

  prove @shows_fold(:single(node), values, [node], values[node])
}

pub spec fn agree_on<T: Owned + Copy>(values: [T], changed: [T], nodes: [Int]) -> Bool {
  values.size <= changed.size and every node in nodes {
    if 0 <= node < values.size { identical(changed[node], values[node]) }
  }
}

// A fold depends on no value that's off its path.
pub proof fn Combiner.total_ignores_other_values(
  self,
  values: [T],
  changed: [T],
  grouping: Grouping,
) {
  require @total(values, grouping) is not none and agree_on(values, changed, grouping.nodes())
  claim identical(@total(changed, grouping), @total(values, grouping))

  if grouping is :pair(head, tail) {
    @total_ignores_other_values(values, changed, head)
    @total_ignores_other_values(values, changed, tail)
  }
}

pub proof fn Combiner.folds_join(
  self,
  values: [T],
  head: [Int],
  first: T,
  tail: [Int],
  second: T,
  total: T,
) {
  require @is_fold(values, head, first) and @is_fold(values, tail, second)
  require identical(@joined(first, second), some(total))
  claim @is_fold(values, head + tail, total)

  prove every a: Grouping {
    every b: Grouping {
      if @shows_fold(a, values, head, first) and @shows_fold(b, values, tail, second) {
        @is_fold(values, head + tail, total)
      }
    }
  } by {
    prove @shows_fold(:pair(a, b), values, head + tail, total)
  }
}
