// The user's combining function, and what it means to fold a path with it.

// The function is private, so that other modules can only call it through `join`.
pub type Combiner<T: Owned + Copy> { combine: fn(T, T) -> T }

pub fn Combiner.new(take combine: fn(T, T) -> T) -> Combiner<T> { Combiner { combine } }

// A claim can ask whether this returns, which it can't of a stored function.
inline fn Combiner.call(self, first: T, second: T) -> T { @combine(first, second) }

pub inline fn Combiner.join(self, first: T, second: T) -> T {
  claim @joins(first, second, result)

  @call(first, second)
}

pub spec fn Combiner.joins(self, first: T, second: T, total: T) -> Bool {
  opaque

  @call(first, second) returns _ and identical(@combine(first, second), total)
}

// `total` combines the values of just these nodes, in this order, with some placing of brackets. If
// `combine` is associative, only one total does.
pub spec fn Combiner.is_fold(self, values: [T], path: [Int], total: T) -> Bool {
  opaque

  decreases path.size

  if path.size == 1 {
    return 0 <= path[0] < values.size and identical(values[path[0]], total)
  }

  any cut in 1..path.size {
    any first: T {
      any second: T {
        @is_fold(values, path[..cut], first)
          and @is_fold(values, path[cut..], second)
          and @joins(first, second, total)
      }
    }
  }
}

pub proof fn Combiner.value_is_fold(self, values: [T], node: Int) {
  require 0 <= node < values.size
  claim @is_fold(values, [node], values[node])
}

// A fold depends on no value that's off its path.
pub proof fn Combiner.fold_ignores_other_values(
  self,
  values: [T],
  changed: [T],
  path: [Int],
  total: T,
) {
  require @is_fold(values, path, total) and values.size <= changed.size
  require every node in path {
    if 0 <= node < values.size { identical(changed[node], values[node]) }
  }

  decreases path.size
  claim @is_fold(changed, path, total)

  prove every cut in 1..path.size {
    every part: T {
      if @is_fold(values, path[..cut], part) { @is_fold(changed, path[..cut], part) }
    }
  } by {
    @fold_ignores_other_values(values, changed, path[..cut], part)
  }

  prove every cut in 1..path.size {
    every part: T {
      if @is_fold(values, path[cut..], part) { @is_fold(changed, path[cut..], part) }
    }
  } by {
    @fold_ignores_other_values(values, changed, path[cut..], part)
  }
}

pub proof fn Combiner.folds_join(
  self,
  values: [T],
  head: [Int],
  first: T,
  tail: [Int],
  second: T,
  total: T,
) {
  require @is_fold(values, head, first)
    and @is_fold(values, tail, second)
    and @joins(first, second, total)

  about @is_fold(values, head, first), @is_fold(values, tail, second), @joins(first, second, total)
  claim @is_fold(values, head + tail, total)

  prove (head + tail)[..head.size] == head and (head + tail)[head.size..] == tail
}
