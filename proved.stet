// A generic function is only proved for the types that it's used with. This adds Bool to those in
// the examples and benchmarks, since the prover needs the most help with it.

import ./forest { Forest }

fn both(a: Bool, b: Bool) -> Bool { a and b }

pub fn fold_two_flags(first: Bool, second: Bool) -> Bool? {
  var flags = Forest<Bool>.new(both)
  (a, b) = (flags.add(first), flags.add(first))
  flags.set_value(b, second)
  flags.link(a, b) catch _ { return none }
  flags.fold(a, b)
}
