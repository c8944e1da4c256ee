// Asks for proof that the package's indexes are in range, and that its arithmetic fits.
//
// The line below covers forest.stet and all that it imports, wherever this file is loaded. It
// mustn't go in a module that users load. Their releases would then demand those proofs for their
// own value types, and fail.
//
// A generic function is only proved for the types that it's used with. So the benchmarks, scripts
// and examples/guards.stet import this file, to have the line cover their types too.

must only panic explicitly

import ./forest { Forest }

// This adds Bool to those types, since the prover needs the most help with it.
fn both(a: Bool, b: Bool) -> Bool { a and b }

pub fn fold_two_flags(first: Bool, second: Bool) -> Bool? {
  var flags = Forest<Bool>.new(both)
  (a, b) = (flags.add(first), flags.add(first))
  flags.set_value(b, second)
  flags.link(a, b) catch _ { return none }
  flags.fold(a, b)
}
