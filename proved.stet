// Asks for proof that the package's indexes are in range, and that its arithmetic fits.
//
// The line below covers forest.stet and all that it imports, wherever this file is loaded. It
// mustn't go in a module that users load. Their releases would then demand those proofs for their
// own value types, and fail.
//
// A generic function is only proved for the types that it's used with. So the benchmarks, scripts
// and examples/guards.stet import this file, to have the line cover their types too.

must only panic explicitly

import ./forest { Forest }

// This adds Bool to those types, since the prover needs the most help with it.
fn both(a: Bool, b: Bool) -> Bool { a and b }

pub fn use_flags(flag: Bool) {
  make_every_call(Forest<Bool>.new(both), flag) catch _ {}
}

fn smaller(a: Int, b: Int) -> Int { min(a, b) }

pub fn use_numbers(number: Int) {
  make_every_call(Forest<Int>.new(smaller), number) catch _ {}
}

// Add each new call here.
fn make_every_call<T: Owned + Copy>(take forest: Forest<T>, value: T) {
  (a, b, c) = (forest.add(value), forest.add(value), forest.add(value))
  forest.set_value(b, forest.value(a))
  forest.link(a, b)
  forest.link_with_value(b, c, value)
  forest.set_link_value(a, b, value)
  forest.reroot(a)
  _ = (forest.root(a), forest.common_ancestor(a, c), forest.link_value(a, b))
  _ = (forest.fold(a, c), forest.fold_links(a, c), forest.cut(c))
  _ = forest.move_under(c, a)
  forest.cut_between(a, b)
}
