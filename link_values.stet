// The links' values, one for each direction.
//
// They're kept by the two nodes that a link joins, and not by which is the parent. So re-rooting
// and splaying never have to touch them.

import ./shape { Shape }
import ./splay { Id }

pub type LinkValues<T: Owned + Copy> {
  // The key has the lower id first. The values are for going from that node, and for coming back.
  pairs: Map<(Id, Id), [T; 2]> = Map(),
}

// The value for going from one node to another, if they have a link with values.
pub spec fn LinkValues.between(self, from: Int, to: Int) -> T? {
  opaque

  (a, b) = (try Id.of(from), try Id.of(to))
  (try @pairs.get((min(a, b), max(a, b))))[Int(a > b)]
}

// Every other link has the values that it had before.
pub spec fn LinkValues.keeps_all_but(self, before: LinkValues<T>, a: Int, b: Int) -> Bool {
  every from: Id {
    every to: Id {
      is_same_link(from, to, a, b) or identical(@between(from, to), before.between(from, to))
    }
  }
}

pub spec fn is_same_link(from: Int, to: Int, a: Int, b: Int) -> Bool {
  (from == a and to == b) or (from == b and to == a)
}

// Only nodes that are linked have values between them.
pub spec fn LinkValues.fits(self, shape: Shape) -> Bool {
  opaque

  every from: Id {
    every to: Id { @between(from, to) is none or shape.is_linked(from, to) }
  }
}

internal fn LinkValues.new() -> LinkValues<T> {
  claim every from: Id {
    every to: Id { result.between(from, to) is none }
  }

  LinkValues {}
}

internal inline fn LinkValues.get(self, from: Id, to: Id) -> read T? {
  claim identical(result, @between(from, to))

  (try @pairs.get(key(from, to)))[Int(from > to)]
}

internal fn LinkValues.set(edit self, from: Id, to: Id, take forth: T, take back: T) {
  proved require from != to
  claim identical(@between(from, to), some(old forth))
  claim identical(@between(to, from), some(old back))
  claim @keeps_all_but(old self, from, to)

  @pairs[key(from, to)] = if from < to { [forth, back] } else { [back, forth] }
}

internal fn LinkValues.remove(edit self, a: Id, b: Id) {
  claim @between(a, b) is none and @between(b, a) is none and @keeps_all_but(old self, a, b)

  @pairs.swap_remove(key(a, b))
}

fn key(a: Id, b: Id) -> (Id, Id) { (min(a, b), max(a, b)) }

// New nodes, new links and re-rooting leave the values on links.
pub proof fn LinkValues.outlasts(self, before: Shape, shape: Shape) {
  require @fits(before) and shape.has_links_of(before)
  claim @fits(shape)
}
