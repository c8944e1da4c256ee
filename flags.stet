// A node's flags. Each function claims what it means, so that no other proof has to look at bits.

// Selects one of a node's two children.
pub type Side = u8 where it <= 1

pub fn opposite(side: Side) -> Side {
  claim result == 1 - side

  side ^ 1
}

// The opposite side if `mirror` is 1, and otherwise the same one.
pub fn flip(side: Side, mirror: Side) -> Side {
  claim result == flipped(side, mirror)

  side ^ mirror
}

pub spec fn flipped(side: Side, mirror: Side) -> Side {
  if side == mirror { 0 } else { 1 }
}

// Which values a fold combines. Each kind has its own cache.
pub type Kind = nodes | links

pub spec fn Kind.other(self) -> Kind {
  if self is :nodes { :links } else { :nodes }
}

// All that's known about a node, apart from its pointers, in one byte.
pub type Flags { bits: u8 }

const side_bit: u8 = 1
const mirror_bit: u8 = 2
const top_bit: u8 = 4
const unlinked_bit: u8 = 8
const fold_bits: u8 = 16 | 32 | 64 | 128

// A top isn't a child on either side, so its side bit is free to say whether it's an apex.
const place_bits = side_bit | top_bit

fn fold_bit(kind: Kind, start: Side) -> u8 {
  (if kind is :nodes { u8(16) } else { 64 }) << start
}

pub spec data Meaning {
  side: Side = 0,
  mirror: Side = 0,
  is_top: Bool = false,
  is_apex: Bool = false,
  folds: u8 = 0,
  was_never_linked: Bool = false,
}

pub spec fn Meaning.has_fold(self, kind: Kind, start: Side) -> Bool {
  includes(@folds, kind, start)
}

spec fn includes(folds: u8, kind: Kind, start: Side) -> Bool {
  opaque

  claim if result { folds != 0 }

  folds & fold_bit(kind, start) != 0
}

pub spec fn Flags.meaning(self) -> Meaning {
  opaque

  Meaning {
    side: @bits & side_bit,
    mirror: if @bits & mirror_bit == 0 { 0 } else { 1 },
    is_top: @bits & top_bit != 0,
    is_apex: @bits & place_bits == place_bits,
    folds: @bits & fold_bits,
    was_never_linked: @bits & unlinked_bit != 0,
  }
}

pub fn Flags.of_new_node() -> Flags {
  claim result.meaning() == Meaning { side: 1, is_top: true, is_apex: true, was_never_linked: true }

  Flags { bits: place_bits | unlinked_bit }
}

// Which child of the node above this is. It means nothing for a top.
pub fn Flags.side(self) -> Side {
  claim result == @meaning().side

  @bits & side_bit
}

// This is 1 if the subtree reads the opposite way from the node above, or for a top, from side 1 to
// side 0. It's never pushed down to the children, so a rotation doesn't touch their siblings.
pub fn Flags.mirror(self) -> Side {
  claim result == @meaning().mirror

  (@bits >> 1) & 1
}

// The side that a node's subtree is read from, given that side for the node above it. A top doesn't
// depend on that, and is read from the head of its path.
pub fn Flags.head_side(self, upper_side: Side) -> Side {
  claim result
    == if @meaning().is_top { @meaning().mirror } else { flipped(upper_side, @meaning().mirror) }

  (upper_side & u8(not @is_top())) ^ @mirror()
}

pub fn Flags.is_child(self, side: Side) -> Bool {
  claim result == (not @meaning().is_top and @meaning().side == side)

  @bits & place_bits == side
}

pub fn Flags.is_top(self) -> Bool {
  claim result == @meaning().is_top

  @bits & top_bit != 0
}

pub fn Flags.is_apex(self) -> Bool {
  claim result == @meaning().is_apex

  @bits & place_bits == place_bits
}

pub fn Flags.was_never_linked(self) -> Bool {
  claim result == @meaning().was_never_linked

  @bits & unlinked_bit != 0
}

// Whether the subtree's fold from a side is cached. It's kept here, and not with the folds, so that
// a rotation doesn't have to touch them.
pub fn Flags.has_fold(self, kind: Kind, start: Side) -> Bool {
  claim result == @meaning().has_fold(kind, start)

  @bits & fold_bit(kind, start) != 0
}

pub fn Flags.has_any_fold(self) -> Bool {
  claim result == (@meaning().folds != 0)

  @bits & fold_bits != 0
}

pub fn Flags.with_fold(self, kind: Kind, start: Side) -> Flags {
  spec was = @meaning()
  spec now = result.meaning()

  claim now == Meaning { ..was, folds: now.folds } and now.has_fold(kind, start)
  claim now.has_fold(kind, flipped(start, 1)) == was.has_fold(kind, flipped(start, 1))
  claim now.has_fold(kind.other(), 0) == was.has_fold(kind.other(), 0)
  claim now.has_fold(kind.other(), 1) == was.has_fold(kind.other(), 1)

  Flags { bits: @bits | fold_bit(kind, start) }
}

pub fn Flags.without_folds(self) -> Flags {
  claim result.meaning() == Meaning { ..@meaning(), folds: 0 }

  Flags { bits: @bits & ~fold_bits }
}

// Turns the node's subtree around if `mirror` is 1.
pub fn Flags.mirrored(self, mirror: Side) -> Flags {
  claim result.meaning() == Meaning { ..@meaning(), mirror: flipped(@meaning().mirror, mirror) }

  Flags { bits: @bits ^ (mirror << 1) }
}

// A child that has no cached fold.
pub fn Flags.of_child(side: Side, mirror: Side) -> Flags {
  claim result.meaning() == Meaning { side, mirror }

  Flags { bits: side | (mirror << 1) }
}

pub fn Flags.as_child(self, side: Side) -> Flags {
  claim result.meaning() == Meaning { ..@meaning(), side, is_top: false, is_apex: false }

  Flags { bits: (@bits & ~place_bits) | side }
}

// A top that hangs from another path.
pub fn Flags.as_top(self) -> Flags {
  claim result.meaning() == Meaning { ..@meaning(), side: 0, is_top: true, is_apex: false }

  Flags { bits: (@bits & ~place_bits) | top_bit }
}

pub fn Flags.in_place_of(self, other: Flags) -> Flags {
  spec place = other.meaning()

  claim result.meaning()
    == Meaning { ..@meaning(), side: place.side, is_top: place.is_top, is_apex: place.is_apex }

  Flags { bits: (@bits & ~place_bits) | (other.bits & place_bits) }
}

// For a top that no longer hangs from anything.
pub fn Flags.as_apex(self) -> Flags {
  claim result.meaning() == Meaning { ..@meaning(), side: 1, is_top: true, is_apex: true }

  Flags { bits: @bits | place_bits }
}

// For an apex that now hangs from another tree.
pub fn Flags.hung(self) -> Flags {
  claim result.meaning()
    == Meaning { ..@meaning(), side: 0, is_apex: false, was_never_linked: false }

  Flags { bits: @bits & ~(side_bit | unlinked_bit) }
}

pub fn Flags.linked(self) -> Flags {
  claim result.meaning() == Meaning { ..@meaning(), was_never_linked: false }

  Flags { bits: @bits & ~unlinked_bit }
}
