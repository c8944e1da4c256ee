// Splay trees that share one set of nodes. Each holds one path of the forest, in order from the end
// that's nearest the root, and may hang from a node of another path.
//
// A splay tree's own root is called its top here, to keep "root" for the forest. Of the splay trees
// that make up one tree of the forest, just one hangs from nothing, and its top is the apex.

// Ids have 32 bits to keep the links small, since a large forest spends its time on cache misses.
pub type Id = u32

// Selects one of a node's two children.
pub type Side = u8 where it <= 1

pub fn opposite(side: Side) -> Side { side ^ 1 }

// All that's known about a node, apart from its links, in one byte.
pub type Flags { bits: u8 }

const side_bit: u8 = 1
const mirror_bit: u8 = 2
const top_bit: u8 = 4
const apex_bit: u8 = 8
const first_fold_bit: u8 = 16
const fold_bits: u8 = 16 | 32
const place_bits = side_bit | top_bit | apex_bit

// Which child of the node above this is. It means nothing for a top.
pub fn Flags.side(self) -> Side { @bits & side_bit }

// This is 1 if the subtree reads the opposite way from the node above, or for a top, from side 1 to
// side 0. It's never pushed down to the children, so a rotation doesn't touch their siblings.
pub fn Flags.mirror(self) -> Side { (@bits >> 1) & 1 }

pub fn Flags.is_top(self) -> Bool { @bits & top_bit != 0 }
pub fn Flags.is_apex(self) -> Bool { @bits & apex_bit != 0 }

// Whether the subtree's fold from a side is cached. It's kept here, and not with the folds, so that
// a rotation doesn't have to touch them.
pub fn Flags.has_fold(self, start: Side) -> Bool { @bits & (first_fold_bit << start) != 0 }

// Gives a node another place, and mirrors it if `mirror` is 1.
fn Flags.moved(self, place: u8, mirror: Side) -> Flags {
  Flags { bits: ((@bits & ~place_bits) | place) ^ (mirror << 1) }
}

// The lists are apart because a climb only waits for `above`, and so more of it stays in the cache.
// Every 32-bit number can be an id, so a link that's missing leads to the node itself.
pub type Trees {
  // For a top, this is the node that its path hangs from.
  pub readonly above: List<Id> = [],
  pub readonly children: List<[Id; 2]> = [],
  pub readonly flags: List<Flags> = [],
}
  claim @children.size == @above.size and @flags.size == @above.size

  // No link leads outside the lists.
  tested claim every id in @above { id < @above.size }
  tested claim every pair in @children { pair[0] < @above.size and pair[1] < @above.size }
  claim every method except [add] { @above.size == old @above.size }

pub spec fn is_within(link: Id?, size: Int) -> Bool {
  if link is some(id) { id < size } else { true }
}

pub fn Trees.new() -> Trees { Trees {} }

pub fn Trees.size(self) -> Size { @above.size }

// Adds a path of one node.
pub fn Trees.add(edit self) -> Id {
  claim result == (old self).size() and @size() == (old self).size() + 1

  id = Id.of(@size()) else panic("a forest has room for 2^32 nodes")
  @above.push(id)
  @children.push([id, id])
  @flags.push(Flags { bits: top_bit | apex_bit })
  id
}

pub inline fn Trees.child(self, id: Id, side: Side) -> Id? {
  proved require id < @size()

  child = @children[id][side]
  if child == id { none } else { child }
}

// Makes a node the top of its tree. The path keeps its order, and hangs from the same node.
pub fn Trees.splay(edit self, id: Id) {
  proved require id < @size()

  while not @flags[id].is_top() {
    parent = @above[id]
    upper = @flags[parent]
    if not upper.is_top() {
      if (@flags[id].side() ^ upper.mirror()) == upper.side() {
        @rotate(parent)
      } else {
        @rotate(id)
      }
    }

    @rotate(id)
  }
}

// Puts a node in the place of the one above it, which becomes its child. The node above those two
// isn't told of its new child, since the rest of the splay always replaces that link.
inline fn Trees.rotate(edit self, id: Id) {
  proved require id < @size()

  parent = @above[id]
  (lower, upper) = (@flags[id], @flags[parent])
  inner_side = opposite(lower.side() ^ lower.mirror())
  @attach(parent, lower.side(), @child(id, inner_side), lower.mirror())
  @children[id][inner_side] = parent
  @above[id] = @above[parent]
  @above[parent] = id

  // Neither has a cached fold now.
  mirror = lower.bits & mirror_bit
  @flags[id] = Flags { bits: (upper.bits & ~fold_bits) ^ mirror }
  @flags[parent] = Flags { bits: inner_side | mirror }
}

// Sets one of a node's children, and mirrors that child if `mirror` is 1.
inline fn Trees.attach(edit self, id: Id, side: Side, child: Id?, mirror: Side) {
  proved require id < @size() and is_within(child, @size())

  @children[id][side] = child else id
  if child is some(below) {
    @above[below] = id
    @flags[below] = @flags[below].moved(side, mirror)
  }
}

// Turns a top's whole path around.
pub fn Trees.reverse(edit self, top: Id) {
  proved require top < @size()

  @flags[top].bits ^= mirror_bit
}

// Makes the tree under `tail` the part of a top's path that follows the top. The part that used to
// follow it becomes a path of its own, which hangs from it.
pub inline fn Trees.replace_tail(edit self, top: Id, tail: Id?) {
  proved require top < @size() and is_within(tail, @size())

  mirror = @flags[top].mirror()
  tail_side = opposite(mirror)
  if @child(top, tail_side) is some(old_tail) {
    @flags[old_tail] = @flags[old_tail].moved(top_bit, mirror)
  }

  @attach(top, tail_side, tail, mirror)
  @forget_folds(top)
}

// Hangs a top's path from a node of another path, or from nothing.
pub fn Trees.hang(edit self, top: Id, above: Id?) {
  proved require top < @size() and is_within(above, @size())

  @above[top] = above else top
  @flags[top] = @flags[top].moved(if above is none { top_bit | apex_bit } else { top_bit }, 0)
}

// Returns the first node of a top's path, and makes it the top.
pub fn Trees.splay_first(edit self, top: Id) -> Id {
  proved require top < @size()

  @splay_end(top, @flags[top].mirror())
}

// Returns the node just before a top in its path, if there is one, and makes it the top.
pub fn Trees.splay_previous(edit self, top: Id) -> Id? {
  proved require top < @size()

  head_side = @flags[top].mirror()
  head = try @child(top, head_side)
  @splay_end(head, opposite(head_side) ^ @flags[head].mirror())
}

// Finds the node at one end of a subtree. Splaying it is what pays for the walk down.
fn Trees.splay_end(edit self, subtree: Id, end: Side) -> Id {
  proved require subtree < @size()
  tested claim result < @size()

  var id = subtree, side = end
  while @child(id, side) is some(child) {
    id = child
    side ^= @flags[child].mirror()
  }

  @splay(id)
  id
}

pub fn Trees.note_fold(edit self, id: Id, start: Side) {
  proved require id < @size()

  @flags[id].bits |= first_fold_bit << start
}

pub fn Trees.forget_folds(edit self, id: Id) {
  proved require id < @size()

  @flags[id].bits &= ~fold_bits
}
