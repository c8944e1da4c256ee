// Splay trees that share one set of nodes. Each holds one path of the forest, in order from the end
// that's nearest the root, and may hang from a node of another path.
//
// A splay tree's own root is called its top here, to keep "root" for the forest. Of the splay trees
// that make up one tree of the forest, just one hangs from nothing, and its top is the apex.

// Ids have 32 bits to keep the links small, since a large forest spends its time on cache misses.
pub type Id = u32

// Selects one of a node's two children.
pub type Side = u8 where it <= 1

pub fn opposite(side: Side) -> Side { side ^ 1 }

// Walking through a tree costs far less than splaying it, and keeps its cached folds, so a query
// only splays after a long walk, or after many of more than `free_steps`. A walk is long if it has
// twice as many steps as the number of nodes has bits, or more than `max_walk`. The splay pays for
// it, and shorter walks are within the time bound anyway.
pub const max_walk = 63
const free_steps = 4
const max_debt = 1500

// All that's known about a node, apart from its links, in one byte.
pub type Flags { bits: u8 }

const side_bit: u8 = 1
const mirror_bit: u8 = 2
const top_bit: u8 = 4
const apex_bit: u8 = 8
const first_fold_bit: u8 = 16
const fold_bits: u8 = 16 | 32
const unlinked_bit: u8 = 64
const place_bits = side_bit | top_bit | apex_bit

// Which child of the node above this is. It means nothing for a top.
pub fn Flags.side(self) -> Side { @bits & side_bit }

// This is 1 if the subtree reads the opposite way from the node above, or for a top, from side 1 to
// side 0. It's never pushed down to the children, so a rotation doesn't touch their siblings.
pub fn Flags.mirror(self) -> Side { (@bits >> 1) & 1 }

// The side that a node's subtree is read from, given that side for the node above it. A top doesn't
// depend on that, and is read from the head of its path.
pub fn Flags.head_side(self, upper_side: Side) -> Side {
  (upper_side & u8(not @is_top())) ^ @mirror()
}

pub fn Flags.is_child(self, side: Side) -> Bool { @bits & (top_bit | side_bit) == side }
pub fn Flags.is_top(self) -> Bool { @bits & top_bit != 0 }
pub fn Flags.is_apex(self) -> Bool { @bits & apex_bit != 0 }

pub fn Flags.was_never_linked(self) -> Bool { @bits & unlinked_bit != 0 }

// Whether the subtree's fold from a side is cached. It's kept here, and not with the folds, so that
// a rotation doesn't have to touch them.
pub fn Flags.has_fold(self, start: Side) -> Bool { @bits & (first_fold_bit << start) != 0 }

// Gives a node another place, and mirrors it if `mirror` is 1.
fn Flags.moved(self, place: u8, mirror: Side) -> Flags {
  Flags { bits: ((@bits & ~place_bits) | place) ^ (mirror << 1) }
}

type Debt = Int where 0 <= it <= max_debt

// The lists are apart because a climb only waits for `above`, and so more of it stays in the cache.
// Every 32-bit number can be an id, so a link that's missing leads to the node itself.
pub type Trees {
  // For a top, this is the node that its path hangs from, and for an apex it's the apex.
  pub readonly above: List<Id> = [],
  pub readonly children: List<[Id; 2]> = [],
  pub readonly flags: List<Flags> = [],

  // How far the walks since the last splay have gone beyond `free_steps` each.
  debt: Debt = 0,
}
  claim @children.size == @above.size and @flags.size == @above.size and @above.size <= 1 << 32

  // No link leads outside the lists.
  claim every id in @above { id < @above.size }
  claim every pair in @children { pair[0] < @above.size and pair[1] < @above.size }
  claim every method except [add] { @above.size == old @above.size }
  claim every method except [note_fold] { @gains_no_fold(old self) }

pub spec fn Trees.has_fold(self, id: Int, start: Side) -> Bool {
  0 <= id < @flags.size and @flags[id].has_fold(start)
}

pub spec fn Trees.has_any_fold(self, id: Int) -> Bool { @has_fold(id, 0) or @has_fold(id, 1) }

pub spec fn Trees.gains_no_fold(self, before: Trees) -> Bool {
  every id in 0..@size() {
    if @has_any_fold(id) { before.has_any_fold(id) }
  }
}

pub spec fn is_within(link: Id?, size: Int) -> Bool {
  if link is some(id) { id < size } else { true }
}

pub fn Trees.new() -> Trees { Trees {} }

pub fn Trees.size(self) -> Size { @above.size }

// Adds a path of one node.
pub fn Trees.add(edit self) -> Id {
  claim result == (old self).size() and @size() == (old self).size() + 1

  id = Id.of(@size()) else panic("a forest has room for 2^32 nodes")
  @above.push(id)
  @children.push([id, id])
  @flags.push(Flags { bits: top_bit | apex_bit | unlinked_bit })
  id
}

pub inline fn Trees.child(self, id: Id, side: Side) -> Id? {
  proved require id < @size()

  child = @children[id][side]
  if child == id { none } else { child }
}

// Makes a node the top of its tree. The path keeps its order, and hangs from the same node.
pub fn Trees.splay(edit self, id: Id) {
  proved require id < @size()

  while not @flags[id].is_top() {
    parent = @above[id]
    upper = @flags[parent]
    if not upper.is_top() {
      if (@flags[id].side() ^ upper.mirror()) == upper.side() {
        @rotate(parent)
      } else {
        @rotate(id)
      }
    }

    @rotate(id)
  }

  // The old apex was above itself.
  if @flags[id].is_apex() { @above[id] = id }
}

// Puts a node in the place of the one above it, which becomes its child. The node above those two
// isn't told of its new child, since the rest of the splay always replaces that link.
inline fn Trees.rotate(edit self, id: Id) {
  proved require id < @size()

  parent = @above[id]
  (lower, upper) = (@flags[id], @flags[parent])
  inner_side = opposite(lower.side() ^ lower.mirror())
  @attach(parent, lower.side(), @child(id, inner_side), lower.mirror())
  @children[id][inner_side] = parent
  @above[id] = @above[parent]
  @above[parent] = id

  // Neither has a cached fold now.
  mirror = lower.bits & mirror_bit
  @flags[id] = Flags { bits: (upper.bits & ~fold_bits) ^ mirror }
  @flags[parent] = Flags { bits: inner_side | mirror }
}

// Sets one of a node's children, and mirrors that child if `mirror` is 1.
inline fn Trees.attach(edit self, id: Id, side: Side, child: Id?, mirror: Side) {
  proved require id < @size() and is_within(child, @size())

  @children[id][side] = child else id
  if child is some(below) {
    @above[below] = id
    @flags[below] = @flags[below].moved(side, mirror)
  }
}

// Turns a top's whole path around.
pub fn Trees.reverse(edit self, top: Id) {
  proved require top < @size()

  @flags[top].bits ^= mirror_bit
}

// Makes the tree under `tail` the part of a top's path that follows the top. The part that used to
// follow it becomes a path of its own, which hangs from it.
pub inline fn Trees.replace_tail(edit self, top: Id, tail: Id?) {
  proved require top < @size() and is_within(tail, @size())

  mirror = @flags[top].mirror()
  tail_side = opposite(mirror)
  if @child(top, tail_side) is some(old_tail) {
    @flags[old_tail] = @flags[old_tail].moved(top_bit, mirror)
  }

  @attach(top, tail_side, tail, mirror)
  @flags[top].bits &= ~fold_bits
}

// Hangs an apex's path from a node of another tree.
pub fn Trees.hang(edit self, apex: Id, above: Id) {
  proved require apex < @size() and above < @size()

  @above[apex] = above
  @flags[apex].bits &= ~(apex_bit | unlinked_bit)
  @flags[above].bits &= ~unlinked_bit
}

// Makes a node the first of its path and an apex. The nodes before it take its place.
pub fn Trees.split_before(edit self, id: Id) {
  proved require id < @size()

  @splay(id)
  flags = @flags[id]
  if @child(id, flags.mirror()) is some(head) {
    @above[head] = if flags.is_apex() { head } else { @above[id] }
    @flags[head] = @flags[head].moved(flags.bits & place_bits, flags.mirror())
    @children[id][flags.mirror()] = id
    @flags[id].bits &= ~fold_bits
  }

  @flags[id].bits |= apex_bit
  @above[id] = id
}

// Counts a walk, and says whether it's time to splay the node at its deep end.
pub inline fn Trees.should_splay(edit self, steps: Int) -> Bool {
  is_long = steps > min(2 * @size().bit_width(), max_walk)
  if not is_long and Debt.of(max(@debt + steps, free_steps) - free_steps) is some(debt) {
    @debt = debt
    return false
  }

  @debt = 0
  true
}

// Returns a node's apex, and the number of steps up to it. It calls `visit` for each node below
// that.
pub inline fn Trees.climb(self, id: Id, visit: fn(Id)) -> (Id, Int) {
  proved require id < @size()

  var at = id, steps = 0
  while @above[at] != at {
    visit(at)
    at = @above[at]
    steps += 1
  }

  (at, steps)
}

// Returns whether two nodes have the same apex, and the number of steps up from the deeper one. It
// climbs from both side by side, so that their waits for memory overlap.
pub inline fn Trees.share_apex(self, a: Id, b: Id) -> (Bool, Int) {
  proved require a < @size() and b < @size()

  var x = a, y = b, steps = 0
  while (@above[x] ^ x) | (@above[y] ^ y) != 0 {
    (x, y) = (@above[x], @above[y])
    steps += 1
  }

  (x == y, steps)
}

// The side of a node that its path's earlier nodes are on, and how far the node is below its top.
pub inline fn Trees.head_side(self, id: Id) -> (Side, Int) {
  proved require id < @size()

  var at = id, side = @flags[id].mirror(), depth = 0
  while not @flags[at].is_top() {
    at = @above[at]
    side ^= @flags[at].mirror()
    depth += 1
  }

  (side, depth)
}

// The first node of a top's path.
pub fn Trees.first(edit self, top: Id) -> Id {
  proved require top < @size()

  @end_of(top, @flags[top].mirror(), 0)
}

// The node before this one in its path, or else the one that the path hangs from, if any.
pub fn Trees.previous(edit self, id: Id) -> Id? {
  proved require id < @size()

  @children.prefetch(id)
  var (side, depth) = @head_side(id)
  if @child(id, side) is some(head) {
    return @end_of(head, opposite(side) ^ @flags[head].mirror(), depth)
  }

  // It's above the first node on the way up that isn't a child on the side of the path's head.
  var at = id
  while @flags[at].is_child(side ^ @flags[at].mirror()) {
    side ^= @flags[at].mirror()
    at = @above[at]
  }

  found = if @flags[at].is_apex() { none } else { some(@above[at]) }
  if @should_splay(depth) { @splay(id) }
  found
}

// The node at one end of a subtree, which took `steps` to reach.
inline fn Trees.end_of(edit self, subtree: Id, end: Side, steps: Int) -> Id {
  proved require subtree < @size()
  claim result < @size()

  var id = subtree, side = end, depth = steps
  while @child(id, side) is some(child) {
    id = child
    side ^= @flags[child].mirror()
    depth += 1
  }

  if @should_splay(depth) { @splay(id) }
  id
}

pub fn Trees.note_fold(edit self, id: Id, start: Side) {
  proved require id < @size()

  @flags[id].bits |= first_fold_bit << start
}

// Marks every fold that has a node's value in it as out of date.
pub fn Trees.forget_folds(edit self, id: Id) {
  proved require id < @size()

  // A fold is only cached if those below it are, so this can stop at a node that has none.
  var at = id, steps = 0
  while @flags[at].bits & fold_bits != 0 {
    @flags[at].bits &= ~fold_bits
    if @flags[at].is_top() { break }
    at = @above[at]
    steps += 1
  }

  if @should_splay(steps) { @splay(id) }
}
