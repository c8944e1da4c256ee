// Splay trees that share one list of nodes. Each holds one path of the forest, in order from the
// end that's nearest the root, and may hang from a node of another path.
//
// A tree's own root is called its top here, to keep "root" for the forest.

// Ids have 32 bits to keep the links small, since a large forest spends its time on cache misses.
pub type Id = u32

// Selects one of a node's two children.
pub type Side = u8 where it <= 1

pub type Links {
  pub readonly children: [Id?; 2] = [none, none],

  // For a top, this is the node that its path hangs from.
  pub readonly above: Id? = none,

  // Which child of the node above this is, or none for a top.
  pub readonly side: Side? = none,

  // This is 1 if the subtree reads the opposite way from the node above, or for a top, from side 1
  // to side 0. It's never pushed down to the children, so a rotation doesn't touch their siblings.
  pub readonly mirror: Side = 0,

  // Whether the subtree's fold from each side is cached. It's kept here, and not with the folds, so
  // that a rotation doesn't have to touch them.
  pub readonly has_fold: [Bool; 2] = [false, false],
}

pub type Trees { pub readonly links: List<Links> }
  // No link leads outside the list.
  claim every links in @links { links.is_within(@links.size) }
  claim every method except [add] { @links.size == old @links.size }

spec fn Links.is_within(self, size: Int) -> Bool {
  is_within(@above, size) and is_within(@children[0], size) and is_within(@children[1], size)
}

pub spec fn is_within(link: Id?, size: Int) -> Bool {
  if link is some(id) { id < size } else { true }
}

pub fn Trees.new() -> Trees { Trees { links: [] } }

pub fn opposite(side: Side) -> Side { side ^ 1 }

// Adds a path of one node.
pub fn Trees.add(edit self) -> Id {
  claim result == old @links.size and @links.size == old @links.size + 1

  id = Id.of(@links.size) else panic("a forest has room for 2^32 nodes")
  @links.push(Links {})
  id
}

// Makes a node the top of its tree. The path keeps its order, and hangs from the same node.
pub fn Trees.splay(edit self, id: Id) {
  proved require id < @links.size

  while @links[id].side is some(side) {
    above = @node_above(id)
    if @links[above].side is some(upper_side) {
      is_straight = (side ^ @links[above].mirror) == upper_side
      @rotate(if is_straight { above } else { id })
    }

    @rotate(id)
  }
}

// Puts a node in the place of the one above it, which becomes its child.
inline fn Trees.rotate(edit self, id: Id) {
  proved require id < @links.size

  above = @node_above(id)
  side = @links[id].side else panic("a top is never rotated")
  mirror = @links[id].mirror
  inner_side = opposite(side ^ mirror)

  @links[id].above = @links[above].above
  @links[id].side = @links[above].side
  @links[id].mirror ^= @links[above].mirror
  if @links[id].side is some(upper_side) { @links[@node_above(id)].children[upper_side] = id }

  @attach(above, side, @links[id].children[inner_side], mirror)
  @links[above].mirror = 0
  @attach(id, inner_side, above, mirror)
}

// Sets one of a node's children, and mirrors that child if `mirror` is 1.
inline fn Trees.attach(edit self, id: Id, side: Side, child: Id?, mirror: Side) {
  proved require id < @links.size and is_within(child, @links.size)

  @links[id].children[side] = child
  @forget_folds(id)
  if child is some(below) {
    edit links = @links[below]
    links.above = id
    links.side = side
    links.mirror ^= mirror
  }
}

pub fn Trees.node_above(self, id: Id) -> Id {
  proved require id < @links.size

  @links[id].above else panic("only a top can have no node above it")
}

// Turns a top's whole path around.
pub fn Trees.reverse(edit self, top: Id) {
  proved require top < @links.size

  @links[top].mirror ^= 1
}

// Makes the tree under `tail` the part of a top's path that follows the top. The part that used to
// follow it becomes a path of its own, which hangs from it.
pub fn Trees.replace_tail(edit self, top: Id, tail: Id?) {
  proved require top < @links.size and is_within(tail, @links.size)

  mirror = @links[top].mirror
  tail_side = opposite(mirror)
  if @links[top].children[tail_side] is some(old_tail) {
    @links[old_tail].side = none
    @links[old_tail].mirror ^= mirror
  }

  @attach(top, tail_side, tail, mirror)
}

// Hangs a top's path from a node of another path, or from nothing.
pub fn Trees.hang(edit self, top: Id, above: Id?) {
  proved require top < @links.size and is_within(above, @links.size)

  @links[top].above = above
}

// Returns the first node of a top's path, and makes it the top.
pub fn Trees.splay_first(edit self, top: Id) -> Id {
  proved require top < @links.size

  @splay_end(top, @links[top].mirror)
}

// Returns the node just before a top in its path, if there is one, and makes it the top.
pub fn Trees.splay_previous(edit self, top: Id) -> Id? {
  proved require top < @links.size

  head_side = @links[top].mirror
  head = try @links[top].children[head_side]
  @splay_end(head, opposite(head_side) ^ @links[head].mirror)
}

// Finds the node at one end of a subtree. Splaying it is what pays for the walk down.
fn Trees.splay_end(edit self, subtree: Id, end: Side) -> Id {
  proved require subtree < @links.size
  claim result < @links.size

  var id = subtree, side = end
  while @links[id].children[side] is some(child) {
    id = child
    side ^= @links[child].mirror
  }

  @splay(id)
  id
}

pub fn Trees.note_fold(edit self, id: Id, start: Side) {
  proved require id < @links.size

  @links[id].has_fold[start] = true
}

pub fn Trees.forget_folds(edit self, id: Id) {
  proved require id < @links.size

  @links[id].has_fold = [false, false]
}
