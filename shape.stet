// A forest of plain parent pointers, which the claims compare the real one with. It's only for
// proofs, so none of it is ever built or run.

part proofs/paths, proofs/shape

// No node has this index. A claim that lets some nodes off is given it to let none off.
pub const no_node = -1

// A node's rank is greater than its parent's, which is why no node is its own ancestor. Ranks show
// that each walk ends, and no answer depends on them.
pub spec type Shape { parents: List<Int?> = [], ranks: List<Int> = [] }
  claim @ranks.size == @parents.size
  claim every rank in @ranks { rank >= 0 }
  claim every node in 0..@parents.size {
    if @parents[node] is some(up) { 0 <= up < @parents.size and @ranks[up] < @ranks[node] }
  }

pub spec fn Shape.empty() -> Shape { Shape {} }

pub spec fn Shape.size(self) -> Int { @parents.size }

pub spec fn Shape.has(self, node: Int) -> Bool { 0 <= node < @size() }

pub spec fn Shape.parent(self, node: Int) -> Int? {
  if @has(node) { @parents[node] } else { none }
}

pub spec fn Shape.rank(self, node: Int) -> Int {
  if @has(node) { @ranks[node] } else { 0 }
}

pub spec fn Shape.rank_limit(self) -> Int {
  opaque

  claim every node in 0..@size() { @rank(node) <= result }

  @ranks.sum()
}

pub spec fn Shape.root(self, node: Int) -> Int {
  decreases @rank(node)
  claim @parent(result) is none and @has(result) == @has(node)

  if @parent(node) is some(up) { @root(up) } else { node }
}

pub spec fn Shape.is_connected(self, a: Int, b: Int) -> Bool { @root(a) == @root(b) }

pub spec fn Shape.is_linked(self, a: Int, b: Int) -> Bool { @parent(a) == b or @parent(b) == a }

pub spec fn Shape.has_no_links(self, node: Int) -> Bool {
  @parent(node) is none and every other in 0..@size() { @parent(other) != node }
}

// Whether `upper` is on the way from a node to its root. That includes the node itself.
pub spec fn Shape.is_ancestor(self, upper: Int, node: Int) -> Bool {
  decreases @rank(node)
  claim if result { upper == node or @rank(upper) < @rank(node) }

  upper == node or (@parent(node) is some(up) and @is_ancestor(upper, up))
}

// The first ancestor of one node that's also an ancestor of the other.
pub spec fn Shape.common_ancestor(self, a: Int, b: Int) -> Int? {
  decreases @rank(a)
  claim if result is some(found) { @is_ancestor(found, a) and @is_ancestor(found, b) }

  if @is_ancestor(a, b) { return a }
  if @parent(a) is some(up) { @common_ancestor(up, b) } else { none }
}

// Every ancestor that two nodes share is at or above their common ancestor.
pub proof fn Shape.common_ancestor_is_lowest(self, a: Int, b: Int, upper: Int) {
  require @is_ancestor(upper, a) and @is_ancestor(upper, b)
  decreases @rank(a)
  claim @common_ancestor(a, b) is some(found) and @is_ancestor(upper, found)

  if not @is_ancestor(a, b) and @parent(a) is some(up) { @common_ancestor_is_lowest(up, b, upper) }
}

// The nodes on the way up from one node to an ancestor of the other, and then down to that other.
// It only means something if they're connected.
pub spec fn Shape.path(self, from: Int, to: Int) -> [Int] {
  decreases @rank(from) + @rank(to)

  if from == to { return [to] }
  if @is_ancestor(from, to) and @parent(to) is some(up) { return @path(from, up) + [to] }
  if @parent(from) is some(up) { [from] + @path(up, to) } else { [] }
}

pub spec fn Shape.with_new_node(self) -> Shape {
  Shape { parents: @parents + [none], ranks: @ranks + [0] }
}

pub spec fn Shape.cut(self, node: Int) -> Shape {
  require @has(node)

  Shape { parents: @parents.with_item_at(node, none), ranks: @ranks }
}

// Joins two trees. The child's is re-rooted at it first.
pub spec fn Shape.linked(self, child: Int, parent: Int) -> Shape {
  require @has(child) and @has(parent) and not @is_connected(child, parent)

  proof @rerooting_keeps_connections(child, child, parent)

  @rerooted(child).hung(child, parent)
}

// A node has this parent now, and every other node has the one that it had.
pub spec fn Shape.has_moved(self, before: Shape, node: Int, parent: Int) -> Bool {
  @size() == before.size()
    and @parent(node) == parent
    and every other in 0..@size() { other == node or @parent(other) == before.parent(other) }
}

// Gives a root a parent in another tree.
pub spec fn Shape.hung(self, root: Int, parent: Int) -> Shape {
  opaque

  require @has(root) and @has(parent) and @parent(root) is none and @root(parent) != root
  claim result.size() == @size()
  claim every node in 0..@size() {
    result.parent(node) == if node == root { some(parent) } else { @parent(node) }
  }

  claim every node in 0..@size() { result.rank(node) == @hung_rank(root, parent, node) }

  Shape {
    parents: @parents.with_item_at(root, parent),
    ranks: range_list(0, @size()).map(node => @hung_rank(root, parent, node)),
  }
}

// Turns around each link on the way from a node to its root.
pub spec fn Shape.rerooted(self, root: Int) -> Shape {
  opaque

  require @has(root)
  claim result.size() == @size()
  claim if @parent(root) is none { result == self }
  claim every node in 0..@size() { result.parent(node) == @rerooted_parent(root, node) }
  claim every node in 0..@size() { result.rank(node) == @rerooted_rank(root, node) }

  prove every node in 0..@size() {
    if @rerooted_parent(root, node) is some(up) {
      @has(up) and @rerooted_rank(root, up) < @rerooted_rank(root, node)
    }
  }

  Shape {
    parents: range_list(0, @size()).map(node => @rerooted_parent(root, node)),
    ranks: range_list(0, @size()).map(node => @rerooted_rank(root, node)),
  }
}

// Re-rooting never changes what's connected.
pub proof fn Shape.rerooting_keeps_connections(self, root: Int, a: Int, b: Int) {
  require @has(root) and @has(a) and @has(b)
  claim @rerooted(root).is_connected(a, b) == @is_connected(a, b)

  // The nodes of one tree all get the same new root, and the others keep theirs.
  @root_after_rerooting(root, a)
  @root_after_rerooting(root, b)
}

// Re-rooting never changes a path.
pub proof fn Shape.rerooting_keeps_paths(self, root: Int) {
  require @has(root)
  claim @rerooted(root).has_links_of(self) and @rerooted(root).has_paths_of(self)

  prove every node in 0..@size() {
    if @parent(node) is some(up) { @rerooted(root).is_linked(node, up) }
  } by {
    if @parent(node) is some(up) and @is_ancestor(node, root) {
      @rerooting_turns_link(root, node, up)
    }
  }

  @rerooted(root).same_links_give_same_paths(self)
}

// Any two nodes that are connected in the other shape are connected by the same path in this one.
pub spec fn Shape.has_paths_of(self, other: Shape) -> Bool {
  opaque

  every a in 0..other.size() {
    every b in 0..other.size() { @has_path_of(other, a, b) }
  }
}

pub spec fn Shape.has_path_of(self, other: Shape, a: Int, b: Int) -> Bool {
  not other.is_connected(a, b) or (@is_connected(a, b) and @path(a, b) == other.path(a, b))
}

pub spec fn Shape.rerooted_parent(self, root: Int, node: Int) -> Int? {
  if node == root { return none }
  if @is_ancestor(node, root) { @child_toward(node, root) } else { @parent(node) }
}

// The last node before `upper` on the way up from a node that's below it.
pub spec fn Shape.child_toward(self, upper: Int, node: Int) -> Int {
  decreases @rank(node)
  claim if upper != node and @is_ancestor(upper, node) {
    @parent(result) == upper and @is_ancestor(result, node)
  }

  if @parent(node) is some(up) and up != upper { @child_toward(upper, up) } else { node }
}

pub spec fn Shape.hung_rank(self, root: Int, parent: Int, node: Int) -> Int {
  @rank(node) + if @root(node) == root { @rank(parent) + 1 } else { 0 }
}

pub spec fn Shape.rerooted_rank(self, root: Int, node: Int) -> Int {
  if @parent(root) is none { return @rank(node) }
  @rank(root) + if @is_ancestor(node, root) { -@rank(node) } else { @rank(node) + 1 }
}
