// Facts about plain parent pointers.

part of shape

pub proof fn Shape.ancestors_chain(self, a: Int, b: Int, c: Int) {
  require @is_ancestor(a, b) and @is_ancestor(b, c)
  decreases @rank(c)
  claim @is_ancestor(a, c)

  if b != c and @parent(c) is some(up) { @ancestors_chain(a, b, up) }
}

// A node's ancestors are all on one line, in the order of their ranks.
pub proof fn Shape.ancestors_line_up(self, a: Int, b: Int, node: Int) {
  require @is_ancestor(a, node) and @is_ancestor(b, node)
  decreases @rank(node)
  claim if @rank(a) <= @rank(b) { @is_ancestor(a, b) }
  claim if @rank(b) <= @rank(a) { @is_ancestor(b, a) }

  if a != node and b != node and @parent(node) is some(up) { @ancestors_line_up(a, b, up) }
}

pub proof fn Shape.ancestor_is_connected(self, upper: Int, node: Int) {
  require @is_ancestor(upper, node)
  decreases @rank(node)
  claim @is_connected(upper, node)

  if upper != node and @parent(node) is some(up) { @ancestor_is_connected(upper, up) }
}

pub proof fn Shape.root_is_ancestor(self, node: Int) {
  decreases @rank(node)
  claim @is_ancestor(@root(node), node)

  if @parent(node) is some(up) { @root_is_ancestor(up) }
}

// Re-rooting gives one tree a new root, and leaves the others' alone.
pub proof fn Shape.root_after_rerooting(self, root: Int, node: Int) {
  require @has(root) and @has(node)
  decreases @rerooted(root).rank(node)
  claim @rerooted(root).root(node) == if @is_connected(node, root) { root } else { @root(node) }

  if @rerooted(root).parent(node) is some(up) { @root_after_rerooting(root, up) }
}

pub proof fn Shape.rerooting_turns_link(self, root: Int, child: Int, parent: Int) {
  require @has(root) and @parent(child) == parent and @is_ancestor(child, root)
  claim @is_ancestor(parent, root) and @rerooted(root).parent(parent) == child
}

pub proof fn Shape.unlinked_node_is_apart(self, node: Int, other: Int) {
  require @has_no_links(node) and other != node
  decreases @rank(other)
  claim not @is_connected(node, other)

  if @parent(other) is some(up) { @unlinked_node_is_apart(node, up) }
}

// The cut makes the node a root, so the link re-roots nothing.
pub proof fn Shape.cut_and_link_is_move(self, node: Int, parent: Int) {
  require @has(node) and @has(parent) and not @is_ancestor(node, parent)
  claim not @cut(node).is_connected(node, parent)
  claim @cut(node).linked(node, parent).has_moved(self, node, parent)
}

pub proof fn Shape.child_is_toward(self, parent: Int, child: Int, node: Int) {
  require @parent(child) == parent and @is_ancestor(child, node)
  claim parent != node and @is_ancestor(parent, node) and @child_toward(parent, node) == child
}

pub proof fn Shape.fork_is_common_ancestor(self, fork: Int, a: Int, b: Int) {
  require @is_ancestor(fork, a) and @is_ancestor(fork, b)
  require fork == a or fork == b or @child_toward(fork, a) != @child_toward(fork, b)
  claim @common_ancestor(a, b) == fork

  @common_ancestor_is_lowest(a, b, fork)
  if @common_ancestor(a, b) is some(found) and found != fork {
    child = @child_toward(fork, found)
    @ancestors_chain(child, found, b)
    @child_is_toward(fork, child, b)
  }
}

pub proof fn Shape.common_ancestor_connects(self, a: Int, b: Int) {
  claim @common_ancestor(a, b) is none or @is_connected(a, b)

  if @common_ancestor(a, b) is some(found) { @ancestor_is_connected(found, a) }
}
