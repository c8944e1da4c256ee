// A forest of rooted trees whose shape can keep changing, with a value on each node.
//
// It's built on Sleator and Tarjan's link-cut trees: each tree is divided into paths, and each path
// is kept in a splay tree. Calls take amortized logarithmic time. Queries rearrange the paths too,
// so they edit the forest, but they never change a later answer.

pub module

must only panic explicitly

import ./folds { Folds }
import ./splay { Id, Trees }

// Refers to a node for as long as its forest lasts, and to the same node in a copy of that forest.
// Nothing ties it to one forest, so use it only with the one that it came from.
pub type Node<T> { id: Id }

Node is Equal

// Nodes are numbered from 0 in the order that they were added, so this can index a list of yours.
pub fn Node.index(self) -> Size { @id }

pub type Forest<T: Owned + Copy> { trees: Trees, folds: Folds<T> }
  claim @trees.size() == @folds.cells.size

  // Links, cuts, re-rooting and queries leave every node and its value alone.
  claim every pub method except [add, set_value] { @has_same_nodes(old self) }

pub spec fn Forest.has_same_nodes(self, before: Forest<T>) -> Bool {
  @size() == before.size() and every node: Node<T> { @keeps(before, node) }
}

// If the forest had this node before, it still has it, with the same value.
pub spec fn Forest.keeps(self, before: Forest<T>, node: Node<T>) -> Bool {
  if node.index() < before.size() {
    node.index() < @size() and identical(@value(node), before.value(node))
  } else {
    true
  }
}

// The two nodes of a link were already in the same tree.
pub data WouldCycle {}

WouldCycle is Shown {
  fn text(self) -> Text {
    "the nodes are already connected, so a link would make a cycle"
  }
}

// There's no link between the two nodes of a cut.
pub data NotLinked {}

NotLinked is Shown {
  fn text(self) -> Text { "there's no link between the nodes" }
}

// Makes an empty forest, whose folds all use `combine`. That has to be associative, but it needn't
// be commutative or have an identity. Its first argument is the one from earlier in the path.
pub fn Forest.new(take combine: fn(T, T) -> T) -> Forest<T> {
  claim result.size() == 0

  Forest { trees: Trees.new(), folds: Folds.new(combine) }
}

// The number of nodes.
pub fn Forest.size(self) -> Size { @trees.size() }

// Adds a node, as a tree of its own. A forest has room for 2^32 of them.
pub fn Forest.add(edit self, take value: T) -> Node<T> {
  claim result.index() == (old self).size() and @size() == (old self).size() + 1
  claim identical(@value(result), old value)
  claim every other: Node<T> { @keeps(old self, other) }

  id = @trees.add()
  @folds.add(value)
  Node { id }
}

pub fn Forest.value(self, node: Node<T>) -> read T { @folds.value(@id_of(node)) }

pub fn Forest.set_value(edit self, node: Node<T>, take value: T) {
  claim identical(@value(node), old value) and @size() == (old self).size()
  claim every other: Node<T> { other == node or @keeps(old self, other) }

  @folds.set_value(edit @trees, @id_of(node), value)
}

// Makes `child` a child of `parent`. If it isn't the root of its tree, that tree is re-rooted at it
// first. The joined tree has the root that `parent` had.
pub fn Forest.link(edit self, child: Node<T>, parent: Node<T>) fails WouldCycle {
  if @is_connected(child, parent) { fail WouldCycle {} }

  // That exposed both nodes, so the child ends the path from its root. The parent is splayed so
  // that no other node gains the child's weight, which the time bound depends on.
  @trees.splay(child.id)
  @trees.splay(parent.id)
  @trees.reverse(child.id)
  @trees.hang(child.id, parent.id)
}

// Cuts a node from its parent, so that it becomes the root of its own subtree. Returns the parent
// that it had, or none if it was a root already.
pub fn Forest.cut(edit self, node: Node<T>) -> Node<T>? {
  parent = try @parent(node)
  @detach(node.id, parent.id)
  parent
}

// Cuts the link between two nodes, whichever of them is the child, since re-rooting can change
// that.
pub fn Forest.cut_between(edit self, a: Node<T>, b: Node<T>) fails NotLinked {
  if @parent(a) == b {
    @detach(a.id, b.id)
  } else if @parent(b) == a {
    @detach(b.id, a.id)
  } else {
    fail NotLinked {}
  }
}

// Makes a node the root of its tree. Parents and children swap along its path to the old root.
pub fn Forest.reroot(edit self, node: Node<T>) {
  top = @expose(@id_of(node))
  @trees.reverse(top)
}

// Returns none for a root.
pub fn Forest.parent(edit self, node: Node<T>) -> Node<T>? {
  id = @id_of(node)
  @trees.splay(id)
  if @trees.splay_previous(id) is some(previous) { return Node { id: previous } }
  if @trees.flags[id].is_apex() { none } else { Node { id: @trees.above[id] } }
}

// The root of the tree that a node is in.
pub fn Forest.root(edit self, node: Node<T>) -> Node<T> {
  top = @expose(@id_of(node))
  Node { id: @trees.splay_first(top) }
}

// Whether two nodes are in the same tree.
pub fn Forest.is_connected(edit self, a: Node<T>, b: Node<T>) -> Bool {
  @common_ancestor(a, b) is not none
}

// The lowest node that has both of these in its subtree, which may be one of them. Returns none if
// they're in different trees.
pub fn Forest.common_ancestor(edit self, a: Node<T>, b: Node<T>) -> Node<T>? {
  first_top = @expose(@id_of(a))
  top = @expose(@id_of(b))

  // A tree has just one apex, so if both tops are apexes, there are two trees.
  if first_top != top and @trees.flags[first_top].is_apex() { return none }
  Node { id: top }
}

// Combines the values on the path between two nodes, in order, with both ends included. Returns
// none if they're in different trees.
pub fn Forest.fold(edit self, from: Node<T>, to: Node<T>) -> T? {
  turn = try @common_ancestor(from, to)

  // That left `turn` at the top of a path that ends at `to`. The nodes that lead down from it to
  // `from`, if there are any, are a path of their own.
  if from == turn { return @folds.fold_route(edit @trees, none, turn.id) }
  @trees.splay(from.id)
  @folds.fold_route(edit @trees, from.id, turn.id)
}

// Rearranges the paths so that one runs from the root to this node and ends there. Returns that
// path's top, which is the node's nearest ancestor that was on the root's path before.
//
// Textbooks go on to splay the node, but the time bound doesn't need that, and most callers don't.
fn Forest.expose(edit self, id: Id) -> Id {
  proved require id < @size()
  claim result < @size()

  var top = id, tail: Id? = none
  loop {
    @trees.splay(top)
    @trees.replace_tail(top, tail)
    tail = top
    if @trees.flags[top].is_apex() { return top }
    top = @trees.above[top]
  }
}

fn Forest.detach(edit self, child: Id, parent: Id) {
  proved require child < @size() and parent < @size()

  // Once the parent ends its path, the child starts another, which hangs from the parent.
  _ = @expose(parent)
  @trees.splay(child)
  @trees.hang(child, none)
}

fn Forest.id_of(self, node: Node<T>) -> Id {
  if node.id >= @size() { panic("the node is from another forest") }
  node.id
}
