// A forest of rooted trees whose shape can keep changing, with a value on each node. A link may
// have values too, one for each direction.
//
// It's built on Sleator and Tarjan's link-cut trees: each tree is divided into paths, and each path
// is kept in a splay tree. Calls take amortized logarithmic time. A query usually just reads its
// way through the splay trees, and rearranges them when that has become slow. So queries edit the
// forest, but they never change a later answer.
//
// Each call begins with its claims, whose terms are defined in proofs/forest.stet.

pub module

part proofs/forest

import ./combiner { Combiner }
import ./link_values { is_same_link }
import ./links { Links }
import ./nodes { Nodes }
import ./shape { no_node }
import ./splay { Id, Trees }
import ./trail { find_common_ancestor }

// Refers to a node for as long as its forest lasts, and to the same node in a copy of that forest.
// Nothing ties it to one forest, so use it only with the one that it came from.
pub type Node<T> { id: Id }

Node is Equal

// Nodes are numbered from 0 in the order that they were added, so this can index a list of yours.
pub fn Node.index(self) -> Size { @id }

pub type Forest<T: Owned + Copy> {
  trees: Trees,
  nodes: Nodes<T>,

  // This is none until a link is given a value, so that other forests don't pay for it.
  links: Box<Links<T>>? = none,
}
  claim @trees.size() == @nodes.size()
  claim @trees.is_sound() and @nodes.matches(@trees)
  claim if @links is some(links) {
    links.matches(@trees) and identical(links.values().combiner, @nodes.values().combiner)
  } else {
    @trees.has_no_folds(:links)
  }

  // Only folds call `combine`.
  claim every pub method except [fold, fold_links] { Combiner.join never called }

  // Folds always use the function that the forest was made with.
  claim every pub method { identical(@combine(), (old self).combine()) }

  // Links, cuts, moves, re-rooting and queries leave every node and its value alone.
  claim every pub method except [add, set_value] { @has_same_nodes(old self) }

  // Asking a question, or setting a value, changes no node's parent.
  claim every pub method except [
    add,
    link,
    link_with_value,
    link_with_values,
    cut,
    cut_between,
    move_under,
    reroot,
  ] { @shape() == (old self).shape() }

  // A link keeps its values until they're replaced, or it's cut or moved.
  claim every pub method except [
    link_with_value,
    link_with_values,
    set_link_value,
    set_link_values,
    cut,
    cut_between,
    move_under,
  ] { @has_same_link_values(old self) }

// Makes an empty forest, whose folds all use `combine`. That has to be associative, but it needn't
// be commutative or have an identity. Its first argument is the one from earlier in the path.
pub fn Forest.new(take combine: fn(T, T) -> T) -> Forest<T> {
  claim result.size() == 0 and result.shape() == Shape.empty()
  claim identical(result.combine(), some(old combine))

  Forest { trees: Trees.new(), nodes: Nodes.new(combine) }
}

// The number of nodes.
pub fn Forest.size(self) -> Size { @trees.size() }

// Adds a node, as a tree of its own. A forest has room for 2^32 of them.
pub fn Forest.add(edit self, take value: T) -> Node<T> {
  claim result.index() == (old self).size() and @size() == (old self).size() + 1
  claim identical(@value(result), old value)
  claim every other: Node<T> { @keeps(old self, other) }
  claim @shape() == (old self).shape().with_new_node()

  id = @trees.add()
  proof @nodes.outlasts((old self).shape(), @trees.shape())
  proof if @links is some(links) { links.outlasts((old self).shape(), @trees.shape()) }
  @nodes.add(value, proof_only(@trees))
  Node { id }
}

pub fn Forest.value(self, node: Node<T>) -> read T {
  // This is the same value that folds use.
  claim node.index() < @size() and identical(result, @values()[node.index()])

  @nodes.get(@id_of(node))
}

pub fn Forest.set_value(edit self, node: Node<T>, take value: T) {
  claim identical(@value(node), old value) and @size() == (old self).size()
  claim every other: Node<T> { other == node or @keeps(old self, other) }

  id = @id_of(node)
  @nodes.set(edit @trees, id, value)
}

// Makes `child` a child of `parent`. If it isn't the root of its tree, that tree is re-rooted at it
// first. The joined tree has the root that `parent` had. The link is plain: it has no value.
pub fn Forest.link(edit self, child: Node<T>, parent: Node<T>) fails WouldCycle {
  spec before = (old self).shape()

  claim fails == before.is_connected(child.index(), parent.index())
  claim never fails WouldCycle { is_move: true }
  claim if fails { @shape() == before }
  claim if succeeds { @shape() == before.linked(child.index(), parent.index()) }
  claim if succeeds {
    @has_changed_link(old self, child.index(), parent.index(), none, none)
  }

  (child_id, parent_id) = (@id_of(child), @id_of(parent))
  if not @trees.try_link(child_id, parent_id) { fail WouldCycle {} }
  proof @nodes.outlasts(before, @trees.shape())
  proof if @links is some(links) {
    links.values().only_links_have_values(before, child_id, parent_id)
    links.outlasts(before, @trees.shape())
  }
}

// Links two nodes as `link` does, with one value for both directions.
pub fn Forest.link_with_value(edit self, child: Node<T>, parent: Node<T>, take value: T)
    fails WouldCycle {
  spec before = (old self).shape()

  claim fails == before.is_connected(child.index(), parent.index())
  claim never fails WouldCycle { is_move: true }
  claim if fails { @shape() == before and @has_same_link_values(old self) }
  claim if succeeds {
    @shape() == before.linked(child.index(), parent.index())
      and @has_changed_link(
        old self,
        child.index(),
        parent.index(),
        some(old value),
        some(old value),
      )
  }

  @link_with_values(child, parent, value, value)
}

// Links two nodes as `link` does. `up` is the value for going from `child` to `parent`, and `down`
// is for coming back. They stay with those directions, even if re-rooting swaps parent and child.
pub fn Forest.link_with_values(edit self, child: Node<T>, parent: Node<T>, take up: T, take down: T)
    fails WouldCycle {
  spec before = (old self).shape()

  claim fails == before.is_connected(child.index(), parent.index())
  claim never fails WouldCycle { is_move: true }
  claim if fails { @shape() == before and @has_same_link_values(old self) }
  claim if succeeds {
    @shape() == before.linked(child.index(), parent.index())
      and @has_changed_link(old self, child.index(), parent.index(), some(old up), some(old down))
  }

  @link(child, parent)

  // Without this, the proof takes a long search for each value type.
  prove @shape().parent(child.id) == Int(parent.id)
  @add_link_values(child.id, parent.id, up, down)
}

// The value for going from one node to another that it's directly linked to, or none if their link
// is plain. Either may be the child.
pub fn Forest.link_value(edit self, from: Node<T>, to: Node<T>) -> T? fails NotLinked {
  claim succeeds == @shape().is_linked(from.index(), to.index())
  claim if succeeds { identical(result, @value_between(from.index(), to.index())) }

  (from_id, to_id) = (@id_of(from), @id_of(to))
  if @links is some(links) and links.get(from_id, to_id) is some(value) { return some(value) }

  if @parent(from) != to and @parent(to) != from { fail NotLinked {} }
  none
}

// Gives the link between two nodes one value for both directions, whether or not it had any.
pub fn Forest.set_link_value(edit self, a: Node<T>, b: Node<T>, take value: T) fails NotLinked {
  claim succeeds == @shape().is_linked(a.index(), b.index())
  claim if fails { @has_same_link_values(old self) }
  claim if succeeds {
    @has_changed_link(old self, a.index(), b.index(), some(old value), some(old value))
  }

  @set_link_values(a, b, value, value)
}

// Gives the link between two nodes a value for going from the first to the second, and one for
// coming back. Either may be the child.
pub fn Forest.set_link_values(edit self, from: Node<T>, to: Node<T>, take forth: T, take back: T)
    fails NotLinked {
  claim succeeds == @shape().is_linked(from.index(), to.index())
  claim if fails { @has_same_link_values(old self) }
  claim if succeeds {
    @has_changed_link(old self, from.index(), to.index(), some(old forth), some(old back))
  }

  is_upward = @parent(from) == to
  if not is_upward and @parent(to) != from { fail NotLinked {} }
  if is_upward {
    @replace_link_values(from.id, to.id, forth, back)
  } else {
    @replace_link_values(to.id, from.id, back, forth)
  }
}

// Cuts a node from its parent, so that it becomes the root of its own subtree. Returns the parent
// that it had, or none if it was a root already. The link's values are dropped.
pub fn Forest.cut(edit self, node: Node<T>) -> Node<T>? {
  spec before = (old self).shape()

  claim result?.index() == before.parent(node.index())
  claim @shape() == before.cut(node.index())
  claim if result is some(parent) {
    @has_changed_link(old self, node.index(), parent.index(), none, none)
  } else {
    @has_same_link_values(old self)
  }

  parent = try @parent(node)
  @detach(node.id, parent.id)
  parent
}

// Cuts the link between two nodes, whichever of them is the child, since re-rooting can change
// that. The link's values are dropped.
pub fn Forest.cut_between(edit self, a: Node<T>, b: Node<T>) fails NotLinked {
  spec before = (old self).shape()

  claim succeeds == before.is_linked(a.index(), b.index())
  claim if fails { @shape() == before and @has_same_link_values(old self) }
  claim if succeeds {
    @has_changed_link(old self, a.index(), b.index(), none, none)
  }

  claim if before.parent(a.index()) == b.index() { @shape() == before.cut(a.index()) }
  claim if before.parent(b.index()) == a.index() { @shape() == before.cut(b.index()) }

  if @parent(a) == b {
    @detach(a.id, b.id)
  } else if @parent(b) == a {
    @detach(b.id, a.id)
  } else {
    fail NotLinked {}
  }
}

// Moves a node, with all that's below it, to a new parent in any tree. Returns the parent that it
// had, or none if it was a root. Its link's values go with it, each for its direction, and a root
// gets a plain link. The new parent can't be the node itself, or one below it.
pub fn Forest.move_under(edit self, node: Node<T>, parent: Node<T>) -> Node<T>? fails WouldCycle {
  spec before = (old self).shape()

  claim fails == before.is_ancestor(node.index(), parent.index())
  claim never fails WouldCycle { is_move: false }
  claim if succeeds { result?.index() == before.parent(node.index()) }
  claim if succeeds { @shape().has_moved(before, node.index(), parent.index()) }
  claim if succeeds { @has_moved_link(old self, node.index(), parent.index()) }
  claim if fails or before.parent(node.index()) == parent.index() {
    @shape() == before and @has_same_link_values(old self)
  }

  if @common_ancestor(node, parent) == node { fail WouldCycle { is_move: true } }
  proof before.cut_and_link_is_move(node.id, parent.id)
  former = @parent(node) else {
    @link(node, parent)
    return none
  }

  if former == parent { return former }
  values = @copy_link_values(node.id, former.id)
  @detach(node.id, former.id)
  @link(node, parent)
  if take values is some((up, down)) { @add_link_values(node.id, parent.id, up, down) }
  former
}

// Makes a node the root of its tree. Parents and children swap along its path to the old root.
pub fn Forest.reroot(edit self, node: Node<T>) {
  claim @shape() == (old self).shape().rerooted(node.index())

  @trees.reroot(@id_of(node))
  proof @nodes.outlasts((old self).shape(), @trees.shape())
  proof if @links is some(links) { links.outlasts((old self).shape(), @trees.shape()) }
}

// Returns none for a root.
pub fn Forest.parent(edit self, node: Node<T>) -> Node<T>? {
  claim result?.index() == @shape().parent(node.index())

  Node { id: try @trees.previous(@id_of(node)) }
}

// The root of the tree that a node is in.
pub fn Forest.root(edit self, node: Node<T>) -> Node<T> {
  claim result.index() == @shape().root(node.index())

  Node { id: @trees.root(@id_of(node)) }
}

// Whether two nodes are in the same tree.
pub fn Forest.is_connected(edit self, a: Node<T>, b: Node<T>) -> Bool {
  claim result == @shape().is_connected(a.index(), b.index())

  @trees.is_connected(@id_of(a), @id_of(b))
}

// The lowest node that has both of these in its subtree, which may be one of them. Returns none if
// they're in different trees.
pub fn Forest.common_ancestor(edit self, a: Node<T>, b: Node<T>) -> Node<T>? {
  claim result?.index() == @shape().common_ancestor(a.index(), b.index())

  Node { id: try find_common_ancestor(edit @trees, @id_of(a), @id_of(b)) }
}

// Combines the values on the path between two nodes, in order, with both ends included. Returns
// none if they're in different trees.
pub fn Forest.fold(edit self, from: Node<T>, to: Node<T>) -> T? {
  claim @is_fold(from.index(), to.index(), result)

  (from_id, to_id) = (@id_of(from), @id_of(to))
  @nodes.fold(edit @trees, from_id, to_id)
}

// Combines the values of the links on the path between two nodes, in order. Each gives its value
// for the direction that the path crosses it in. Plain links and the nodes' values play no part.
pub fn Forest.fold_links(edit self, from: Node<T>, to: Node<T>) -> LinkFold<T> {
  claim @is_link_fold(from.index(), to.index(), result)

  (from_id, to_id) = (@id_of(from), @id_of(to))
  edit links = @links else return if @is_connected(from, to) { :no_value } else { :not_connected }
  whole = links.fold(edit @trees, from_id, to_id) else return :not_connected
  proof if @links is some(now) {
    now.values().only_plain_paths_have_no_total(@shape().path(from_id, to_id), whole.total)
  }

  :value(whole.total else return :no_value)
}

// What the links between two nodes come to. There's no value if they're all plain, or if the nodes
// are the same one.
pub type LinkFold<T> = not_connected | no_value | value(T)

// A link's two nodes were already in the same tree, or a moving node's new parent was in its
// subtree.
pub data WouldCycle { is_move: Bool = false }

WouldCycle is Shown {
  fn text(self) -> Text {
    if @is_move {
      "the new parent is the node itself or is below it, so the move would make a cycle"
    } else {
      "the nodes are already connected, so a link would make a cycle"
    }
  }
}

// The two nodes aren't directly linked.
pub data NotLinked {}

NotLinked is Shown {
  fn text(self) -> Text { "there's no link between the nodes" }
}

fn Forest.detach(edit self, child: Id, parent: Id) {
  proved require child < @size() and @shape().parent(child) == Int(parent)
  claim @shape() == (old self).shape().cut(child)
  claim @has_changed_link(old self, child, parent, none, none)

  @trees.split_before(child)
  @nodes.note_cut(child, parent)
  if edit @links is some(links) {
    links.note_cut(edit @trees, child, parent, proof_only((old self).shape()))
  }
}

// The values for going up a link and for coming down, or none if it's plain.
fn Forest.copy_link_values(self, child: Id, parent: Id) -> (T, T)? {
  claim identical(result?.0, @value_between(child, parent))
  claim identical(result?.1, @value_between(parent, child))

  links = try @links
  (try links.get(child, parent), try links.get(parent, child))
}

// Gives values to a link that has just been made.
fn Forest.add_link_values(edit self, child: Id, parent: Id, take up: T, take down: T) {
  proved require @shape().is_linked(child, parent)
  proved require if @links is some(links) { not links.may_have_crossed(child, parent) }
  claim @shape() == (old self).shape()
  claim @has_changed_link(old self, child, parent, some(old up), some(old down))

  @make_links()
  if edit @links is some(links) { links.add(edit @trees, child, parent, up, down) }
}

// Gives values to a link that was there already.
fn Forest.replace_link_values(edit self, child: Id, parent: Id, take up: T, take down: T) {
  proved require @shape().is_linked(child, parent)
  claim @shape() == (old self).shape()
  claim @has_changed_link(old self, child, parent, some(old up), some(old down))

  @make_links()
  if edit @links is some(links) { links.set(edit @trees, child, parent, up, down) }
}

// Makes `links`, unless a link has had a value before.
inline fn Forest.make_links(edit self) {
  if @links is none {
    @links = Box.of(Links.new(@nodes.combiner(), proof_only(@trees)))
  }
}

fn Forest.id_of(self, node: Node<T>) -> Id {
  if node.id >= @size() { panic("the node is from another forest") }
  node.id
}
