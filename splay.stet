// Splay trees that share one set of nodes. Each holds one path of the forest, in order from the end
// that's nearest the root, and may hang from a node of another path.
//
// A splay tree's own root is called its top here, to keep "root" for the forest. Of the splay trees
// that make up one tree of the forest, just one hangs from nothing, and its top is the apex.
//
// Pointers lead from a node to its children in a splay tree, and to the node above it. "Link" is
// kept for the forest too.

part expose, proofs/splay, proofs/subtrees

import ./flags { Flags, Kind, Side, flip, flipped, opposite }
import ./proofs/layout { Layout }
import ./shape { Shape, no_node }

// Ids have 32 bits to keep the lists small, since a large forest spends its time on cache misses.
pub type Id = u32

// Walking through a tree costs far less than splaying it, and keeps its cached folds, so a query
// only splays after a long walk, or after many of more than `free_steps`. A walk is long if it has
// twice as many steps as the number of nodes has bits, or more than `max_walk`. The splay pays for
// it, and shorter walks are within the time bound anyway.
pub const max_walk = 63
const free_steps = 4
const max_debt = 1500

type Debt = Int where 0 <= it <= max_debt

// The lists are apart because a climb only waits for `above`, and so more of it stays in the cache.
// Every 32-bit number can be an id, so a pointer that's missing leads to the node itself.
pub type Trees {
  // For a top, this is the node that its path hangs from, and for an apex it's the apex.
  pub readonly above: List<Id> = [],
  pub readonly children: List<[Id; 2]> = [],
  pub readonly flags: List<Flags> = [],

  // How far the walks since the last splay have gone beyond `free_steps` each.
  debt: Debt = 0,

  // What the lists stand for, and the side of each node that its path's earlier nodes are on.
  pub readonly layout: ProofOnly<Layout> = proof_only(Layout.empty()),
  head_sides: ProofOnly<List<Side>> = proof_only([]),
}
  claim @children.size == @above.size and @flags.size == @above.size and @above.size <= 1 << 32
  claim @layout.shape.size() == @above.size and @head_sides.size == @above.size

  // No pointer leads outside the lists.
  claim every id in @above { id < @above.size }
  claim every pair in @children { pair[0] < @above.size and pair[1] < @above.size }
  claim every method except [add] { @above.size == old @above.size }
  claim every method except [attach, note_fold] { @keeps_folds_true(old self) }

pub spec fn Trees.shape(self) -> Shape { @layout.shape }

pub spec fn is_within(pointer: Id?, size: Int) -> Bool {
  if pointer is some(id) { id < size } else { true }
}

internal fn Trees.new() -> Trees {
  claim result.is_sound() and result.shape() == Shape.empty()

  Trees {}
}

internal fn Trees.size(self) -> Size { @above.size }

// Adds a path of one node.
internal fn Trees.add(edit self) -> Id {
  proved require @is_sound()
  claim @is_sound() and @shape() == (old self).shape().with_new_node()
  claim not @has_any_fold(result)
  claim result == (old self).size() and @size() == (old self).size() + 1

  id = Id.of(@size()) else panic("a forest has room for 2^32 nodes")
  @above.push(id)
  @children.push([id, id])
  @flags.push(Flags.of_new_node())
  @layout = proof_only(@layout.with_new_node())
  @head_sides = proof_only(@head_sides + [0])
  prove every node in 0..@size() { @encodes(node, no_node, no_node) } by {
    if node != id { (old self).look_at(node) }
  }

  proof @shape().same_links_give_same_paths((old self).shape())
  proof @same_ends_keep_folds(old self)
  id
}

internal inline fn Trees.child(self, id: Id, side: Side) -> Id? {
  proved require id < @size()

  child = @children[id][side]
  if child == id { none } else { child }
}

// Starts to load what a splay or a fold reads of a node, beyond what a climb does.
internal inline fn Trees.prefetch(self, id: Id) {
  @children.prefetch(id)
  @flags.prefetch(id)
}

// Makes a node the top of its tree. The path keeps its order, and hangs from the same node.
internal fn Trees.splay(edit self, id: Id) {
  proved require id < @size() and @is_sound()
  claim @is_sound() and @shape() == (old self).shape()
  claim @layout.at(id).is_top() and @layout.keeps_paths_from(old @layout, id)

  while not @flags[id].is_top() {
    invariant @is_sound_except(id, id) and @shape() == (old self).shape()

    @splay_step(id)
  }

  // The old apex was above itself.
  spec splayed = self
  proof @look_during_splay(id, id, id)
  if @flags[id].is_apex() { @above[id] = id }
  prove every node in 0..@size() { @encodes(node, no_node, no_node) } by {
    splayed.look_during_splay(node, id, id)
  }
}

// Moves a node two steps up its tree, or one if that makes it the top.
inline fn Trees.splay_step(edit self, id: Id) {
  proved require id < @size() and @is_sound_except(id, id) and not @flags[id].meaning().is_top
  claim @is_sound_except(id, id) and @shape() == (old self).shape()
  claim @layout.keeps_paths_from(old @layout, id)

  parent = @above[id]
  upper = @flags[parent]
  proof {
    @look_during_splay(id, id, id)
    @look_during_splay(parent, id, id)
  }

  spec var loose = id
  if not upper.is_top() {
    if flip(@flags[id].side(), upper.mirror()) == upper.side() {
      proof {
        @layout.rotation_keeps_paths(parent, id)
        @loosen(id, id, parent, id)
      }

      @rotate(parent, proof_only(id))
      proof @loosen(parent, id, id, parent)
      spec loose = parent
    } else {
      proof @layout.rotation_keeps_paths(id, id)
      @rotate(id, proof_only(id))
    }
  }

  proof @layout.rotation_keeps_paths(id, id)
  @rotate(id, proof_only(loose))
}

// Puts a node in the place of the one above it, which becomes its child. The node above those two
// isn't told of its new child, since the rest of the splay always replaces that pointer. `loose`
// is another node that such a pointer may have left behind, or else this one.
inline fn Trees.rotate(edit self, id: Id, loose: ProofOnly<Id>) {
  spec still_loose = if loose == (old @layout).at(id).above { id } else { loose }

  proved require id < @size() and @is_sound_except(id, loose)
  proved require not @layout.at(id).is_top() and @layout.inner_child(id) != Int(loose)
  claim @layout == (old @layout).rotated(id) and @is_sound_except(id, still_loose)

  parent = @above[id]
  (lower, upper) = (@flags[id], @flags[parent])
  inner_side = opposite(flip(lower.side(), lower.mirror()))
  @attach(parent, lower.side(), @child(id, inner_side), lower.mirror())
  @children[id][inner_side] = parent
  @above[id] = @above[parent]
  @above[parent] = id

  // Neither has a cached fold now.
  @flags[id] = upper.without_folds().mirrored(lower.mirror())
  @flags[parent] = Flags.of_child(inner_side, lower.mirror())
  @layout = proof_only(@layout.rotated(id))
  prove every node in 0..@size() { @encodes(node, id, still_loose) } by {
    (old self).look_during_splay(id, id, loose)
    (old self).look_during_splay(parent, id, loose)
    (old self).look_during_splay(node, id, loose)
    cases node == id, node == parent, (old @layout).inner_child(id) == node
  }

  prove every node in 0..@size() { @keeps_ends(old self, node) } by {
    (old self).look_during_splay(id, id, loose)
  }

  proof @same_ends_keep_folds(old self)
}

// Sets one of a node's children, and mirrors that child if `mirror` is 1.
inline fn Trees.attach(edit self, id: Id, side: Side, child: Id?, mirror: Side) {
  proved require id < @size() and is_within(child, @size())

  @children[id][side] = child else id
  if child is some(below) {
    @above[below] = id
    @flags[below] = @flags[below].as_child(side).mirrored(mirror)
  }
}

// Turns an apex's whole path around.
internal fn Trees.reverse(edit self, top: Id) {
  proved require top < @size() and @is_sound() and @layout.at(top).role is :apex
  proved require @layout.has(@layout.at(top).last)
  claim @is_sound() and @layout == (old @layout).reversed(top)

  @flags[top] = @flags[top].mirrored(1)
  @head_sides = proof_only(@reversed_head_sides(top))
  @layout = proof_only(@layout.reversed(top))
  prove every node in 0..@size() { @encodes(node, no_node, no_node) } by {
    (old self).look_at(node)

    // Only the nodes of this path are turned around.
    cases (old @layout).top(node) == top
  }

  proof {
    (old self).shape().rerooting_keeps_paths((old @layout).at(top).last)
  }

  proof @same_ends_keep_folds(old self)
}

// Makes the tree under `tail` the part of a top's path that follows the top. The part that used to
// follow it becomes a path of its own, which hangs from it.
internal inline fn Trees.replace_tail(edit self, top: Id, tail: Id?) {
  proved require top < @size() and is_within(tail, @size())
  proved require @is_sound() and @layout.at(top).is_top()
  proved require if tail is some(child) { @layout.hangs_from(child, top) }
  claim @is_sound() and @layout == (old @layout).with_tail(top, tail)

  mirror = @flags[top].mirror()
  tail_side = opposite(mirror)
  if @child(top, tail_side) is some(old_tail) {
    @flags[old_tail] = @flags[old_tail].as_top().mirrored(mirror)
  }

  @attach(top, tail_side, tail, mirror)
  @flags[top] = @flags[top].without_folds()
  @layout = proof_only(@layout.with_tail(top, tail))
  prove every node in 0..@size() { @encodes(node, no_node, no_node) } by {
    (old self).look_at(node)
    (old self).look_at(top)
    if tail is some(child) { (old self).look_at(child) }
    cases node == top, tail == node, (old @layout).at(top).tail == node
  }

  proof @same_ends_keep_folds(old self)
}

// Hangs an apex's path from a node of another tree.
internal fn Trees.hang(edit self, apex: Id, above: Id) {
  proved require apex < @size() and above < @size()
  proved require @is_sound() and @layout.can_hang(apex, above)
  claim @is_sound() and @layout == (old @layout).hung(apex, above)

  @above[apex] = above
  @flags[apex] = @flags[apex].hung()
  @flags[above] = @flags[above].linked()
  @layout = proof_only(@layout.hung(apex, above))
  prove every node in 0..@size() { @encodes(node, no_node, no_node) } by {
    (old self).look_at(node)
    (old @layout).is_in_one_tree(apex)
    if (old self).shape().has_no_links(node) and node != apex {
      (old self).shape().unlinked_node_is_apart(node, apex)
    }
  }

  proof @shape().same_links_give_same_paths((old self).shape())
  proof @same_ends_keep_folds(old self)
}

// Makes a node the first of its path and an apex. The nodes before it take its place.
internal fn Trees.split_before(edit self, id: Id) {
  proved require id < @size() and @is_sound()
  claim @is_sound() and @shape() == (old self).shape().cut(id)

  @splay(id)
  @split_top(id)
}

inline fn Trees.split_top(edit self, id: Id) {
  proved require id < @size() and @is_sound() and @layout.at(id).is_top()
  claim @is_sound() and @layout == (old @layout).split(id)

  flags = @flags[id]
  if @child(id, flags.mirror()) is some(head) {
    @above[head] = if flags.is_apex() { head } else { @above[id] }
    @flags[head] = @flags[head].in_place_of(flags).mirrored(flags.mirror())
    @children[id][flags.mirror()] = id
    @flags[id] = @flags[id].without_folds()
  }

  @flags[id] = @flags[id].as_apex()
  @above[id] = id
  @layout = proof_only(@layout.split(id))
  prove every node in 0..@size() { @encodes(node, no_node, no_node) } by {
    (old self).look_at(node)
    (old self).look_at(id)
  }

  prove every node in 0..@size() { @keeps_ends(old self, node) } by { (old self).look_at(id) }
  proof { (old self).shape().same_links_give_same_paths(@shape()) }
  proof @same_ends_keep_folds(old self)
}

// Counts a walk, and says whether it's time to splay the node at its deep end.
internal inline fn Trees.should_splay(edit self, steps: Int) -> Bool {
  proved require @is_sound()
  claim @is_sound() and @layout == old @layout
  claim if steps > max_walk { result }

  is_long = steps > min(2 * @size().bit_width(), max_walk)
  if not is_long and Debt.of(max(@debt + steps, free_steps) - free_steps) is some(debt) {
    @debt = debt
    return false
  }

  @debt = 0
  true
}

// Returns a node's apex, and the number of steps up to it. It calls `visit` for each node below
// that.
internal inline fn Trees.climb(self, id: Id, visit: fn(Id)) -> (Id, Int) {
  proved require id < @size() and @is_sound()
  claim result.0 < @size() and @layout.at(result.0).role is :apex
  claim @shape().is_connected(result.0, id)

  var at = id, steps = 0
  while @above[at] != at {
    proof @look_up_from(at)
    visit(at)
    at = @above[at]
    steps += 1
  }

  proof @look_up_from(at)
  (at, steps)
}

// Returns whether two nodes have the same apex, and the number of steps up from the deeper one. It
// climbs from both side by side, so that their waits for memory overlap.
internal inline fn Trees.share_apex(self, a: Id, b: Id) -> (Bool, Int) {
  proved require a < @size() and b < @size() and @is_sound()
  claim result.0 == @shape().is_connected(a, b)

  var x = a, y = b, steps = 0
  while (@above[x] ^ x) | (@above[y] ^ y) != 0 {
    invariant x < @size() and @shape().is_connected(x, a)
    invariant y < @size() and @shape().is_connected(y, b)

    proof {
      @look_up_from(x)
      @look_up_from(y)
    }

    (x, y) = (@above[x], @above[y])
    steps += 1
  }

  prove @above[x] == x and @above[y] == y
  proof {
    @look_up_from(x)
    @look_up_from(y)
    @layout.tree_has_one_apex(x, y)
  }

  (x == y, steps)
}

// The side of a node that its path's earlier nodes are on, and how far the node is below its top.
internal inline fn Trees.head_side(self, id: Id) -> (Side, Int) {
  proved require id < @size() and @is_sound()
  claim result.0 == @head_side_of(id)

  var at = id, side = @flags[id].mirror(), depth = 0
  while not @flags[at].is_top() {
    invariant (side == @flags[at].meaning().mirror) == (@head_side_of(at) == @head_side_of(id))

    at = @above[at]
    side = flip(side, @flags[at].mirror())
    depth += 1
  }

  (side, depth)
}

// The first node of a top's path.
internal fn Trees.first(edit self, top: Id) -> Id {
  proved require top < @size() and @is_sound() and @layout.at(top).is_top()
  claim @is_sound() and @shape() == (old self).shape()
  claim result == (old @layout).at(top).first

  @end_of(top, @flags[top].mirror(), 0)
}

// The node before this one in its path, or else the one that the path hangs from, if any.
internal fn Trees.previous(edit self, id: Id) -> Id? {
  proved require id < @size() and @is_sound()
  claim @is_sound() and @shape() == (old self).shape()
  claim result == @shape().parent(id)

  proof @look_at(id)
  @children.prefetch(id)
  var (side, depth) = @head_side(id)
  if @child(id, side) is some(head) {
    proof @look_at(head)
    return @end_of(head, flip(opposite(side), @flags[head].mirror()), depth)
  }

  // It's above the first node on the way up that isn't a child on the side of the path's head.
  var at = id
  while @flags[at].is_child(flip(side, @flags[at].mirror())) {
    invariant at < @size() and side == @head_side_of(at) and @layout.at(at).first == id

    proof { @look_at(at) }

    side = flip(side, @flags[at].mirror())
    at = @above[at]
  }

  proof {
    @look_at(at)
    @look_at(@above[at])
  }

  found = if @flags[at].is_apex() { none } else { some(@above[at]) }
  prove found == @shape().parent(id)
  if @should_splay(depth) { @splay(id) }
  found
}

// The node at one end of a subtree, which took `steps` to reach.
inline fn Trees.end_of(edit self, subtree: Id, end: Side, steps: Int) -> Id {
  proved require subtree < @size() and @is_sound()
  claim @is_sound() and @shape() == (old self).shape()
  claim result < @size() and result == (old self).end_on(subtree, end)

  var id = subtree, side = end, depth = steps
  while @child(id, side) is some(child) {
    invariant id < @size() and @end_on(id, side) == @end_on(subtree, end)

    proof {
      @look_at(id)
      @look_at(child)
    }

    id = child
    side = flip(side, @flags[child].mirror())
    depth += 1
  }

  proof @look_at(id)
  if @should_splay(depth) { @splay(id) }
  id
}

internal fn Trees.note_fold(edit self, id: Id, kind: Kind, start: Side) {
  proved require id < @size() and @is_sound()
  proved require every side: Side {
    if @child(id, side) is some(child) { @has_any_fold(child) }
  }

  claim @is_sound() and @only_gains_folds(old self, kind)
  claim every node in 0..@size() {
    every side: Side {
      @has_fold(node, kind, side)
        == ((old self).has_fold(node, kind, side) or (node == id and side == start))
    }
  }

  @flags[id] = @flags[id].with_fold(kind, start)
}

// Marks every fold that has a node in it as out of date, of either kind.
internal fn Trees.forget_folds(edit self, id: Id) {
  proved require id < @size() and @is_sound()
  claim @is_sound() and @shape() == (old self).shape() and not @has_any_fold(id)

  // A fold is only cached if those below it are, so this can stop at a node that has none.
  var at = id, steps = 0
  spec var below = no_node
  while @flags[at].has_any_fold() {
    invariant at < @size() and @is_sound_except(below, below)
    invariant if below == no_node {
      at == id
    } else {
      @layout.at(below).above == at and not @has_any_fold(id)
    }

    spec before = self
    @flags[at] = @flags[at].without_folds()
    prove every node in 0..@size() { @encodes(node, at, at) } by {
      before.look_during_splay(node, below, below)
      (old self).look_at(node)
    }

    spec below = at
    if @flags[at].is_top() { break }
    at = @above[at]
    steps += 1
  }

  prove every node in 0..@size() { @encodes(node, no_node, no_node) } by {
    @look_during_splay(node, below, below)
  }

  proof @same_ends_keep_folds(old self)
  spec cleared = self
  if @should_splay(steps) { @splay(id) }
  proof @gains_no_fold(cleared, id)
}
