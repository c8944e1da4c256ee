// The steps of a link-cut tree that cross from one splay tree to another.

part of splay

// The root of the forest's tree that a node is in.
internal inline fn Trees.root(edit self, id: Id) -> Id {
  proved require id < @size() and @is_sound()
  claim @is_sound() and @shape() == (old self).shape()
  claim result == @shape().root(id)

  var (apex, steps) = @climb(id, _ => {})
  if @should_splay(steps) { apex = @expose(id) }
  proof @layout.is_in_one_tree(apex)
  @first(apex)
}

internal inline fn Trees.is_connected(edit self, a: Id, b: Id) -> Bool {
  proved require a < @size() and b < @size() and @is_sound()
  claim @is_sound() and @shape() == (old self).shape()
  claim result == @shape().is_connected(a, b)

  (is_shared, steps) = @share_apex(a, b)
  if @should_splay(steps) { @lift_both(a, b) }
  is_shared
}

// Re-roots the child's tree at it, and gives it a parent. Returns false, and leaves the shape as it
// was, if the two are connected already.
internal inline fn Trees.try_link(edit self, child: Id, parent: Id) -> Bool {
  spec before = (old self).shape()

  proved require child < @size() and parent < @size() and @is_sound()
  claim @is_sound() and result == not before.is_connected(child, parent)
  claim @shape() == if result { before.linked(child, parent) } else { before }
  claim @shape().has_links_of(before)

  // The time bound depends on few nodes gaining much weight. A new node has little, and otherwise
  // the test for a cycle leaves the parent near its apex.
  is_new = @flags[child].was_never_linked() and child != parent
  proof if is_new { before.unlinked_node_is_apart(child, parent) }
  if not is_new and @is_connected(child, parent) { return false }
  proof before.rerooting_keeps_connections(child, child, parent)
  @hang(@make_root(child), parent)
  true
}

internal inline fn Trees.reroot(edit self, id: Id) {
  spec before = (old self).shape()

  proved require id < @size() and @is_sound()
  claim @is_sound() and @shape() == before.rerooted(id) and @shape().has_links_of(before)

  // A splay would wait for each node's pointers in turn, so they're all asked for first.
  _ = @climb(id, at => @prefetch(at))
  _ = @make_root(id)
}

// Re-roots a node's tree at it, and returns that tree's apex.
inline fn Trees.make_root(edit self, id: Id) -> Id {
  spec before = (old self).shape()

  proved require id < @size() and @is_sound()
  claim @is_sound() and @shape() == before.rerooted(id) and @shape().has_links_of(before)
  claim result < @size() and @layout.at(result).role is :apex and @shape().root(result) == id

  proof before.rerooting_keeps_paths(id)
  flags = @flags[id]
  if flags.is_apex() and @child(id, flags.mirror()) is none { return id }
  apex = @expose(id)
  @reverse(apex)
  proof before.root_after_rerooting(id, apex)
  apex
}

// Makes each node an apex in turn, which leaves the first at most four steps below one.
internal fn Trees.lift_both(edit self, a: Id, b: Id) {
  proved require a < @size() and b < @size() and @is_sound()
  claim @is_sound() and @shape() == (old self).shape()

  for id in [a, b] {
    _ = @expose(id)
    @splay(id)
  }
}

// Rearranges the paths so that one runs from the root to this node and ends there. Returns the
// apex.
//
// Textbooks go on to splay the node, but the time bound doesn't need that, and most callers don't.
internal fn Trees.expose(edit self, id: Id) -> Id {
  proved require id < @size() and @is_sound()
  claim @is_sound() and @shape() == (old self).shape()
  claim result < @size() and @shape().is_connected(result, id)
  claim @layout.at(result).role is :apex and @layout.at(result).last == id

  var top = id, tail: Id? = none
  loop {
    invariant top < @size() and @shape() == (old self).shape()
    invariant @is_sound() and @keeps_folds_true(old self)
    invariant if tail is some(below) {
      @layout.hangs_from(below, top) and @layout.at(below).last == id
    } else {
      top == id
    }

    @splay(top)
    @replace_tail(top, tail)
    tail = top
    proof {
      @look_at(top)
      @layout.is_in_one_tree(top)
    }

    if @flags[top].is_apex() { return top }
    top = @above[top]
  }
}
