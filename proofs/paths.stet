// Facts about the paths between nodes.

part of shape

// The only way into a subtree is by the link above it.
pub proof fn Shape.path_crosses_link(self, outer: Int, parent: Int, child: Int, inner: Int) {
  require @parent(child) == parent and @is_connected(outer, parent)
  require @is_ancestor(child, inner) and not @is_ancestor(child, outer)
  decreases @rank(outer) + @rank(inner)
  claim @path(outer, inner) == @path(outer, parent) + @path(child, inner)
  claim @path(inner, outer) == @path(inner, child) + @path(parent, outer)

  @path_leaves_subtree(inner, child, parent, outer)
  @ancestors_chain(parent, child, inner)
  if @is_ancestor(outer, inner) {
    if inner != child and @parent(inner) is some(up) {
      @path_crosses_link(outer, parent, child, up)
    }
  } else {
    @root_is_ancestor(parent)
    if @is_ancestor(outer, parent) { @ancestors_chain(outer, parent, inner) }
    if @parent(outer) is some(up) { @path_crosses_link(up, parent, child, inner) }
  }
}

proof fn Shape.path_leaves_subtree(self, inner: Int, child: Int, parent: Int, outer: Int) {
  require @parent(child) == parent and @is_ancestor(child, inner) and not @is_ancestor(child, outer)
  decreases @rank(inner)
  claim @path(inner, outer) == @path(inner, child) + @path(parent, outer)

  if @is_ancestor(inner, outer) { @ancestors_chain(child, inner, outer) }
  if inner != child and @parent(inner) is some(up) {
    @path_leaves_subtree(up, child, parent, outer)
  }
}

// The path from `start` to `far` is the one to `near` and one more step.
pub spec fn Shape.is_just_past(self, start: Int, near: Int, far: Int) -> Bool {
  @path(start, far) == @path(start, near) + [far]
    and @path(far, start) == [far] + @path(near, start)
}

pub proof fn Shape.one_end_of_link_is_nearer(self, start: Int, a: Int, b: Int) {
  require @is_linked(a, b) and @is_connected(start, a)
  claim @is_just_past(start, a, b) or @is_just_past(start, b, a)

  if @parent(b) == a { @link_extends_path(start, a, b) } else { @link_extends_path(start, b, a) }
}

pub proof fn Shape.link_extends_path(self, start: Int, parent: Int, child: Int) {
  require @parent(child) == parent and @is_connected(start, parent)
  claim if @is_ancestor(child, start) {
    @is_just_past(start, child, parent)
  } else {
    @is_just_past(start, parent, child)
  }

  if @is_ancestor(child, start) { @path_crosses_link(parent, parent, child, start) }
}

// The node just before the end of a path.
pub spec fn Shape.before_end(self, start: Int, end: Int) -> Int {
  opaque

  require start != end and @is_connected(start, end)
  claim @is_linked(result, end) and @is_just_past(start, result, end)

  proof @root_is_ancestor(start)

  if not @is_ancestor(end, start) and @parent(end) is some(up) {
    proof @link_extends_path(start, up, end)
    return up
  }

  proof @link_extends_path(start, end, @child_toward(end, start))
  @child_toward(end, start)
}

pub spec fn Shape.has_links_of(self, other: Shape) -> Bool {
  every node in 0..other.size() {
    if other.parent(node) is some(up) { @is_linked(node, up) }
  }
}

pub proof fn Shape.same_links_give_same_paths(self, other: Shape) {
  require @has_links_of(other)
  claim @has_paths_of(other)

  prove every a in 0..other.size() {
    every b in 0..other.size() { @has_path_of(other, a, b) }
  } by {
    @same_links_give_same_path(other, a, b)
  }
}

proof fn Shape.same_links_give_same_path(self, other: Shape, a: Int, b: Int) {
  require @has_links_of(other)
  decreases other.path(a, b).size
  claim @has_path_of(other, a, b)

  if a == b or not other.is_connected(a, b) { return }
  near = other.before_end(a, b)
  @same_links_give_same_path(other, a, near)
  @one_end_of_link_is_nearer(a, near, b)

  // If `b` were the nearer one here, the other shape's path would come to it twice.
  if near != a {
    earlier = other.before_end(a, near)
    other.path_has_its_end(a, earlier)
    prove earlier != b
  }

  @path_has_its_end(a, b)
}

pub proof fn Shape.path_has_its_end(self, start: Int, end: Int) {
  require @is_connected(start, end)
  claim @path(start, end).last() == end
}

pub proof fn Shape.path_back_has_same_nodes(self, start: Int, end: Int, node: Int) {
  require @is_connected(start, end)
  decreases @path(start, end).size
  claim @path(end, start).has(node) == @path(start, end).has(node)

  if start != end {
    @path_back_has_same_nodes(start, @before_end(start, end), node)
  }
}

pub proof fn Shape.keeps_path(self, other: Shape, a: Int, b: Int) {
  require @has_paths_of(other) and other.has(a) and other.has(b)
  claim @has_path_of(other, a, b) and @has_path_of(other, b, a)
}
