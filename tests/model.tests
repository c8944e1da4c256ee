// A forest of plain parent pointers, written from the spec. It uses nothing of the package.

pub data Model {
  parents: List<Int?> = [],
  values: List<Text> = [],

  // For a node whose link to its parent has values, those for going up and for coming down.
  links: List<(Text, Text)?> = [],
}

pub fn Model.add(edit self, take value: Text) {
  @parents.push(none)
  @values.push(value)
  @links.push(none)
}

// The node, its parent, and so on up to its root.
pub fn Model.ancestors(self, node: Int) -> List<Int> {
  var found: List<Int> = [node], at = node
  while @parents[at] is some(parent) {
    found.push(parent)
    at = parent
  }

  found
}

pub fn Model.root(self, node: Int) -> Int { @ancestors(node).last() else never }

pub fn Model.is_connected(self, a: Int, b: Int) -> Bool { @root(a) == @root(b) }

pub fn Model.reroot(edit self, node: Int) {
  path = @ancestors(node)
  @parents[node] = none
  for step in reverse 1..path.size {
    @parents[path[step]] = path[step - 1]
    @links[path[step]] = @links[path[step - 1]].take().map(((up, down)) => (down, up))
  }
}

// Returns false if the link would make a cycle.
pub fn Model.link(edit self, child: Int, parent: Int) -> Bool {
  if @is_connected(child, parent) { return false }
  @reroot(child)
  @parents[child] = parent
  true
}

// Returns the parent that the node had.
pub fn Model.cut(edit self, node: Int) -> Int? {
  @links[node] = none
  @parents[node].take()
}

// Returns false if neither node is the other's parent.
pub fn Model.cut_between(edit self, a: Int, b: Int) -> Bool {
  for (child, parent) in [(a, b), (b, a)] {
    if @parents[child] == parent {
      _ = @cut(child)
      return true
    }
  }

  false
}

// Returns false if the move would make a cycle. A node keeps its link's values, so they go along.
pub fn Model.move_under(edit self, node: Int, parent: Int) -> Bool {
  if @ancestors(parent).has(node) { return false }
  @parents[node] = parent
  true
}

pub fn Model.is_linked(self, a: Int, b: Int) -> Bool { @parents[a] == b or @parents[b] == a }

// These two are for nodes that are linked.
pub fn Model.link_value(self, from: Int, to: Int) -> Text? {
  if @parents[from] == to { (try @links[from]).0 } else { (try @links[to]).1 }
}

pub fn Model.set_link_values(edit self, from: Int, to: Int, forth: Text, back: Text) {
  if @parents[from] == to { @links[from] = (forth, back) } else { @links[to] = (back, forth) }
}

pub fn Model.common_ancestor(self, a: Int, b: Int) -> Int? {
  above_b = @ancestors(b)
  @ancestors(a).first_where(node => above_b.has(node))
}

// The nodes on the way up from one node to the common ancestor, and then down to the other.
pub fn Model.path(self, from: Int, to: Int) -> List<Int>? {
  turn = try @common_ancestor(from, to)
  up = @ancestors(from)
  down = @ancestors(to).reversed()
  up[..try up.find(turn)] + down[try down.find(turn)..]
}

pub fn Model.fold(self, from: Int, to: Int) -> Text? {
  (try @path(from, to)).map(node => @values[node]).join("")
}

// The values of the links that a path crosses, in order.
pub fn Model.crossed_values(self, from: Int, to: Int) -> List<Text>? {
  path = try @path(from, to)
  var found = List<Text>()
  for step in 1..path.size {
    if @link_value(path[step - 1], path[step]) is some(value) { found.push(value) }
  }

  found
}
