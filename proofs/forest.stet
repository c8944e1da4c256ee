// The terms that a forest's claims are stated in. A user's own claims can use them too.

part of forest

// Plain parent pointers, for claims.
pub type Shape = shape.Shape

// The plain parent pointers that a forest stands for, by its nodes' indexes.
pub spec fn Forest.shape(self) -> Shape { @trees.shape() }

pub spec fn Forest.values(self) -> [T] { @nodes.values().items }

// This is never none. Combiner says why it has that type.
pub spec fn Forest.combine(self) -> (fn(T, T) -> T)? { @nodes.values().combiner.function() }

// Two nodes have a fold just if they're connected. It combines the current values of the nodes on
// their path, in order.
pub spec fn Forest.is_fold(self, from: Int, to: Int, answer: T?) -> Bool {
  total = answer else return not @shape().is_connected(from, to)
  @shape().is_connected(from, to)
    and @nodes.values().combiner.is_fold(@values(), @shape().path(from, to), total)
}

pub spec fn Forest.has_same_nodes(self, before: Forest<T>) -> Bool {
  @size() == before.size() and every node: Node<T> { @keeps(before, node) }
}

// If the forest had this node before, it still has it, with the same value.
pub spec fn Forest.keeps(self, before: Forest<T>, node: Node<T>) -> Bool {
  if node.index() < before.size() {
    node.index() < @size() and identical(@value(node), before.value(node))
  } else {
    true
  }
}

// The value for going from one node to another, if they have a link with values.
pub spec fn Forest.value_between(self, from: Int, to: Int) -> T? {
  (try @links).values().between(from, to)
}

// A link fold has a value just if a link on the path has one. It combines their current values, in
// order, each for the direction that the path crosses it in.
pub spec fn Forest.is_link_fold(self, from: Int, to: Int, answer: LinkFold<T>) -> Bool {
  if not @shape().is_connected(from, to) { return answer is :not_connected }
  path = @shape().path(from, to)
  links = @links else return answer is :no_value
  if links.values().is_plain(path) { return answer is :no_value }
  answer is :value(total)
    and links.values().is_link_fold(links.values().combiner, path, some(total))
}

pub spec fn Forest.has_same_link_values(self, before: Forest<T>) -> Bool {
  @keeps_link_values_except(before, no_node, no_node)
}

// Every link has the values that it had, apart from any between `a` and `b`.
pub spec fn Forest.keeps_link_values_except(self, before: Forest<T>, a: Int, b: Int) -> Bool {
  every from: Id {
    every to: Id {
      is_same_link(from, to, a, b)
        or identical(@value_between(from, to), before.value_between(from, to))
    }
  }
}

// These are now the values between two nodes, and no others have changed.
pub spec fn Forest.has_changed_link(
  self,
  before: Forest<T>,
  from: Int,
  to: Int,
  forth: T?,
  back: T?,
) -> Bool {
  identical(@value_between(from, to), forth)
    and identical(@value_between(to, from), back)
    and @keeps_link_values_except(before, from, to)
}

// A node's link to its new parent has the values that its link to the old one had, each for its
// direction. The old link has lost them, and no other link's have changed.
pub spec fn Forest.has_moved_link(self, before: Forest<T>, node: Int, parent: Int) -> Bool {
  former =
    before.shape().parent(node) else return @has_changed_link(before, node, parent, none, none)

  identical(@value_between(node, parent), before.value_between(node, former))
    and identical(@value_between(parent, node), before.value_between(former, node))
    and every from: Id {
      every to: Id {
        is_same_link(from, to, node, parent)
          or if is_same_link(from, to, node, former) {
            @value_between(from, to) is none
          } else {
            identical(@value_between(from, to), before.value_between(from, to))
          }
      }
    }
}
