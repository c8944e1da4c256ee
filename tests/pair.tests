// Makes each call on both a forest and the model, and expects the same answer.

import forest { Forest, Node, NotLinked, WouldCycle }
import ./model { Model }

// The numbers are nodes' indexes.
pub type Call =
  | link(Int, Int)
  | cut(Int)
  | cut_between(Int, Int)
  | reroot(Int)
  | parent(Int)
  | root(Int)
  | is_connected(Int, Int)
  | common_ancestor(Int, Int)
  | fold(Int, Int)
  | change_value(Int)

// Joining is associative and keeps everything, so a fold shows just which values it used, in order.
pub fn joined(first: Text, second: Text) -> Text { first + second }

pub data Pair { forest: Forest<Text>, nodes: List<Node<Text>> = [], model: Model = Model {} }

pub fn Pair.new(size: Size) -> Pair {
  var pair = Pair { forest: Forest.new(joined) }
  for _ in 0..size { pair.add() }
  pair
}

pub fn Pair.add(edit self) {
  value = "{@nodes.size} "
  @nodes.push(@forest.add(value))
  @model.add(value)
}

pub fn Pair.check(edit self, call: Call) {
  match call {
    :link(child, parent) => if @model.link(child, parent) {
      @forest.link(@nodes[child], @nodes[parent])
    } else {
      expect @forest.link(@nodes[child], @nodes[parent]) fails WouldCycle {}
    }
    :cut(a) => expect @forest.cut(@nodes[a]) == @node(@model.cut(a))
    :cut_between(a, b) => if @model.cut_between(a, b) {
      @forest.cut_between(@nodes[a], @nodes[b])
    } else {
      expect @forest.cut_between(@nodes[a], @nodes[b]) fails NotLinked {}
    }
    :reroot(a) => {
      @forest.reroot(@nodes[a])
      @model.reroot(a)
    }
    :parent(a) => expect @forest.parent(@nodes[a]) == @node(@model.parents[a])
    :root(a) => expect @forest.root(@nodes[a]) == @node(@model.root(a))
    :is_connected(a, b) => {
      expect @forest.is_connected(@nodes[a], @nodes[b]) == @model.is_connected(a, b)
    }
    :common_ancestor(a, b) => {
      expect @forest.common_ancestor(@nodes[a], @nodes[b]) == @node(@model.common_ancestor(a, b))
    }
    :fold(a, b) => expect @forest.fold(@nodes[a], @nodes[b]) == @model.fold(a, b)
    :change_value(a) => {
      @model.values[a] = "+{@model.values[a]}"
      @forest.set_value(@nodes[a], @model.values[a])
    }
  }
}

fn Pair.node(self, index: Int?) -> Node<Text>? { @nodes[try index] }

// Compares every node. It asks a copy, so that looking doesn't tidy the forest.
pub fn Pair.check_nodes(self) {
  var asked = copy @forest
  expect asked.size() == @nodes.size
  for index, node in @nodes {
    expect asked.parent(node) == @node(@model.parents[index])
    expect asked.value(node) == @model.values[index]
  }
}

// One call of each kind.
pub fn calls_on(a: Int, b: Int) -> List<Call> {
  [
    :link(a, b),
    :cut(a),
    :cut_between(a, b),
    :reroot(a),
    :parent(a),
    :root(a),
    :is_connected(a, b),
    :common_ancestor(a, b),
    :fold(a, b),
    :change_value(a),
  ]
}
