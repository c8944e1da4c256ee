// Makes each call on both a forest and the model, and expects the same answer. A refusal has to
// give the reason that's true of its call.

import forest { Forest, LinkFold, Node, NotLinked, WouldCycle }
import ./model { Model }

// The numbers are nodes' indexes.
pub type Call =
  | link(Int, Int)
  | cut(Int)
  | cut_between(Int, Int)
  | move_under(Int, Int)
  | reroot(Int)
  | parent(Int)
  | root(Int)
  | is_connected(Int, Int)
  | common_ancestor(Int, Int)
  | fold(Int, Int)
  | change_value(Int)
  | link_with(Int, Int, Values)
  | link_value(Int, Int)
  | set_link(Int, Int, Values)
  | fold_links(Int, Int)

pub type Values = one | two

// Joining is associative and keeps everything, so a fold shows just which values it used, in order.
pub fn joined(first: Text, second: Text) -> Text { first + second }

pub data Pair {
  forest: Forest<Text>,
  nodes: List<Node<Text>> = [],
  model: Model = Model {},
  values_given: Int = 0,
}

pub fn Pair.new(size: Size) -> Pair {
  var pair = Pair { forest: Forest.new(joined) }
  for _ in 0..size { pair.add() }
  pair
}

pub fn Pair.add(edit self) {
  value = "{@nodes.size} "
  @nodes.push(@forest.add(value))
  @model.add(value)
}

pub fn Pair.check(edit self, call: Call) {
  match call {
    :link(child, parent) => if @model.link(child, parent) {
      @forest.link(@nodes[child], @nodes[parent])
    } else {
      expect_refusal(link_reason, () => @forest.link(@nodes[child], @nodes[parent]))
    }
    :cut(a) => expect @forest.cut(@nodes[a]) == @node(@model.cut(a))
    :cut_between(a, b) => if @model.cut_between(a, b) {
      @forest.cut_between(@nodes[a], @nodes[b])
    } else {
      expect_refusal(no_link_reason, () => @forest.cut_between(@nodes[a], @nodes[b]))
    }
    :move_under(a, parent) => {
      former = @node(@model.parents[a])
      if @model.move_under(a, parent) {
        expect @forest.move_under(@nodes[a], @nodes[parent]) == former
      } else {
        expect_refusal(move_reason, () => _ = @forest.move_under(@nodes[a], @nodes[parent]))
      }
    }
    :reroot(a) => {
      @forest.reroot(@nodes[a])
      @model.reroot(a)
    }
    :parent(a) => expect @forest.parent(@nodes[a]) == @node(@model.parents[a])
    :root(a) => expect @forest.root(@nodes[a]) == @node(@model.root(a))
    :is_connected(a, b) => {
      expect @forest.is_connected(@nodes[a], @nodes[b]) == @model.is_connected(a, b)
    }
    :common_ancestor(a, b) => {
      expect @forest.common_ancestor(@nodes[a], @nodes[b]) == @node(@model.common_ancestor(a, b))
    }
    :fold(a, b) => expect @forest.fold(@nodes[a], @nodes[b]) == @model.fold(a, b)
    :change_value(a) => {
      @model.values[a] = "+{@model.values[a]}"
      @forest.set_value(@nodes[a], @model.values[a])
    }
    :link_with(child, parent, count) => {
      (up, down) = @new_values(count)
      is_accepted = @model.link(child, parent)
      if is_accepted { @model.set_link_values(child, parent, up, down) }
      match count {
        :one => @forest.link_with_value(@nodes[child], @nodes[parent], up)
        :two => @forest.link_with_values(@nodes[child], @nodes[parent], up, down)
      } catch WouldCycle(refusal) {
        expect not is_accepted and "{refusal}" == link_reason
        return
      }

      expect is_accepted
    }
    :link_value(a, b) => if @model.is_linked(a, b) {
      expect @forest.link_value(@nodes[a], @nodes[b]) == @model.link_value(a, b)
    } else {
      expect_refusal(no_link_reason, () => _ = @forest.link_value(@nodes[a], @nodes[b]))
    }
    :set_link(a, b, count) => {
      (forth, back) = @new_values(count)
      match count {
        :one => @forest.set_link_value(@nodes[a], @nodes[b], forth)
        :two => @forest.set_link_values(@nodes[a], @nodes[b], forth, back)
      } catch NotLinked(refusal) {
        expect not @model.is_linked(a, b) and "{refusal}" == no_link_reason
        return
      }

      expect @model.is_linked(a, b)
      @model.set_link_values(a, b, forth, back)
    }
    :fold_links(a, b) => {
      expected: LinkFold<Text> = match @model.crossed_values(a, b) {
        none => :not_connected
        some(values) => if values.is_empty() { :no_value } else { :value(values.join("")) }
      }

      expect @forest.fold_links(@nodes[a], @nodes[b]) == expected
    }
  }
}

const link_reason = "the nodes are already connected, so a link would make a cycle"

const move_reason =
  "the new parent is the node itself or is below it, so the move would make a cycle"

const no_link_reason = "there's no link between the nodes"

fn expect_refusal(reason: Str, call: fn() fails WouldCycle | NotLinked) {
  call() catch refusal {
    expect "{refusal}" == reason
    return
  }

  panic("the call wasn't refused")
}

// Values for a link's two directions, which no link has had before.
fn Pair.new_values(edit self, count: Values) -> (Text, Text) {
  @values_given += 1
  forth = "{@values_given}> "
  (forth, if count is :one { forth } else { "{@values_given}< " })
}

fn Pair.node(self, index: Int?) -> Node<Text>? { @nodes[try index] }

// Compares every node and link. It asks a copy, so that looking doesn't tidy the forest.
pub fn Pair.check_nodes(self) {
  var asked = copy @forest
  expect asked.size() == @nodes.size
  for index, node in @nodes {
    expect asked.parent(node) == @node(@model.parents[index])
    expect asked.value(node) == @model.values[index]
    if @model.parents[index] is some(parent) {
      expect asked.link_value(node, @nodes[parent]) == @model.link_value(index, parent)
      expect asked.link_value(@nodes[parent], node) == @model.link_value(parent, index)
    }
  }
}

// One call of each kind that works without values on links.
pub fn calls_on(a: Int, b: Int) -> List<Call> {
  [
    :link(a, b),
    :cut(a),
    :cut_between(a, b),
    :move_under(a, b),
    :reroot(a),
    :parent(a),
    :root(a),
    :is_connected(a, b),
    :common_ancestor(a, b),
    :fold(a, b),
    :change_value(a),
    :fold_links(a, b),
  ]
}

// One call of each kind that gives or reads a link's values.
pub fn link_calls_on(a: Int, b: Int) -> List<Call> {
  [
    :link_with(a, b, :one),
    :link_with(a, b, :two),
    :link_value(a, b),
    :set_link(a, b, :one),
    :set_link(a, b, :two),
  ]
}
