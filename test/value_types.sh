#!/bin/sh
# A program that makes every call can be released, whatever kind of value it keeps, and its folds
# and link folds are a plain loop's. A release checks generic code anew for each type, so each gets
# its own program.
set -eu
. test/helpers/user.sh

# Takes a declaration of Value, the body of `combine`, some values, and perhaps a claim.
try_values() {
  ship "a program with \`$1\` ${4-}" <<END
import scope/forest { Forest }

$1

fn combine(a: Value, b: Value) -> Value { $2 }

fn count_right_folds(samples: [Value]) -> Int {
  ${4-}

  var chain = Forest<Value>.new(combine), right = 0
  values = List.filled_by(40, index => samples[index % samples.size])
  nodes = values.map(value => chain.add(value))
  for child in 1..chain.size() { chain.link(nodes[child], nodes[child - 1]) }
  (first, last) = (nodes[0], nodes[39])
  chain.reroot(last)
  chain.set_value(first, values[1])
  var total = copy chain.value(first)
  for index in 1..40 {
    total = combine(total, values[index])
    if chain.fold(first, nodes[index]) == some(total) { right += 1 }
  }

  Console.print("root: {chain.root(first).index()}")
  Console.print("parent: {chain.parent(first)?.index() else -1}")
  Console.print("ancestor: {chain.common_ancestor(first, nodes[7])?.index() else -1}")
  Console.print("cut from: {chain.cut(first)?.index() else -1}")
  chain.cut_between(last, nodes[38])
  Console.print("connected: {chain.is_connected(nodes[1], last)}")
  right
}

fn count_right_link_folds(samples: [Value]) -> Int {
  ${4-}

  var chain = Forest<Value>.new(combine), right = 0
  values = List.filled_by(40, index => samples[index % samples.size])
  nodes = values.map(value => chain.add(value))
  chain.link(nodes[1], nodes[0])
  chain.link_with_value(nodes[2], nodes[1], values[0])
  for child in 3..40 { chain.link_with_values(nodes[child], nodes[child - 1], values[0], values[child]) }
  chain.reroot(nodes[39])
  chain.set_link_value(nodes[0], nodes[1], values[1])
  chain.set_link_values(nodes[1], nodes[2], values[2], values[0])
  _ = chain.move_under(nodes[1], nodes[39])
  Console.print("moved from: {chain.move_under(nodes[1], nodes[2])?.index() else -1}")
  var total = chain.link_value(nodes[0], nodes[1]) else panic("the link has no value")
  for index in 2..40 {
    total = combine(total, values[index])
    if chain.fold_links(nodes[0], nodes[index]) == :value(total) { right += 1 }
  }

  right
}

fn main() {
  Console.print("right folds: {count_right_folds($3)}")
  Console.print("right link folds: {count_right_link_folds($3)}")
}
END
  expect_lines <<'END'
root: 39
parent: 1
ancestor: 7
cut from: 1
connected: false
right folds: 39
moved from: 39
right link folds: 38
END
}

try_values 'type Value = Int' 'a + b' '[1, 2, 3]'
try_values 'type Value = Int where 0 <= it <= 9' '(a + b) % 10' '[1, 7]'
try_values 'type Value = Bool' 'a != b' '[false, true]'
try_values 'type Value = F64' 'a + b' '[1.0, 0.5]'
try_values 'type Value = Text' 'a + b' '["a", "b", "c"]'
try_values 'type Value = List<u8>' 'a + b' '[[1], [2, 3]]'
try_values 'type Value = Int?' 'b else a' '[some(1), none, some(3)]'
try_values 'type Value = (Int, Bool)' '(a.0 + b.0, a.1 or b.1)' '[(1, true), (2, false)]'
try_values 'type Value = end | more(Value)' 'if b is :end { a } else { b }' '[:more(:end), :end]'
try_values 'data Value {}' 'if a == b { a } else { b }' '[Value {}]'

record='data Value { name: Text, count: Int }'
join='Value { name: a.name, count: a.count + b.count }'
records='[Value { name: "a", count: 1 }, Value { name: "b", count: 2 }]'
try_values "$record" "$join" "$records"

# A claim on a function that calls the package makes the release prove some of the package's too.
try_values "$record" "$join" "$records" 'claim if succeeds { result >= 0 }'
