#!/bin/sh
# Releases programs that add the package as README.md says, and checks what they print.
set -eu
. test/helpers/user.sh

ship_example() {
  sed 's|^import forest |import scope/forest |' "$package/examples/$1.stet" > "$scratch/example"
  ship "the $1 example" < "$scratch/example"
}

# Prints one of README.md's blocks in some language, counting from 1.
readme_block() {
  awk -v fence='```'"$1" -v wanted="$2" \
    '/^```$/ { shown = 0 } shown; $0 == fence { shown = ++seen == wanted }' "$package/README.md"
}

title="the README's first fold"
cd "$scratch"
readme_block sh 1 | sed 's|PATH/TO/forest|"$1"|' > commands
quietly sh -eu commands "$package" < /dev/null
cd roads
readme_block stet 1 > src/main.stet
stet run > printed
readme_block text 1 | diff - printed || { echo "$title isn't as shown"; exit 1; }

readme_block stet 1 > "$scratch/example"
ship "the README's example" < "$scratch/example"
expect_lines <<'END'
mill>town>farm
the nodes are already connected, so a link would make a cycle
no route
level>downhill
END

ship "the README's cables with a frozen note" <<END
import scope/forest { Forest, Node }

$(readme_block stet 2)

fn main() {
  var chain = Forest<Cable>.new(narrower)
  note = "n".repeat(50_000)
  var nodes: List<Node<Cable>> = [chain.add(new_cable(1, note))]
  for index in 1..20_000 {
    nodes.push(chain.add(new_cable(10, "")))
    chain.link(nodes[index], nodes[index - 1])
  }

  var right = 0
  for node in nodes {
    narrowest = chain.fold(nodes[0], node) else panic("the chain is broken")
    if narrowest.width == 1 and narrowest.note.value == note { right += 1 }
  }

  Console.print("right folds: {right}")
}
END
echo 'right folds: 20000' | expect_lines

ship_example network
expect_lines <<'END'
Offered Oslo-Berlin at 10. Oslo to Rome: no route
Offered Paris-Rome at 40. Oslo to Rome: no route
Offered Berlin-Paris at 100. Oslo to Rome: 10 Gb/s, limited by Oslo-Berlin
Offered Oslo-Rome at 5. Oslo to Rome: 10 Gb/s, limited by Oslo-Berlin
Offered Oslo-Paris at 80. Oslo to Rome: 40 Gb/s, limited by Paris-Rome
END

ship_example arm
expect_lines <<'END'
At first: nothing holds the cup
Picked up: the cup is at (5, 4), and the hand sees it at (1, 0)
Swung round: the cup is at (-3, 4), and the hand sees it at (1, 0)
Handed over: the cup is at (-3, 4), and the hand sees it at (1, 0)
Swung back: the cup is at (-3, 4), and the hand sees it at (1, 8)
END

ship "a program that must only panic explicitly" <<'END'
must only panic explicitly

import scope/forest { Forest }

fn smaller(a: Int, b: Int) -> Int { min(a, b) }

fn main() {
  var numbers = Forest<Int>.new(smaller)
  (a, b, c) = (numbers.add(7), numbers.add(3), numbers.add(9))
  numbers.link(b, a)
  numbers.link(c, b)
  Console.print("fold: {numbers.fold(a, c) else -1}")
  numbers.set_value(b, 8)
  numbers.reroot(c)
  Console.print("fold: {numbers.fold(a, c) else -1}")
  Console.print("the ancestor is b: {numbers.common_ancestor(a, b) == b}")
  _ = numbers.cut(b)
  Console.print("connected: {numbers.is_connected(a, c)}")
}
END
expect_lines <<'END'
fold: 3
fold: 7
the ancestor is b: true
connected: false
END

ship "a program that uses a node in another forest" <<'END'
import scope/forest { Forest }

fn both(a: Bool, b: Bool) -> Bool { a and b }

fn main() {
  var flags = Forest<Bool>.new(both), other = Forest<Bool>.new(both)
  (a, b) = (flags.add(true), flags.add(false))
  flags.link(b, a)
  Console.print("{flags.fold(a, b) else true}")
  _ = other.add(true)
  Console.print("{other.value(b)}")
}
END
for program in tmp/main out/main; do
  if "$program" > printed 2> logged; then echo "$title: $program didn't panic"; exit 1; fi
  quietly test "$(cat printed)" = false
  quietly grep "the node is from another forest" logged
done
