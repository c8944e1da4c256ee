# Reviews

## 2027-01-07, second review, at 66fc590
Two more bugs in releasing a program that has a claim, both with unusual value types. Neither has an uncalled helper, so README.md's warning and its ways round don't cover them. The bug in the first review, below, is still there. I saw no wrong answer, no panic and no slow run of calls.

For both, make an empty tool with `stet new app tool empty`, run `stet add PATH/TO/forest scope/forest` in it, and put the program in src/main.stet.

**The right answer, for both:** `stet release` passes, and out/main prints what the plain build does. Each program is correct, and its one claim is true and isn't about the forest. README.md says "any value type, and needn't write a proof", and so does rule 9 in NOTES.md.

### Bug 1: a program with a claim can't be released if its values can hold a forest of their own type
```stet
import scope/forest { Forest }

type Rig { name: Text, parts: Forest<Rig>? = none }

fn first(a: Rig, _b: Rig) -> Rig { a }

fn twice(n: u8) -> Int {
  claim result >= 0

  2 * Int(n)
}

fn main() {
  var rigs = Forest<Rig>.new(first)
  (a, b) = (rigs.add(Rig { name: "a" }), rigs.add(Rig { name: "b" }))
  rigs.link(a, b)
  Console.print("{rigs.fold(a, b)?.name else "none"} {twice(3)}")
}
```

**What it did:** the plain build prints `a 6`. The release ends with `release: FAILED: 57 claims aren't proved (deps/scope.forest/folds.stet:36, …)`, and mentions neither `Rig` nor main.stet.

- It also fails if the program only calls `add` and `value`, at splay.stet:66.
- It's released without the claim, or with `parts: List<Rig> = []`. Values that are a `Forest<Int>`, or hold a `Node` of their own type, are released too.

### Bug 2: nor can it if its value type has a `where` that calls a recursive function that counts
```stet
import scope/forest { Forest }

type Part = joint | group(Part, Part)
type Rig = Part where depth(it) < 50

fn depth(part: Part) -> Int {
  match part {
    :joint => 0
    :group(a, b) => 1 + max(depth(a), depth(b))
  }
}

fn first(a: Rig, _b: Rig) -> Rig { a }

fn twice(n: u8) -> Int {
  claim result >= 0

  2 * Int(n)
}

fn main() {
  var rigs = Forest<Rig>.new(first)
  (a, b) = (rigs.add(:group(:joint, :joint)), rigs.add(:joint))
  rigs.link(a, b)
  Console.print("{depth(rigs.fold(a, b) else :joint)} {twice(3)}")
}
```

**What it did:** the plain build prints `1 6`. The release ends with `release: FAILED: the claim at deps/scope.forest/splay.stet:453 isn't proved.` It asks for a proof that `depth` doesn't overflow.

- It also fails if the `where` is on a record, or on an Int with a function that counts its bits by recursion. If the program only calls `add` and `value`, it fails at splay.stet:66.
- It's released without the claim, or without the `where`. With both, it's released if the rigs are kept in a List and the package isn't imported.
- A `where` that used a loop, a sum, a recursive gcd or a recursive test with no arithmetic was released.

### One more known gap, for the owner
- **One large value can be copied to every node, although no value grows.** In a chain of 20,000 cables, `combine` picks the narrower, and the first is the narrowest and has a 50 KB note. Folding from it to each node in turn took 960 MB, and 14 MB without the note. README.md says to keep values to a fixed size, but its reason and NOTES.md's decision are about values that grow as they're combined.

### What I tried
All of it was from programs that add the package as a user would.

- **Releases with a claim.** About 40 value types: collections, Frozen, Decimal, big integers, matrices, quaternions, stored functions, nodes, forests, types with claims, and many kinds of `where`. Also five forests in one program, a type that only a test uses, and a `combine` that's generic, loops or has a `require`. Only those above failed.
- **Other kinds of program.** A web page, a server, a terminal program, a forest that tasks share, a forest in a `const`, and a generic package on top of this one were all released. So was a library for Python, C, Rust, JavaScript and Wasm, though I didn't call it. `stet publish` passed.
- **Time and answers at scale,** in a plain build, a development build and JavaScript. I ran the ticket's case 7, calls that take the same forest's values as arguments, runs of folds that restart and skip up to 193 nodes, and cuts and link folds on 262,144 links that are all in the hash table. Every answer was right. JavaScript was up to about 40 times slower, and took 5.7 s for case 7.
- **Memory.** A chain of 10 million nodes, with both kinds of cache and run, stayed within about the sizes that README.md gives.

## 2027-01-07, at 2248157
One bug, in releasing a program that adds the package. I saw no wrong answer, no panic and no slow run of calls, apart from the known gaps below.

### Bug: a correct program can't be released if it has a claim and a generic helper that it doesn't call
Make an empty tool with `stet new app tool empty`, run `stet add PATH/TO/forest scope/forest` in it, and put this in src/main.stet:

```stet
import scope/forest { Forest, Node }

pub fn total<T: Owned + Copy>(edit f: Forest<T>, a: Node<T>, b: Node<T>) -> T? { f.fold(a, b) }

fn twice(n: u8) -> Int {
  claim result >= 0

  2 * Int(n)
}

fn join(a: Text, b: Text) -> Text { a + b }

fn main() {
  var f = Forest<Text>.new(join)
  (a, b) = (f.add("a"), f.add("b"))
  f.link(a, b)
  Console.print("{twice(3)}")
}
```

**The right answer:** `stet release` passes, and out/main prints 6, as the plain build does. The program is correct, and its one claim is true and isn't about the forest. Rule 9 in NOTES.md and the top of README.md promise a release without editing the package or writing proofs about it.

**What it did:** `release: FAILED: the claim at deps/scope.forest/forest.stet:589 isn't proved.` Nothing is released, and the message doesn't mention `total`.

- If the helper returns `f.move_under(a, b)`, as a `Node<T>?`, the release fails at forest.stet:44, forest.stet:549 and trail.stet:89.
- It also fails for a generic `Scene<T>` that wraps a forest and has claims, if `main` uses only some of its methods. So does a helper with a claim of its own that only a test calls.
- The program above is released if `main` calls `total`, if `total` is written for `Text` alone, or if the claim is removed. Calling `f.fold` from `main` isn't enough.
- In this project, `stet prove examples/arm.stet` and `stet prove examples/network.stet` stop at forest.stet:589 too. Both examples can be released.

### Known gaps, for the owner
README.md warns of the first four, and NOTES.md has the owner's decision on each. They're here because they could hurt a user.

- **A node from another forest gives an answer with no warning.** Forest f has 1 and 2, unlinked, and g has 10 and 20, linked. `g.fold` of f's two nodes is 30. Likewise, if a forest and its copy each add a node, the two nodes are equal, and each reads the other's value in the other forest.
- **Asking for the same fold of floats again can change it.** Add 1, 1e20, -1e20 and 1, link each under the next, and re-root at the first twice. With no other call, the fold from the first to the last is 2 four times, and then 1.
- **A sum can overflow although a plain loop's wouldn't.** Add -5e18, 5e18 and 5e18 as Ints, and link each under the next. The fold from the first to the last panics, where adding from left to right gives 5e18.
- **Joining texts on a long path takes far more memory than its answer.** One fold of a chain of 100,000 one-letter texts took 2.4 GB, and one of 10,000 took 26 MB.
- **A refused move gives a misleading reason.** Moving a node under its own child prints "the nodes are already connected, so a link would make a cycle", though most moves between connected nodes are allowed. NOTES.md still asks whether to refuse it.

### What I tried
All of it was from programs that add the package as a user would.

- **Answers.** 42 million random steps against a new model of parent pointers, on 1 to 3,000 nodes, with every kind of change and query, refusals, runs of folds and edited copies. The values were affine maps, nested optionals and texts, some of them empty. Shorter runs passed as JavaScript and as Wasm. Values of 80 KB worked too.
- **Time.** 7 shapes of tree, 8 mixes of calls and 64 orders of nodes, at 65,536 nodes. The slowest order of each was run again at 524,288 nodes, and took at most 16 µs for a round of several calls.
- **Memory.** 20,000 nodes with texts, through re-rooting, moves, cuts and links, took 19 MB after 300,000 rounds and 21 MB after 3 million.
- **Releases.** About 25 kinds of value, most of them in a program with a claim; programs that make just one of the calls; a `combine` that's recursive or partly applied; and claims that rely on the package's. Only the programs under the bug above failed.
- **Proofs.** I read the claims behind each thing that README.md calls proved. `stet prove deps` passes, and fails as it should on a copy with `combine`'s arguments swapped, and on one with an unchecked index.
