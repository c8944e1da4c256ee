# forest
A Stet package for a forest whose shape keeps changing. It links, cuts, moves and re-roots nodes, says whether two are connected, finds their lowest common ancestor, and folds the values on the path between them. Every node has a value, and a link may have one for each direction. It's built on link-cut trees, so each call takes amortized logarithmic time.

Add it to a project with `stet add PATH/TO/forest scope/forest`, using any scope that you like. You can then `stet release` your program with any value type, and needn't write a proof. If it has claims of its own, there are [two exceptions](#two-kinds-of-value-that-can-stop-a-release).

```stet
import scope/forest { Forest }

fn join(first: Text, second: Text) -> Text { "{first}>{second}" }

fn main() {
  var roads = Forest<Text>.new(join)
  town = roads.add("town")
  mill = roads.add("mill")
  farm = roads.add("farm")
  roads.link(mill, town)
  roads.link(farm, town)
  Console.print(roads.fold(mill, farm) else "no route")  // mill>town>farm

  roads.link(mill, farm) catch e { Console.print("{e}") }  // Refused, since it would make a cycle.

  roads.cut_between(town, farm)
  Console.print(roads.fold(mill, farm) else "no route")  // no route

  roads.link_with_values(farm, town, up: "uphill", down: "downhill")
  roads.set_link_value(mill, town, "level")
  if roads.fold_links(mill, farm) is :value(way) { Console.print(way) }  // level>downhill
}
```

| Call | What it does |
|-|-|
| `Forest<T>.new(combine)` | Makes an empty forest. `combine` is a named function, which the forest keeps. It has to be associative, but needn't be commutative or have an identity. |
| `add(value)` | Adds a node as a tree of its own, and returns its `Node<T>`. |
| `value(node)`, `set_value(node, value)` | Read and replace a node's value. |
| `link(child, parent)` | Joins two trees, under the root that `parent` has. The child's tree is first re-rooted at the child. Fails with `WouldCycle` if they're already connected. The link is plain: it has no value. |
| `link_with_value(child, parent, value)` | The same, with one value for both directions. |
| `link_with_values(child, parent, up, down)` | The same, with a value for going from `child` to `parent`, and one for coming back. |
| `link_value(from, to)` | Returns the value for going from one node to the other, or none if their link is plain. Fails with `NotLinked` unless they're directly linked. |
| `set_link_value(a, b, value)`, `set_link_values(from, to, forth, back)` | Give a link one value or two, whether or not it had any. Either node may be the child. They fail as `link_value` does. |
| `cut(node)` | Cuts a node from its parent and returns that parent, or none for a root. |
| `cut_between(a, b)` | Cuts the link between two nodes, whichever is the child. Fails with `NotLinked` if there's none. |
| `move_under(node, parent)` | Moves a node, with all that's below it, to a new parent in the same tree or another. Nothing is re-rooted. Returns the parent that it had, or none for a root. Fails with `WouldCycle` if `parent` is the node itself or is below it. |
| `reroot(node)` | Makes a node the root of its tree. |
| `parent(node)`, `root(node)` | Return its parent, or none for a root, and its tree's root. |
| `is_connected(a, b)` | Says whether they're in the same tree. |
| `common_ancestor(a, b)` | Returns their lowest common ancestor, or none if they aren't connected. |
| `fold(from, to)` | Combines the values on the path in order, with both ends. Returns none if they aren't connected. |
| `fold_links(from, to)` | Combines the values of the links on the path in order, each for the direction that it's crossed in, and skips plain links. Returns a `LinkFold<T>`: `:not_connected`, `:no_value` if no link between them has one, or `:value(total)`. |
| `size()`, `node.index()` | Return the number of nodes, and a node's number, counting from 0 as they were added. |

- **Queries may rearrange the forest in place,** so keep it in a `var`, and pass it with `edit`. They never change a later answer, as long as `combine` is exactly associative.
- **Use a node only with its own forest,** or a copy of it. In another, it means the node with the same index, or panics if there's none.
- **A fold or a link fold may put its brackets anywhere,** and earlier calls affect where. Float arithmetic is only nearly associative, so the same path's fold can change. That's usually in its last bits, but not when terms cancel: 1, 1e20, -1e20 and 1 can add up to 1, and after re-rooting to 2. Likewise, `combine` mustn't overflow on any stretch of the path, even if the total fits.
- **A link's values stay with their directions,** whichever node is now the parent. Either way of cutting drops them, and that's the only way to make a link plain again.
- **A move takes its link's values along.** The one for going to the old parent becomes the one for going to the new, and likewise for coming back. A plain link stays plain, and a root gets a plain link. Moving a node to the parent that it has changes no answer.
- **One handler catches a refused link or move,** as in `catch WouldCycle { .. }`. Each prints its own reason, and the field `is_move` says which it was.
- **A link isn't a node.** `fold` ignores links' values, and `fold_links` ignores nodes' values, so if you only want the links', add each node with any value. [examples/network.stet](examples/network.stet) tracks bottlenecks that way, and [examples/arm.stet](examples/arm.stet) composes transforms up and down joints.

## Speed
One call may take linear time, but a run of calls averages logarithmic time. That counts a `combine` or a copy of a value as one step. Only `fold` and `fold_links` call `combine`. Some links' values are kept in a hash table, and a lookup there counts as one step too.

**Keep values to a fixed size if your paths are long.** The forest keeps folds of parts of a path, so ever longer texts like those above can take time and memory in the square of its length. One fold of 100,000 one-letter texts in a chain took 2.4 GB.

**Any one value may be copied to every node,** even if no value grows. That happens if `combine` keeps picking it. So put anything large in a `Frozen`, whose copies share it:

```stet
data Cable { width: Int, note: Frozen<Text> }

fn new_cable(width: Int, note: Str) -> Cable { Cable { width, note: Frozen.of(note) } }

fn narrower(a: Cable, b: Cable) -> Cable { if b.width < a.width { b } else { a } }
```

In a chain of 20,000 cables whose first is the narrowest and has a 50 KB note, folding from it to each in turn took 960 MB with a plain Text, and under 3 MB like this.

**Many folds in a row from one node to those below it are cheaper,** and so are folds from them up to it. Once such a run is under way, each takes about one `combine`, if you ask about parents before their children. That usually takes four folds, but a forest's first run can take up to about four more for every thousand nodes, and one that follows folds to nodes elsewhere takes longer too. If the shared end isn't above the others, re-root at it first. The same goes for link folds, whose runs are apart from those of `fold`. A cut ends a run of either kind, and a move may too. A node's new value ends one of folds, and setting a link's values ends one of link folds. So make those changes first and then ask.

A forest holds up to 2^32 nodes. Each takes 13 bytes and its value. The first fold that needs a cache adds room for two more values to each node, and the first long run of folds that share an end adds one more value and 8 bytes.

**Links' values cost nothing until you give one.** From then on, each node takes 4 more bytes and room for an optional pair of values, even where its links are plain. The first link fold that needs a cache adds two optional values and 16 bytes to each node, and the first long run of link folds adds one more and 16 bytes. With Ints, those three come to 28, 48 and 32 bytes. A link whose two nodes both hold other links' values already, as can happen after re-rooting, keeps its pair in the hash table. A cut frees its link's room for another, so memory doesn't grow as links are cut and remade, or as nodes move.

These are the programs in bench/, on a shared server. To time one, run `stet build bench/planner.stet && tmp/planner`.

| Program | Its job | Time | Memory |
|-|-|-|-|
| planner | Keeps the widest spanning tree of 200,000 sites, through a million offers of cables, with a node for each cable | 1.8 s | 31 MB |
| planner_links | The same, with each cable as a link's value | 2.6 s | 33 MB |
| animation | Folds 3 by 4 matrices from a floor to each of 20,000 joints, in 1,000 frames | 0.41 s | 4.9 MB |
| animation_links | The same, with each matrix and its inverse on a link | 0.91 s | 8.8 MB |
| mixed | Makes two million random calls on a million nodes | 1.4 s | 42 MB |

So values on links make these programs simpler, but not faster. A link fold has to look up the link between each two pieces that it joins, and the animation also works out and stores the inverses.

bench/unusual.stet times tiny forests, texts and repeated calls. On trees of a million nodes, test/million_nodes.stet measured 0.2 to 0.7 µs to find a common ancestor or to cut and link at random, and 0.8 to 1.4 µs for a random fold. Calls that moved along a chain in order took 0.02 to 0.3 µs. test/million_links.stet took 0.2 s to link a chain of a million nodes, re-root it 200,000 times and fold its links both ways after each, and 0.3 s to cut and link each of a million leaves. It took 0.2 s to move a chain of 500,000 nodes onto another and back 100,000 times, and fold the links both ways after each move.

## What's proved, and what's tested
A forest stands for plain parent pointers, which [shape.stet](shape.stet) defines. The claims in [forest.stet](forest.stet) prove that:
- `parent`, `root`, `is_connected` and `common_ancestor` give the answer that walking those pointers would.
- `add`, the three ways to link, `cut`, `cut_between`, `move_under` and `reroot` change the pointers just as the table above says. No other call changes them. `cut` and `move_under` return the parent that the node had.
- A link is refused exactly when its nodes are connected. A move is refused exactly when the new parent is the node or is below it. `cut_between`, `link_value` and the two ways to set a link are refused exactly when their nodes aren't directly linked. A refusal changes no pointer, and no link's values. A `WouldCycle` has `is_move` set exactly when it's from a move.
- `fold` returns none exactly when its nodes aren't connected. Otherwise it combines the current values of just the nodes on their path, in order.
- `fold_links` says `:not_connected` exactly when its nodes aren't connected, and `:no_value` exactly when they are and every link on their path is plain. Otherwise it combines the current values of just those links, in order, each for the direction that it's crossed in.
- Both kinds of fold use the function that the forest was made with, and no other call uses it. What's proved of them covers answers that come from the cache or from a run of folds.
- Linking with values or setting them gives that link just those, each for its direction, and `link_value` reads them. A plain link has none, even if the pair had some before, and a cut drops them. A move gives the node's new link the values that its old one had, each for its direction, or none if that was plain or the node was a root. No call changes any other link's values.
- Re-rooting never changes what's connected, or the path between two nodes.
- `add` returns a new node with the value that it was given, and `set_value` changes that one node's value. No other call adds or loses a node or changes a node's value, even if it's refused.
- No index in the package is ever out of range, even in the cache of folds, and none of its arithmetic overflows, apart from the counts below.

**Where the proofs stop.**
- They let a fold or a link fold put its brackets anywhere. So a question or a re-rooting is only sure to leave later folds alone if `combine` is exactly associative. With floats, just asking for the same fold again can change it.
- They cover calls that return or are refused. They don't show that a call ends, or that it avoids the panics below.
- They're made for particular value types. Every call is proved with Ints and with Bools. This project's other programs add a few types, such as texts and matrices of floats, but only for the calls that each program makes.
- They take shape.stet, `is_fold` in [combiner.stet](combiner.stet) and `is_link_fold` in [link_values.stet](link_values.stet) as the meaning of the rules.

These are only tested:
- Calls end, and don't panic on a forest's own nodes. Random runs of every call are compared with a second model of parent pointers, which shares nothing with shape.stet.
- Each refusal prints the reason for its own call.
- The time bound. The tests count steps and calls of `combine` on awkward shapes. Scripts repeat each call from both ends of a long chain, and run a million nodes.
- Folds in a row from a node to those below it get down to about one `combine` each, whatever came before, and only a node's new value, a cut or a move ends such a run. Runs of link folds use the same code, and are tested to get as cheap, and to be ended only by setting a link, a cut or a move.
- A link's values are stored just once, and a forest keeps nothing for links until one has a value. The sizes and times above were measured by hand.
- A copy of a forest changes by itself, and has its own link values.
- A program that adds the package can be released, and answers as its plain build does. Scripts release the examples, and a program that makes every call with each of 11 kinds of value. Others have a claim, with an uncalled helper for each call, or with one of 16 kinds of value. They also release both ways round the exceptions below.

These are checked at run time, and panic: a node whose index the forest doesn't have, a full forest, and a count of steps or folds that reaches 2^63. Nothing checks that `combine` is associative.

### What your own release checks
- **Checked again, for your value type:** each index and sum that the compiler can prove safe by itself. Every other one keeps a guard, which would panic and never read out of range or wrap. Those are the "unproved guards" that `stet add` counts.
- **Not checked again:** that those guards never fail, and the claims above about answers. They're proved in this project, for the types above, and aren't proved for yours. Your own `must only panic explicitly` doesn't change that, since it covers just your code.
- **If your program has proofs of its own,** its release also proves those of the package's claims that yours may depend on, for your value type. That can take about 40 seconds. A generic helper that you never call has them proved for Int.
- **`stet prove deps`** proves all the claims and guards again on your machine, for Ints and Bools.

A program that says `must not panic` can't count on the package, because of the panics above.

### Two kinds of value that can stop a release
These only matter if your code has a claim. The release then says that some of the package's claims aren't proved, and may not name your type.

- **A value that can hold a forest of its own type,** such as `type Rig { name: Text, parts: Forest<Rig>? }`. A program's release can fail if `combine`, or a function that it calls, loops, recurses, or makes a new forest or list of forests. Picking one of the two values, or building one from their fields, is otherwise fine. In a library, it can fail whatever `combine` does. To get round this, keep the inner forests in a list of yours, and give the value an index into it, as in `type Rig { name: Text, parts: Size? }`.
- **In a library, a value whose `where` counts by recursion,** such as `Part where depth(it) < 50`, or is recursive and might panic in another way. A program is released with these. In a library, keep the count in a field and put the `where` on that, as in `type Rig { part: Part, depth: Int } where depth < 50`.

### Changing the code
[proved.stet](proved.stet) has the `must only panic explicitly` that makes `stet prove` reject an index that may be out of range. Keep that line out of the modules that users load, or their releases will fail. Import proved.stet from a new benchmark or script, and add a new example to examples/guards.stet, so that the line covers its value type. test/guards_are_covered.sh checks that you have. Add a new call to proved.stet too, and to test/uncalled_helpers.sh. Don't let an `every` or an `any` range over a user's values, and run slow/claims_with_value_types.sh after changing a proof, since the gate doesn't.

The proofs have three layers, and none of them runs. A `Shape` is the parent pointers, a `Layout` is textbook link-cut trees that stand for one, and `Trees` encodes a Layout in its lists. The cache and the sweeps work on any [`Measure`](measure.stet), which is the nodes' values or the links'. These say what the tuned code relies on, and every call is proved to keep them true:

| Definition | In proofs/ | What it says |
|-|-|-|
| `fits` | layout.stet | The splay trees hold the paths of the parent pointers, in order. |
| `Trees.encodes` | splay.stet | The pointers and flags match the layout. A node that's flagged as never linked has no links, and a fold is only cached if those below it are. |
| `Folds.matches` | folds.stet | Each cached fold is the fold of its subtree's current values. |
| `Sweep.matches` | sweep.stet | A mark's neighbor is linked to its node. The reached nodes are connected, and each has the fold of its path. |
| `Links.matches` | ../links.stet | Only nodes that are linked have values between them, and the links' own cache and sweep match. |
