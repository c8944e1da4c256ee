# forest
A Stet package for a forest whose shape keeps changing. It links, cuts and re-roots nodes, says whether two are connected, finds their lowest common ancestor, and folds the values on the path between them. It's built on link-cut trees, so each call takes amortized logarithmic time.

Add it to a project with `stet add PATH/TO/forest scope/forest`, using any scope that you like.

```stet
import scope/forest { Forest }

fn join(first: Text, second: Text) -> Text { "{first}>{second}" }

fn main() {
  var roads = Forest<Text>.new(join)
  town = roads.add("town")
  mill = roads.add("mill")
  farm = roads.add("farm")
  roads.link(mill, town)
  roads.link(farm, town)
  Console.print(roads.fold(mill, farm) else "no route")  // mill>town>farm

  roads.link(mill, farm) catch e { Console.print("{e}") }  // Refused, since it would make a cycle.

  roads.cut_between(town, farm)
  Console.print(roads.fold(mill, farm) else "no route")  // no route
}
```

| Call | What it does |
|-|-|
| `Forest<T>.new(combine)` | Makes an empty forest. `combine` is a named function, which the forest keeps. It has to be associative, but needn't be commutative or have an identity. |
| `add(value)` | Adds a node as a tree of its own, and returns its `Node<T>`. |
| `value(node)`, `set_value(node, value)` | Read and replace a node's value. |
| `link(child, parent)` | Joins two trees, under the root that `parent` has. The child's tree is first re-rooted at the child. Fails with `WouldCycle` if they're already connected. |
| `cut(node)` | Cuts a node from its parent and returns that parent, or none for a root. |
| `cut_between(a, b)` | Cuts the link between two nodes, whichever is the child. Fails with `NotLinked` if there's none. |
| `reroot(node)` | Makes a node the root of its tree. |
| `parent(node)`, `root(node)` | Return its parent, or none for a root, and its tree's root. |
| `is_connected(a, b)` | Says whether they're in the same tree. |
| `common_ancestor(a, b)` | Returns their lowest common ancestor, or none if they aren't connected. |
| `fold(from, to)` | Combines the values on the path in order, with both ends. Returns none if they aren't connected. |
| `size()`, `node.index()` | Return the number of nodes, and a node's number, counting from 0 as they were added. |

- **Queries may rearrange the forest in place,** so keep it in a `var`, and pass it with `edit`. They never change a later answer.
- **Use a node only with its own forest,** or a copy of it. In another, it means the node with the same index, or panics if there's none.
- **Float arithmetic is only nearly associative,** so the last bits of a sum or a product of floats can differ from one fold to the next.
- **To give an edge a value,** make it a node between its two ends, as [examples/network.stet](examples/network.stet) does to track bottlenecks. [examples/arm.stet](examples/arm.stet) composes transforms along joints.

## Speed
One call may take linear time, but a run of calls averages logarithmic time. That counts a `combine` or a copy of a value as one step, so it suits values of a fixed size better than ever longer texts like those above. Only `fold` calls `combine`.

**Many folds in a row that share an end are cheaper,** as when you fold from a root to every node below it, or from every node up to it. Each then takes about one `combine`. Setting a value or cutting ends such a run, so make your changes first and then ask.

A forest holds up to 2^32 nodes. Each takes 13 bytes and its value. The first fold that needs a cache adds room for two more values to each node, and the first long run of folds that share an end adds one more value and 8 bytes.

These are the programs in bench/, on a shared server. To time one, run `stet build bench/planner.stet && tmp/planner`.

| Program | Its job | Time | Memory |
|-|-|-|-|
| planner | Keeps the widest spanning tree of 200,000 sites, through a million offers of cables | 1.15 s | 31 MB |
| animation | Folds 3 by 4 matrices from a floor to each of 20,000 joints, in 1,000 frames | 0.30 s | 4.7 MB |
| mixed | Makes two million random calls on a million nodes | 1.0 s | 43 MB |

bench/unusual.stet times tiny forests, texts and repeated calls. On trees of a million nodes, test/million_nodes.stet measured 0.2 to 0.7 µs to find a common ancestor or to cut and link at random, and 0.8 to 1.4 µs for a random fold. Calls that moved along a chain in order took 0.02 to 0.3 µs.

## What's proved, and what's tested
These are proved, with Int as the value type:
- `add` returns a new node with the value that it was given, and `set_value` changes that one node's value. No other call adds or loses a node or changes a value, even if it's refused.
- No index in the package is ever out of range, and none of its arithmetic overflows, apart from the counts below.

These are only tested:
- Parents, roots, connectivity, common ancestors, folds and refusals match a model of plain parent pointers, on random runs of every call, and on runs of folds that share an end. Re-rooting changes no fold.
- Calls end, within the time bound. The tests count steps on awkward shapes, and run a million nodes.

These are checked at run time, and panic: a node whose index the forest doesn't have, a full forest, a count of steps or folds that reaches 2^63, and a read from the cache of folds before it has room for that node. Nothing checks that `combine` is associative.
