# forest
This Stet package keeps a forest of trees whose shape can keep changing, and answers questions about its paths quickly. You can link, cut, move and re-root nodes, ask whether two are connected, and find their lowest common ancestor. You can also *fold* a path, which combines the values along it with a function of yours. Every node has a value, and a link may have one for each direction.

A network planner can use it to find a route's narrowest cable, as [examples/network.stet](examples/network.stet) does. An animation tool can compose transforms along joints, as [examples/arm.stet](examples/arm.stet) does. It's built on link-cut trees, so calls take logarithmic time on average, however deep the trees are.

## Your first fold
Make an empty project, and add this package's folder to it. You can use any scope that you like.

```sh
stet new roads tool empty
cd roads
stet add PATH/TO/forest scope/forest
```

Replace src/main.stet with this program.

```stet
import scope/forest { Forest }

fn join(first: Text, second: Text) -> Text { "{first}>{second}" }

fn main() {
  var roads = Forest<Text>.new(join)
  town = roads.add("town")
  mill = roads.add("mill")
  farm = roads.add("farm")
  roads.link(mill, town)
  roads.link(farm, town)
  Console.print(roads.fold(mill, farm) else "no route")  // mill>town>farm

  roads.link(mill, farm) catch e { Console.print("{e}") }  // Refused, since it would make a cycle.

  roads.cut_between(town, farm)
  Console.print(roads.fold(mill, farm) else "no route")  // no route

  roads.link_with_values(farm, town, up: "uphill", down: "downhill")
  roads.set_link_value(mill, town, "level")
  if roads.fold_links(mill, farm) is :value(way) { Console.print(way) }  // level>downhill
}
```

Then `stet run` prints these lines.

```text
mill>town>farm
the nodes are already connected, so a link would make a cycle
no route
level>downhill
```

You can `stet release` your program with a value type of your own, and you needn't write a proof. If it has claims, there are [two exceptions](#two-kinds-of-value-that-can-stop-a-release).

## The calls
| Call | What it does |
|-|-|
| `Forest<T>.new(combine)` | Makes an empty forest. `combine` is a named function, which the forest keeps. It has to be associative, but needn't be commutative or have an identity. |
| `add(value)` | Adds a node as a tree of its own, and returns its `Node<T>`. |
| `value(node)`, `set_value(node, value)` | Read and replace a node's value. |
| `link(child, parent)` | Joins two trees, under the root that `parent` has. The child's tree is first re-rooted at the child. Fails with `WouldCycle` if they're already connected. The link is plain: it has no value. |
| `link_with_value(child, parent, value)` | The same, with one value for both directions. |
| `link_with_values(child, parent, up, down)` | The same, with a value for going from `child` to `parent`, and one for coming back. |
| `link_value(from, to)` | Returns the value for going from one node to the other, or none if their link is plain. Fails with `NotLinked` unless they're directly linked. |
| `set_link_value(a, b, value)`, `set_link_values(from, to, forth, back)` | Give a link one value or two, whether or not it had any. Either node may be the child. They fail as `link_value` does. |
| `cut(node)` | Cuts a node from its parent and returns that parent, or none for a root. |
| `cut_between(a, b)` | Cuts the link between two nodes, whichever is the child. Fails with `NotLinked` if there's none. |
| `move_under(node, parent)` | Moves a node, with all that's below it, to a new parent in the same tree or another. Nothing is re-rooted. Returns the parent that it had, or none for a root. Fails with `WouldCycle` if `parent` is the node itself or is below it. |
| `reroot(node)` | Makes a node the root of its tree. |
| `parent(node)`, `root(node)` | Return its parent, or none for a root, and its tree's root. |
| `is_connected(a, b)` | Says whether they're in the same tree. |
| `common_ancestor(a, b)` | Returns their lowest common ancestor, or none if they aren't connected. |
| `fold(from, to)` | Combines the values on the path in order, with both ends. Returns none if they aren't connected. |
| `fold_links(from, to)` | Combines the values of the links on the path in order, each for the direction that it's crossed in, and skips plain links. Returns a `LinkFold<T>`: `:not_connected`, `:no_value` if no link between them has one, or `:value(total)`. |
| `size()`, `node.index()` | Return the number of nodes, and a node's number, counting from 0 as they were added. |

- **A link isn't a node.** `fold` ignores links' values, and `fold_links` ignores nodes' values. If you only want the links', add each node with any value.
- **A link's values stay with their directions,** whichever node is now the parent. Either way of cutting drops them, and that's the only way to make a link plain again.
- **A move takes its link's values along.** The one for going to the old parent becomes the one for going to the new, and likewise for coming back. A plain link stays plain, and a root gets a plain link. Moving a node to the parent that it has changes no answer.
- **One handler catches a refused link or move,** as in `catch WouldCycle { .. }`. Each prints its own reason, and the field `is_move` says which it was.
- **Many folds in a row between one node and those below it are cheaper.** If you ask about parents before their children, each soon takes about one `combine`. A cut, a move or a new value can end such a run, so make those changes first. The same goes for link folds.

## Warnings
- **Queries may rearrange the forest in place,** so keep it in a `var`, and pass it with `edit`. That changes no later answer, but a single call may take linear time.
- **Use a node only with its own forest,** or a copy of it. In another, it means the node with the same index, or panics if there's none.
- **`combine` has to be exactly associative, and nothing checks that.** A fold may put its brackets anywhere, and earlier calls affect where. With floats, just asking for the same fold again can change it. That's usually in its last bits, but 1, 1e20, -1e20 and 1 can add up to 1 and later to 2. Likewise, `combine` mustn't overflow on any stretch of the path, even if the total fits.
- **Keep values to a fixed size if your paths are long.** The forest keeps folds of parts of a path. So values that grow as they're combined, like the texts above, can take time and memory in the square of its length.
- **One value may be copied to every node,** if `combine` keeps picking it. So put anything large in a `Frozen`, whose copies share it, as this cable does with its note.

```stet
data Cable { width: Int, note: Frozen<Text> }

fn new_cable(width: Int, note: Str) -> Cable { Cable { width, note: Frozen.of(note) } }

fn narrower(a: Cable, b: Cable) -> Cable { if b.width < a.width { b } else { a } }
```

### Two kinds of value that can stop a release
These only matter if your code has a claim. The release then says that some of the package's claims aren't proved, and may not name your type.

- **A value that can hold a forest of its own type,** such as `type Rig { name: Text, parts: Forest<Rig>? }`. A program's release can fail if `combine`, or a function that it calls, loops, recurses, or makes a new forest or list of forests. Picking one of the two values, or building one from their fields, is otherwise fine. In a library, it can fail whatever `combine` does. To get round this, keep the inner forests in a list of yours, and give the value an index into it, as in `type Rig { name: Text, parts: Size? }`.
- **In a library, a value whose `where` counts by recursion,** such as `Part where depth(it) < 50`, or is recursive and might panic in another way. A program is released with these. In a library, keep the count in a field and put the `where` on that, as in `type Rig { part: Part, depth: Int } where depth < 50`.

## What's proved, and what's only tested
The proofs compare the forest with plain parent pointers, and show these things.
- `parent`, `root`, `is_connected` and `common_ancestor` give the answer that walking those pointers would.
- Adding, linking, cutting, moving and re-rooting change the pointers just as the table says, and no other call changes them. `cut` and `move_under` return the parent that the node had. Re-rooting never changes what's connected, or the path between two nodes.
- A call is refused exactly when the table says so, and a refusal changes no parent and no value. `is_move` is set exactly when a move was refused.
- A fold combines the current values of just the nodes on its path, in order, with the function that the forest was made with. A link fold does the same for the links, each for the direction that it's crossed in. Each reports that there's no path or no value exactly when that's so. No other call runs `combine`.
- A node keeps the value that it was last given, and no call loses a node. A link keeps its values until they're replaced or it's cut, and a move takes them along.
- No index in the package is ever out of range, and its arithmetic doesn't overflow, apart from the counts below.

The proofs let a fold put its brackets anywhere, and they only cover calls that return or are refused. They're made for every call with Ints and with Bools, and for some calls with a few other types. `stet prove deps` makes them again on your machine. Your own release only proves those that your claims may depend on. Where it can't show that an index or a sum is safe for your type, it keeps a check at run time. Those are the "unproved guards" that `stet add` counts.

These things are only tested.
- Calls end, and don't panic on a forest's own nodes. Random runs of every call are compared with a second model of parent pointers.
- Calls take logarithmic time on average, and runs of folds get down to about one `combine` each. That counts a `combine`, a copy of a value or a lookup in a hash table as one step.
- A link's values are stored just once, and a forest keeps nothing for links until one has a value.
- Each refusal prints its own reason, and a copy of a forest changes by itself.
- A program that adds the package can be released, and then answers as its plain build does.

A call panics if it's given a node whose index the forest doesn't have, if a forest would pass 2^32 nodes, or if a count of steps or folds reaches 2^63. So a program that says `must not panic` can't count on the package.

## Changing the package
Run `stet prove --thorough` and then `stet test --thorough --scripts`. After changing a proof, run slow/claims_with_value_types.sh too.

- [forest.stet](forest.stet) has the calls and their claims. What those claims mean is defined in [proofs/forest.stet](proofs/forest.stet), [shape.stet](shape.stet), [combiner.stet](combiner.stet) and [link_values.stet](link_values.stet).
- [splay.stet](splay.stet) keeps the trees' shape, and [fold_state.stet](fold_state.stet) folds the values.
- [proofs/README.md](proofs/README.md) explains the proofs, and what to do when you add a call, a benchmark or an example.
- [bench/README.md](bench/README.md) has times and sizes, and [NOTES.md](NOTES.md) has the rules that must always hold.
