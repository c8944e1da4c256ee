# How the proofs work
The proofs have three layers, and none of them runs. A `Shape` is the parent pointers, a `Layout` is textbook link-cut trees that stand for one, and `Trees` encodes a Layout in its lists. The cache and the sweeps work on any [`Measure`](../measure.stet), which is the nodes' values or the links'. These say what the tuned code relies on, and every call is proved to keep them true:

| Definition | In proofs/ | What it says |
|-|-|-|
| `fits` | layout.stet | The splay trees hold the paths of the parent pointers, in order. |
| `Trees.encodes` | splay.stet | The pointers and flags match the layout. A node that's flagged as never linked has no links, and a fold is only cached if those below it are. |
| `Folds.matches` | folds.stet | Each cached fold is the fold of its subtree's current values. |
| `Sweep.matches` | sweep.stet | A mark's neighbor is linked to its node. The reached nodes are connected, and each has the fold of its path. |
| `FoldState.matches` | ../fold_state.stet | A cache and a sweep both match the values that they're kept with. |
| `Links.matches` | ../links.stet | Only nodes that are linked have values between them, and the links' own cache and sweep match. |

## When you change the code
- [proved.stet](../proved.stet) has the `must only panic explicitly` that makes `stet prove` reject an index that may be out of range. Keep that line out of the modules that users load, or their releases will fail.
- Import proved.stet from a new benchmark or script, and add a new example to examples/guards.stet, so that the line covers its value type. test/guards_are_covered.sh checks that you have.
- Add a new call to proved.stet, and to test/uncalled_helpers.sh.
- A user's release may prove the claims again for their value type, which can take about 40 seconds. A generic helper that they never call has them proved for Int. So don't let an `every` or an `any` range over a user's values, and don't call `combine` straight from a spec function.
- Run slow/claims_with_value_types.sh after changing a proof, since the gate doesn't.
