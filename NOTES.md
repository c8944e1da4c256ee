# Notes

## Open questions about the spec
None.

## What must always hold
1. Every answer is the one that I'd get by walking plain parent pointers. A fold combines the current values of just the nodes on my path, in order from its start to its end. A link fold does the same with each link's value for the direction that I cross it.
2. Asking a question never changes a later answer, and re-rooting never changes what's connected, or any path's fold or link fold. For either kind of fold, this needs a `combine` that's exactly associative.
3. A link or a move is refused exactly when it would make a cycle, and reading or setting a link's values exactly when the nodes aren't directly linked. A refusal changes no answer, and the reason that it gives is true of the call that was refused.
4. A node keeps its value until I set another. A link keeps its value for each direction until I replace it or cut that link, whatever else is re-rooted, linked, moved, refused or asked meanwhile.
5. A move gives one node a new parent, and every other node keeps the parent that it had. The node's link goes with it, with each value for its direction. That link is plain if it was before, or if the node was a root.
6. Any run of calls takes logarithmic time per call on average, however deep my trees are, and however many nodes a move takes along.
7. Memory follows the number of nodes, however often links are cut and remade, or nodes are moved. A forest that never gives a link a value pays nothing for link values, in time or memory.
8. No index in the package is ever out of range. The package's own proof rejects a change that breaks that, or that swaps the two arguments of `combine`.
9. If my program is correct and adds the package as README.md says, I can release it with a value type of my own, without editing the package or writing proofs about it, even if it has claims of its own or helpers that it doesn't call. It then answers as its plain build does. README.md names each exception, and a way round it.

## Other rules
- A node can't be removed. One that's been cut loose can be given a new value and used again.
- A cheap run of folds that share an end usually starts after four of them. A forest's first can take about four more for every thousand nodes, and one that follows folds to nodes elsewhere takes longer too. If the shared end isn't above the others, re-root at it first.
- Runs of folds and runs of link folds are apart. A cut ends both kinds, and a move may too. A node's new value only ends a run of folds, and setting a link's values only ends a run of link folds. No other change ends either.
