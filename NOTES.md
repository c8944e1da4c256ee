# Notes

## Open questions about the spec
None.

## What must always hold
1. Every answer is the one that I'd get by walking plain parent pointers.
2. A fold combines the current values of just the nodes on my path, in order from its start to its end.
3. Re-rooting never changes what's connected, or any path's fold or link fold.
4. A link or a move is refused exactly when it would make a cycle, and reading or setting a link's values exactly when the nodes aren't directly linked. A refusal changes no answer, and the reason that it gives is true of the call that was refused.
5. Asking a question never changes a later answer.
6. A node keeps its value until I set another.
7. Any run of calls takes logarithmic time per call on average, however deep my trees are, and however many nodes a move takes along.
8. No index in the package is ever out of range, and the package's own checks reject a change that breaks that.
9. If my program is correct and adds the package as README.md says, I can release it with a value type of my own, without editing the package or writing proofs about it, even if it has claims of its own or helpers that it doesn't call. It then answers as its plain build does. README.md names each exception, and a way round it. There are two, for code with a claim: a value that can hold a forest of its own type, in a library or if `combine` or a function that it calls loops, recurses or makes forests or lists of them; and in a library, a value whose `where` is recursive and might panic, as one that counts can.
10. A link fold is what I'd get by walking plain parent pointers and combining each link's current value for the direction that I cross it.
11. A link keeps its value for each direction until I replace it, cut that link or move its child, whatever else is re-rooted, linked, moved, refused or asked meanwhile.
12. Memory follows the number of nodes, however often links are cut and remade, or nodes are moved. A forest that never gives a link a value pays nothing for link values, in time or memory.
13. Once a node has moved, it has its new parent, and every other node has the parent that it had.
14. A moved node's link has the values that its old one had, each for its direction. It's plain if the old one was, or if the node was a root.

## Decided by the owner
- **What if the child of a link already has a parent?** The spec only refuses a link that would make a cycle. So the child's tree is re-rooted at the child first, and the joined tree keeps the parent's root.
- **Should a move under the node itself, or under one below it, be refused?** Yes, and it changes nothing. It fails with `WouldCycle`, as a link does, so that one handler catches either, but it gives its own reason.
- **Are values on nodes or on links?** On both. Every node has one, and a fold includes both ends of its path. A link is plain, or has a value for each direction, which only link folds combine. A link isn't a node.
- **Can a node be removed?** The spec doesn't ask for it, so no. One that's been cut loose can be given a new value and used again.
- **Do values that grow as they're combined have to be cheap on long paths?** No. They give the right answers, and README.md warns of their cost.
- **May one large value be copied to every node?** Yes. README.md warns of it, and shows how to share it with `Frozen`.
- **Must folds be stable if `combine` isn't exactly associative?** No. Rules 3 and 5 cover folds and link folds only if it is, and nothing checks that. README.md warns of floats and of overflow.
- **Must a node from another forest be refused?** No. It means the node with the same index, or panics if there's none, as README.md warns.
