# Notes

## Open questions about the spec
- **Do values that grow as they're combined have to work on long paths?** They give the right answers, but one fold of 100,000 one-letter texts took 2.4 GB, and twice as many would take four times that. README.md warns of it. The alternative is an option to cache no folds, which would lose the logarithmic time.
- **Is it enough that rules 3 and 5 hold only if `combine` is exactly associative?** The spec asks the user for that, and nothing checks it. But its animation tool would use floats, whose folds can change after a re-rooting or a query. A sum of Ints can also overflow on part of a path whose total fits. The alternative is to fold from left to right, which takes time in the path's length.
- **Should a node from another forest always be refused?** Now it silently means the node with the same index, and only panics if there's none. The alternative is for the user to give each forest an id that its nodes carry, which changes `new` and makes a node larger.

## What must always hold
1. Every answer is the one that I'd get by walking plain parent pointers.
2. A fold combines the current values of just the nodes on my path, in order from its start to its end.
3. Re-rooting never changes what's connected, or any path's fold.
4. A link is refused exactly when it would make a cycle, and then no answer changes.
5. Asking a question never changes a later answer.
6. A node keeps its value until I set another.
7. Any run of calls takes logarithmic time per call on average, however deep my trees are.
8. No index in the package is ever out of range, and the package's own checks reject a change that breaks that.
9. If my program is correct and adds the package as README.md says, I can release it with a value type of my own, without editing the package or writing proofs about it. It then answers as its plain build does.

## Decided by the owner
- **What if the child of a link already has a parent?** The spec only refuses a link that would make a cycle. So the child's tree is re-rooted at the child first, and the joined tree keeps the parent's root.
- **Are values on nodes or on edges?** On nodes, and a fold includes both ends of its path. An edge that needs a value gets a node of its own.
- **Can a node be removed?** The spec doesn't ask for it, so no. One that's been cut loose can be given a new value and used again.
