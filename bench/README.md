# Times and sizes
These were all measured by hand, on a shared server. To time a benchmark, run `stet build bench/planner.stet && tmp/planner` from the project's top.

| Program | Its job | Time | Memory |
|-|-|-|-|
| planner | Keeps the widest spanning tree of 200,000 sites, through a million offers of cables, with a node for each cable | 1.8 s | 31 MB |
| planner_links | The same, with each cable as a link's value | 2.6 s | 33 MB |
| animation | Folds 3 by 4 matrices from a floor to each of 20,000 joints, in 1,000 frames | 0.41 s | 4.9 MB |
| animation_links | The same, with each matrix and its inverse on a link | 0.91 s | 8.8 MB |
| mixed | Makes two million random calls on a million nodes | 1.4 s | 42 MB |

So values on links make these programs simpler, but not faster. A link fold has to look up the link between each two pieces that it joins, and the animation also works out and stores the inverses.

bench/unusual.stet times tiny forests, texts and repeated calls. On trees of a million nodes, test/million_nodes.stet measured 0.2 to 0.7 µs to find a common ancestor or to cut and link at random, and 0.8 to 1.4 µs for a random fold. Calls that moved along a chain in order took 0.02 to 0.3 µs. test/million_links.stet took 0.2 s to link a chain of a million nodes, re-root it 200,000 times and fold its links both ways after each, and 0.3 s to cut and link each of a million leaves. It took 0.2 s to move a chain of 500,000 nodes onto another and back 100,000 times, and fold the links both ways after each move.

## Memory
Each node takes 13 bytes and its value. The first fold that needs a cache adds room for two more values to each node, and the first long run of folds that share an end adds one more value and 8 bytes.

Links' values cost nothing until one is given. From then on, each node takes 4 more bytes and room for an optional pair of values, even where its links are plain. The first link fold that needs a cache adds two optional values and 16 bytes to each node, and the first long run of link folds adds one more and 16 bytes. With Ints, those three come to 28, 48 and 32 bytes. A link whose two nodes both hold other links' values already, as can happen after re-rooting, keeps its pair in the hash table. A cut frees its link's room for another, so memory doesn't grow as links are cut and remade, or as nodes move.

The warnings in the package's README.md come from two measurements. One fold of 100,000 one-letter texts in a chain took 2.4 GB. In a chain of 20,000 cables whose first is the narrowest and has a 50 KB note, folding from it to each in turn took 960 MB with a plain Text, and under 3 MB with a frozen one.
