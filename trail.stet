// The way from a node up to its tree's apex, found without changing anything.
//
// Two trails show where their nodes' ancestors meet, and which subtrees make up the path between
// them. A trail has a fixed size, so a node that's deeper than that has to be splayed first.

part proofs/trail

import ./flags { Side, flipped, opposite }
import ./proofs/layout { Arrival, Layout }
import ./splay { Id, Trees, max_walk }

pub type Step = Int where 0 <= it <= max_walk

// The trail's own node is at step 0, and the node above each one is at the next step.
pub type Trail {
  pub readonly ids: [Id; max_walk + 1] = [0; max_walk + 1],
  pub readonly last: Step = 0,
}

internal inline fn Trail.new() -> Trail { Trail {} }

pub spec fn Trail.is_within(self, size: Int) -> Bool {
  every id in @ids { id < size }
}

// Returns none if the nodes are in different trees.
internal inline fn find_common_ancestor(edit trees: Trees, a: Id, b: Id) -> Id? {
  proved require a < trees.size() and b < trees.size() and trees.is_sound()
  claim trees.is_sound() and trees.shape() == (old trees).shape()
  claim trees.keeps_folds_true(old trees)
  claim result == trees.shape().common_ancestor(a, b)

  var first = Trail.new(), second = Trail.new()
  find_trails(edit trees, a, b, edit first, edit second, (_, _) => {})
  first.common_ancestor(second, trees)
}

// Finds two nodes' trails, and first lifts the nodes if they're too deep. It calls `visit` for each
// node on the way, so that a fold can start to load what it will need.
internal inline fn find_trails(
  edit trees: Trees,
  a: Id,
  b: Id,
  edit first: Trail,
  edit second: Trail,
  visit: fn(Trees, Id),
) {
  proved require a < trees.size() and b < trees.size() and trees.is_sound()
  proved require first.is_within(trees.size()) and second.is_within(trees.size())
  claim first.is_within(trees.size()) and second.is_within(trees.size())
  claim trees.is_sound() and trees.shape() == (old trees).shape()
  claim trees.keeps_folds_true(old trees)
  claim first.ids[0] == a and first.climbs(trees.layout)
  claim second.ids[0] == b and second.climbs(trees.layout)

  loop {
    fits = climb_both(trees, a, b, edit first, edit second, id => visit(trees, id))
    steps = if fits { max(first.last, second.last) } else { max_walk + 1 }
    if not trees.should_splay(steps) { return }
    trees.lift_both(a, b)
  }
}

// Climbs from two nodes side by side, so that their waits for memory overlap. It calls `visit` for
// each node on the way, and returns false if either is too deep. An apex is above itself, so the
// one that arrives first waits there, and the loop needs just one branch.
inline fn climb_both(
  trees: Trees,
  a: Id,
  b: Id,
  edit first: Trail,
  edit second: Trail,
  visit: fn(Id),
) -> Bool {
  proved require a < trees.size() and b < trees.size() and trees.is_sound()
  proved require first.is_within(trees.size()) and second.is_within(trees.size())
  claim first.is_within(trees.size()) and second.is_within(trees.size())
  claim first.ids[0] == a and second.ids[0] == b
  claim if result { first.climbs(trees.layout) and second.climbs(trees.layout) }

  var x = a, y = b, x_steps = 0, y_steps = 0
  for step in 0..=max_walk {
    invariant first.is_climbing(trees.layout, a, step, x, x_steps)
    invariant second.is_climbing(trees.layout, b, step, y, y_steps)

    proof {
      trees.look_up_from(x)
      trees.look_up_from(y)
    }

    (first.ids[step], second.ids[step]) = (x, y)
    (next_x, next_y) = (trees.above[x], trees.above[y])
    visit(x)
    visit(y)
    if (next_x ^ x) | (next_y ^ y) == 0 {
      prove next_x == x and next_y == y
      (first.last, second.last) = (x_steps, y_steps)
      return true
    }

    x_steps += Int(next_x != x)
    y_steps += Int(next_y != y)
    (x, y) = (next_x, next_y)
  }

  false
}

// The step of each trail at which the two first meet, if they're in the same tree.
internal inline fn Trail.meet(self, other: Trail) -> (Step, Step)? {
  claim (result is none) == (@ids[@last] != other.ids[other.last])
  claim if result is some(steps) { @first_meets(steps.0, other, steps.1) }

  if @ids[@last] != other.ids[other.last] { return none }
  var mine = @last, theirs = other.last
  while mine > 0 and theirs > 0 and @ids[mine - 1] == other.ids[theirs - 1] {
    mine -= 1
    theirs -= 1
  }

  (mine, theirs)
}

// Both trails enter the splay tree that they meet in, and the entry that's earlier in its path is
// the lowest common ancestor of their nodes.
inline fn Trail.common_ancestor(self, other: Trail, trees: Trees) -> Id? {
  proved require @is_within(trees.size()) and other.is_within(trees.size()) and trees.is_sound()
  proved require @climbs(trees.layout) and other.climbs(trees.layout)
  claim result == trees.shape().common_ancestor(@ids[0], other.ids[0])

  proof @apexes_show_connection(other, trees.layout)
  proof trees.shape().common_ancestor_connects(@ids[0], other.ids[0])
  (mine, theirs) = try @meet(other)
  proof @meeting_shows_common_ancestor(mine, other, theirs, trees)
  (head_side, _) = trees.head_side(@ids[mine])
  if @comes_from(trees, mine, head_side) { return @entry(trees, mine) }
  if other.comes_from(trees, theirs, head_side) { return other.entry(trees, theirs) }
  @ids[mine]
}

// Whether the trail comes to a step from that node's child on a side.
fn Trail.comes_from(self, trees: Trees, step: Step, side: Side) -> Bool {
  proved require @is_within(trees.size())

  step > 0 and trees.flags[@ids[step - 1]].is_child(side)
}

// The trail's first node in the splay tree that it's in at a step.
fn Trail.entry(self, trees: Trees, step: Step) -> Id {
  proved require @is_within(trees.size()) and trees.is_sound()
  claim result == @entry_at(trees.layout, step)

  prove every id in @ids {
    trees.flags[id].meaning().is_top == trees.layout.at(id).is_top()
  }

  var first = step
  while first > 0 and not trees.flags[@ids[first - 1]].is_top() { first -= 1 }

  @ids[first]
}

// A path in the forest, as a few stops. Each stands for the subtree on one side of a node, read
// toward that node, and then the node itself.
pub type Route {
  pub readonly ids: [Id; max_walk + 1] = [0; max_walk + 1],
  pub readonly sides: [Side; max_walk + 1] = [0; max_walk + 1],
  pub readonly size: Step = 0,
}

internal inline fn Route.new() -> Route { Route {} }

pub spec fn Route.is_within(self, size: Int) -> Bool {
  every id in @ids { id < size }
}

// Becomes the path from just after the node at one of a trail's steps to the trail's own node.
// That's the rest of the path from `start`.
internal inline fn Route.follow(
  edit self,
  trees: Trees,
  trail: Trail,
  from: Step,
  start: ProofOnly<Id>,
) {
  proved require @is_within(trees.size()) and trail.is_within(trees.size())
  proved require trees.is_sound() and trail.climbs(trees.layout)
  proved require trail.is_joined_at(trees.layout, start, from)
  claim @leads(trees, start, trail.ids[from], trail.ids[0])

  @size = 0
  if from == 0 { return }

  // `near` is the side of each node that faces where the route has come from. The node is on the
  // route unless the trail leaves it on that side. That's a coin toss, so it's not a branch.
  var flags = trees.flags[trail.ids[from - 1]], size = 0
  var near = opposite(flags.side())
  spec fork = trail.ids[from]
  for step in reverse 1..from {
    invariant @is_within(trees.size()) and @carries_on(trees, start, fork, size)
    invariant enters(trees, start, @reached(fork, size), trail.ids[step - 1], flags.head_side(near))

    near = flags.head_side(near)
    proof route_can_stop(trees, start, @reached(fork, size), trail.ids[step], near)
    proof trail.route_goes_on(trees, start, @reached(fork, size), step, near)
    flags = trees.flags[trail.ids[step - 1]]
    (@ids[size], @sides[size]) = (trail.ids[step], near)
    size += Int(not flags.is_child(near))
  }

  (@ids[size], @sides[size]) = (trail.ids[0], flags.head_side(near))
  @size = size + 1
}
