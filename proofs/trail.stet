// What a trail stands for.

part of trail

// The trail goes up from its node, a step at a time, and ends at an apex.
pub spec fn Trail.climbs(self, layout: Layout) -> Bool {
  opaque

  @is_within(layout.shape.size())
    and layout.at(@ids[@last]).role is :apex
    and every step in 0..@last { layout.is_below(@ids[step], @ids[step + 1]) }
}

// The first `filled` ids are a climb from `start`, and `next` comes after them. It has moved in
// `steps` of those, and then waited at an apex.
spec fn Trail.is_climbing(
  self,
  layout: Layout,
  start: Id,
  filled: Int,
  next: Id,
  steps: Int,
) -> Bool {
  0 <= steps <= filled <= @ids.size
    and layout.has(next)
    and start == (if filled == 0 { next } else { @ids[0] })
    and (steps == filled or (@ids[steps] == next and layout.at(next).role is :apex))
    and every step in 0..steps {
      layout.is_below(@ids[step], if step + 1 == filled { next } else { @ids[step + 1] })
    }
}

pub spec fn Trail.first_meets(self, mine: Step, other: Trail, theirs: Step) -> Bool {
  mine <= @last
    and theirs <= other.last
    and @ids[mine] == other.ids[theirs]
    and (mine == 0 or theirs == 0 or @ids[mine - 1] != other.ids[theirs - 1])
}

spec fn Trail.entry_at(self, layout: Layout, step: Step) -> Int {
  decreases step

  if step > 0 and not layout.at(@ids[step - 1]).is_top() {
    @entry_at(layout, step - 1)
  } else {
    @ids[step]
  }
}

pub spec fn Trail.arrival(self, layout: Layout, step: Step) -> Arrival {
  if step == 0 {
    return Arrival { start: @ids[0], entry: @ids[0], below: none }
  }

  Arrival { start: @ids[0], entry: @entry_at(layout, step - 1), below: Int(@ids[step - 1]) }
}

proof fn Trail.arrives_at(self, layout: Layout, step: Step) {
  require @climbs(layout) and step <= @last
  decreases step
  claim layout.has_climbed(@ids[0], @entry_at(layout, step), @ids[step])
  claim layout.arrives(@arrival(layout, step), @ids[step])
  claim layout.has(@ids[step]) and layout.shape.is_connected(@ids[0], @ids[step])

  if step == 0 {
    layout.climb_starts(@ids[0])
  } else {
    @arrives_at(layout, step - 1)
    layout.climb_goes_on(@ids[0], @entry_at(layout, step - 1), @ids[step - 1])
    layout.is_in_one_tree(@ids[step - 1])
  }
}

pub proof fn Trail.apexes_show_connection(self, other: Trail, layout: Layout) {
  require @climbs(layout) and other.climbs(layout)
  claim (@ids[@last] == other.ids[other.last]) == layout.shape.is_connected(@ids[0], other.ids[0])

  @arrives_at(layout, @last)
  other.arrives_at(layout, other.last)
  layout.tree_has_one_apex(@ids[@last], other.ids[other.last])
}

proof fn Trail.meeting_shows_common_ancestor(
  self,
  mine: Step,
  other: Trail,
  theirs: Step,
  trees: Trees,
) {
  spec head_side = trees.head_side_of(@ids[mine])

  require trees.is_sound() and @is_within(trees.size()) and other.is_within(trees.size())
  require @climbs(trees.layout) and other.climbs(trees.layout) and @first_meets(mine, other, theirs)

  claim trees.shape().common_ancestor(@ids[0], other.ids[0])
    == if @comes_from(trees, mine, head_side) {
      @entry_at(trees.layout, mine)
    } else if other.comes_from(trees, theirs, head_side) {
      other.entry_at(trees.layout, theirs)
    } else {
      Int(@ids[mine])
    }

  (a, b) = (@arrival(trees.layout, mine), other.arrival(trees.layout, theirs))
  @arrives_at(trees.layout, mine)
  other.arrives_at(trees.layout, theirs)
  trees.layout.meeting_shows_common_ancestor(a, b, @ids[mine])
  if mine > 0 { trees.look_at(@ids[mine - 1]) }
  if theirs > 0 { trees.look_at(other.ids[theirs - 1]) }
}

// The path between `start` and a stop is the one to `reached`, the stop's subtree and its node.
pub spec fn is_stop(trees: Trees, start: Int, reached: Int, node: Int, side: Side) -> Bool {
  opaque

  shape = trees.shape()
  (forth, back) =
    (trees.child_span(node, side, side), trees.child_span(node, side, flipped(side, 1)))
  shape.path(start, node) == shape.path(start, reached) + forth + [node]
    and shape.path(node, start) == [node] + back + shape.path(reached, start)
}

// Where a route that sets out from `fork` has got to, after some stops.
pub spec fn Route.reached(self, fork: Id, stops: Int) -> Id { @ids.get(stops - 1) else fork }

// Each of the first stops carries on the path from `start`.
pub spec fn Route.carries_on(self, trees: Trees, start: Int, fork: Id, stops: Step) -> Bool {
  every stop in 0..stops {
    is_stop(trees, start, @reached(fork, stop), @ids[stop], @sides[stop])
  }
}

// The route is what's left of the path from `start` to `end`, after `fork`.
pub spec fn Route.leads(self, trees: Trees, start: Int, fork: Id, end: Id) -> Bool {
  @is_within(trees.size())
    and @carries_on(trees, start, fork, @size)
    and @reached(fork, @size) == end
}

// `near` is the side of the subtree that the path enters by.
spec fn enters(trees: Trees, start: Int, reached: Int, node: Int, near: Side) -> Bool {
  trees.layout.enters(start, reached, node, near == trees.head_side_of(node))
}

// The path from `start` to the trail's own node joins the trail at this step.
pub spec fn Trail.is_joined_at(self, layout: Layout, start: Int, step: Step) -> Bool {
  step <= @last
    and (step == 0
      or layout.enters(start, @ids[step], @ids[step - 1], not layout.is_head(Int(@ids[step - 1]))))
}

pub proof fn Trail.path_goes_by_meeting(
  self,
  mine: Step,
  other: Trail,
  theirs: Step,
  layout: Layout,
) {
  require @climbs(layout) and other.climbs(layout) and @first_meets(mine, other, theirs)
  claim @is_joined_at(layout, @ids[mine], mine) and other.is_joined_at(layout, @ids[0], theirs)

  fork = @ids[mine]
  (a, b) = (@arrival(layout, mine), other.arrival(layout, theirs))
  @arrives_at(layout, mine)
  other.arrives_at(layout, theirs)
  if mine > 0 {
    layout.path_leaves_meeting(
      Arrival { start: fork, entry: fork, below: none },
      a,
      fork,
      @ids[mine - 1],
    )
  }

  if theirs > 0 {
    layout.path_leaves_meeting(a, b, fork, other.ids[theirs - 1])
  }
}

proof fn Trail.route_goes_on(self, trees: Trees, start: Int, reached: Id, step: Step, near: Side) {
  spec (node, below) = (@ids[step], @ids[step - 1])
  spec flags = trees.flags[below]

  require trees.is_sound() and @is_within(trees.size()) and @climbs(trees.layout)
  require 0 < step <= @last and enters(trees, start, reached, @ids[step], near)

  claim enters(
    trees,
    start,
    if flags.is_child(near) { reached } else { node },
    below,
    flags.head_side(near),
  )

  trees.look_at(below)
  trees.layout.path_goes_below(start, reached, node, near == trees.head_side_of(node), below)
}

proof fn route_can_stop(trees: Trees, start: Int, reached: Int, node: Int, near: Side) {
  require enters(trees, start, reached, node, near)
  claim is_stop(trees, start, reached, node, near)

  trees.layout.path_comes_to_node(start, reached, node, near == trees.head_side_of(node))
}
