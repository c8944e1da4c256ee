// What a climb through the splay trees shows about the parent pointers.

part of layout

// A climb from `start` has come to `node`, whose path it entered at `entry`.
pub spec fn Layout.has_climbed(self, start: Int, entry: Int, node: Int) -> Bool {
  opaque

  spot = @at(node)
  is_in_subtree = @has(node)
    and @has(entry)
    and @top(entry) == @top(node)
    and @shape.rank(spot.first) <= @shape.rank(entry) <= @shape.rank(spot.last)
  leaves_path = start == entry or @top(@shape.child_toward(entry, start)) != @top(entry)
  is_in_subtree
    and leaves_path
    and @shape.is_ancestor(entry, start)
    and @shape.is_ancestor(spot.first, start)
}

pub proof fn Layout.climb_starts(self, start: Int) {
  require @has(start)
  claim @has_climbed(start, start, start)

  @ends_are_in_path(start)
}

pub proof fn Layout.climb_goes_on(self, start: Int, entry: Int, node: Int) {
  spec spot = @at(node)

  require @has_climbed(start, entry, node) and spot.role is not :apex

  claim @has_climbed(start, if spot.is_top() { spot.above } else { entry }, spot.above)

  unfold @has_climbed(start, entry, node)
  @look_above(node)
  @ends_are_in_path(node)
  @ends_are_in_path(spot.above)
  @path_goes_on_to_its_end(spot.above)
  if spot.role is not :head {
    @shape.child_is_toward(spot.above, spot.first, start)
    @shape.ancestors_chain(@at(spot.above).first, spot.above, start)
  }

  cases spot.role
}

// The way down from one node of a path, through a later one, begins along that path.
proof fn Layout.descent_follows_path(self, upper: Int, lower: Int, end: Int) {
  require @has(upper) and @has(lower) and @top(upper) == @top(lower)
  require @shape.rank(upper) < @shape.rank(lower) and @shape.is_ancestor(lower, end)
  claim upper != end and @shape.is_ancestor(upper, end)
  claim @top(@shape.child_toward(upper, end)) == @top(upper)

  last = @at(@top(upper)).last
  next = @shape.child_toward(upper, lower)
  @path_goes_on_to_its_end(upper)
  @path_goes_on_to_its_end(lower)
  @shape.ancestors_line_up(upper, lower, last)
  @shape.ancestors_chain(next, lower, last)
  @middle_is_in_path(@top(upper), next)
}

// How a climb comes to a node: from the one `below` it, whose path it entered at `entry`, or else
// by starting there.
pub spec data Arrival { start: Int, entry: Int, below: Int? }

pub spec fn Layout.arrives(self, arrival: Arrival, node: Int) -> Bool {
  if arrival.below is some(child) {
    @has_climbed(arrival.start, arrival.entry, child) and @is_below(child, node)
  } else {
    arrival.start == node
  }
}

// This is the first node that two climbs share.
pub spec fn Layout.meet_at(self, a: Arrival, b: Arrival, node: Int) -> Bool {
  @arrives(a, node) and @arrives(b, node) and (a.below is none or a.below != b.below)
}

pub spec fn Layout.is_below(self, lower: Int, upper: Int) -> Bool {
  @at(lower).role is not :apex and @at(lower).above == upper
}

pub spec fn Layout.is_head(self, node: Int?) -> Bool { node is some(id) and @at(id).role is :head }

// A climb comes to an ancestor of its start unless it comes from that node's head.
proof fn Layout.arrival_shows_ancestor(self, arrival: Arrival, node: Int) {
  spec (start, entry, below) = (arrival.start, arrival.entry, arrival.below)

  require @arrives(arrival, node)

  claim @shape.is_ancestor(node, start) == not @is_head(below)
  claim if below is some(child) and not @is_head(below) {
    node != start and @shape.child_toward(node, start) == @at(child).first
  }

  if below is some(child) {
    @look_above(child)
    if not @is_head(below) { @shape.child_is_toward(node, @at(child).first, start) }
    if @is_head(below) and @shape.is_ancestor(node, start) {
      @descent_follows_path(entry, node, start)
    }
  }
}

proof fn Layout.branches_start_apart(self, a: Int, b: Int, fork: Int) {
  require a != b and @is_below(a, fork) and @is_below(b, fork)
  claim @at(a).first != @at(b).first

  @look_above(a)
  @look_at(b)
  @ends_are_in_path(a)
  @ends_are_in_path(b)
  @path_goes_on_to_its_end(fork)
}

proof fn Layout.earlier_entry_is_common_ancestor(self, a: Int, entry: Int, head: Int, b: Int) {
  require @has_climbed(a, entry, head) and @is_head(head) and @shape.is_ancestor(@at(head).above, b)
  claim @shape.common_ancestor(a, b) == entry and @shape.common_ancestor(b, a) == entry

  @descent_follows_path(entry, @at(head).above, b)
  @shape.fork_is_common_ancestor(entry, a, b)
}

pub proof fn Layout.meeting_shows_common_ancestor(self, a: Arrival, b: Arrival, node: Int) {
  require @meet_at(a, b, node)
  claim @shape.common_ancestor(a.start, b.start)
    == if @is_head(a.below) { a.entry } else if @is_head(b.below) { b.entry } else { node }

  @arrival_shows_ancestor(a, node)
  @arrival_shows_ancestor(b, node)
  if a.below is some(head) and @is_head(head) {
    @earlier_entry_is_common_ancestor(a.start, a.entry, head, b.start)
  } else if b.below is some(head) and @is_head(head) {
    // This is the same case, with the two climbs swapped.
    @earlier_entry_is_common_ancestor(b.start, b.entry, head, a.start)
  } else {
    if a.below is some(x) and b.below is some(y) { @branches_start_apart(x, y, node) }
    @shape.fork_is_common_ancestor(node, a.start, b.start)
  }
}
