// Facts about link folds.

part of link_values

// New nodes, new links and re-rooting leave the values on links.
pub proof fn LinkValues.outlasts(self, before: Shape, shape: Shape) {
  require @fits(before) and shape.has_links_of(before)
  claim @fits(shape)
}

pub proof fn LinkValues.only_links_have_values(self, shape: Shape, a: Id, b: Id) {
  require @fits(shape) and not shape.is_connected(a, b)
  claim @between(a, b) is none and @between(b, a) is none
}

proof fn LinkValues.one_node_has_no_total(self, node: Int) {
  claim @is_link_fold(@combiner, [node], none)

  prove @shows_fold(@combiner, :stay(node), [node], none)
}

proof fn LinkValues.folds_join(
  self,
  head: [Int],
  first: Stretch<T>,
  tail: [Int],
  second: Stretch<T>,
  half: T?,
  whole: Stretch<T>,
) {
  require @is_fold(head, first) and @is_fold(tail, second)
  require @combiner.joins_present(first.total, @between(first.last, second.first), half)
  require @combiner.joins_present(half, second.total, whole.total)
  require whole.first == first.first and whole.last == second.last
  claim @is_fold(head + tail, whole)

  prove every a: Crossing<T> {
    every b: Crossing<T> {
      if @shows_fold(@combiner, a, head, first.total)
          and @shows_fold(@combiner, b, tail, second.total) {
        @is_link_fold(@combiner, head + tail, whole.total)
      }
    }
  } by {
    prove @shows_fold(@combiner, :cross(a, b, half, whole.total), head + tail, whole.total)
  }
}

// A fold depends on no link that's off its path.
proof fn LinkValues.keeps_other_folds(self, before: LinkValues<T>, a: Int, b: Int) {
  require @keeps_all_but(before, a, b)
  claim every run: Run {
    every whole: Stretch<T> {
      if before.is_link_fold(@combiner, run.nodes, whole.total) and not run.nodes.has(a) {
        @is_link_fold(@combiner, run.nodes, whole.total)
      }
    }
  } by {
    @keeps_other_fold(before, a, b, run.nodes, whole.total)
  }
}

proof fn LinkValues.keeps_other_fold(
  self,
  before: LinkValues<T>,
  a: Int,
  b: Int,
  path: [Int],
  total: T?,
) {
  require @keeps_all_but(before, a, b)
  require before.is_link_fold(@combiner, path, total) and not path.has(a)
  claim @is_link_fold(@combiner, path, total)

  prove every crossing: Crossing<T> {
    if before.shows_fold(@combiner, crossing, path, total) { @is_right(@combiner, crossing) }
  } by {
    @keeps_other_crossing(before, a, b, crossing)
  }
}

proof fn LinkValues.keeps_other_crossing(
  self,
  before: LinkValues<T>,
  a: Int,
  b: Int,
  crossing: Crossing<T>,
) {
  require @keeps_all_but(before, a, b)
  require before.is_right(@combiner, crossing) and not crossing.nodes().has(a)
  claim @is_right(@combiner, crossing)

  if crossing is :cross(head, tail, _, _) {
    @keeps_other_crossing(before, a, b, head)
    @keeps_other_crossing(before, a, b, tail)
  }
}

// A path has no total exactly when all of its links are plain.
pub proof fn LinkValues.only_plain_paths_have_no_total(self, path: [Int], total: T?) {
  require @is_link_fold(@combiner, path, total)
  claim (total is none) == @is_plain(path)

  prove every crossing: Crossing<T> {
    if @shows_fold(@combiner, crossing, path, total) { (total is none) == @is_plain(path) }
  } by {
    @only_plain_crossings_have_no_total(crossing)
  }
}

proof fn LinkValues.only_plain_crossings_have_no_total(self, crossing: Crossing<T>) {
  require @is_right(@combiner, crossing)
  claim (crossing.total() is none) == @is_plain(crossing.nodes())

  if crossing is :cross(head, tail, _, _) {
    @only_plain_crossings_have_no_total(head)
    @only_plain_crossings_have_no_total(tail)
  }
}
