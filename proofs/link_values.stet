// Facts about link folds.

part of link_values

// New nodes, new links and re-rooting leave the values on links.
pub proof fn LinkValues.outlasts(self, before: Shape, shape: Shape) {
  require @fits(before) and shape.has_links_of(before)
  claim @fits(shape)
}

pub proof fn LinkValues.only_links_have_values(self, shape: Shape, a: Id, b: Id) {
  require @fits(shape) and not shape.is_connected(a, b)
  claim @between(a, b) is none and @between(b, a) is none
}

proof fn LinkValues.one_node_has_no_total(self, node: Int) {
  claim @is_link_fold(@combiner, [node], none)

  prove @shows_fold(@combiner, :single(node), [node], none)
}

proof fn LinkValues.folds_join(
  self,
  head: [Int],
  first: Stretch<T>,
  tail: [Int],
  second: Stretch<T>,
  half: T?,
  whole: Stretch<T>,
) {
  require @is_fold(head, first) and @is_fold(tail, second)
  require identical(
    @combiner.joined_present(first.total, @between(first.last, second.first)),
    some(half),
  )
  require identical(@combiner.joined_present(half, second.total), some(whole.total))
  require whole.first == first.first and whole.last == second.last
  claim @is_fold(head + tail, whole)

  prove every a: Grouping {
    every b: Grouping {
      if @shows_fold(@combiner, a, head, first.total)
          and @shows_fold(@combiner, b, tail, second.total) {
        @is_link_fold(@combiner, head + tail, whole.total)
      }
    }
  } by {
    prove @shows_fold(@combiner, :pair(a, b), head + tail, whole.total)
  }
}

// A fold depends on no link that's off its path.
proof fn LinkValues.keeps_other_folds(self, before: LinkValues<T>, a: Int, b: Int) {
  require @keeps_all_but(before, a, b)
  claim every grouping: Grouping {
    grouping.nodes().has(a)
      or identical(@total(@combiner, grouping), before.total(@combiner, grouping))
  } by {
    @keeps_other_total(before, a, b, grouping)
  }
}

proof fn LinkValues.keeps_other_total(
  self,
  before: LinkValues<T>,
  a: Int,
  b: Int,
  grouping: Grouping,
) {
  require @keeps_all_but(before, a, b) and not grouping.nodes().has(a)
  claim identical(@total(@combiner, grouping), before.total(@combiner, grouping))

  if grouping is :pair(head, tail) {
    @keeps_other_total(before, a, b, head)
    @keeps_other_total(before, a, b, tail)
  }
}

// A path has no total exactly when all of its links are plain.
pub proof fn LinkValues.only_plain_paths_have_no_total(self, path: [Int], total: T?) {
  require @is_link_fold(@combiner, path, total)
  claim (total is none) == @is_plain(path)

  prove every grouping: Grouping {
    if @shows_fold(@combiner, grouping, path, total) { (total is none) == @is_plain(path) }
  } by {
    @only_plain_groupings_have_no_total(grouping)
  }
}

proof fn LinkValues.only_plain_groupings_have_no_total(self, grouping: Grouping) {
  require @total(@combiner, grouping) is not none
  claim (@total(@combiner, grouping) is some(none)) == @is_plain(grouping.nodes())

  if grouping is :pair(head, tail) {
    @only_plain_groupings_have_no_total(head)
    @only_plain_groupings_have_no_total(tail)
  }
}
