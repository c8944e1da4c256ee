import ./planner_links

// Kruskal's algorithm, on the same offers as `plan` draws.
fn plain_plan(site_count: Size, offers: Int) -> Int {
  var rng = random.new(1), groups = List.filled_by(site_count, index => index), total = 0
  cables = List.filled_by(offers, _ => {
    (rng.below(site_count), rng.below(site_count), rng.below(1_000_000_000))
  })

  for (from, to, width) in cables.sorted_by(cable => -cable.2) {
    (kept, merged) = (groups[from], groups[to])
    if kept == merged { continue }
    groups = groups.map(group => if group == merged { kept } else { group })
    total += width
  }

  total
}

test "the planner finds the widest spanning tree" {
  site_count = each(1, 10, 1000)
  expect plan(site_count, 5 * site_count) == plain_plan(site_count, 5 * site_count)
}

test "it finds the same tree with values on links" {
  site_count = each(1, 10, 1000)
  expect planner_links.plan(site_count, 5 * site_count) == plain_plan(site_count, 5 * site_count)
}
