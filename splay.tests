const node_count = 12

type SmallId = Id where it < node_count
type Step = splay(SmallId) | reverse(SmallId)

// Lists a subtree's nodes, and checks on the way that each child points back.
fn Trees.in_order(self, id: Id, outer_start: Side = 0) -> List<Id> {
  start = outer_start ^ @flags[id].mirror()
  @child_in_order(id, start, start) + [id] + @child_in_order(id, opposite(start), start)
}

fn Trees.child_in_order(self, id: Id, side: Side, start: Side) -> List<Id> {
  child = @child(id, side) else return []
  expect @above[child] == id and not @flags[child].is_top() and @flags[child].side() == side
  @in_order(child, start)
}

fn Trees.height(self, top: Id?) -> Int {
  id = top else return 0
  1 + max(@height(@child(id, 0)), @height(@child(id, 1)))
}

fn Trees.append(edit self, top: Id, apex: Id) {
  @hang(apex, top)
  @replace_tail(top, apex)
}

// One path of the nodes in order, with 0 at the top and every other node below the one before it.
fn chain(size: Size) -> Trees {
  var trees = Trees.new()
  for _ in 0..size { _ = trees.add() }
  for index in reverse 1..size { trees.append(Id(index - 1), Id(index)) }
  trees
}

test "a path keeps its order until it's reversed" (steps: List<Step>) {
  var trees = chain(node_count), path = List.filled_by(node_count, index => Id(index))
  for step in steps {
    id = match step {
      :splay(chosen) | :reverse(chosen) => chosen
    }

    trees.splay(id)
    if step is :reverse(_) {
      trees.reverse(id)
      path.reverse()
    }

    expect trees.flags[id].is_top() and trees.flags[id].is_apex()
    expect trees.in_order(id) == path
  }
}

test "a tail that's replaced keeps its order, and hangs from where it was cut" {
  var trees = chain(5)
  trees.reverse(0)
  trees.splay(2)
  trees.append(2, trees.add())
  trees.splay(0)
  expect trees.in_order(2) == [4, 3, 2, 5]
  expect trees.in_order(0) == [1, 0] and trees.above[0] == 2
}

test "splaying the deepest node halves a chain's height" {
  var trees = chain(100)
  trees.splay(99)
  expect trees.height(99) <= 52
}

test "a chain is halved even if its pointers only look like a zigzag" {
  var trees = Trees.new()
  for _ in 0..100 { _ = trees.add() }
  for index in 0..100 by 2 { trees.reverse(Id(index)) }
  for index in reverse 1..100 { trees.append(Id(index - 1), Id(index)) }
  trees.splay(99)
  expect trees.height(99) <= 52
}

test "a node that a long search finds becomes the top, so that the walk isn't repeated" {
  var trees = chain(200)
  trees.reverse(0)
  expect trees.first(0) == 199 and trees.flags[199].is_top()
  trees = chain(200)
  expect trees.previous(150) == 149 and trees.flags[150].is_top()
  trees = chain(200)
  trees.reverse(0)
  expect trees.previous(150) == 151 and trees.flags[151].is_top()
}

test "a short search splays nothing, until it has often been repeated" {
  var trees = chain(8)
  expect trees.previous(7) == 6 and trees.flags[0].is_top()
  for _ in 0..max_debt { _ = trees.previous(7) }
  expect not trees.flags[0].is_top()
}

test "a long walk to forget folds is followed by a splay" {
  var trees = chain(200)
  kind = each(Kind.all)
  for id in 0..200 { trees.note_fold(Id(id), kind, 0) }
  trees.forget_folds(150)
  expect trees.flags[150].is_top() and not trees.flags[0].has_fold(kind, 0)
}

test "a split gives the earlier nodes the top's place, and forgets the top's folds" {
  var trees = chain(5)
  trees.splay(2)
  kind = each(Kind.all)
  for id in 0..5 { trees.note_fold(Id(id), kind, 0) }
  trees.split_before(2)
  head = trees.climb(0, _ => {}).0
  expect trees.in_order(2) == [2, 3, 4] and trees.in_order(head) == [0, 1]
  expect trees.flags[head].is_apex() and trees.flags[2].is_apex()
  expect trees.flags[head].has_fold(kind, 0) and not trees.flags[2].has_fold(kind, 0)
}

test "each kind of fold is flagged by itself, from each side" {
  var trees = chain(1)
  (kind, start) = (each(Kind.all), each(Side(0), 1))
  trees.note_fold(0, kind, start)
  (asked_kind, asked_start) = (each(Kind.all), each(Side(0), 1))
  expect trees.flags[0].has_fold(asked_kind, asked_start)
    == (asked_kind == kind and asked_start == start)
  expect trees.flags[0].is_apex() and trees.flags[0].was_never_linked()
}
