test "a fork carries what its two branches do" {
  var tree = Tree.new([5, 7, 1])
  expect tree.join(2, 0) == 3
  expect tree.branches == [
    Branch { amount: 5, parent: 3, end: :tip(0) },
    Branch { amount: 7, parent: none, end: :tip(1) },
    Branch { amount: 1, parent: 3, end: :tip(2) },
    Branch { amount: 6, parent: none, end: :fork(2, 0), tip_count: 2 },
  ]
}

test "flipping a fork exchanges its sides" {
  var tree = Tree.new([5, 7])
  tree.flip(tree.join(0, 1))
  expect tree.branches[2] == Branch { amount: 12, parent: none, end: :fork(1, 0), tip_count: 2 }
}
