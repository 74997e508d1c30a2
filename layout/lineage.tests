fn feeds(tree: Tree, upstream: Int, branch: Int) -> Bool {
  upstream == branch
    or (tree.branches[branch].parent is some(parent) and feeds(tree, upstream, parent))
}

test "it agrees with following the parents" (picks: List<(u8, u8)>) {
  var tree = Tree.new([1; 8]), trunks = List.filled_by(8, i => i)
  for (first, second) in picks.first_items(7) {
    left = trunks.remove(Int(first) % trunks.size)
    right = trunks.remove(Int(second) % trunks.size)
    trunks.push(tree.join(left, right))
  }

  lineage = Lineage.of(tree)
  for a in 0..tree.branches.size {
    for b in 0..tree.branches.size {
      expect lineage.are_in_line(a, b) == (feeds(tree, a, b) or feeds(tree, b, a))
    }
  }
}
