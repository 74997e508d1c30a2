// Which branch feeds which, and how much each carries. There's no geometry here.

// A branch ends at a destination, given by its place in the caller's list, or divides into a left
// and a right branch.
pub type End = tip(Int) | fork(Int, Int)

// A branch with no parent is a trunk, which starts at the origin. `tip_count` is how many
// destinations it feeds.
pub data Branch { amount: Int, parent: Int?, end: End, tip_count: Int = 1 }

// The first branches are the tips, in the order of their destinations. A fork comes after both of
// the branches that it divides into, so following parents always ends at a trunk.
pub type Tree { pub readonly amounts: List<Int>, pub readonly branches: List<Branch> }
  claim @amounts.size <= @branches.size
  claim @amounts.sum() <= Int.max_value()
  claim every i, amount in @amounts {
    @branches[i].end == :tip(i) and @branches[i].amount == amount
  }
  claim every i in @amounts.size..@branches.size { is_balanced_fork(@branches, i) }
  claim every i in 0..@branches.size { is_fed_by_parent(@branches, i) }
  claim @branches.sum(trunk_amount) == @amounts.sum()
  claim every branch in @branches { 0 <= branch.amount <= @amounts.sum() }
  claim @branches.sum(trunk_tip_count) == @amounts.size
  claim every branch in @branches { 0 <= branch.tip_count <= @amounts.size }

// Starts with a trunk of its own for each destination.
pub fn Tree.new(amounts: [Int]) -> Tree {
  require amounts.all(amount => amount >= 0)
  proved require amounts.sum() <= Int.max_value()
  claim never panics
  claim result.amounts == amounts and result.branches.size == amounts.size
  claim every branch in result.branches { branch.parent is none }

  branches =
    List.filled_by(amounts.size, i => Branch { amount: amounts[i], parent: none, end: :tip(i) })
  Tree { amounts, branches }
}

// Makes two trunks into the branches of a new one, and returns that.
pub fn Tree.join(edit self, left: Size, right: Size) -> Size {
  require left < @branches.size, right < @branches.size, left != right
  require @branches[left].parent is none, @branches[right].parent is none
  claim never panics

  fork = @branches.size
  amount = @branches[left].amount + @branches[right].amount
  tip_count = @branches[left].tip_count + @branches[right].tip_count
  @branches[left].parent = fork
  @branches[right].parent = fork
  @branches.push(Branch { amount, parent: none, end: :fork(left, right), tip_count })
  fork
}

// Exchanges the left and right branches of a fork.
pub fn Tree.flip(edit self, fork: Size) {
  :fork(left, right) = @branches[fork].end else panic("only a fork has sides")
  @branches[fork].end = :fork(right, left)
}

spec fn is_balanced_fork(branches: [Branch], i: Int) -> Bool {
  0 <= i < branches.size
    and branches[i].end is :fork(left, right)
    and 0 <= left < i
    and 0 <= right < i
    and left != right
    and branches[left].parent == i
    and branches[right].parent == i
    and branches[i].amount == branches[left].amount + branches[right].amount
    and branches[i].tip_count == branches[left].tip_count + branches[right].tip_count
}

spec fn is_fed_by_parent(branches: [Branch], i: Int) -> Bool {
  0 <= i < branches.size
    and if branches[i].parent is some(parent) {
      i < parent < branches.size
        and branches[parent].end is :fork(left, right)
        and (i == left or i == right)
    }
}

spec fn trunk_amount(branch: Branch) -> Int {
  if branch.parent is none { branch.amount } else { 0 }
}

pub spec fn trunk_tip_count(branch: Branch) -> Int {
  if branch.parent is none { branch.tip_count } else { 0 }
}
