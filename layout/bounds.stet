// Bounding boxes, and an index that finds the ones near a place without trying them all.
import ./plane { Point, direction, distance, point }

pub data Bounds { low: Point, high: Point }

pub fn Bounds.of(points: [Point]) -> Bounds {
  require not points.is_empty()

  var bounds = Bounds { low: points[0], high: points[0] }
  for at in points { bounds = bounds.merged(Bounds { low: at, high: at }) }
  bounds
}

pub fn Bounds.merged(self, other: Bounds) -> Bounds {
  Bounds { low: @low.min(other.low), high: @high.max(other.high) }
}

pub fn Bounds.grown(self, margin: F64) -> Bounds {
  Bounds { low: @low - point(margin, margin), high: @high + point(margin, margin) }
}

pub fn Bounds.touches(self, other: Bounds) -> Bool {
  @low.x <= other.high.x
    and other.low.x <= @high.x
    and @low.y <= other.high.y
    and other.low.y <= @high.y
}

pub fn Bounds.contains(self, other: Bounds) -> Bool {
  @low.x <= other.low.x
    and other.high.x <= @high.x
    and @low.y <= other.low.y
    and other.high.y <= @high.y
}

// Whether one would have to move by more than `depth` to be clear of the other.
pub fn Bounds.overlaps(self, other: Bounds, depth: F64) -> Bool {
  other.high.x - @low.x > depth
    and @high.x - other.low.x > depth
    and other.high.y - @low.y > depth
    and @high.y - other.low.y > depth
}

// Like `overlaps`, but for a segment.
pub fn Bounds.is_cut_by(self, from: Point, to: Point, depth: F64) -> Bool {
  @overlaps(Bounds.of([from, to]), depth)
    and @distance_to_line(from, direction(from, to).perpendicular()) < -depth
}

pub fn Bounds.center(self) -> Point { @low.mix(@high, 0.5) }

// Returns the point of the box, or inside it, that's nearest to another.
pub fn Bounds.nearest(self, to: Point) -> Point { to.max(@low).min(@high) }

pub fn Bounds.distance(self, to: Point) -> F64 { distance(@nearest(to), to) }

// A binary tree of boxes. Each node is followed by its descendants, which end at `after`, and a
// leaf has an item.
pub type Index { nodes: List<Node>, leaves: List<Int> }
  claim are_linked(@nodes, @leaves.size)
  claim every leaf in @leaves { 0 <= leaf < @nodes.size }

data Node { bounds: Bounds, item: Int?, after: Int }

spec fn are_linked(nodes: [Node], item_count: Int) -> Bool {
  every at, node in nodes {
    at < node.after <= nodes.size and if node.item is some(item) { 0 <= item < item_count }
  }
}

// How many boxes it has.
pub spec fn Index.count(self) -> Int { @leaves.size }

pub fn Index.new(boxes: [Bounds]) -> Index {
  claim terminates
  claim never panics except ["deep recursion"]
  claim result.count() == boxes.size

  var nodes = List<Node>(), leaves = List.filled(boxes.size, 0)
  var items = List.filled_by(boxes.size, i => i)
  if not items.is_empty() { add_subtree(edit nodes, edit leaves, boxes, edit items) }
  Index { nodes, leaves }
}

fn add_subtree(edit nodes: List<Node>, edit leaves: [Int], boxes: [Bounds], edit items: [Int]) {
  proved require leaves.size == boxes.size and are_linked(nodes, boxes.size)
  proved require every leaf in leaves { 0 <= leaf <= nodes.size }
  proved require items.size > 0 and every item in items { 0 <= item < boxes.size }
  claim terminates
  claim never panics except ["deep recursion"]
  claim nodes.size > old nodes.size and are_linked(nodes, boxes.size)
  claim every leaf in leaves { 0 <= leaf < nodes.size }

  var bounds = boxes[items[0]]
  for item in items { bounds = bounds.merged(boxes[item]) }

  at = nodes.size
  nodes.push(Node { bounds, item: if items.size == 1 { items[0] } else { none }, after: at + 1 })
  if items.size == 1 {
    leaves[items[0]] = at
    return
  }

  axis = (bounds.high - bounds.low).dominant_axis()
  items.sort_by(item => (boxes[item].low + boxes[item].high).component(axis))
  half = items.size / 2

  // allow(deep-input): each level halves the items.
  add_subtree(edit nodes, edit leaves, boxes, edit items[..half])
  add_subtree(edit nodes, edit leaves, boxes, edit items[half..])
  nodes[at].after = nodes.size
}

// The box round all of them.
pub fn Index.bounds(self) -> Bounds? { @nodes.first()?.bounds }

// Replaces a box. Searches slow down if boxes move far from where they began.
pub fn Index.update(edit self, item: Int, bounds: Bounds) {
  require 0 <= item < @leaves.size
  claim terminates
  claim never panics
  claim @count() == (old self).count()

  leaf = @leaves[item]
  var at = 0
  while at != leaf {
    decreases leaf - at

    @nodes[at].bounds = @nodes[at].bounds.merged(bounds)
    second_child = @nodes[at + 1].after
    at = if leaf < second_child { at + 1 } else { second_child }
  }

  @nodes[leaf].bounds = bounds
}

// Returns the positions of the boxes that touch this one, in no particular order.
pub fn Index.touching(self, bounds: Bounds) -> List<Int> {
  claim terminates
  claim never panics
  claim every item in result { 0 <= item < @count() }

  var found = List<Int>()
  @each_in(bounds, item => found.push(item))
  found
}

pub fn Index.each_in(self, bounds: Bounds, visit: fn(Int)) {
  @each(box => box.touches(bounds), visit)
}

pub fn Index.any_touching(self, bounds: Bounds) -> Bool {
  claim terminates
  claim never panics

  @any_in(bounds, _ => true)
}

// Whether any box that touches this one passes a test. It stops at the first that does.
pub fn Index.any_in(self, bounds: Bounds, passes: fn(Int) -> Bool) -> Bool {
  @first(box => box.touches(bounds), passes) is not none
}

// Returns the positions of the boxes that may be within `reach` of a segment.
pub fn Index.along(self, from: Point, to: Point, reach: F64) -> List<Int> {
  claim terminates
  claim never panics
  claim every item in result { 0 <= item < @count() }

  var found = List<Int>()
  corridor = Corridor.of(from, to, reach)
  @each(box => corridor.may_touch(box), item => found.push(item))
  found
}

// Returns the first of those that passes a test.
pub fn Index.first_along(
  self,
  from: Point,
  to: Point,
  reach: F64,
  passes: fn(Int) -> Bool,
) -> Int? {
  corridor = Corridor.of(from, to, reach)
  @first(box => corridor.may_touch(box), passes)
}

pub fn Index.any_along(self, from: Point, to: Point, reach: F64, passes: fn(Int) -> Bool) -> Bool {
  @first_along(from, to, reach, passes) is not none
}

// What's within `reach` of a segment.
data Corridor { around: Bounds, from: Point, normal: Point, reach: F64 }

fn Corridor.of(from: Point, to: Point, reach: F64) -> Corridor {
  around = Bounds.of([from, to]).grown(reach)
  Corridor { around, from, normal: direction(from, to).perpendicular(), reach }
}

fn Corridor.may_touch(self, box: Bounds) -> Bool {
  box.touches(@around) and box.distance_to_line(@from, @normal) <= @reach
}

// What to do after looking at a box: go on to the boxes inside it, leave those out, or stop.
pub type Next = enter | skip | stop

// A node that's yet to be visited, and the square of its distance.
data Pending { range: F64, node: Int }

fn is_nearer(a: Pending, b: Pending) -> Bool { a.range < b.range }

// Visits the boxes in order of their distance from a point. `visit` gets each one with its
// position, and before that the larger boxes that it's in, which have none.
pub fn Index.visit_outward(self, from: Point, visit: fn(Bounds, Int?) -> Next) {
  if @nodes.is_empty() { return }

  var queue = Heap<Pending>()
  queue.push(Pending { range: 0.0, node: 0 }, is_nearer)

  // No node is queued twice.
  for _ in @nodes {
    invariant every each in queue.items() { 0 <= each.node < @nodes.size }

    Pending { node, .. } = queue.pop(is_nearer) else return
    match visit(@nodes[node].bounds, @nodes[node].item) {
      :enter => {}
      :skip => continue
      :stop => return
    }

    var child = node + 1
    while child < @nodes[node].after {
      invariant child > 0 and every each in queue.items() { 0 <= each.node < @nodes.size }
      decreases @nodes.size - child

      Bounds { low, high } = @nodes[child].bounds
      range = (from.max(low).min(high) - from).length_squared()
      queue.push(Pending { range, node: child }, is_nearer)
      child = @nodes[child].after
    }
  }
}

pub fn Bounds.corners(self) -> [Point; 4] {
  [@low, point(@high.x, @low.y), @high, point(@low.x, @high.y)]
}

// It's negative if the line passes through the box.
fn Bounds.distance_to_line(self, on_line: Point, normal: Point) -> F64 {
  half_size = (@high - @low) / 2.0
  (@low + half_size - on_line).dot(normal).abs() - half_size.dot(normal.abs())
}

// If `is_near` accepts a box, it has to accept every box that contains that one.
fn Index.first(self, is_near: fn(Bounds) -> Bool, passes: fn(Int) -> Bool) -> Int? {
  var at = 0
  while at < @nodes.size {
    invariant at >= 0
    decreases @nodes.size - at

    node = @nodes[at]
    if is_near(node.bounds) {
      if node.item is some(item) and passes(item) { return item }
      at += 1
    } else {
      at = node.after
    }
  }

  none
}

// Like `first`, but it visits them all.
fn Index.each(self, is_near: fn(Bounds) -> Bool, visit: fn(Int)) {
  var at = 0
  while at < @nodes.size {
    invariant at >= 0
    decreases @nodes.size - at

    node = @nodes[at]
    if is_near(node.bounds) {
      if node.item is some(item) { visit(item) }
      at += 1
    } else {
      at = node.after
    }
  }
}
