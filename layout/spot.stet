// Finds the best place for one label, by trying a grid of places round its destination.
import ./board { Board, Hindrance }
import ./label { Label, box_of, is_within_reach, put }
import ./plane { Point, distance, point }

// These are distances from a destination to its label, in label heights. The last of each list
// stops short of its limit, so that rounding can't take a label over that.
const ideal_gap = 0.25
const max_gap = 6.0
const near_gaps = [0.1, 0.25, 0.4, 0.55, 0.7, 0.85, 0.99]
const all_gaps: List<F64> = near_gaps[..] + List.filled_by(20, i => 1.24 + 0.25 * F64(i))

// A label slides past its destination by about a quarter of its height at a time, or in this many
// steps if it's very wide.
const max_slides = 40

type Tier = ahead | beside | on_leader

// How bad a place is. Each field outweighs all of those after it, and each fault adds 1 to its own.
data Rank {
  label_clashes: F64 = 0.0,
  is_off_page: Bool = false,
  other_clashes: F64 = 0.0,
  tier: Tier,
  crossings: F64 = 0.0,
  leader_length: F64,
  from_ideal: F64,
}

fn Rank.key(self) -> ((F64, Bool, F64), Int, F64, F64, F64) {
  (@burden(), Int(@tier), @crossings, @leader_length, @from_ideal)
}

fn Rank.burden(self) -> (F64, Bool, F64) { (@label_clashes, @is_off_page, @other_clashes) }

fn Rank.beats(self, other: Rank?) -> Bool {
  if other is some(it) { @key() < it.key() } else { true }
}

fn Rank.add(edit self, hindrance: Hindrance) {
  match hindrance {
    :label(_) | :leader_through(_) => @label_clashes += 1.0
    :off_page => @is_off_page = true
    :band(_) | :obstacle(_) | :origin => @other_clashes += 1.0
  }
}

// A label that's to go on the board, and the arrow that it's for. `rivals` has every destination
// that could be nearer to it than `target`, while it's within its height of that.
pub data Wish { number: Int, label: Label, target: Point, heading: Point, rivals: List<Point> }

// `low` is the label's low corner. It has no rank until some place has been tried.
data Spot { low: Point, rank: Rank? = none }

// Returns the label's low corner.
pub fn find(board: Board, wish: Wish) -> Point {
  claim terminates
  claim never panics
  claim is_within_reach(wish.label, result, wish.target)

  (label, ideal) = (wish.label, ideal_place(wish))

  // A label that's too small for rounding to spare it may have nowhere else within reach.
  var best = Spot { low: wish.target }
  best.try_place(board, wish, ideal)
  if best.is_clear(:ahead) { return best.low }

  for gaps in [near_gaps[..], all_gaps[..]] {
    var xs = stops(wish.target.x, label.width, label.height, gaps)
    var ys = stops(wish.target.y, label.height, label.height, gaps)

    // A page may have no room to spare, so its edges are tried exactly.
    if board.page is some(page) {
      xs.extend([page.low.x, page.high.x - label.width])
      ys.extend([page.low.y, page.high.y - label.height])
    }

    for x in xs {
      for y in ys { best.try_place(board, wish, point(x, y)) }
    }

    if best.is_clear(:ahead) or best.is_clear(:beside) { break }
  }

  best.low
}

// Returns the low corner of a box that an arrow points into: at the middle of a side if it's level
// or upright, at a corner if it's diagonal, and in proportion between those.
fn ideal_place(wish: Wish) -> Point {
  half_size = point(wish.label.width, wish.label.height) / 2.0
  entry = wish.target + wish.heading * (ideal_gap * wish.label.height)
  entry + half_size * (wish.heading / wish.heading.max_abs_component()) - half_size
}

// Where a label of this length might begin along one axis, from the nearest to the farthest.
fn stops(target: F64, length: F64, height: F64, gaps: [F64]) -> List<F64> {
  claim terminates
  claim never panics

  slides = (4.0 * length / height).to_int_clamped(2, max_slides)
  var found = List.filled_by(slides + 1, i => target - length * (F64(i) / F64(slides)))
  for gap in gaps {
    found.extend([target + gap * height, target - length - gap * height])
  }

  found
}

fn Spot.is_clear(self, tier: Tier) -> Bool {
  @rank is some(rank) and rank.burden() == (0.0, false, 0.0) and rank.tier == tier
}

// Moves to a place if it's better. Counting its faults is slow, so that stops once it has lost.
fn Spot.try_place(edit self, board: Board, wish: Wish, low: Point) {
  claim terminates
  claim never panics
  claim identical(@low, old @low) or is_within_reach(wish.label, @low, wish.target)

  placed = put(wish.label, low, wish.target, wish.rivals)
  box = box_of(placed)
  gap = box.distance(wish.target)
  if not gap <= max_gap * placed.height { return }

  is_ahead = box.is_cut_by(wish.target, wish.target + wish.heading * placed.height, 0.0)
  var rank = Rank {
    tier: if placed.leader is not none { :on_leader } else if is_ahead { :ahead } else { :beside },
    leader_length: if placed.leader is none { 0.0 } else { gap },
    from_ideal: distance(low, ideal_place(wish)),
  }

  if not rank.beats(@rank) { return }

  var has_lost = false
  board.each_clash(wish.number, placed, clash => {
    rank.add(clash.other)
    has_lost = not rank.beats(@rank)
    if has_lost { :stop } else { :go_on }
  })

  if not has_lost and placed.leader is some(leader) {
    has_lost = board.any_crossing(leader, () => {
      rank.crossings += 1.0
      not rank.beats(@rank)
    })
  }

  if not has_lost { self = Spot { low, rank } }
}
