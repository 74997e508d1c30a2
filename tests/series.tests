// Maps that are drawn to one scale, by giving each the same `full_amount`.
import flowmap { Clash, Destination, FlowMap, Labeling, Options, Problem }
import random
import ./support/flow_rules { sound_layout }
import ./support/label_rules { sound_labels }
import ./support/maps { pinned, to }
import ./support/measures { trunk_count }
import ./support/random_maps { any_labeling, cramped }
import ./support/request { Request }

fn year(destinations: [Destination], full_amount: Int = 100) -> Request {
  Request { destinations, options: Options { full_amount } }
}

fn clean_year(destinations: [Destination], full_amount: Int = 100) -> FlowMap {
  map = sound_layout(year(destinations, full_amount))
  expect map.overlaps == []
  map
}

fn pair(first: Int, second: Int) -> List<Destination> {
  [to(400.0, 80.0, first), to(400.0, -80.0, second)]
}

fn expect_widths(map: FlowMap, expected: [F64]) {
  expect map.bands.size == expected.size
  for i, width in expected { expect map.bands[i].width.is_near(width, 1e-12) }
}

fn marks(map: FlowMap) -> List<Bool> { map.bands.map(band => band.is_widened) }

test "bands and the legend follow the full amount, and the scale keeps the map's total" {
  map = clean_year(pair(30, 20))
  expect_widths(map, [6.0, 4.0, 10.0])
  expect marks(map) == [false, false, false]
  expect map.scale.true_width(50) == 10.0 and map.scale.true_width(100) == 20.0
  expect map.scale.total == 50 and map.scale.full_amount == 100
}

test "a full amount that's the total changes nothing" {
  map = clean_year(pair(30, 70))
  expect_widths(map, [6.0, 14.0, 20.0])
  expect map == Request { destinations: pair(30, 70) }.layout()
}

test "a band that the full amount makes too thin is widened and marked" {
  map = clean_year(pair(6, 4))
  expect_widths(map, [1.2, 1.0, 2.0])
  expect marks(map) == [false, true, false]
}

test "several trunks each follow the full amount" {
  map = clean_year([to(400.0, 0.0, 30), to(-400.0, 0.0, 10)], full_amount: 80)
  expect_widths(map, [7.5, 2.5])
  expect trunk_count(map) == 2
}

test "the legend follows the full amount on a map with no flow" {
  idle = clean_year([to(400.0, 0.0, 0)])
  expect_widths(idle, [1.0])
  expect marks(idle) == [true] and idle.scale.true_width(50) == 10.0

  empty = clean_year([])
  expect empty.bands == [] and empty.scale.true_width(50) == 10.0
}

test "a full amount that isn't over 0 is refused by name" {
  request = year([], each(0, -1, Int.min_value()))
  expect request.layout() fails :bad_full_amount
  expect request.with_labels(Labeling { labels: [] }) fails :bad_full_amount
  expect "{Problem.bad_full_amount}".contains("full_amount")
}

test "the origin's marker keeps its room from labels, however thin the bands" {
  result = sound_labels(year([to(400.0, 0.0, 50)]), Labeling { labels: [pinned(-72.0, -6.0)] })
  expect_widths(result.map, [10.0])
  expect result.clashes == [Clash { label: 0, other: :origin }] and result.map.overlaps == []
}

test "an arrow or a trunk that would be wider than the widest is refused by name" {
  request = year(each(pair(101, 0), pair(60, 41), pair(Int.max_value(), 0)))
  expect request.layout() fails :full_amount_too_small
  expect request.with_labels(Labeling { labels: [none, none] }) fails :full_amount_too_small
  expect "{Problem.full_amount_too_small}".contains("full_amount")
}

test "a total that's over the full amount is drawn if each trunk fits" {
  expect_widths(clean_year([to(400.0, 0.0, 100), to(-400.0, 0.0, 60)]), [20.0, 12.0])
}

test "the full amount may be anything from 1 to the largest Int" {
  most = Int.max_value()
  expect_widths(clean_year(pair(1, 0), full_amount: 1), [20.0, 1.0, 20.0])
  expect_widths(clean_year(pair(1, 0), full_amount: most), [1.0, 1.0, 1.0])
  expect_widths(clean_year(pair(most - 1, 1), full_amount: most), [20.0, 1.0, 20.0])
}

test "the same amounts are refused or drawn by whether their branches join" {
  var request = year(pair(60, 60))
  expect request.layout() fails :full_amount_too_small

  request.options.max_turn_degrees = 10.0
  expect_widths(sound_layout(request), [12.0, 12.0])
}

// They're 40 degrees either side, so they join on the first try, and not with a smaller angle.
test "a map isn't refused if a later try fits" {
  destinations = [to(400.0, 336.0, 60), to(400.0, -336.0, 60)]
  expect trunk_count(clean_year(destinations, full_amount: 120)) == 1
  expect_widths(clean_year(destinations), [12.0, 12.0])
}

fn total_of(request: Request) -> Int { request.destinations.sum(each => each.amount) }

fn with_full_amount(take request: Request, full_amount: Int) -> Request {
  request.options.full_amount = full_amount
  request
}

test "giving a cramped map its own total changes nothing" {
  request = cramped(each(0..40))
  expect with_full_amount(request, max(total_of(request), 1)).layout() == request.layout()
}

// The full amount is anything from the total to a thousand times that.
fn cramped_year(seed: Int) -> Request {
  var rng = random.new(seed)
  request = cramped(seed)
  times = (10).pow(rng.below(4))
  with_full_amount(request, rng.between(total_of(request) + 1, total_of(request) * times + 1))
}

test "any cramped map keeps the rules, with a larger full amount" (seed: Int) {
  _ = sound_layout(cramped_year(seed))
}

test "labels keep their rules, with a larger full amount" {
  seed = each(0..30)
  request = cramped_year(seed)
  _ = sound_labels(request, any_labeling(seed, request, pin_chance: 0.3))
}

// Returns whether a cramped map is drawn, with just enough for its largest destination.
fn is_drawn_when_tight(seed: Int) -> Bool {
  request = cramped(seed)
  largest = request.destinations.map(each => each.amount).max() else panic("it has destinations")
  tight = with_full_amount(request, max(largest, 1))
  _ = tight.layout() catch e {
    expect e == :full_amount_too_small and total_of(request) > largest
    return false
  }

  _ = sound_layout(tight)
  true
}

test "any cramped map keeps the rules or is refused, with a smaller full amount" (seed: Int) {
  _ = is_drawn_when_tight(seed)
}

// Each has overlaps on its first try, and a later one joins more than the full amount.
test "a later try that has too wide a band is passed over" {
  expect is_drawn_when_tight(each(5, 6, 27))
}

test "two cramped maps draw the same amount alike, and share a legend" {
  seed = each(0..30)
  (first, other) = (with_full_amount(cramped(seed), 60_000), cramped(seed + 1))
  var second = Request { ..other, max_width: first.max_width, options: first.options }
  second.destinations[0].amount = first.destinations[0].amount

  (a, b) = (first.layout(), second.layout())
  expect a.bands[0].width == b.bands[0].width and a.bands[0].is_widened == b.bands[0].is_widened
  for band in a.bands + b.bands {
    expect a.scale.true_width(band.amount) == b.scale.true_width(band.amount)
    expect band.is_widened or band.width == a.scale.true_width(band.amount)
  }
}
