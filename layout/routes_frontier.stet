// The places that the search has yet to make into waypoints, and the best way so far from each.
//
// Every place starts with the leg straight from the origin. Among many places, most of those legs
// cross much land, and are slow to judge. So one is only judged up to a limit on its toll. If it's
// over that, the place waits as if it cost just the limit, which is raised when its turn comes.
part of routes

// The first limit is the toll for one island. It's raised by this factor, and after this many
// times there's no limit.
const limit_growth = 4.0
const max_raises = 8

type Raises = Int where 0 <= it <= max_raises

// The cost of a way back from a place. If it has `raises_left`, that's only a limit that the leg
// straight from the origin was over.
data Offer { cost: F64, place: Int, raises_left: Raises = 0 }

fn is_cheaper(a: Offer, b: Offer) -> Bool { a.cost < b.cost }

type Frontier { starts: List<Start>, ways: List<Way>, offers: Heap<Offer> }

// There's a way for each of the chart's places, and each offer is for one of them.
spec fn Frontier.fits(self, routes: Routes) -> Bool {
  @starts.size == routes.chart.places.size
    and @ways.size == @starts.size
    and (every way in @ways { routes.has(way.next) })
    and every offer in @offers.items() { 0 <= offer.place < @ways.size }
}

fn Frontier.new(routes: Routes, clearance: F64) -> Frontier {
  claim terminates
  claim never panics
  claim result.fits(routes)

  starts = routes.chart.places.map(at => routes.start_at(at, clearance))
  no_way = Way { next: origin_waypoint, length: 0.0, toll: F64.infinity() }
  var ways = List.filled(starts.size, no_way), offers = List<Offer>()
  raises = if routes.chart.has_many_places { max_raises } else { 0 }
  for place, start in starts {
    offers.push(routes.direct_offer(edit ways[place], place, start, raises))
  }

  Frontier { starts, ways, offers: Heap.of(offers, is_cheaper) }
}

// Returns the place with the cheapest way, of those that aren't waypoints yet.
fn Frontier.pop(edit self, routes: Routes) -> Int? {
  proved require @fits(routes)
  claim terminates
  claim never panics
  claim @fits(routes)
  claim if result is some(place) {
    0 <= place < @ways.size and routes.waypoint_at[place] is none
  }

  while @offers.pop(is_cheaper) is some(Offer { place, raises_left, .. }) {
    invariant @fits(routes)
    decreases @offers.items().sum(offer => offer.raises_left + 1)

    if routes.waypoint_at[place] is not none { continue }
    if raises_left == 0 { return place }

    offer = routes.direct_offer(edit @ways[place], place, @starts[place], raises_left - 1)
    @offers.push(offer, is_cheaper)
  }

  none
}

// Returns the way back from a place whose turn has come.
fn Frontier.way_from(self, routes: Routes, place: Int) -> Way {
  proved require @fits(routes) and 0 <= place < @ways.size
  claim terminates
  claim never panics
  claim routes.has(result.next)

  // Legs between near neighbors alone would zigzag, so this cuts the corners.
  var way = @ways[place]
  if routes.chart.has_many_places {
    routes.try_near(edit way, @starts[place], routes.chart.links[place], may_cross: false)
  }

  way
}

// Keeps the leg from a place to a new waypoint, if that's in sight and gives it a better way.
fn Frontier.try_leg(edit self, routes: Routes, place: Int, next: Int) {
  proved require @fits(routes) and 0 <= place < @ways.size and routes.has(next)
  claim terminates
  claim never panics
  claim @fits(routes)

  routes.try_way(edit @ways[place], next, @starts[place], may_cross: false)
  if @ways[place].next == next {
    @offers.push(Offer { cost: routes.cost(@ways[place]), place }, is_cheaper)
  }
}

// Tries the leg straight from the origin to a place, up to the limit that has this many raises
// left.
fn Routes.direct_offer(
  self,
  edit best: Way,
  place: Int,
  start: Start,
  raises_left: Raises,
) -> Offer {
  claim terminates
  claim never panics
  claim result.place == place and result.raises_left <= raises_left
  claim best.next == origin_waypoint or best.next == old best.next

  limit = if raises_left > 0 {
    @tolls.over_one_island(start.clearance) * limit_growth.powi(max_raises - raises_left)
  } else {
    F64.infinity()
  }

  way = @way_up_to(limit, origin_waypoint, start.at, start.clearance)
  if not way.toll.is_finite() {
    return Offer { cost: @cost(Way { ..way, toll: limit }), place, raises_left }
  }

  if not @cost(best) < @cost(way) { best = way }
  Offer { cost: @cost(way), place }
}
