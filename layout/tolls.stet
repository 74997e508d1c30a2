// What a straight leg pays for coming too near the obstacles, or for crossing them.
import ./plane { Point }
import ./terrain { Fit, Terrain }

// Scraping an obstacle has a toll of 1, and this is the toll for crossing one of its edges.
pub const crossing_toll = 3.0

// Every leg in a winding strait has a toll, and this keeps all of those cheaper than going ashore.
const tight_weight = 100.0

// Tolls that differ by less than this only differ by rounding.
pub const toll_slack = 1e-6

// A leg pays for its own clearance, and far more for each of the `tight_clearances`, since some
// band is on land with less than that.
pub data Tolls { terrain: read Terrain, tight_clearances: List<F64> }

// It's 0 for a leg that keeps its clearance, which is the room that it needs on each side.
pub fn Tolls.on_leg(self, from: Point, to: Point, clearance: F64) -> F64 {
  claim terminates
  claim never panics

  @up_to(F64.infinity(), from, to, clearance)
}

// It may be infinite for a leg whose toll is over the limit, which is quicker to find out.
pub fn Tolls.up_to(self, limit: F64, from: Point, to: Point, clearance: F64) -> F64 {
  claim terminates
  claim never panics

  var reach = clearance, so_far = 0.0
  for tight in @tight_clearances { reach = max(reach, tight) }

  survey = @terrain.survey(from, to, reach, [], found => {
    so_far += @weighed(clearance, room => found.fit(room))
    so_far > limit
  })

  if so_far > limit { F64.infinity() } else { @weighed(clearance, room => survey.fit(room)) }
}

// The least that a leg pays for going over an island, which takes it across two edges.
pub fn Tolls.over_one_island(self, clearance: F64) -> F64 {
  @weighed(clearance, _ => Fit { squeeze: 0.0, crossings: 2, buried: 0.0 })
}

// Adds up the tolls for a leg's fit at each clearance.
fn Tolls.weighed(self, clearance: F64, fit_at: fn(F64) -> Fit) -> F64 {
  var toll = toll_for(fit_at(clearance), clearance)
  for tight in @tight_clearances { toll += tight_weight * toll_for(fit_at(tight), tight) }
  toll
}

pub fn toll_for(fit: Fit, clearance: F64) -> F64 {
  (fit.squeeze + fit.buried) / clearance + crossing_toll * F64(fit.crossings)
}
