// All that a try is given: the job, and what has been worked out from it for several tries to
// share.
import ./chart { Chart }
import ./homeland { Homeland }
import ./job { Job }
import ./overland { Overland }
import ./places { corner_places }
import ./scale { Scale, max_length }

// These shares of a band's width are its clearance in a tight strait. The first puts its waypoints
// near the middle of one that's twice its width, and the second leaves slack for the legs.
const tight_place_share = 0.75
const tight_leg_share = 0.7

// Loose steering only looks for straits that a wide band could use, and lets curves swing. With
// tight steering, bands of these widths take any strait that they fit, and keeping off the land
// comes before all else, which is slow.
pub type Steering = loose | tight(List<F64>)

// The courses are planned for bands of `scale`, and drawn at the job's own.
pub data Setting {
  job: read Job,
  homeland: Homeland?,
  overland: Overland,
  scale: Scale,
  chart: Chart,
  steering: Steering = :loose,
}

pub fn Setting.new(
  job: Job,
  take homeland: Homeland?,
  take overland: Overland,
  scale: Scale,
) -> Setting {
  claim terminates
  claim never panics except ["deep recursion"]
  claim identical(result.job, job)

  chart = Chart.for_scale(job.terrain, scale, extra: homeland?.site.exits else [])
  Setting { job, homeland, overland, scale, chart }
}

// Plans for a widest band of this width. It returns none if the bands are that wide already.
pub fn Setting.widened(self, max_width: F64) -> Setting? {
  claim terminates
  claim never panics except ["deep recursion"]
  claim if result is some(wider) { identical(wider.job, @job) }

  Setting.new(@job, @homeland, @overland, try wider_scale(@scale, max_width))
}

// Steers tightly for one more width of band, which gets its own waypoints in the straits.
pub fn Setting.tighten(edit self, width: F64) {
  claim terminates
  claim never panics except ["deep recursion"]
  claim identical(@job, old @job)

  added = corner_places(@job.terrain, tight_place_share * width, strait: 3.0 * @scale.max_width)
  @chart = Chart.new(@job.terrain, @chart.places + added)
  @steering = :tight(@steering.widths() + [width])
}

fn Steering.widths(self) -> List<F64> {
  match self {
    :loose => []
    :tight(widths) => widths
  }
}

// The clearances that the routes should keep if there's any way to.
pub fn Steering.clearances(self) -> List<F64> { @widths().map(width => tight_leg_share * width) }

fn wider_scale(scale: Scale, max_width: F64) -> Scale? {
  claim never panics

  if not scale.max_width < max_width <= max_length { return none }

  min_width = max(scale.min_width, max_width / 20.0)

  // Without this step, a caller's proof has to work out the division for itself, which is slow.
  prove 0.0 < min_width <= max_width
  Scale.new(scale.total, min_width, max_width, scale.full_amount)
}
