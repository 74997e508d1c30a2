// The arguments of one call.
import flowmap { Destination, FlowMap, LabeledMap, Labeling, Obstacle, Options, Point }
import ./maps { to, usual_origin }

pub data Request {
  origin: Point = usual_origin,
  destinations: List<Destination>,
  obstacles: List<Obstacle> = [],
  max_width: F64 = 20.0,
  options: Options = Options {},
}

// One straight arrow, which is 20 wide.
pub const due_east = Request { destinations: [to(400.0, 0.0, 1)] }

pub fn Request.layout(self) -> FlowMap {
  flowmap.layout(@origin, @destinations, @obstacles, @max_width, @options)
}

pub fn Request.with_labels(self, labeling: Labeling) -> LabeledMap {
  flowmap.layout_with_labels(@origin, @destinations, @obstacles, labeling, @max_width, @options)
}
