// The arguments of one call.
import flowmap { Destination, FlowMap, LabeledMap, Labeling, Obstacle, Options, Point }
import ./flow_rules { sound_layout }

pub data Request {
  origin: Point,
  destinations: List<Destination>,
  obstacles: List<Obstacle>,
  max_width: F64,
  options: Options,
}

pub fn Request.layout(self) -> FlowMap {
  flowmap.layout(@origin, @destinations, @obstacles, @max_width, @options)
}

pub fn Request.with_labels(self, labeling: Labeling) -> LabeledMap {
  flowmap.layout_with_labels(@origin, @destinations, @obstacles, labeling, @max_width, @options)
}

pub fn Request.sound_layout(self) -> FlowMap {
  sound_layout(@origin, @destinations, @obstacles, @max_width, @options)
}
