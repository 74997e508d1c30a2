// The rules for labels, written out plainly from what a caller can see.
import flowmap { Destination, FlowMap, Label, LabeledMap, Labeling, Leader, Obstacle, PlacedLabel }
import ./clash_rules { Scene, corners, deep, gap, lies_on_band, light, nearest_point }
import ./request { Request }

pub fn label_of(result: LabeledMap, i: Int) -> PlacedLabel {
  result.labels[i] else panic("it has a label")
}

fn expect_faithful_labels(result: LabeledMap, destinations: [Destination], labels: [Label?]) {
  expect result.labels.map(each => each is none) == labels.map(each => each is none)
  for i, entry in labels {
    asked = entry else continue
    (label, own) = (label_of(result, i), destinations[i].at)
    expect label.width == asked.width and label.height == asked.height
    match asked.pinned_at {
      some(low) => expect label.low == low
      none => expect gap(label, own) <= 6.0 * label.height
    }

    is_beside = gap(label, own) <= label.height
      and destinations.all(other => gap(label, other.at) >= gap(label, own))
    leader = Leader { from: nearest_point(label, own), to: own }
    expect label.leader == if is_beside { none } else { leader }
  }
}

// What `layout` draws with an obstacle for each of the pins, less the overlaps with those.
fn steered_round(pins: [PlacedLabel], request: Request) -> FlowMap {
  var steered = copy request
  for pin in pins { steered.obstacles.push(Obstacle { outline: corners(pin) }) }

  var map = steered.layout()
  map.overlaps.retain(each => not (each.other is :obstacle(i) and i >= request.obstacles.size))
  map
}

// The picture is the one with no labels, unless a band of that is on a pinned label. One that's
// only about a graze deep may count as either.
fn expect_same_picture(result: LabeledMap, request: Request, labels: [Label?]) {
  var pins = List<PlacedLabel>()
  for i, entry in labels {
    if entry?.pinned_at is not none { pins.push(label_of(result, i)) }
  }

  plain = request.layout()
  if result.map == plain and not has_band_on(pins, plain, deep) { return }
  expect has_band_on(pins, plain, light) and result.map == steered_round(pins, request)
}

fn has_band_on(pins: [PlacedLabel], map: FlowMap, share: F64) -> Bool {
  pins.any(pin => map.bands.any(band => lies_on_band(pin, band, share * map.scale.min_width)))
}

// Lays out a map whose labels should keep the rules.
pub fn sound_labels(request: Request, labeling: Labeling) -> LabeledMap {
  result = request.with_labels(labeling)
  expect_faithful_labels(result, request.destinations, labeling.labels)
  Scene { request, labeling, result }.expect_honest_clashes()
  expect_same_picture(result, request, labeling.labels)
  result
}
