// Labels' leaders, what pinning one does to the bands, and the labels that are refused.
import flowmap { Clash, Label, Labeling, Leader, point }
import math { tau }
import random
import ./support/clash_rules { gap }
import ./support/label_rules { label_of, sound_labels }
import ./support/maps { block, fence, page, pinned, to, usual }
import ./support/measures { reports }
import ./support/random_maps { roomy }
import ./support/request { Request, due_east }

test "a label goes just ahead of its arrow's point" {
  result = sound_labels(due_east, Labeling { labels: [usual] })
  label = label_of(result, 0)
  expect 400.0 <= label.low.x <= 412.0 and label.low.y < 0.0 < label.high().y
  expect label.leader is none and result.clashes == []
}

test "an arrow points into its label, whichever way it heads" {
  angle = tau * F64(each(0..24)) / 24.0
  heading = point(angle.cos(), angle.sin())
  request = Request { destinations: [to(400.0 * heading.x, 400.0 * heading.y, 1)] }
  label = label_of(sound_labels(request, Labeling { labels: [usual] }), 0)
  expect gap(label, heading * 400.0) > 2.0 and gap(label, heading * 404.0) == 0.0
}

test "a pinned label has a leader once it's over its height away" {
  (x, has_leader) = each((412.0, false), (412.5, true), (9e8, true))
  label = label_of(sound_labels(due_east, Labeling { labels: [pinned(x, -6.0)] }), 0)
  leader = Leader { from: point(x, 0.0), to: point(400.0, 0.0) }
  expect label.leader == if has_leader { leader } else { none }
}

test "a label may be pinned as far off as any coordinate, and be as large or as small" {
  size = each(1e-300, 12.0, 1e9)
  label = Label { width: size, height: size, pinned_at: point(1e9, 1e9) }
  result = due_east.with_labels(Labeling { labels: [label] })
  expect label_of(result, 0).leader == Leader { from: point(1e9, 1e9), to: point(400.0, 0.0) }
  expect result.clashes == [] and result.map == due_east.layout()
}

test "a label has a leader if another destination is nearer, though that has no label" {
  (y, has_leader) = each((21.0, true), (22.0, false), (23.0, false))
  request = Request { destinations: [to(400.0, 0.0, 1), to(400.0, y, 1)] }
  result = sound_labels(request, Labeling { labels: [pinned(400.0, 5.0), none] })
  expect (label_of(result, 0).leader is not none) == has_leader and result.labels[1] is none
}

test "a band goes round a pinned label" {
  result = sound_labels(due_east, Labeling { labels: [pinned(170.0, -6.0)] })
  label = label_of(result, 0)
  expect label.low == point(170.0, -6.0) and label.high() == point(230.0, 6.0)
  expect label.leader == Leader { from: point(230.0, 0.0), to: point(400.0, 0.0) }
  expect result.clashes == [] and result.map.overlaps == []
}

test "pinning labels where they already are moves no band" {
  request = Request {
    destinations: [to(308.0, 104.0, 100), to(706.0, 290.0, 57), to(358.0, 173.0, 18)],
  }

  labels: List<Label?> = [pinned(311.0, 99.0), pinned(709.0, 288.0), pinned(331.0, 180.0)]
  result = sound_labels(request, Labeling { labels })
  expect result.map == request.layout() and result.map.overlaps == [] and result.clashes == []
}

test "on any roomy map, pinning some or all of the labels where they are changes nothing" {
  var rng = random.new(each(0..12))
  request = Request { destinations: roomy(edit rng), obstacles: [block(40.0, 20.0, 70.0, 90.0)] }
  free = request.with_labels(Labeling { labels: List.filled(request.destinations.size, usual) })
  pin_chance = each(0.5, 1.0)
  labels: List<Label?> = List.filled_by(free.labels.size, i => {
    if rng.chance(pin_chance) { Label { ..usual, pinned_at: label_of(free, i).low } } else { none }
  })

  result = sound_labels(request, Labeling { labels })
  expect result.map == free.map and result.clashes == []
}

test "a band only gives way to a pinned label that it's more than a graze into" {
  (depth, gives_way) = each((-1.0, false), (0.0, false), (0.08, false), (0.12, true))
  result = sound_labels(due_east, Labeling { labels: [pinned(170.0, 10.0 - depth)] })
  expect (result.map != due_east.layout()) == gives_way and result.clashes == []
}

test "once a band lies on one pinned label, bands give way to them all" {
  request = Request { destinations: [to(400.0, 0.0, 50), to(-400.0, 0.0, 50)] }
  just_clear = pinned(-230.0, 5.5)
  one = sound_labels(request, Labeling { labels: [none, just_clear] })
  expect one.map.bands.all(band => band.centerline.all(at => at.y.abs() < 1e-9))

  both = sound_labels(request, Labeling { labels: [pinned(170.0, -6.0), just_clear] })
  expect both.map.bands.all(band => band.centerline.any(at => at.y < -1.0))
  for result in [one, both] { expect result.map.overlaps == [] and result.clashes == [] }
}

test "a band may leave the page with no report, and walls round the page keep it in" {
  (destinations, legend) = ([to(400.0, 0.0, 100)], block(150.0, -150.0, 250.0, 40.0))
  labeling = Labeling { labels: [usual], page: page(-50.0, -200.0, 500.0, 40.0) }
  open = sound_labels(Request { destinations, obstacles: [legend] }, labeling)
  expect open.map.bands[0].outline.any(at => at.y > 60.0)

  walls = fence(block(-50.0, -200.0, 500.0, 40.0))
  walled = sound_labels(Request { destinations, obstacles: [legend] + walls }, labeling)
  expect walled.map.bands[0].outline.all(at => -50.0 <= at.x <= 500.0 and -200.0 <= at.y <= 40.0)
  for result in [open, walled] { expect result.map.overlaps == [] and result.clashes == [] }
}

test "the origin's marker may hide a whole arrow, with no report" {
  request = Request { destinations: [to(10.0, 0.0, 40), to(-400.0, 0.0, 60)] }
  result = sound_labels(request, Labeling { labels: [usual, usual] })
  expect result.map.bands[0].outline.all(at => at.length() <= 15.0)
  expect result.map.overlaps == [] and result.clashes == []
}

test "a band that lies on a pinned label is a clash, and not an overlap" {
  result = sound_labels(due_east, Labeling { labels: [pinned(370.0, -6.0)] })
  expect label_of(result, 0).low == point(370.0, -6.0) and label_of(result, 0).leader is none
  expect result.clashes == [Clash { label: 0, other: :band(0) }] and result.map.overlaps == []
}

test "obstacles keep their numbers beside a pinned label" {
  request = Request {
    ..due_east,
    obstacles: [block(0.0, 500.0, 9.0, 509.0), block(380.0, -30.0, 450.0, 30.0)],
  }

  result = sound_labels(request, Labeling { labels: [pinned(370.0, -6.0)] })
  expect reports(result.map) == [(0, :obstacle(1))]
}

test "a map needn't have any labels, or any destinations" {
  expect sound_labels(due_east, Labeling { labels: [none] }).labels == [none]
  expect sound_labels(Request { destinations: [] }, Labeling { labels: [] }).labels == []
}

test "a label that can't be drawn is refused" {
  request = Request { destinations: [to(400.0, 0.0, 60), to(400.0, 0.0, 40)] }
  size = each(0.0, -1.0, F64.nan(), 1e51, 1.1e9)
  label = each(Label { ..usual, width: size }, Label { ..usual, height: size })
  expect request.with_labels(Labeling { labels: [usual, label] }) fails :bad_label_size(1)
}

test "a pin that's out of range is refused" {
  bad = each(F64.nan(), F64.infinity(), -1e51, -1.1e9)
  label = each(pinned(bad, 0.0), pinned(0.0, bad))
  expect due_east.with_labels(Labeling { labels: [label] }) fails :bad_label_place(0)
}

test "labels that don't match the destinations are refused" {
  labels = List.filled<Label?>(each(0, 2), usual)
  expect due_east.with_labels(Labeling { labels }) fails :wrong_label_count
}

test "a page that's out of range, or has no area, is refused" {
  bad = each(F64.nan(), -1e51, 1.1e9)
  labeling = Labeling {
    labels: [none],
    page: each(page(bad, 0.0, 1.0, 1.0), page(0.0, 0.0, 1.0, bad)),
  }

  expect due_east.with_labels(labeling) fails :bad_page

  flat = each(page(5.0, 0.0, 5.0, 9.0), page(0.0, 5.0, 9.0, 5.0))
  expect due_east.with_labels(Labeling { labels: [usual], page: flat }) fails :empty_page
}

test "an obstacle that isn't there can't bar labels" {
  (request, number) =
    (Request { ..due_east, obstacles: [block(0.0, 50.0, 9.0, 59.0)] }, each(-1, 1))
  labeling = Labeling { labels: [usual], barring_obstacles: [0, number] }
  expect request.with_labels(labeling) fails :no_such_obstacle(number)
}
