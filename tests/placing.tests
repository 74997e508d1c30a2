// Which place a label gets.
import flowmap { Clash, Label, LabeledMap, Labeling, Leader, point }
import ./support/clash_rules { gap }
import ./support/ink { Segment, crossings }
import ./support/label_rules { label_of, sound_labels }
import ./support/maps { block, page, pinned, to, usual }
import ./support/random_maps { any_labeling, cramped }
import ./support/request { Request, due_east }

fn leader_of(result: LabeledMap, i: Int) -> Segment {
  Leader { from, to } = label_of(result, i).leader else panic("it has a leader")
  Segment { from, to }
}

fn length(line: Segment) -> F64 { (line.to - line.from).length() }

test "a label with no room ahead goes elsewhere beside its destination" {
  request = Request { ..due_east, obstacles: [block(404.0, -5.0, 500.0, 5.0)] }
  result = sound_labels(request, Labeling { labels: [usual], barring_obstacles: [0] })
  expect label_of(result, 0).leader is none and result.clashes == []
}

test "a label with no room beside its destination stays on the page, on a leader" {
  labeling = Labeling { labels: [usual], page: page(-50.0, -100.0, 410.0, 100.0) }
  result = sound_labels(due_east, labeling)
  expect label_of(result, 0).high().x <= 410.0 and result.clashes == []
  expect leader_of(result, 0).to == point(400.0, 0.0) and length(leader_of(result, 0)) <= 20.0
}

test "a label lies on an obstacle, unless that bars labels" {
  request = Request { ..due_east, obstacles: [block(402.0, -200.0, 800.0, 200.0)] }
  ashore = sound_labels(request, Labeling { labels: [usual] })
  expect ashore.labels == sound_labels(due_east, Labeling { labels: [usual] }).labels
  expect ashore.clashes == []

  barred = sound_labels(request, Labeling { labels: [usual], barring_obstacles: [0] })
  expect label_of(barred, 0).high().x <= 402.0 and label_of(barred, 0).leader is not none
  expect barred.clashes == []
}

test "the label with the smaller amount gives way, or the later one on a tie" {
  (first, second, winner) = each((10, 90, 1), (90, 10, 0), (50, 50, 0))
  request = Request { destinations: [to(400.0, 20.0, first), to(400.0, -20.0, second)] }
  labeling = Labeling { labels: [usual, usual], page: page(410.0, -8.0, 474.0, 8.0) }
  result = sound_labels(request, labeling)
  expect label_of(result, winner).leader is not none
  expect result.clashes == [Clash { label: 1 - winner, other: :off_page }]
}

test "a label finds a page that it only just fits" {
  labeling = Labeling { labels: [usual], page: page(423.3, 17.7, 483.3, 29.7) }
  expect sound_labels(due_east, labeling).clashes == []
}

test "a label gives way to a pinned one and its leader, whatever their amounts" {
  request = Request { destinations: [to(400.0, 0.0, 99), to(each(420.0, 440.0), 200.0, 1)] }
  pin = each(pinned(415.0, -6.0), pinned(415.0, -200.0))
  expect sound_labels(request, Labeling { labels: [usual, pin] }).clashes == []
}

test "destinations in one place get a label each" {
  request = Request { destinations: [to(400.0, 0.0, 60), to(400.0, 0.0, 40), to(300.0, 200.0, 0)] }
  result = sound_labels(request, Labeling { labels: [usual, usual, none] })
  expect result.labels[2] is none and result.clashes == []

  flat = Label { ..usual, height: 0.0 }
  _ = request.with_labels(Labeling { labels: [usual, flat, none] }) catch e {
    expect "{e}".starts_with("destination 1's label must have a width and a height over 0")
    return
  }

  panic("it's refused")
}

// The nearest room is close along the band, from where a leader would run over the arrowhead.
test "a leader goes farther to avoid a band, but crosses it if it has to" {
  (top, must_cross) = each((100.0, false), (26.0, true))
  labeling = Labeling { labels: [usual], page: page(250.0, 0.0, 370.0, top) }
  result = sound_labels(due_east, labeling)
  expect (leader_of(result, 0).from.y < 30.0 * 17.5 / 24.0) == must_cross
  expect result.clashes == []
}

// The pinned label's leader runs up x = 420 to y = 20, between the first arrow and the page.
test "a leader goes farther to avoid another leader" {
  request = Request { destinations: [to(400.0, 10.0, 1), to(420.0, -200.0, 1)] }
  pin = Label { width: 2.0, height: 2.0, pinned_at: point(419.0, 20.0) }
  labeling = Labeling { labels: [usual, pin], page: page(440.0, -99.0, 999.0, 999.0) }
  result = sound_labels(request, labeling)
  expect crossings([leader_of(result, 0)], [leader_of(result, 1)]) == []
  expect result.clashes == [Clash { label: 1, other: :off_page }]
}

test "a label with nowhere to go still comes back, and is reported" {
  labeling = Labeling { labels: [usual], page: page(-50.0, -50.0, 50.0, 50.0) }
  result = sound_labels(due_east, labeling)
  expect result.labels == sound_labels(due_east, Labeling { labels: [usual] }).labels
  expect result.clashes == [Clash { label: 0, other: :off_page }]
}

test "a label of any size comes back within six of its heights" {
  label = Label { width: each(1e-300, 1e-9, 60.0, 1e9), height: each(1e-300, 1e-9, 12.0, 1e9) }
  result = Request { destinations: [to(400.1, 33.3, 1)] }.with_labels(Labeling { labels: [label] })
  expect gap(label_of(result, 0), point(400.1, 33.3)) <= 6.0 * label.height
}

test "fifty labels on a spiral have no clashes, and few leaders" {
  destinations = List.filled_by(50, k => {
    (radius, angle) = (F64(k + 1).sqrt(), 2.4 * F64(k))
    to(500.0 + 40.0 * radius * angle.cos(), 30.0 * radius * angle.sin(), k + 1)
  })

  result = sound_labels(Request { destinations }, Labeling { labels: List.filled(50, usual) })
  expect result.clashes == []
  expect result.labels.count(label => label?.leader is not none) <= 5
}

test "no label moves for the sake of one that should give way" (seed: Int) {
  request = cramped(seed)
  var labeling = any_labeling(seed, request, pin_chance: 0.0)
  all = request.with_labels(labeling)

  numbers = List.filled_by(labeling.labels.size, i => i)
  least = numbers.min_by(i => (request.destinations[i].amount, -i)) else panic("there's one")
  labeling.labels[least] = none
  fewer = request.with_labels(labeling)
  expect numbers.all(i => i == least or fewer.labels[i] == all.labels[i])
}
