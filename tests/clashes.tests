// Which clashes are reported for a label, and which are only a graze.
import flowmap { Clash, Hindrance, Label, Labeling, Obstacle, Options, point }
import ./support/label_rules { sound_labels }
import ./support/maps { block, page, pinned, polygon, to }
import ./support/random_maps { any_labeling, cramped }
import ./support/request { Request, due_east }

const two = [to(400.0, 0.0, 1), to(400.0, 300.0, 1)]

// Each is how far a label goes into something, and whether that's more than a graze.
const depths = [(0.0, false), (0.08, false), (0.12, true), (5.0, true)]

fn clashes(labeling: Labeling, obstacles: [Obstacle] = []) -> List<Clash> {
  sound_labels(Request { destinations: two, obstacles }, labeling).clashes
}

fn only_if(is_clash: Bool, label: Int, other: Hindrance) -> List<Clash> {
  if is_clash { [Clash { label, other }] } else { [] }
}

test "a label may touch or graze its arrow's point" {
  (depth, is_clash) = each(depths)
  labeling = Labeling {
    labels: [Label { width: 60.0, height: 0.5, pinned_at: point(400.0 - depth, -0.25) }],
  }

  expect sound_labels(due_east, labeling).clashes == only_if(is_clash, 0, :band(0))
}

// The arrowhead is 460 wide and only 20 long, so none of it is a graze from all of its sides.
test "a label that lies right across a squashed arrowhead isn't missed" {
  request = Request {
    destinations: [to(40.0, 0.0, 1)],
    max_width: 100.0,
    options: Options { min_width: 100.0 },
  }

  _ = sound_labels(request, Labeling { labels: [pinned(-5.0, each(100.0, 150.0))] })
}

test "a label may touch or graze another" {
  (depth, is_clash) = each(depths)
  labels: List<Label?> = [pinned(500.0, 138.0 + depth), pinned(500.0, 150.0)]
  expect clashes(Labeling { labels }) == only_if(is_clash, 0, :label(1))
}

test "a label may touch or graze an obstacle that bars labels, and lie on any other" {
  (depth, is_clash) = each(depths)
  shore = 560.0 - depth
  barrier = each(block(shore, -50.0, 700.0, 50.0), polygon([(shore, -50.0), (shore, 50.0)]))
  labeling = Labeling { labels: [pinned(500.0, -6.0), none], barring_obstacles: [1, 1] }
  expect clashes(labeling, [block(480.0, -20.0, 580.0, 20.0), barrier])
    == only_if(is_clash, 0, :obstacle(1))
}

test "a label that's wholly on an obstacle, or wholly covers it, clashes with it" {
  barrier = each(block(480.0, -20.0, 580.0, 20.0), block(510.0, -1.0, 512.0, 1.0))
  labeling = Labeling { labels: [pinned(500.0, -6.0), none], barring_obstacles: [0] }
  expect clashes(labeling, [barrier]) == only_if(true, 0, :obstacle(0))
}

test "a label may touch or graze the origin's marker" {
  (depth, is_clash) = each(depths)
  labels: List<Label?> = [pinned(depth - 75.0, -6.0), none]
  expect clashes(Labeling { labels }) == only_if(is_clash, 0, :origin)
}

test "a label may touch or graze the edge of the page" {
  (depth, is_clash) = each(depths)
  labeling = Labeling {
    labels: [pinned(500.0, 0.0), none],
    page: page(560.0 - depth, 99.0, 0.0, 0.0),
  }

  expect clashes(labeling) == only_if(is_clash, 0, :off_page)
}

test "a leader may touch or graze another label" {
  (depth, is_clash) = each(depths)
  labels: List<Label?> = [pinned(600.0, -6.0), pinned(500.0, -depth)]
  expect clashes(Labeling { labels }) == only_if(is_clash, 0, :leader_through(1))
}

fn cramped_clashes(seed: Int) -> List<Clash> {
  request = cramped(seed)
  sound_labels(request, any_labeling(seed, request, pin_chance: 0.5)).clashes
}

test "any cramped map's clashes are reported truly" (seed: Int) { _ = cramped_clashes(seed) }

// Otherwise the checks on clashes could pass without having any to judge.
test "these cramped maps' clashes are reported truly, and are of every kind" {
  set_time_limit(480s)
  var kinds = Set<Text>()
  for seed in 0..150 {
    for clash in cramped_clashes(seed) { kinds.add("{clash.other}".cut('(').0) }
  }

  expect kinds.size == 6
}
