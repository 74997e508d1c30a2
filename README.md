# flowmap

flowmap is a Stet package for drawing where things go from one place, such as a port's exports. It
merges the flows to many destinations into a tree that divides like a river, and each band of that
is as wide as the amount it carries. It steers the bands around obstacles, ends each in an
arrowhead, and reports any overlap that it couldn't remove. It can also place a label for each
destination. It gives you polygons and boxes, which you can draw however you like.

## Laying out a map
Add the package to your project with `stet add PATH/TO/THIS/FOLDER local/flowmap`. Then call
`layout` with an origin, the destinations and their amounts, any obstacles, and the width of the
widest band. This program sends three flows past an island, and prints what's shown below it.

```stet
import local/flowmap { Destination, Obstacle, point }

fn main() {
  port = point(0.0, 0.0)
  destinations = [
    Destination { at: point(400.0, 80.0), amount: 60 },
    Destination { at: point(400.0, -80.0), amount: 39 },
    Destination { at: point(380.0, -140.0), amount: 1 },
  ]

  island = Obstacle.circle(point(150.0, 40.0), 50.0)
  map = flowmap.layout(port, destinations, [island], max_width: 20.0)
  for band in map.bands {
    // To draw it, fill the polygon band.outline.
    note = if band.is_widened { " (widened)" } else { "" }
    Console.print("{band.amount} is {band.width.to_fixed(1)} wide{note}")
  }

  for overlap in map.overlaps { Console.print("band {overlap.band} lies on {overlap.other}") }
}
```
```
60 is 12.0 wide
39 is 7.8 wide
1 is 1.0 wide (widened)
40 is 8.0 wide
100 is 20.0 wide
```

The first three bands are the arrows, in the order of their destinations. The last is the trunk,
which leaves the origin, and the one before it feeds the two smaller arrows. Nothing is printed
about overlaps, because this map has none.

demo/main.stet draws a whole map, with labels and a legend. Build it with
`stet build demo/main.stet -o tmp/demo`, and then run `tmp/demo > tmp/exports.svg`.

## What goes in
Points and widths share one flat unit, such as pixels, so project longitudes and latitudes first.

| Argument of `layout` | What it is |
|-|-|
| `origin` | The flow starts here. |
| `destinations` | Each has a point and an amount. Amounts are whole numbers, 0 or more, so that they add up exactly. For 2.5 tonnes, pass 2,500 kilograms. |
| `obstacles` | The bands keep off these, which this page also calls land. Use `Obstacle { outline }` for any polygon, or for a wall between two points. `Obstacle.rectangle` and `Obstacle.circle` make common ones. A circle has 24 sides, and its corners stick out by 1% of its radius. |
| `max_width` | This is the width of the total of all the amounts, or of `options.full_amount` if you give one. An arrowhead is 1.6 times as wide as its band, plus 3 `min_width`, so it may be wider than this. |
| `options.min_width` | A thinner band is widened to this, and marked. The default is `max_width / 20`. |
| `options.max_turn_degrees` | Two branches join if neither has to turn more than this. The default is 45. A smaller angle gives more trunks, and a map with overlaps or too wide a band may be tried with less. Smoothing then moves the forks, so the angles that are drawn differ. |
| `options.full_amount` | This is the amount that `max_width` stands for, as a whole number over 0. The default is the map's total. |

An arrow doesn't turn back toward the origin, unless an obstacle makes it. With no obstacles, each
arrowhead points within 90 degrees of the straight line from the origin to its destination, even if
that leaves an overlap. On its way, a thin branch may swing a little beyond its destination. A
destination that's too near the origin for a fork gets its own trunk.

A destination may be on land. Its arrow keeps to the sea until it's near, and is reported on that
land. The origin may be on land too, however far. Its flow gets to the sea by a way that's not much
longer than the shortest, and goes on as it would from that shore. Each trunk is reported on the
origin's land. An arrow to the same land goes overland, unless the sea saves about a third of that.

A band whose only other way is over land takes a strait that's at least twice its own width,
whatever `max_width` is. It may prefer a wider way round, if there is one.

Input that can't be drawn fails with a `Problem`, whose message says what's wrong.

## What comes out
- `map.bands` has a band for each stretch between forks. `bands[i]` is the arrow to destination i.
  Each has its `amount`, `width`, `is_widened`, `outline`, `centerline` and `arrowhead`, and its
  `parent` and `end` link it into the tree. Fill the outlines as one path, with the nonzero rule, to
  avoid hairlines at the forks.
- `map.overlaps` says which band lies on which other band or obstacle, or on itself, and where.
  A smaller `max_width` often clears them.
- `map.scale.true_width(amount)` gives the width for a legend. `map.scale.total` is the map's own
  total, and `map.scale.full_amount` is the amount that's `max_width` wide.

Three kinds of overlap aren't reported:
- For their first `max_width / 2`, trunks may lie on each other, so cover the origin with a marker.
  They may lie on an obstacle there too, so long as the trunk's middle stays out of it, so the
  origin can be a port on the coast. A middle that starts on the edge, or within a graze of it,
  hasn't gone in. One that goes into an obstacle or through a wall is reported, however near the
  origin.
- A widened band has no room in its fork, and may lie on the other branch until they first part,
  though it's reported if it cuts across that branch's middle.
- An overlap that's within a tenth of `min_width` of the bands' edges is a *graze*, and is ignored.

## Three things to watch for
- **Add up rows that repeat a place before you pass them.** Each destination gets its own arrow, so
  many in one place are slow, and give a tangle. A thousand shipments to 20 cities take about a
  minute and have thousands of overlaps, but the 20 totals take a moment.
- **A band may leave the page, and that isn't reported.** The page only limits labels. To keep the
  bands in too, add a wall along each of its four sides, as `Obstacle { outline: [from, to] }`.
- **The origin's marker can hide the arrow to a very near destination, and that isn't reported.**
  The marker may reach 0.75 of `max_width` from the origin, so look out for a destination as near as
  that.

## A series of maps
Each map is scaled to its own total, unless you give it a `full_amount`. To compare maps, give them
all the same one, with the same `max_width` and `min_width`. It works with labels too.

```stet
import local/flowmap { Destination, Options, point }

fn main() {
  port = point(0.0, 0.0)
  options = Options { full_amount: 100 }
  for (year, north, south) in [(2025, 30, 70), (2026, 20, 30)] {
    destinations = [
      Destination { at: point(400.0, 80.0), amount: north },
      Destination { at: point(400.0, -80.0), amount: south },
    ]

    map = flowmap.layout(port, destinations, [], 20.0, options)
    width = map.bands[0].width.to_fixed(1)
    Console.print("{year}: {north} of {map.scale.total} is {width} wide")
    Console.print("  the legend gives {map.scale.true_width(50)} for 50")
  }
}
```
```
2025: 30 of 100 is 6.0 wide
  the legend gives 10 for 50
2026: 20 of 50 is 4.0 wide
  the legend gives 10 for 50
```

Whatever else is measured in `max_width`, such as the default `min_width` and the origin's marker,
stays the same from year to year.

**Use the largest total in the series,** or a round number above it. No band may be wider than
`max_width`, so a map that needs a band of more than `full_amount` fails with
`:full_amount_too_small`. A larger total is only drawn if it's split among trunks that each fit.

## Labels
`layout_with_labels` takes a `Labeling` as well, and finds a box for each label. You draw the text.

```stet
import local/flowmap { Destination, Label, Labeling, Obstacle, Page, point }

fn main() {
  port = point(0.0, 0.0)
  destinations = [
    Destination { at: point(400.0, 80.0), amount: 60 },
    Destination { at: point(400.0, -80.0), amount: 39 },
    Destination { at: point(380.0, -140.0), amount: 1 },
  ]

  legend = Obstacle.rectangle(point(410.0, 60.0), point(500.0, 150.0))
  labeling = Labeling {
    labels: [
      Label { width: 60.0, height: 12.0 },
      Label { width: 45.0, height: 12.0, pinned_at: point(440.0, -86.0) },
      none,
    ],
    barring_obstacles: [0],
    page: Page { corner: point(-50.0, -160.0), opposite: point(500.0, 150.0) },
  }

  labeled = flowmap.layout_with_labels(port, destinations, [legend], labeling, max_width: 20.0)
  // Draw labeled.map as before.
  for i, entry in labeled.labels {
    label = entry else continue
    Console.print("label {i} is centered on {label.center().x.round()}, {label.center().y.round()}")
    if label.leader is some(leader) {
      Console.print("  with a leader from {leader.from.x}, {leader.from.y}")
    }
  }

  for clash in labeled.clashes { Console.print("label {clash.label} clashes: {clash.other}") }
}
```
```
label 0 is centered on 379, 86
label 1 is centered on 463, -80
  with a leader from 440, -80
```

| Field of `Labeling` | What it is |
|-|-|
| `labels` | It has a `Label` or none for each destination, in the same order. Its size includes any padding. `pinned_at` fixes its corner with the least x and y, which is the top left in SVG. |
| `barring_obstacles` | These are the indexes of the obstacles that labels must keep off. They may lie on the others. |
| `page` | This is a rectangle for the labels to stay in. It doesn't limit the bands. |

`labeled.labels[i]` is destination i's label, with its `low` corner, `width` and `height`. It's
*beside* its destination if the box's nearest point is within one label height of it, and no other
destination is nearer to the box. Any other label has a `leader`, a line from that nearest point to
the destination, so draw those too.

`labeled.clashes` lists each of these once, apart from `labeled.map.overlaps`. Touching, or a graze
of a tenth of `min_width`, isn't a clash.

| `clash.other` | What's wrong with `clash.label` |
|-|-|
| `:band(i)` | It lies on a band, which may be its own arrow. |
| `:label(i)` | It lies on another label, whose number is higher. |
| `:obstacle(i)` | It lies on an obstacle that bars labels. |
| `:origin` | It's within 0.75 of `max_width` of the origin, where your marker goes. |
| `:off_page` | Some of it is off the page. |
| `:leader_through(i)` | Its leader goes through another label. |

A label goes just ahead of its arrow's point if it has no clash there, or else beside its
destination, or else within six label heights, on a leader that avoids bands and other leaders where
it can. Failing that, it still comes back within six heights, and its clashes are reported. The
label with the smaller amount gives way, or the later one on a tie.

The other labels give way to a pinned one. If the map without pins has no band on any pinned label,
beyond a graze, you get exactly that map, so you can pin labels where they are to keep them still.
Otherwise bands steer round all the pins as they would round obstacles, and an arrow goes straight
in to a label that covers its destination. A band that lies on a pin is a clash, and not an overlap.
Nothing else in a `Labeling` changes the bands, so you can translate the names and keep your
picture.

## How long it takes
A map that has overlaps is tried again in other ways, so it takes longer than one that has none. The
time for each try grows roughly in step with the obstacles' corners, and a distant destination adds
next to nothing.

| Map | Seconds |
|-|-|
| 50, 1,000 or 10,000 destinations | 0.04, 1 or 40 |
| 1,000 destinations on land that get in each other's way | 20 to 40 |
| 200 destinations on one spot | 60 |
| 20 destinations among 400, 1,600 or 10,000 small circles | 0.1, 0.4 or 10 |
| 1,600 or 10,000 circles that are so close that a band is left on land | 9 or 60 |
| A world of 16 ports and 120, 500 or 1,400 ragged islands | 0.05, 0.2 or 0.5 |
| That world of 1,400, with its ports hemmed in | 4 to 10 |
| 1,000 labels that have room, cover the map twice over, or are each a fifth of it across | 0.1, 1 or at least 4 more |
| 1,000 labels that are pinned over their destinations, so that the map is drawn again | 15 |

## Where the search can miss
Avoiding overlaps is a search, so it may leave one that a better map wouldn't have. Such an overlap
is still reported. These are the known misses:
- About one map in forty has an overlap if its ports are exactly on a jagged coast.
- Two branches that need the same tight strait may go through it apart, and cross.
- Hundreds of destinations that are all on land often get in each other's way.
- Very thin bands between distant destinations may overlap, since the near flows come first.
- Arrows may swing wide if the origin is in a lake, or is on land beside one that other obstacles
  enclose. They do so to leave the lake over the least land.
- Rarely, a band runs right across an obstacle that it could have gone round, or is left on land
  beside a strait that it fits. The second is mostly when `max_width` is dozens of times as wide.
- A label tries a grid of places, so it may overlook a gap that it only just fits, and it never
  moves to make room for a later one. Pin any label that you'd rather have elsewhere.

## What's proved
The compiler proves these for every call of `layout` or `layout_with_labels` that returns a map:
- The amount entering each fork equals the sum of the amounts leaving it, and the trunks add up to
  the destinations' total.
- Every destination is the tip of exactly one band, which carries its amount, and exactly one chain
  of bands leads there from the origin.
- A band's true width is `max_width` times its amount, divided by `full_amount`, or by the total if
  you give none. That's its `width`, unless it's under `min_width`. Then it's widened to `min_width`
  and marked, and no other band is marked.
- No `width` is over `max_width`. If the total is over `full_amount`, that's checked on every call,
  and a map that needs a wider band is refused.
- For a legend, `scale.true_width` gives each band's true width, and `scale.total` is the map's own
  total.
- If you give two maps the same `full_amount`, `max_width` and `min_width`, bands with the same
  amount have the same `width`, and the legends agree on every amount.
- Every trunk's centerline starts exactly on the origin. Every arrow has an arrowhead, whose point
  is exactly on its destination and is a corner of its outline.

It proves these for the map's labels:
- Every label that you ask for comes back once, at its size, and no other does. A pinned one is at
  its place, and any other is within six of its heights of its destination.
- A label that's beside its destination has no leader, and every other label has one. It runs from
  the box's nearest point, and ends exactly on the destination.

Both calls are proved to refuse the bad input that NOTES.md lists, and to draw any other map whose
total isn't over `full_amount`. It's only tested that a larger total is drawn when its trunks fit.

Both calls are proved to finish and never panic, whatever they're given. The compiler checks that
they can't read a clock, random numbers or anything else but their arguments.

The proofs stop here:
- They cover a band's amount, `width` and links, and the end points above, but not the rest of its
  shape. It's only tested that an outline is as wide as its `width` and meets its parent's, and that
  the lists of overlaps and clashes are right.
- They don't limit time or memory, and assume that neither runs out.
- They don't cover running out of stack. Two functions recurse, and neither goes much over 50 calls
  deep.
- They trust Stet's standard library, some of which isn't proved.
- They're about those two calls, and not `Obstacle.circle` or `Obstacle.rectangle`.

## What's only tested
The rest of the geometry is measured on the outlines of generated maps, many of them cramped, with
many values of `min_width`:
- Each outline is as wide as its `width` says. Measured square to the way that the band is going,
  it's within a fifth of a percent.
- Bands meet flush at their forks, and each arrowhead sits squarely on its band.
- No arrow points back toward the origin, unless an obstacle is near its way.
- Each overlap that's reported is real, and each is reported if it's over 0.12 of `min_width` inside
  the bands' edges, apart from the exceptions above. That includes a band that lies on itself, and a
  widened band that meets the other branch again. It's also checked on random tangles of loops and
  folds, and on walls that line up exactly with a band.
- A trunk's first stretch is reported on an obstacle just if its middle goes in. That's checked with
  walls, rocks and shores right beside the origin.
- Each clash that's reported is real, and each that's more than a graze is reported once.
- With labels, the bands and overlaps are just what `layout` gives, unless one of those bands is on
  a pinned label. Then they're what it gives with an obstacle for each pin, less the overlaps with
  those.
- A `full_amount` that's just the total gives the same map as none.

Examples test which place a label gets, which `Problem` a refusal gives, which branches
`max_turn_degrees` lets join, and that laying a map out twice gives the same map. Nothing compares
maps between machines.

How well the search avoids overlaps is tested on straits, bays, coasts, scattered islands, seas of
thousands, destinations and origins on land, distant destinations, big flows to near ones and very
thin bands. Scripts count its misses in 2,200 more maps, and time the largest ones.

## Working on the package
flowmap.stet and labeling.stet check a call's arguments, and rules.stet has the terms that their
claims use. The work is done in layout/. Start there with tries.stet, which says which tries are
made, and attempt.stet, which runs the steps of one.

| Tests | What they do |
|-|-|
| layout/\*.tests | Each tests the module that it's beside. |
| flowmap.tests | It checks the reports of overlaps on random tangles, which skip the search. |
| tests/\*.tests | Each tests whole maps of one kind, as a caller sees them. |
| tests/support/ | It has their helpers. The rules there share no geometry with the package, and mustn't. |
| test/ | It has the scripts, which time the built package and count its misses. |

To check a change, run `stet prove --thorough`, and then `stet test --thorough --scripts`.
