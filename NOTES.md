# Notes

## Rules that must always hold
1. Nothing is lost or invented: what enters a fork equals the sum of what leaves it, and what leaves
   the origin equals the sum of the destinations' amounts.
2. Every destination is the tip of one arrow, which carries its amount, and exactly one path leads
   there from the origin.
3. Widths can be compared: every band uses the same scale, and a band that was widened to be visible
   is marked. On any maps with the same `full_amount`, `max_width` and `min_width`, the same amount
   is drawn at the same width, and one legend is true for them all.
4. No band is wider than I allowed.
5. If a band lies on an obstacle, on another band or on itself, I'm told, however many obstacles
   there are. README.md names the three harmless exceptions. If the middle of a band goes into an
   obstacle or through a wall, I'm told even right beside the origin.
6. The picture is one piece: each band starts where its parent ends, heading the same way, and each
   arrow's point is exactly on its destination.
7. With no obstacles, no arrow points back toward the origin: its heading, from the middle of its
   arrowhead's base to its point, is within 90 degrees of the straight line from the origin to its
   destination. An obstacle that's nowhere near that line is no excuse. A pinned label counts as an
   obstacle here.
8. Every label that I ask for comes back once, at its size, and a pinned one at its place.
9. A reader can tell whose label it is: each is beside its own destination, or has a leader that
   ends exactly on it.
10. I'm told of every clash, and every clash that I'm told of is real.
11. Pinning labels that no band lies on changes no band: if the map without pins has no band on any
    pinned label, beyond a graze, I get exactly its bands and overlaps.

## Other rules

### Input
- A call is refused for the first of these that's wrong. A length is out of range if it's NaN, or is
  farther from 0 than 1e50 or than a billion times `min_width`. Right at a billionth of a length
  that a float can't hold, such as 1.1, rounding decides. A message about a label's size or pin
  names its destination, and one about the page says so.
  1. A `max_width` that isn't over 0 or is out of range, a `min_width` that's under 1e-50 or over
     `max_width`, a `max_turn_degrees` that isn't over 0 and under 90, or a `full_amount` that isn't
     over 0, even with no destinations.
  2. An origin that's out of range.
  3. A destination that's out of range, is exactly on the origin or has a negative amount, and then
     a total that overflows an Int.
  4. An obstacle that's out of range, or doesn't have two different points.
  5. A list of labels that isn't as long as the destinations, a label's width or height that isn't
     over 0, or a size or a pin that's out of range.
  6. A barring obstacle's number that isn't in the list of obstacles.
  7. A page that has a corner out of range, or has no area.
  8. A band of more than `full_amount` in every one of the first four tries. Nothing but those tries
     keeps branches apart to make them fit.
- No destinations give an empty map, and destinations in the same place get an arrow each. An amount
  of 0 still gets an arrow, which is widened. If every amount is 0 and no `full_amount` is given,
  the scale's `full_amount` is 1.
- Where an obstacle's outline crosses itself, its inside is by the even-odd rule.
- A page's two corners may be given in any order, and a barring obstacle's number may be repeated.
- The options and results may gain fields, so long as a program that only builds them and reads
  their fields works unchanged.

### Forks and bends
- Destinations on opposite sides of the origin get a trunk each, and so does a branch that has no
  room to fork. A destination needs about twice its arrowhead's length, beyond the first
  `max_width / 2` from the origin.
- Branches that round the same corner of an obstacle join there at any angle.
- With no obstacles, no fork is farther from the origin than a destination that it feeds.
- An arrow that obstacles turn by less than 60 degrees still points outward. One that they turn more
  stays within 90 degrees of the last leg of its way round them. Only its heading is limited, and
  not the length of its way, though in open water that's rarely twice the straight distance.
- An arrow's bends are in proportion to its vicinity, which has the origin and the destinations that
  are up to three times as far from that as its own. A fork goes by the smallest that it feeds.
- Even a thin band goes round a strait that's narrower than about 0.3 of `max_width`, if it can,
  whatever `full_amount` is.
- If the obstacles have over about 1,000 corners that aren't close together, a quicker search is
  used. So adding islands can change the routes, even if no flow comes near them.

### Land
- A band may lie on the land round its destination, and a trunk on the land round the origin. That
  reaches about 1.5 times the shortest way to open water, plus the band's width, plus its
  arrowhead's length at a destination or `max_width / 2` at the origin. If every way that near
  crosses other obstacles, it crosses as few as it can, as freely as its own, and is reported on
  each. A pinned label that covers a destination counts as land.
- A place that's within a graze of the shore counts as being at sea. But an origin where two
  obstacles meet, with no water between them, is inland on both.
- For the origin, water is open if the whole flow would fit, as in a strait that's twice its width.
  Water that other obstacles enclose counts as the sea.
- Flows fork at sea, so branches from land that couldn't join there get a trunk each. But arrows
  that go overland may fork on it. And arrows to the same land may come ashore together and fork
  there, if forking at sea leaves other overlaps, or one has over 30 destinations on the land round
  it. Each band that's on land is reported.

### Tries
- A map is tried in these ways, in order, until it has no overlap that counts. One doesn't count if
  its band is only on the land round its destination or the origin. A try that gives a band more
  than `full_amount` is passed over.
  1. There are up to four tries, which go down to 0.7 of `max_turn_degrees`, and up to twice the
     room for forks.
  2. A map of thin bands is planned for wider ones, up to 2% of the diagonal of an overlap's
     vicinity, unless those would cramp over two destinations. Its straits and its room for forks
     are then those of the wider bands. That never turns an arrow back toward the origin.
  3. A band that's still on land takes a strait that's twice its own width, and turns tightly there.
     Branches that share a trunk need a strait that's twice the trunk's width.
  4. If the origin's nearest water is a lake in its own land, or a harbor that the flow can't leave,
     all of those are made again from the sea beyond.
- If a try has up to three overlaps, each branch that's in one is also tried on the other side of
  its fork.
- Of two tries, the one with fewer overlaps is kept, unless the smallest vicinity in which one has
  any is over five times as large as the other's. Then that one is kept, and the near flows stay
  clear.
- If the origin is inland, the same arrows go overland in every try.

### Overlaps
- A trunk's first `max_width / 2` is measured along its middle. Only the trunk's own band may lie on
  an obstacle or another trunk there. A branch that leaves it so soon is reported, and so is its
  arrowhead, which can be wider than the origin's marker.
- A trunk that crosses a wall is reported, even if the origin is within a graze of that wall. Only
  rounding is forgiven. An origin that's as far inside a polygon, and heads out, isn't reported.
- A band lies on itself if it loops, if its arrowhead is on it, or if it bends so tightly that its
  inner edge runs backward.
- Two thin branches whose middles start within half of `min_width` of each other may part on either
  side, whichever their fork calls left. That isn't reported as cutting across.

### Labels
- Pinned labels also become obstacles if the map without them has too wide a band. The map with them
  is then the one that's drawn, or refused.
- A destination with no label still counts when another is judged to be beside its own. One that's
  only as near to the box as the label's own doesn't call for a leader.
- A label is just ahead if it's beside its destination, and the line of its arrowhead enters it
  within one label height. It's a quarter of its height from the point, if there's room.
- Labels that are no higher than a graze may lie exactly on each other, with no clash.
- A trunk's first stretch is no excuse for lying on a label.
- A leader that crosses fewer bands and leaders is preferred to a shorter one. Its own arrow counts.
  It may cross any obstacle, and the origin's marker.
- A label that has to clash spares the other labels and their leaders first, even if that takes it
  off the page. Then it tries to stay on the page, and then to have few clashes.
