# Notes

## Open questions
None.

## Rules that must always hold
1. Nothing is lost or invented: what enters a fork equals the sum of what leaves it, and what leaves
   the origin equals the sum of the destinations' amounts.
2. Every destination is the tip of one arrow, which carries its amount, and exactly one path leads
   there from the origin.
3. Widths can be compared: every band uses the same scale, and a band that was widened to be visible
   is marked.
4. No band is wider than I allowed.
5. If a band lies on an obstacle, on another band or on itself, I'm told, however many obstacles
   there are. README.md names the three harmless exceptions. If the middle of a band goes into an
   obstacle or through a wall, I'm told even right beside the origin.
6. The picture is one piece: each band starts where its parent ends, heading the same way, and each
   arrow's point is exactly on its destination.
7. With no obstacles, no arrow points back toward the origin: its heading, from the middle of its
   arrowhead's base to its point, is within 90 degrees of the straight line from the origin to its
   destination. An obstacle that's nowhere near that line is no excuse. A pinned label counts as an
   obstacle here.
8. Every label that I ask for comes back once, at its size, and a pinned one at its place.
9. A reader can tell whose label it is: each is beside its own destination, or has a leader that
   ends exactly on it.
10. I'm told of every clash, and every clash that I'm told of is real.
11. On any two maps with the same `full_amount`, `max_width` and `min_width`, the same amount is
    drawn at the same width.
12. One legend is true for all of those maps.
13. Pinning labels that no band lies on changes no band: if the map without pins has no band on any
    pinned label, beyond a graze, I get exactly its bands and overlaps.

## Other rules
- The options and results may gain fields, so long as a program that only builds them and reads
  their fields works unchanged. Labels keep their own call.
- Amounts are whole numbers, so that their sums are exact. A caller with 2.5 tonnes passes 2,500
  kilograms.
- There may be several trunks. Destinations on opposite sides of the origin get one each.
- A branch also gets its own trunk if it has no room to fork. A destination needs about twice its
  arrowhead's length, beyond the first `max_width / 2` from the origin, and up to twice that on a
  map that would otherwise have overlaps.
- The widest width goes to `full_amount`, or without that to the total of all the amounts, which
  several trunks share. Giving exactly the total is the same as leaving it out.
- Whatever else is measured in `max_width`, such as the default `min_width`, the origin's marker and
  the strait that a band prefers, is the same for any `full_amount`.
- With no obstacles, no fork is farther from the origin than a destination that it feeds.
- An arrow that obstacles turn by less than 60 degrees still points outward. One that they turn more
  stays within 90 degrees of the last leg of its way round them.
- Only an arrowhead's heading is limited, and not the length of its way. In open water, that's
  rarely as much as twice the straight distance.
- The search needn't find a map without overlaps, even if there is one. It's enough to report them.
- `layout` refuses a negative amount, a total that overflows an Int, a destination exactly on the
  origin, and an obstacle without two different points.
- It refuses a `max_turn_degrees` that isn't over 0 and under 90, and a `min_width` over
  `max_width`.
- It refuses a `full_amount` that isn't over 0, even with no destinations.
- A try that gives a band more than `full_amount` is passed over, so the map may get a smaller angle
  or more room for forks, as one with overlaps does. It's refused if all four of those tries have
  such a band. Nothing else keeps branches apart to make them fit.
- It refuses numbers that floats can't work with: a coordinate or a width that's NaN or beyond 1e50,
  and a `min_width` under 1e-50, or under a billionth of `max_width` or of any coordinate. Right at
  a billionth of a length that a float can't hold, such as 1.1, rounding decides.
- No destinations give an empty map. An amount of 0 still gets an arrow, which is widened.
- If every amount is 0 and no `full_amount` is given, the scale's `full_amount` is 1.
- Destinations in the same place get an arrow each.
- An origin or a destination inside an obstacle is still served, and the overlap is reported.
- An arrow to a destination on land, or under a pinned label, keeps to the sea until it's near. That
  is within about 1.5 times the shortest way in from open water, plus its arrowhead's length and its
  width. A destination that's within a graze of the shore counts as being at sea.
- Such arrows fork at sea, unless that leaves other overlaps, or one has over 30 destinations that
  near to it. Then those that go to the same land may come ashore together and fork there, and each
  band that's on the land is reported.
- If other obstacles lie between its destination and open water, it crosses them as freely as its
  own, and is reported on each.
- If the origin is on the same land, the arrow goes overland, unless the sea saves about a third of
  that. For an origin that's inland, every try goes by the first one's choice.
- The flow from an origin on land gets to the sea within about 1.5 times the shortest way to open
  water, plus `max_width / 2` and its width. Water is open if the whole flow would fit, as in a
  strait that's twice its width. From there it's steered as if it had started on that shore.
- If that water is a lake in the origin's own land, or a harbor that the flow can't leave, the map
  is also drawn from the sea beyond, and the better one is kept. Water that other obstacles enclose
  counts as the sea.
- An origin where two obstacles meet, with no water between them, is inland on both.
- The flow from land forks at sea, so branches that couldn't join there get a trunk each, and each
  trunk is reported on the land. Arrows that go overland may fork on it.
- If every near way out crosses other obstacles, the flow takes one that crosses the fewest, and is
  reported on each.
- A band that's on its destination's land, or a trunk that's on the origin's, and only near that
  place, doesn't count as an overlap when tries are compared, and is no reason for another.
- A trunk's first `max_width / 2` is measured along its middle. Only the trunk may lie on an
  obstacle there, and not a branch that leaves it so soon.
- A trunk that crosses a wall is reported, even if the origin is within a graze of that wall. Only
  rounding is forgiven. An origin that's as far inside a polygon, and heads out, isn't reported.
- A trunk's arrowhead is reported on an obstacle or another trunk even within the first
  `max_width / 2`, since it can be wider than the origin's marker.
- A band lies on itself if it loops, if its arrowhead is on it, or if it bends so tightly that its
  inner edge runs backward.
- Two thin branches whose middles start within half of `min_width` of each other may part on either
  side, whichever their fork calls left. That isn't reported as cutting across.
- Where an obstacle's outline crosses itself, its inside is by the even-odd rule.
- `max_turn_degrees` decides which branches join. Smoothing then moves the forks, so the drawn
  angles differ. Branches that round the same corner of an obstacle join there at any angle. A map
  that would otherwise have overlaps may use as little as 0.7 of the angle.
- Even a thin band goes round a strait that's narrower than about 0.3 of `max_width`, if it can.
  If that leaves it on land, it takes a strait that's twice its own width, and turns tightly there.
  Branches that share a trunk need a strait that's twice the trunk's width.
- An arrow's bends are in proportion to its vicinity, which has the origin and the destinations that
  are up to three times as far from that as its own. A fork goes by the smallest that it feeds.
- Of two tries, the one with fewer overlaps wins, unless the smallest vicinity in which one has any
  is over five times as large as the other's. Then that one wins, and the near flows stay clear.
- If a try has up to three overlaps, each branch that's in one is also tried on the other side of
  its fork.
- A map of thin bands that has overlaps may be planned for wider ones, up to 2% of the diagonal of
  an overlap's vicinity, unless those would crowd over two destinations. Its straits and its room
  for forks are then those of the wider bands. That never turns an arrow back toward the origin.
- If the obstacles have over about 1,000 corners that aren't close together, a quicker search is
  used. So adding islands can change the routes, even if no flow comes near them.
- The same input always gives the same map.

## Other rules for labels
- `layout_with_labels` refuses the input that `layout` does. It also refuses a width or a height
  that isn't over 0, a page with no area, and a size, a pin or a page's corner that would be refused
  as a coordinate. The message names the destination or the page.
- If the map without pins has a band on any pinned label, or has too wide a band, every pinned label
  becomes an obstacle. That map is then the one that's drawn, or refused for too wide a band.
- It refuses a list of labels that isn't as long as the destinations, and a barring obstacle's
  number that isn't in the list of obstacles. Giving a number twice is harmless.
- A page's two corners may be given in any order.
- A destination with no label still counts when another is judged to be beside its own. One that's
  only as near to the box as the label's own doesn't call for a leader.
- A label is just ahead if it's beside its destination, and the line of its arrowhead enters it
  within one label height. It's a quarter of its height from the point, if there's room.
- A graze is a tenth of `min_width` for every kind of clash. So labels that are no higher than that
  may lie exactly on each other.
- A trunk's first stretch is no excuse for lying on a label.
- Two labels that lie on each other are reported under the lower number. A leader that goes through
  a label is reported under the leader's own label, as a clash of its own.
- Labels are placed one at a time, the pinned ones first, and none moves for a later one.
- A leader that crosses fewer bands and leaders is preferred to a shorter one. Its own arrow counts.
  It may cross any obstacle, and the origin's marker.
- A label that has to clash spares the other labels and their leaders first, even if that takes it
  off the page. Then it tries to stay on the page, and then to have few clashes.
