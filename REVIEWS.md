# Reviews

## 2027-01-09, at 2478177: no bug found

### What I tried
I ran the built package through a caller of my own, and measured its outlines with a separate
checker.
- 6,000 random maps, many of them crowded or on a grid, with walls, self-crossing obstacles, labels,
  pins, pages, and a `full_amount` from half the total to 100 times it. I found no overlap or clash
  that was missed or invented, and no arrow that turned back without an obstacle near its line.
- 7,000 maps among ragged islands, with the origin or the destinations on a coast, and 4,000 in open
  water, also moved out to Web Mercator's sizes. In open water, forks were flush, and none was
  beyond a destination that it feeds.
- 3,000 roomy maps, changing one thing at a time. A `full_amount` of the total gave the same bands,
  and so did a larger unit. One of 2, 10 or 100 times the total brought no overlaps.
- 300 crowded pages of labels. Where a label lay on a band or the marker, or was off the page, a
  random search found no free place with a quarter of its height to spare.
- Times, for lines, rings, grids and clusters of up to 1,000 destinations, inland destinations,
  countries that share borders, and a coast of 100,000 corners. The slowest of those took 32 s.
- The README's three examples, from another project. They print what it says.

### For the owner to decide
README.md or NOTES.md allows each of these, and none is silent, but each could hurt a user. The
origin is (0, 0) and `max_width` is 20.

1. **A lean year of a series can go straight through land, beside a gap that it fits.** Send 100 to
   (400, 0), with a `full_amount` of 1,000. The obstacle is a harbor wall with a mouth 5 wide:
   (200, 50), (200, -300), (-200, -300), (-200, 300), (200, 300), (200, 55), (210, 55), (210, 310),
   (-210, 310), (-210, -310), (210, -310), (210, 50). The band is 2 wide, and crosses the wall at
   (200, 0), which is reported. With a `max_width` of 2, a `min_width` of 1 and no `full_amount`,
   it's just as wide, and has no overlap. The README's cure is a smaller `max_width`, but a series
   can't change that for one year. Should a band take a narrow strait when its only other way is
   over land?
2. **Pinning labels where they already are can spoil a clean map.** Send 100 to (308, 104), 57 to
   (706, 290) and 18 to (358, 173), each with a label 60 by 12. There's no overlap or clash. Pin the
   labels where they came back, rounded to (311, 99), (709, 288) and (331, 180). Now arrows 1 and 2
   cross at (252, 100), which is reported. Pinning every label in its place brought an overlap to 14
   of the 3,000 roomy maps. It's the natural way to keep labels still through a series. Should the
   bands stay put if no pin is on them?
3. **Rows that repeat a place are slow, and give a tangle.** 1,000 shipments to 20 cities, passed as
   a destination each, took 68 s and had 11,631 overlaps. Added up by city, they took 0.02 s and had
   none. 200 on one spot took 50 s. The README warns of the time, but doesn't say to add them up.
   Should it?
4. **A map can be refused though it could be drawn.** Send 60 each to (400, 80) and (400, -80), with
   a `full_amount` of 100. It fails with `:full_amount_too_small`. With a `max_turn_degrees` of 10
   it's drawn as two trunks, with no overlap. This is the open question in NOTES.md.

## 2027-01-09, at 9ca5c1a: one bug, of time

### The bug
**One distant destination makes a map take minutes, if there's any overlap.** Think of a port with
customers all over its own region, and one overseas, in kilometers. The origin is (0, 0),
`max_width` is 10, every amount is 10, and the options are the defaults.

- **Input:** 1,000 destinations at (100 + 30i, 30j - 375), for i from 0 to 39 and j from 0 to 24,
  and one more at (-17000, 0). That one is on an island, the rectangle from (-17050, -50) to
  (-16950, 50), which is the only obstacle.
- **The right answer:** the map, with its one overlap on the island, in about 15 s or less.
  README.md gives about a second for a thousand destinations, and up to ten times as long for a map
  that needs every try. This one isn't crowded: no band lies on another. Without the island it takes
  4 s, and with the island and its destination at x = -1000 it takes 15 s.
- **What it did:** it took **162 s**, both times that I ran it. The map was right. A scratch copy
  that made fewer tries gave the very same map in 6 s.

It needs no obstacle. Take 400 destinations at (100 + 30i, 30j - 300), for i and j from 0 to 19.
Alone they take 0.6 s, and have no overlap. With one more at (-17000, 0) they take **52 s**, and
have one overlap. With that one at (-100000, 0) they take **144 s**, and have 79. I stopped a grid
of 1,024 with such a destination after 500 s.

### What I tried
I looked where the review above didn't, with a caller and checkers of my own. Only the times above
were wrong.
- 6,000 maps with odd options: `max_turn_degrees` from 1e-9 to 89.999, `min_width` from a
  hundred-thousandth of `max_width` to all of it, units from 1e-40 to 1e40, and amounts from 0 to
  7e17. Forks were flush, no arrow turned back without an obstacle near its line, every crossing
  that has to be reported was, and each overlap's `at` was on both things.
- 2,500 maps with tall, wide and tiny labels together, pins on destinations and on the origin, and
  pages that leave destinations out. No clash was missed, invented or repeated. A random search
  found no label that could have been ahead, beside or clear, with room to spare, and wasn't.
- 3,000 maps with long walls, deep bays and zigzags. 64 reported an overlap that a better route
  would have avoided, and all but one of those had a `max_width` of 5 or less.
- Land as up to 38,000 touching squares, 5,000 walls, 40 nested contours or 20 copies of one coast,
  which took 18 s at most. A thousand destinations among 1,600 islands took 52 s.
- 150 labeled maps, built natively, for JavaScript and for WebAssembly. The sums of their
  coordinates agreed to the last digit.

### For the owner to decide
README.md or NOTES.md allows each of these, but each could hurt a user. The origin is (0, 0),
`max_width` is 20, and labels are 60 by 12.

1. **A band can leave the page without a word, though there's a way round on it.** Send 100 to
   (400, 0), with a label. The page is from (-50, -200) to (500, 40), and a legend at its edge is an
   obstacle from (150, -150) to (250, 40). The band goes round the outside, as far as y = 69, so
   it's cut in two when it's printed. There's no overlap or clash. The page isn't meant to limit
   bands, but should a band that leaves it be reported?
2. **The origin's marker can hide a whole arrow, without a word.** Send 40 to (10, 0) and 60 to
   (-400, 0), each with a label. All of the first arrow is within 10 of the origin, under the marker
   that README.md says to draw. So 40% of the flow can't be seen, and there's no overlap or clash.
   Should an arrowhead under the marker be reported, as a label there is?
3. **Pinning labels squarely on their destinations sends a band the long way round.** Take the
   README's three destinations, with no obstacle, and center a pinned label on each. The flow to
   (400, -80) now swings out to y = 129, round the far side of (400, 80), and back. Its way is 666
   long, where it was 414. Each label is still reported on its own arrow, as it has to be. Should an
   arrow ignore a pin that covers its own destination?
