# Reviews

## 2027-01-09, at 2478177: no bug found

### What I tried
I ran the built package through a caller of my own, and measured its outlines with a separate
checker.
- 6,000 random maps, many of them crowded or on a grid, with walls, self-crossing obstacles, labels,
  pins, pages, and a `full_amount` from half the total to 100 times it. I found no overlap or clash
  that was missed or invented, and no arrow that turned back without an obstacle near its line.
- 7,000 maps among ragged islands, with the origin or the destinations on a coast, and 4,000 in open
  water, also moved out to Web Mercator's sizes. In open water, forks were flush, and none was
  beyond a destination that it feeds.
- 3,000 roomy maps, changing one thing at a time. A `full_amount` of the total gave the same bands,
  and so did a larger unit. One of 2, 10 or 100 times the total brought no overlaps.
- 300 crowded pages of labels. Where a label lay on a band or the marker, or was off the page, a
  random search found no free place with a quarter of its height to spare.
- Times, for lines, rings, grids and clusters of up to 1,000 destinations, inland destinations,
  countries that share borders, and a coast of 100,000 corners. The slowest of those took 32 s.
- The README's three examples, from another project. They print what it says.

### For the owner to decide
README.md or NOTES.md allows each of these, and none is silent, but each could hurt a user. The
origin is (0, 0) and `max_width` is 20.

1. **A lean year of a series can go straight through land, beside a gap that it fits.** Send 100 to
   (400, 0), with a `full_amount` of 1,000. The obstacle is a harbor wall with a mouth 5 wide:
   (200, 50), (200, -300), (-200, -300), (-200, 300), (200, 300), (200, 55), (210, 55), (210, 310),
   (-210, 310), (-210, -310), (210, -310), (210, 50). The band is 2 wide, and crosses the wall at
   (200, 0), which is reported. With a `max_width` of 2, a `min_width` of 1 and no `full_amount`,
   it's just as wide, and has no overlap. The README's cure is a smaller `max_width`, but a series
   can't change that for one year. Should a band take a narrow strait when its only other way is
   over land?
2. **Pinning labels where they already are can spoil a clean map.** Send 100 to (308, 104), 57 to
   (706, 290) and 18 to (358, 173), each with a label 60 by 12. There's no overlap or clash. Pin the
   labels where they came back, rounded to (311, 99), (709, 288) and (331, 180). Now arrows 1 and 2
   cross at (252, 100), which is reported. Pinning every label in its place brought an overlap to 14
   of the 3,000 roomy maps. It's the natural way to keep labels still through a series. Should the
   bands stay put if no pin is on them?
3. **Rows that repeat a place are slow, and give a tangle.** 1,000 shipments to 20 cities, passed as
   a destination each, took 68 s and had 11,631 overlaps. Added up by city, they took 0.02 s and had
   none. 200 on one spot took 50 s. The README warns of the time, but doesn't say to add them up.
   Should it?
4. **A map can be refused though it could be drawn.** Send 60 each to (400, 80) and (400, -80), with
   a `full_amount` of 100. It fails with `:full_amount_too_small`. With a `max_turn_degrees` of 10
   it's drawn as two trunks, with no overlap. This is the open question in NOTES.md.
