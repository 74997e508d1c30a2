# Notes

## Open questions about the spec
- **May amounts be fractions?** The spec wants sums to be equal, and floats can't promise that. So
  amounts are whole numbers, and a caller with 2.5 tonnes passes 2,500 kilograms.
- **Must there be only one trunk?** The spec joins branches only "where their turning angles
  permit". So destinations on opposite sides of the origin get a trunk each.
- **Which band gets the widest width?** We give it to the total of all the amounts. With several
  trunks their widths add up to it, and so the scale doesn't jump when a destination moves.

## Rules that must always hold
1. Nothing is lost or invented: what enters a fork equals the sum of what leaves it, and what leaves
   the origin equals the sum of the destinations' amounts.
2. Every destination is the tip of one arrow, which carries its amount, and exactly one path leads
   there from the origin.
3. Widths can be compared: every band uses the same scale, and a band that was widened to be visible
   is marked.
4. No band is wider than I allowed.
5. If a band lies on an obstacle, on another band or on itself, I'm told.
6. The picture is one piece: each band starts where its parent ends, heading the same way, and each
   arrow's point is exactly on its destination.
