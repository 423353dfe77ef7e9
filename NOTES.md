# Notes

## Open questions about the spec
- **May one of two matched pieces be turned end for end, on cloth without nap?** Their paired points
  would agree, but the check would run opposite ways along the rest of the seam. So pieces that seams
  tie together are only turned as a group to save room. They face opposite ways only if their points
  can't be matched otherwise, and then the report warns of it.
- **Is the tolerance a straight distance, or one each way?** It's taken each way: the stripes along the
  cloth and the stripes across it may each be off by that much.

## Rules that must always hold
1. Every piece is laid out once, in its own shape. No two overlap, or come closer than my cutting gap.
2. No piece runs off the cloth, or past the length that I'm told I need.
3. Every grain line runs along the cloth, and on cloth with nap they all point the same way.
4. Every pair of points lands on the same part of the check, within my tolerance.
5. If my matches contradict each other, I get no diagram, and I'm told which seams are responsible.
   No innocent seam is blamed.
