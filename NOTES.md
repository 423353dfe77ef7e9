# Notes

## Open questions about the spec
- Should time or cloth give way for a job with dozens of different curved pieces? The full search takes
  minutes there. For now the default stays under ten seconds, and may take 1 or 2% more cloth.

## Rules that must always hold
1. Every piece is laid out once, in its own shape. No two overlap, or come closer than my cutting gap.
2. No piece runs off the cloth, or past the length that I'm told I need.
3. Every grain line runs along the cloth, and on cloth with nap they all point the same way.
4. Every seam matches in the ways that I asked for, within its tolerance.
5. If my matches contradict each other, I get no diagram, and I'm told which seams and places are
   responsible. No innocent seam or place is blamed.
6. Pieces that are sewn together always face the same way, with or without nap.
7. Nap never changes whether my seams and places can be matched, or which are blamed.
8. A diagram is only ever saved under a name that ends in `.svg`.
9. Every placed point lands on the part of the check that I asked for, within its tolerance.
10. A placed piece faces forward, with or without nap, and so does everything that's sewn to it.
11. No part of any piece lies inside a flaw.
12. No seam or place is left off where a slide would make it exact, without taking more cloth, breaking a
    rule or spoiling an exact match.
13. If my job has up to five flaws, adding any more beyond them and beyond my last piece never costs me
    cloth.

## Other rules
- Numbers run from -10,000 to 10,000 units. They're rounded to 0.0001 of a unit when they're read, and
  again when a piece with a slanted grain line is squared up. A repeat is never rounded, since the
  error would add up along the cloth. One that needs more than four decimal places is refused.
- Whether a tolerance is 0, whether a grain line is slanted, and whether a flaw's FROM is negative or its
  TO is more than that, go by the numbers as they're read.
- The gap is kept between pieces, even across a flaw. A piece may touch a selvage, a flaw or either end
  of the cloth.
- The check runs on through a flaw, and the cloth runs on past the last one. So a flaw never stops a job
  from being laid out, and is never blamed.
- Within the limit of rule 13, adding flaws beyond the last piece and the other flaws leaves the whole
  layout as it was.
- A flaw that begins just where the last piece ends is beyond it. Flaws that touch, overlap or are given
  twice each keep their own line in the key.
- A point may be less than 1 mm outside its outline. Further out, it's refused as a mistake.
- The length used is rounded up to 0.01 of a unit. Waste is all the cloth in no piece, gaps included.
- Seams are between pieces, so without places the cloth may begin at any part of the check.
- To make a place exact, its piece slides by less than a repeat either way, and any pieces that have to
  move with it slide just as far. For a seam, either of its pieces slides like that while the other stays.
  If two matches need the same room, a seam that needs only a short slide and no neighbor to move comes
  first, then a place, and then any other seam.
- Each contradiction is a set of seams and places that could be matched if any one of them were dropped.
  Those that share no line are all reported in one run. The heading gives the job's tolerance, even if
  every line below it has its own.
- Matches that only fail because the cloth is too narrow are reported as that, unless a piece is too
  wide by itself. Then that piece is named, along with any contradictions.
- A search for a way to match seams gives up after about a second, as it may when many loops of seams
  cross and the tolerance is a large part of the repeat. Nothing is saved, and the message says that no
  way was found. It names all the seams and places that were being matched together, without blaming any.
- Narrowing a contradiction down takes a search for each seam, so it can take tens of seconds on such a
  tangle. If one gives up, the message says that the seams can't all be matched, and some may be innocent.
- A name and its arrow may overhang a small piece, but their middles stay on it. On a very narrow piece
  that makes them small, and the diagram has to be zoomed.
- A seam's or a place's number is drawn on its point. If it would hide a label, another number or another
  point, it's moved aside, and a line leads from it to a dot on the point.
- Main bars and stripes have no width in a job. Each is drawn as a blue line down the middle of a shaded
  band. The numbers of a `check` or a place are shown as they were read, even if they exceed a repeat.
- If the diagram's name is a link to a file that exists, that file's name has to end in `.svg` too.
- If there's no layout, an older diagram of the same name is left alone, with a warning.
- The same job, `--tries` and `--seed` give the same layout.
