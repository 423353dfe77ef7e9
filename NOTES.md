# Notes

## Rules that must always hold
1. Every piece is laid out once, in its own shape. No two overlap, or come closer than my cutting gap.
2. No part of any piece is off the cloth, inside a flaw, or past the length that I'm told I need.
3. Every grain line runs along the cloth, and pieces that are sewn together face the same way. On cloth
   with nap, every piece faces forward. On any cloth, so does a placed piece, and all that's sewn to it.
4. Every seam matches, and every placed point lands on its part of the check, in the ways that I asked
   for and within its tolerance.
5. If my matches contradict each other, I get no diagram, and I'm told which seams and places are
   responsible. No innocent seam or place is blamed. README.md gives a limit, for a slanted piece that's
   rounded twice.
6. Nap never changes whether my seams and places can be matched, or which are blamed.
7. A diagram is only ever saved if the name that I give for it ends in `.svg`.
8. No seam or place is left off where a slide would make it exact, without taking more cloth, breaking a
   rule or spoiling an exact match.
9. If my job has up to five flaws, adding any more beyond them and beyond my last piece leaves the whole
   layout as it was, so it never costs me cloth.

## Other rules
- Numbers run from -10,000 to 10,000 units.
- Whether a tolerance is 0, whether a grain line is slanted, and whether a flaw's FROM is negative or its
  TO is more than that, go by the numbers once they're rounded to four decimal places.
- A point may be less than 1 mm outside its outline. Further out, it's refused as a mistake.
- The gap is kept between pieces, even across a flaw. A piece may touch a selvage or either end of the
  cloth.
- The check runs on through a flaw, and the cloth runs on past the last one. So a flaw never stops a job
  from being laid out, and is never blamed.
- The length used is rounded up to 0.01 of a unit. Waste is all the cloth in no piece, gaps included.
- Seams are between pieces, so without places the cloth may begin at any part of the check.
- To make a match exact, a piece slides by less than a repeat either way, and any pieces that have to move
  with it slide just as far. For a seam, the other piece stays. If two matches need the same room, a seam
  that needs only a short slide and no neighbor to move comes first, then a place, and then any other seam.
- Each contradiction is a set of seams and places that could be matched if any one of them were dropped.
  Those that share no line are all reported in one run. The heading gives the job's tolerance, even if
  every line below it has its own.
- Matches that only fail because the cloth is too narrow are reported as that, unless a piece is too
  wide by itself. Then that piece is named, along with any contradictions.
- A search for a way to match seams gives up after about a second, as it may when many loops of seams
  cross and the tolerance is a large part of the repeat. Nothing is saved, and the message says that no
  way was found. It names all the seams and places that were being matched together, without blaming any.
- Narrowing a contradiction down takes a search for each seam, so it can take tens of seconds on such a
  tangle. If one gives up, the message says that the seams can't all be matched, and some may be innocent.
- If there's no layout, an older diagram of the same name is left alone, with a warning. A mistake in the
  job leaves it alone too, but with no warning.
- A name and its arrow may overhang a small piece, but their middles stay on it. On a very narrow piece
  that makes them small, and the diagram has to be zoomed.
- A seam's or a place's number is drawn on its point. If it would hide a label, another number or another
  point, it's moved aside, and a line leads from it to a dot on the point.
- Main bars and stripes have no width in a job. Each is drawn as a line down the middle of a shaded band.
  The numbers of a `check` or a place are shown as they were read, even if they exceed a repeat.
- Flaws that touch, overlap or are given twice each keep their own line in the key.
