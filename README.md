# cutplan

Lays out garment pieces on checked cloth with little waste, keeping to the grain and the nap and
matching the check at the seams. It saves a labeled cutting diagram as an SVG image.

    stet build -o tmp/cutplan
    tmp/cutplan examples/jacket.txt tmp/jacket.svg

It prints the length used, the waste, where each piece goes and how far off each match is. A piece's
place is the nearest that it comes to the cut end (along) and to the top selvage (across).

A garment takes a few seconds. The layout is short, but may not be the shortest: `--tries 200000`
searches for longer, and `--seed 2` searches differently.

| Exit code | Meaning |
|-|-|
| 0 | The diagram was saved. |
| 1 | There's no layout, and no diagram was saved. The seams or pieces responsible are named. |
| 2 | The job or the command line has a mistake. |
| 3 | The diagram or the report couldn't be written. |

## The job file

    units cm        # mm, cm or inch
    width 140       # the usable width, between the selvages
    repeat 5 4      # the check repeats every 5 along the cloth, and every 4 across it
    nap no          # with yes, every grain line points the same way
    gap 0.5         # the least distance between two pieces
    tolerance 0.2   # how far off a match may be, along and across

    piece left-front
      outline 0,0 19,0 25,20 25,60 0,60
      grain 10,10 10,50
      point middle 1,30

    piece right-front mirrors left-front

    seam center left-front.middle right-front.middle

- All six settings are needed. A name is one word, and `#` begins a comment.
- Draw each piece face up, on a page of its own, with x to the right and **y downward**.
- `outline` lists the corners of the cutting line in order, with the seam allowance included. Give a
  curve as several corners, on as many `outline` lines as you like.
- `grain` runs from the top of the piece toward its hem, at any angle on the page.
- `point` names a place on the piece, usually on its sewing line.
- `piece B copies A` and `piece B mirrors A` take everything from an earlier piece. Pieces are cut in
  one layer, and the planner never flips one over by itself.
- `seam` pairs two points, which may be on one piece. Use several lines to pair more along one seam.

## How sure it is

**Checked on every run.** The finished layout is checked in exact arithmetic: every piece is there, on
the cloth, a gap away from the others and with the nap, and every pair of points matches. It's proved
that no diagram is saved unless the job's layout has passed that check.

**Proved.**
- In a layout that passes, every corner is within the cloth's width and the layout's length, no piece
  is turned on cloth with nap, and paired points are a whole number of repeats apart, within the
  tolerance.
- Once a piece is squared up to its grain line, placing it keeps that line along the cloth, and never
  stretches the piece or flips it over.

**Only tested.**
- The geometry by which the check finds overlaps and measures gaps.
- That seams are called contradictory just when they are, and that each one named is needed for the
  contradiction. This is compared with trying every position, on small jobs.
- Reading the job, squaring pieces up, how short the layout is, the report and the diagram.
  test/audit.py measures the saved diagrams of jobs with up to 1,000 pieces.

## How it works

`job_file` reads the job. `matching` and `solver` decide whether the seams can be matched, and `groups`
turns their answer into the positions that each piece may take. `search` tries orders of the pieces,
which `nesting` lays out on a `board`. `settling` makes matches exact where there's room, `layout`
checks the result, and `report` and `diagram` show it. NOTES.md has the finer rules.
