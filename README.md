# cutplan

Lays out garment pieces on checked cloth with little waste, keeping to the grain and the nap and
matching the check at the seams. It can also put a point on a chosen part of the check, and skip flawed
stretches of cloth. It saves a labeled cutting diagram as an SVG image.

    stet build -o tmp/cutplan
    tmp/cutplan examples/jacket.txt tmp/jacket.svg

It prints the length used, the waste, where each piece goes and how far off each match is. A piece's
position is the nearest that it comes to the cut end (along) and to the top selvage (across). Places have
a last table, numbered on from the seams, with each point's distance from the nearest spot that was asked
for. A way that's free shows `-`.

The diagram's name has to end in `.svg`, in capitals or not. An older file of that name is replaced,
unless it's the job itself. The page is made wide enough for every line of its heading and key. The width
of text is an estimate, which takes a character as 0.6 of its font size.

A garment takes a few seconds on four cores, even with curved or bias pieces. The layout is short, but may
not be the shortest: `--tries 200000` searches for longer, and `--seed 2` searches differently. The same job
and options give the same layout on every machine.

| Exit code | Meaning |
|-|-|
| 0 | The diagram was saved. |
| 1 | There's no layout, and no diagram was saved. The seams, places or pieces responsible are named. |
| 2 | The job or the command line has a mistake. |
| 3 | The diagram or the report couldn't be written. |

## The job file

    units cm        # mm, cm or inch
    width 140       # the usable width, between the selvages
    repeat 5 4      # the check repeats every 5 along the cloth, and every 4 across it
    nap no          # with yes, every grain line points the same way
    gap 0.5         # the least distance between two pieces
    tolerance 0.2   # how far off a match may be, along and across

    piece left-front
      outline 0,0 19,0 25,20 25,60 0,60
      grain 10,10 10,50
      point middle 1,30

    piece right-front mirrors left-front

    seam center left-front.middle right-front.middle

- These six settings are all needed. A name is one word, and `#` begins a comment.
- A line ends at LF, CRLF, a lone CR, a vertical tab, a form feed, U+0085, U+2028 or U+2029, even in a
  comment. Each counts once in line numbers.
- A `repeat` can have up to four decimal places.
- Draw each piece face up, on a page of its own, with x to the right and **y downward**.
- `outline` lists the corners of the cutting line in order, with the seam allowance included. Give a
  curve as several corners, on as many `outline` lines as you like.
- `grain` runs from the top of the piece toward its hem, at any angle on the page.
- `point` names a spot on the piece, usually on its sewing line.
- `piece B copies A` and `piece B mirrors A` take everything from an earlier piece. Pieces are cut in
  one layer, and the planner never flips one over by itself.
- `seam` pairs two points, which may be on one piece. Use several lines to pair more along one seam.
- After its points, a seam may have `along` or `across`, and then `tolerance T`, as in
  `seam hip front.side side.front along tolerance 0.3`. With `along`, only the distance along the cloth
  has to be whole repeats, so the bars match and across is free. `across` is the reverse. A line's own
  tolerance replaces the job's, whether it's tighter or looser.
- A seam or a place on a slanted piece needs its tolerance to be at least 0.0001, or the job is refused.
  A piece is slanted if the ends of its grain line differ in both x and y, and so are its copies and
  mirrors. Its points are rounded when it's squared up, so an exact match can't be promised.
- Numbers are rounded to four decimal places as they're read. So a seam or a place also needs a
  tolerance of at least 0.0001 if rounding changes a number that it relies on: either coordinate of its
  points, even on a copy or a mirror, or for a place, its distances or either number of `check`. A
  thirty-second of an inch is such a number. Trailing zeros refuse nothing, and nor do other rounded
  numbers, such as an unused point's.
- Pieces that seams tie together, directly or through others, all face the same way. Without nap they
  may be turned together to save room, as may an unsewn piece. A turn is never used to make a match.
- A seam is made exact by sliding either of its pieces along or across, with any pieces that have to move
  too, whenever that takes no more cloth, keeps every rule and spoils no exact match. A match that wasn't
  exact may end up further off, within its tolerance.

### Placing the check

    check 3 2.5
    place hem front.hem along -1
    place spine back.centre across 0 tolerance 0.05

- `check A C` says that a main bar lies A from the cut end, and a main stripe C from the top selvage.
  Both recur every repeat. The diagram draws them in blue and gives A and C in its heading, so that you
  can line your cloth up. It's optional, but a place needs it.
- `place` has a name, a point, `along D`, `across D` or both in that order, and optionally `tolerance T`.
  The point lands D beyond some main bar (along) or stripe (across), measured away from the cut end or
  the top selvage. A way that isn't given is free. A, C and D may be negative or exceed a repeat.
- Copies and mirrors don't inherit places.
- A placed piece faces forward even without nap, as does everything that's sewn to it.
- Like a seam, a place is made exact where there's room and it costs no cloth.
- A job with a place `along` may begin with less than a repeat of bare cloth, which counts in the length
  and the waste.

examples/placed-jacket.txt has places and one-way seams.

### Skipping flaws

    flaw 0 3        # a ragged cut end
    flaw 84 86.5    # a weaving fault

- `flaw FROM TO` says that the cloth's whole width is unusable between those distances from the cut end.
  FROM can't be negative, and TO has to be more than FROM.
- Each piece lies wholly before a flaw or wholly after it, and may touch its edge. The good cloth before
  and between flaws is used, and the layout may begin with bare cloth.
- There may be any number of these lines, anywhere in the job and in any order. They may touch or overlap.
- Positions and the length are still measured from the cut end, so flawed and bare cloth before the end
  of the last piece count in the length and the waste. A flaw beyond that adds nothing, and isn't shown.
- The diagram hatches the other flaws in red, and its key ends with a line for each, in file order.
- With the same options, adding flaws that begin at or beyond the end of the last piece, and beyond every
  other flaw, never lengthens the layout. The limit is that the job had no more than five flaws before,
  and any number may be added. Flaws that begin within the length that the pieces would take with no waste
  don't count toward the five.
- Each of those five that the layout reaches takes another search, and any more take one between them. So a
  job with flaws may take up to seven times as long.
- Near a flaw, another `--seed` may save much cloth, since a piece that just misses fitting before a flaw
  has to go wholly after it.

## Limits

- With dozens of different curved pieces, time wins over cloth. Such a job gets fewer tries by default, so
  that it still takes seconds, and that can cost 1 or 2% more cloth. `--tries N` tries N layouts, however
  long they take.
- A slanted piece whose points have more than four decimals is rounded twice, once as it's read and once
  as it's squared up. So a true match on it can need a little more tolerance than 0.0001. With
  `grain 0,0 3,4` and `repeat 2 1.875`, a seam from `-0.16465,4.85965` to `2.83535,2.60965` is called
  contradictory at 0.0001, and matches at 0.0002.

## How sure it is

**Checked on every run.** The search isn't proved. Its finished layout is checked in exact arithmetic,
and if that fails, the command stops with an internal error and saves nothing.

**Proved.** The proofs start once the job has been read and each piece squared up, which means rotated so
that its grain line runs along the cloth. They stop before the diagram is drawn and the report is worded.
They don't say that a layout is found, that it's short, or that the command never stops on an internal error.

In any layout that passes the check:
- Each piece is there once. Every corner is within the cloth's width and the layout's length, and some
  corner reaches that length.
- For every two pieces, no side of one crosses a side of the other, and no point of one outline is less
  than the gap from any point of the other. The rest of "pieces never overlap" is only tested: see below.
- Each piece lies wholly before each flaw, or wholly after it.
- No piece is turned on cloth with nap. On any cloth, pieces that are sewn together face the same way.
- Paired points are a whole number of repeats apart, in the ways that their seam asks for and within its
  tolerance.
- Each placed point is on the part of the check that its place asks for, within its tolerance, and its
  piece faces forward.
- Laying a piece out keeps its grain line along the cloth, and never stretches it or flips it over.

And of the command:
- All that it saves is the drawing of such a layout, for the job that you named and under the name that
  you gave.
- It first checks that this name ends in `.svg`, and isn't the job's own file. If the name is a link, the
  file that it leads to is saved. Refusing a link to another kind of file is only tested, and a link to a
  missing file creates that file, whatever its name.
- Some piece touches the cut end or a flaw's far edge. In a job with a place `along`, it may instead begin
  less than a repeat beyond one. Using the good cloth before and between flaws is only tested.
- The report is on that same layout, and is printed after the diagram is saved.
- The length to cut is enough for that layout, with less than 0.01 of a unit to spare.
- How far off each seam and place is gets worked out exactly, in just the ways that it asks for.

**Only tested.**
- That one piece isn't lying inside another, or with `gap 0`, overlapping it where their outlines only
  touch. It's proved that every pair is put to this test. The test itself is compared with trying every
  point, on small shapes.
- That a job which can be laid out is, and how short the layout is. With flaws, that's compared with
  trying every position, for three pieces in single file.
- How long a job takes. test/curves.py times flounces, rings and bias strips.
- That a flaw beyond the last piece and the other flaws costs no cloth.
- That seams and places are called contradictory just when they are, and that each one named is needed
  for the contradiction. This is compared with trying every position, on small jobs.
- That seams and places are made exact where there's room. This is compared with sliding every set of
  pieces by every distance that's less than a repeat, on small jobs.
- That nap never changes whether seams and places can be matched or which are blamed, and what's said
  when the search gives up.
- Reading the job, squaring pieces up, the waste, and what the diagram and the report show.
  test/audit.py measures jobs of up to 1,000 pieces against their own text: the outlines, names, arrows,
  marks, key, check, main lines, flaws and rulers, every figure in the report, and that no number hides
  another. It reads the SVG, and doesn't render it.

## How it works

`job_file` reads the job. `matching` and `solver` decide whether the matches can be made, and `groups`
turns their answer into the positions that each piece may take. `search` tries orders of the pieces,
which `nesting` lays out on a `board`. Where it saves time, `clashes` first works out how near each two
shapes can come. `settling` makes matches exact where there's room, `layout` checks the result, and
`report` and `diagram` show it. `labels` and `marks` find room for the diagram's names and numbers.
`clearance` says what keeping the gap means, for the proofs. NOTES.md has the finer rules.
