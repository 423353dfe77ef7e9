# cutplan

cutplan is a command for a tailor who is about to cut checked cloth. You describe the cloth, the pieces of
a garment and the points that will be sewn together. It finds a layout that wastes little cloth, keeps to
the grain and the nap, and matches the check at the seams. Then it tells you how much cloth you need, and
saves a labeled cutting diagram. It can also put a point on a chosen part of the check, and skip flawed
stretches of cloth.

## Plan a first job

A job is a text file. This one is examples/skirt.txt, a skirt with a patch pocket:

    units cm
    width 140
    repeat 5 4
    nap no
    gap 0.5
    tolerance 0.2

    piece front
      outline 6,0 44,0 50,20 50,60 0,60 0,20
      grain 25,10 25,50
      point left 1,40
      point right 49,40
      point pocket 30,14

    piece back copies front

    piece pocket
      outline 0,0 14,0 14,13 7,16 0,13
      grain 7,2 7,12
      point corner 1,1

    seam left-side  front.left   back.right
    seam right-side front.right  back.left
    seam patch      front.pocket pocket.corner

The first six lines are the settings. This cloth is 140 cm wide and has no nap, and its check repeats every
5 cm along it and every 4 cm across. The pieces have to be 0.5 cm apart, and a match may be 0.2 cm off.

Each piece has an outline, a grain line and some named points, all written as `x,y` with y running down
the page. The back is a copy of the front. Each `seam` line pairs two points that have to land on the same
part of the check.

Build the command in this folder, and give it the job and a name for the diagram:

    stet build -o tmp/cutplan
    tmp/cutplan examples/skirt.txt tmp/skirt.svg

It prints this report:

    Length used: 60 cm of cloth 140 cm wide
    Waste: 29.0% (2437.0 sq cm)

    Piece   Along  Across  Facing
    front   0      0       forward
    back    0      52      forward
    pocket  3      103     forward

    Mark  Seam        Off along  Off across
    1     left-side   0          0
    2     right-side  0          0
    3     patch       0          0

So the skirt takes 60 cm of cloth. The first table says how near each piece comes to the cut end (along)
and to the top selvage (across), and whether it faces forward or is turned end for end. The second says how
far off each seam is, and here all three match exactly.

Open tmp/skirt.svg in a browser to see the diagram. It shows each piece with its name and an arrow for its
grain, and marks each seam's points with the number that the report gives it. For a larger job, try
examples/jacket.txt.

## Running the command

    cutplan JOB DIAGRAM [--tries N] [--seed N]

A garment takes a few seconds on four cores, even with curved or bias pieces. The layout is short, but it
may not be the shortest. Add `--tries 200000` to search for longer, or `--seed 2` to search differently.
The same job and options give the same layout on every machine.

The diagram is an SVG image, and its name has to end in `.svg`, in capitals or not. An older file of that
name is replaced, unless it's the job itself. If the name is a link to a file, that file is replaced, so its
name has to end in `.svg` too. A link to a missing file creates that file, whatever its name.

| Exit code | Meaning |
|-|-|
| 0 | The diagram was saved. |
| 1 | There's no layout, and no diagram was saved. The seams, places or pieces responsible are named. |
| 2 | The job or the command line has a mistake. |
| 3 | The diagram or the report couldn't be written. |

## The job file

Every job needs all six of these settings:

    units cm        # mm, cm or inch
    width 140       # the usable width, between the selvages
    repeat 5 4      # the check repeats every 5 along the cloth, and every 4 across it
    nap no          # with yes, every grain line points the same way
    gap 0.5         # the least distance between two pieces
    tolerance 0.2   # how far off a match may be, along and across

A name is one word, and `#` begins a comment.

### Pieces

- Draw each piece face up, on a page of its own, with x to the right and **y downward**.
- `outline` lists the corners of the cutting line in order, with the seam allowance included. Give a
  curve as several corners, on as many `outline` lines as you like.
- `grain` runs from the top of the piece toward its hem, at any angle on the page.
- `point` names a spot on the piece, usually on its sewing line.
- `piece B copies A` and `piece B mirrors A` take everything from an earlier piece. Pieces are cut in
  one layer, and the planner never flips one over by itself.

### Seams

- `seam` pairs two points, which may be on one piece. Use several lines to pair more along one seam.
- After its points, a seam may have `along` or `across`, and then `tolerance T`, as in
  `seam hip front.side side.front along tolerance 0.3`. With `along`, only the distance along the cloth
  has to be whole repeats, so the bars match and across is free. `across` is the reverse. The report shows
  `-` for a way that's free. A line's own tolerance replaces the job's, whether it's tighter or looser.
- Pieces that seams tie together, directly or through others, all face the same way. Without nap they
  may be turned together to save room, as may an unsewn piece. A turn is never used to make a match.
- A seam is made exact by sliding either of its pieces along or across, with any pieces that have to move
  too, whenever that takes no more cloth, keeps every rule and spoils no exact match. A match that wasn't
  exact may end up further off, within its tolerance.

### Placing the check

A place puts a point on a chosen part of the check, such as a center back on a main stripe.

    check 3 2.5
    place hem front.hem along -1
    place spine back.centre across 0 tolerance 0.05

- `check A C` says that a main bar lies A from the cut end, and a main stripe C from the top selvage.
  Both recur every repeat. The diagram draws them in blue and gives A and C in its heading, so that you
  can line your cloth up. It's optional, but a place needs it.
- `place` has a name, a point, `along D`, `across D` or both in that order, and optionally `tolerance T`.
  The point lands D beyond some main bar (along) or stripe (across), measured away from the cut end or
  the top selvage. A way that isn't given is free. A, C and D may be negative or exceed a repeat.
- Copies and mirrors don't inherit places.
- A placed piece faces forward even without nap, as does everything that's sewn to it.
- Like a seam, a place is made exact where there's room and it costs no cloth.
- A job with a place `along` may begin with less than a repeat of bare cloth, which counts in the length
  and the waste.
- The report lists the places in a last table, numbered on from the seams. It gives each point's distance
  from the nearest spot that was asked for.

examples/placed-jacket.txt has places and one-way seams.

### Skipping flaws

A flaw is a stretch of cloth that no piece may lie on.

    flaw 0 3        # a ragged cut end
    flaw 84 86.5    # a weaving fault

- `flaw FROM TO` says that the cloth's whole width is unusable between those distances from the cut end.
  FROM can't be negative, and TO has to be more than FROM.
- Each piece lies wholly before a flaw or wholly after it, and may touch its edge. The good cloth before
  and between flaws is used, and the layout may begin with bare cloth.
- There may be any number of these lines, anywhere in the job and in any order. They may touch or overlap.
- Positions and the length are still measured from the cut end, so flawed and bare cloth before the end
  of the last piece count in the length and the waste. A flaw beyond that adds nothing, and isn't shown.
- The diagram hatches the other flaws in red, and its key ends with a line for each, in file order.
- Near a flaw, another `--seed` may save much cloth, since a piece that just misses fitting before a flaw
  has to go wholly after it.

## The fine print

### Rounding

Numbers are rounded to four decimal places as they're read. A `repeat` that needs more than four is
refused, since the error would add up along the cloth.

An exact match can't be promised on something that was rounded. So the job is refused if a seam or a place
has a tolerance of 0 in either of these cases, and you're told to give it at least 0.0001:
- One of its pieces is slanted, which means that the ends of its grain line differ in both x and y. Such a
  piece's points are rounded when it's squared up, that is, rotated so that its grain runs along the cloth.
  Its copies and mirrors are slanted too.
- Rounding changes a number that it relies on, as it does a thirty-second of an inch. A seam or a place
  relies on both coordinates of its points, even on a copy or a mirror. A place also relies on its distances
  and on both numbers of `check`. Trailing zeros refuse nothing, and nor do other rounded numbers, such as
  an unused point's.

### Flaws far along the cloth

Suppose that you've planned a job, and then find more flaws. If they begin beyond the job's other flaws,
and no sooner than its last piece ends, adding them costs you no cloth. With the same options you get the
same layout, however many you add.

This is only promised if the job had five flaws or fewer to begin with. Early flaws don't count toward the
five. A flaw is early if it begins within the length that the pieces would take with no waste.

The planner's first search keeps off only the early flaws. If the layout lands on another flaw, it adds the
next flaw along the cloth and searches again. After adding five in this way, it adds all the rest at once.
So a job with flaws may take up to seven searches, and seven times as long.

### Line endings and the diagram's page

A line of the job ends at LF, CRLF, a lone CR, a vertical tab, a form feed, U+0085, U+2028 or U+2029, even
in a comment. Each counts once in line numbers.

The diagram's page is made wide enough for every line of its heading and key. The width of text is an
estimate, which takes a character as 0.6 of its font size.

### Limits

- With dozens of different curved pieces, time wins over cloth. Such a job gets fewer tries by default, so
  that it still takes seconds, and that can cost 1 or 2% more cloth. `--tries N` tries N layouts, however
  long they take.
- A slanted piece whose points have more than four decimals is rounded twice, once as it's read and once
  as it's squared up. So a true match on it can need a little more tolerance than 0.0001. With
  `grain 0,0 3,4` and `repeat 2 1.875`, a seam from `-0.16465,4.85965` to `2.83535,2.60965` is called
  contradictory at 0.0001, and matches at 0.0002.

## What is proved, and what is only tested

The search itself isn't proved. Instead, its layout is checked on every run, in exact arithmetic, and it's
the check that is proved. If a layout fails it, the command stops with an internal error and saves nothing.

### Proved

The proofs start once the job has been read and each piece has been squared up. They stop before the
diagram is drawn and the report is worded. They don't say that a layout is found, that it's short, or that
the command never stops on an internal error.

These are proved of any layout that passes the check:
- Each piece is there once. Every corner is within the cloth's width and the layout's length, and some
  corner reaches that length.
- For every two pieces, no side of one crosses a side of the other, and no point of one outline is less
  than the gap from any point of the other. The rest of "pieces never overlap" is only tested: see below.
- Each piece lies wholly before each flaw, or wholly after it.
- No piece is turned on cloth with nap. On any cloth, pieces that are sewn together face the same way.
- Paired points are a whole number of repeats apart, in the ways that their seam asks for and within its
  tolerance.
- Each placed point is on the part of the check that its place asks for, within its tolerance, and its
  piece faces forward.
- Laying a piece out keeps its grain line along the cloth, and never stretches it or flips it over.

These are proved of the command:
- All that it saves is the drawing of such a layout, for the job that you named and under the name that
  you gave.
- It first checks that the name that you gave ends in `.svg`, and isn't the job's own file. Refusing a link
  to another kind of file is only tested.
- Some piece touches the cut end or a flaw's far edge. In a job with a place `along`, it may instead begin
  less than a repeat beyond one. Using the good cloth before and between flaws is only tested.
- The report is on that same layout, and is printed after the diagram is saved.
- The length to cut is enough for that layout, with less than 0.01 of a unit to spare.
- How far off each seam and place is gets worked out exactly, in just the ways that it asks for.

### Only tested

- No piece lies inside another, or with `gap 0`, overlaps it where their outlines only touch. It's proved
  that the check tries every pair of pieces for this. Whether it spots the overlap is tested on small
  shapes, against trying every point.
- A job that can be laid out gets a layout, and the layout is short. With flaws, its length is compared
  with trying every position, for three pieces in single file.
- A job takes seconds. test/curves.py times flounces, rings and bias strips, and test/huge_jobs.sh allows a
  minute for hundreds of pieces or 10,000 flaws.
- A flaw beyond the last piece and the other flaws costs no cloth.
- Seams and places are called contradictory just when they are, and each one that's named is needed for
  the contradiction. This is compared with trying every position, on small jobs.
- Seams and places are made exact where there's room. This is compared with sliding every set of pieces
  by every distance that's less than a repeat, on small jobs.
- Nap never changes whether seams and places can be matched, or which are blamed.
- When the search for a way to match them gives up, the message says so.
- The job is read correctly, its pieces are squared up correctly, and the diagram and the report show the
  layout and its waste truly. test/audit.py measures jobs of up to 1,000 pieces against their own text. It
  checks the outlines, names, arrows, marks, key, check, main lines, flaws and rulers, every figure in the
  report, and that no number hides another. It reads the SVG, and doesn't render it.

## For programmers

A job goes through the modules in src/ in this order:
1. `job_file` reads the job, and keeps track of its `rounding`.
2. `matching` and `solver` decide whether the matches can be made, and `groups` turns their answer into
   the positions that each piece may take.
3. `search` chooses which flaws to keep off, and `annealing` tries orders of the pieces.
4. `nesting` lays out each order's `shapes` on a `board`. The board finds room by `lanes` or by a
   `clash_table`, and `finders` chooses the quicker.
5. `settling` makes matches exact where there's room, by the `slides` that cost nothing.
6. `layout` checks the result. `clearance` says what keeping the gap means, for the proofs.
7. `report` and `diagram` show it. `labels` and `marks` find room for the diagram's names and numbers.

A module's tests are beside it. Those of a rule that spans several modules are in seams.tests,
places.tests, facing.tests, flaws.tests and saving.tests. The scripts in test/ try the built command.
`stet prove` runs the proofs, and `stet test --scripts` runs all the tests. NOTES.md has the rules that must
always hold, and the finer ones that this page leaves out.
