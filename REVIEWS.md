# Reviews

## 2027-01-07, at 726285d

### Bugs

**1. A flaw beyond the last piece can add 59 cm to the length.**

    (cat examples/jacket.txt; echo 'flaw 116 117') > tmp/one.txt
    (cat tmp/one.txt; echo 'flaw 187 190') > tmp/two.txt
    tmp/main tmp/one.txt tmp/one.svg
    tmp/main tmp/two.txt tmp/two.svg

- The right answer: the first job takes 185.7 cm and wastes 40.3%. The added flaw begins 1.3 cm beyond its
  last piece, so that layout still fits, and the second job should take no more. The ticket says "A flaw
  beyond the last piece adds nothing to either" the length or the waste, and README.md says so too.
  NOTES.md only promises an unchanged layout for a job that had no flaws, but allows no longer one.
- What it did: it gave the second job 245 cm and 54.8% waste, with exit 0 and no warning.
- With `flaw 187 10000` as the added line, as a tailor might mark the end of the cloth, it gave 10073.2 cm.
- Adding `flaw 181 184` to `flaw 113 114` takes the jacket from 180 to 239 cm, and adding `flaw 182 185`
  to `flaw 159 160` takes it from 181 to 212.6 cm.
- I tried 26 such pairs on the two jackets, with the first flaw at 112 cm or further. Three got longer,
  and three shorter. None of 10 with the first flaw at 100 cm or nearer changed. These all used the default
  options. `--seed 2` or `--tries 200000` gets 185.7 cm for the second job above.

### For the owner to decide
- **Should a tight fit before a flaw depend so much on the seed?** The jacket with `flaw 82 83` and
  `flaw 166 170` takes 163.4 cm with seed 1, and 205.36 cm with seed 2. README.md only says that a layout
  "may not be the shortest", and nothing tells the tailor that another run could save 42 cm.
- **Should a link to a missing file be refused?** After `ln -s nothere.txt d.svg`, saving to d.svg creates
  nothere.txt, with exit 0. Rule 8 in NOTES.md says that a diagram's name always ends in `.svg`, but its
  line on links covers only files that exist. Nothing is overwritten.
- **Should a mistake in the job warn of an older diagram too?** Add a mistyped `flaw 30 20` to a job that
  has a diagram. The run exits with 2 and leaves that diagram, which ignores the flaw. Only exit 1 says
  "don't cut from it".
- **Should a lone CR or U+2028 end a comment?** In `# note<CR>flaw 0 3`, the flaw is read as part of the
  comment, and pieces are laid over it. An editor may show that as two lines. LF and CRLF are fine.

### What I tried, and found no bug in
- 4,000 random jobs built from a known answer, with concave, slanted and mirrored pieces, `gap 0`, one-way
  seams, places and up to 20 flaws. All were laid out. A checker of my own measured each SVG against the
  job: shapes, gaps, one piece inside another, selvages, nap, matches, flaws, the key and the waste.
- 4,000 jobs of two to four rectangles, against every position on a grid. Whether there's a layout, and
  which matches are blamed, always agreed. 70 layouts weren't the shortest, at worst about three times as
  long. These jobs had checks nearly as large as their pieces, which is unlike real cloth.
- Rings of up to 400 gores, a patchwork of 400 squares, 14 pieces of 5,000 corners (25 s), gaps up to
  10,000, the largest numbers, and tangles of up to 150 seams. One tangle gave up, and said so, in 3 s.
- The edges of `flaw`: malformed numbers, rounding, repeats, overlaps, and one that begins where the last
  piece ends. Names with markup, control characters or Japanese. A BOM, and CRLF.
- The job as its own diagram, by a link, a hard link and /dev/stdin. A piped job, a folder as the diagram,
  a full disk for the report, and four runs saving one diagram at once.

I had no SVG renderer, so the diagrams were parsed and measured, but not looked at.

## 2027-01-07, at e4cee8b

The code is as it was for the review above, so its bug and its questions still stand.

### Bugs

**1. Sixteen spiral flounces take nearly four minutes, where a second gets almost the same layout.**

    python3 - > tmp/flounces.txt <<'END'
    from math import cos, sin
    angles = [i / 5 for i in range(95)]
    edge = lambda r: [f"{(r + 1.6*t) * cos(t):.1f},{(r + 1.6*t) * sin(t):.1f}" for t in angles]
    print("units cm\nwidth 137\nrepeat 5 4\nnap no\ngap 0.5\ntolerance 0.1")
    print("piece f1\ngrain 0,0 0,1\noutline", *edge(10), *edge(2)[::-1])
    for i in range(2, 17): print(f"piece f{i} copies f1")
    END
    tmp/main tmp/flounces.txt tmp/flounces.svg

Each is a ruffle 8 cm deep, cut as a spiral of three turns, with 190 corners. There are no seams or flaws.

- The right answer: a short layout in seconds. README.md says "A garment takes a few seconds", and the
  example jacket, which also has 16 pieces, takes 3 s. This job with `--tries 200` takes 1.3 s, for 594.28 cm.
- What it did: with the default options it ran for 227 s on four cores, printing nothing, for 592.01 cm.
- Plainer shapes are slow too. Sixteen open rings, of radius 20 to 30 cm, take 72 s on that cloth. A circle
  skirt of eight quarters and eight rings takes 50 s, and 15 bias strips of 4 by 150 cm take 22 s, both at
  `width 139`.
- The width matters: at `width 140` the spirals take 70 s, and the rings 27 s.

**2. A seam is left off by its whole tolerance, though there's room and an exact match costs no cloth.**

    units cm
    width 150
    repeat 5 4
    nap yes
    gap 0.5
    tolerance 0.5
    piece front
      outline 0,0 30,0 30,60 0,60
      grain 5,1 5,9
      point side 1,30
    piece back
      outline 0,0 29,0 29,60 0,60
      grain 5,1 5,9
      point side 27,30
    piece sleeve
      outline 0,0 25,0 25,60 0,60
      grain 5,1 5,9
    seam side front.side back.side

- The right answer: 60 cm with the seam exact, as with the pieces at 0, 31 and 60.5 across. That's what
  this job gets with `tolerance 0`. README.md says "Like a seam, a place is made exact where there's room
  and it costs no cloth", and that "matches are made exact where there's room".
- What it did: 60 cm, with the pieces at 0, 30.5 and 60 across, so the stripes miss by 0.5 cm at the seam.
  Beyond the sleeve, 65 cm of the width is bare. Seeds 2 to 6 with `--tries 200000` miss by as much.
- Without the sleeve, the seam is exact. A place on the back's point, in place of the seam, is exact too.
- The miss is within the tolerance and the report shows it, so the harm is a needlessly worse match.

### For the owner to decide
- **Should thirty-seconds of an inch make an exact match contradictory?** Take `units inch`,
  `repeat 2 2.0625` and `tolerance 0`. A sleeve with its grain down the page has a seam between its own
  points `-5.15625,10` and `5.15625,10`, which are exactly five repeats apart. The run exits with 1 and
  calls that seam contradictory. NOTES.md does say that numbers are rounded to 0.0001, but its rule 5 says
  that no innocent seam is blamed. On a slanted piece, the same trouble gets exit 2 and the advice to use
  `tolerance 0.0001`. That works here too, but nothing says so.

### What I tried, and found no bug in
- The ticket's rule for jobs with no flaw, against a build of 09e2ecf. The three examples with two seeds
  each gave the same report and diagram, byte for byte, and the jacket was no slower.
- How short a layout with flaws is. In 60 jobs of sewn rectangles, built to just fill the stretches between
  flaws, none was longer than the known answer. Six ragged ends each added just their length to the jacket.
- The jacket with no nap, wider cloth, no gap or a looser tolerance. None got longer.
- 432 jobs sewn as rings on a waistband, tiers and grids, with tolerances up to a fifth of the repeat. All
  216 with a known answer were laid out. One of the rest gave up, and said so, in 4 s. Patchworks with up to
  157 separate contradictions took under a second.
- 6,000 random jobs at odd scales: cloth from 0.01 to 10,000 wide, slivers, tiny grain lines, repeats wider
  than the cloth, and tolerances over a repeat. None panicked or gave up, and every SVG was well formed.
  I didn't measure these layouts, or check the refusals.
- 2,000 unsewn gores (3 s), and a chain of 1,000 sewn strips (8 s).
- A job cut short at every byte, a job given twice in one file, a diagram as the job, Latin-1 and UTF-16,
  and numbers such as `1/2`, `0,5` and `0.5cm`. A cut that leaves a valid job is planned as that job.
- As the diagram: a named pipe, a loop of links, a missing folder, a name of 255 bytes, a name that isn't
  UTF-8, and a hard link to another job, which was left whole.

There's no Chromium here for Stet's screenshots, so the diagrams still haven't been looked at.
