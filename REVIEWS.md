# Reviews

## 2027-01-07, at 726285d

### Bugs

**1. A flaw beyond the last piece can add 59 cm to the length.**

    (cat examples/jacket.txt; echo 'flaw 116 117') > tmp/one.txt
    (cat tmp/one.txt; echo 'flaw 187 190') > tmp/two.txt
    tmp/main tmp/one.txt tmp/one.svg
    tmp/main tmp/two.txt tmp/two.svg

- The right answer: the first job takes 185.7 cm and wastes 40.3%. The added flaw begins 1.3 cm beyond its
  last piece, so that layout still fits, and the second job should take no more. The ticket says "A flaw
  beyond the last piece adds nothing to either" the length or the waste, and README.md says so too.
  NOTES.md only promises an unchanged layout for a job that had no flaws, but allows no longer one.
- What it did: it gave the second job 245 cm and 54.8% waste, with exit 0 and no warning.
- With `flaw 187 10000` as the added line, as a tailor might mark the end of the cloth, it gave 10073.2 cm.
- Adding `flaw 181 184` to `flaw 113 114` takes the jacket from 180 to 239 cm, and adding `flaw 182 185`
  to `flaw 159 160` takes it from 181 to 212.6 cm.
- I tried 26 such pairs on the two jackets, with the first flaw at 112 cm or further. Three got longer,
  and three shorter. None of 10 with the first flaw at 100 cm or nearer changed. These all used the default
  options. `--seed 2` or `--tries 200000` gets 185.7 cm for the second job above.

### For the owner to decide
- **Should a tight fit before a flaw depend so much on the seed?** The jacket with `flaw 82 83` and
  `flaw 166 170` takes 163.4 cm with seed 1, and 205.36 cm with seed 2. README.md only says that a layout
  "may not be the shortest", and nothing tells the tailor that another run could save 42 cm.
- **Should a link to a missing file be refused?** After `ln -s nothere.txt d.svg`, saving to d.svg creates
  nothere.txt, with exit 0. Rule 8 in NOTES.md says that a diagram's name always ends in `.svg`, but its
  line on links covers only files that exist. Nothing is overwritten.
- **Should a mistake in the job warn of an older diagram too?** Add a mistyped `flaw 30 20` to a job that
  has a diagram. The run exits with 2 and leaves that diagram, which ignores the flaw. Only exit 1 says
  "don't cut from it".
- **Should a lone CR or U+2028 end a comment?** In `# note<CR>flaw 0 3`, the flaw is read as part of the
  comment, and pieces are laid over it. An editor may show that as two lines. LF and CRLF are fine.

### What I tried, and found no bug in
- 4,000 random jobs built from a known answer, with concave, slanted and mirrored pieces, `gap 0`, one-way
  seams, places and up to 20 flaws. All were laid out. A checker of my own measured each SVG against the
  job: shapes, gaps, one piece inside another, selvages, nap, matches, flaws, the key and the waste.
- 4,000 jobs of two to four rectangles, against every position on a grid. Whether there's a layout, and
  which matches are blamed, always agreed. 70 layouts weren't the shortest, at worst about three times as
  long. These jobs had checks nearly as large as their pieces, which is unlike real cloth.
- Rings of up to 400 gores, a patchwork of 400 squares, 14 pieces of 5,000 corners (25 s), gaps up to
  10,000, the largest numbers, and tangles of up to 150 seams. One tangle gave up, and said so, in 3 s.
- The edges of `flaw`: malformed numbers, rounding, repeats, overlaps, and one that begins where the last
  piece ends. Names with markup, control characters or Japanese. A BOM, and CRLF.
- The job as its own diagram, by a link, a hard link and /dev/stdin. A piped job, a folder as the diagram,
  a full disk for the report, and four runs saving one diagram at once.

I had no SVG renderer, so the diagrams were parsed and measured, but not looked at.
