// Pieces keep off flaws, and use the good cloth around them. search.tests has the rule that flaws
// beyond a layout cost no cloth.
import random
import server/scenarios
import ./geometry { Point }
import ./job { Cloth, Flaw, Job }
import ./job_file { mistake_with, parse, sample }
import ./main { expect_mistake, expect_report }
import ./samples { job_of, panel, rectangle, seam_of, settings, with_flaws }
import ./search { plan }
import ./small_worlds { with_random_flaws }

// The flaws begin on line 7. Each piece is as wide as the cloth.
pub fn flawed_job(flaws: Str, lengths: [(Str, Int)]) -> Text {
  var job = settings(width: "10") + "{flaws}\n"
  for (name, length) in lengths { job.add("{panel(name, 10, length)}\n") }
  job
}

pub fn expect_layout(job: Str, length: Str, waste: Str, rows: [Str]) {
  expect_report(job, """
    Length used: {length} cm of cloth 10 cm wide
    Waste: {waste}

    Piece  Along  Across  Facing
    {rows.join("\n")}

    """)
}

test "flawed and bare cloth before the last piece count in the length and the waste"
    with scenarios {
  (flaw, length, waste, row) = each(
    ("flaw 0 3", "23", "13.0% (30.0 sq cm)", "panel  3      0       forward"),
    ("flaw 19.5 21.5", "41.5", "51.8% (215.0 sq cm)", "panel  21.5   0       forward"),
    ("flaw 20 25", "20", "0.0% (0.0 sq cm)", "panel  0      0       forward"),
  )
  expect_layout(flawed_job(flaw, [("panel", 20)]), length, waste, [row])
}

test "the good cloth before a flaw is used" with scenarios {
  job = flawed_job("flaw 10 15", [("panel", 20), ("cuff", 10)])
  rows: [Str] = ["panel  15     0       forward", "cuff   0      0       forward"]
  expect_layout(job, "35", "14.3% (50.0 sq cm)", rows)
}

test "flaws may overlap, and come in any order" with scenarios {
  job = flawed_job("flaw 28 30\nflaw 4 8", [("panel", 20), ("cuff", 12)]) + "flaw 2 5\n"
  rows: [Str] = ["panel  8      0       forward", "cuff   30     0       forward"]
  expect_layout(job, "42", "23.8% (100.0 sq cm)", rows)
}

test "sewn pieces leave the cut end bare, if that lets one lie right after a flaw" {
  sewn = job_of(List.filled(2, rectangle(20, 100)), [seam_of((0, 0, 0), (1, 0, 0))])
  job = with_flaws(sewn, [(24, 34), (54, 500)])
  expect plan(job, 0, 1).length == 520
  expect plan(job, none, 1).placements.map(each => each.corner.x).sorted() == [4, 34]
}

// Three pieces that are as wide as the cloth, of which two or all are sewn together.
fn single_file_job(seed: Int) -> Job {
  var rng = random.new(seed)
  pieces = List.filled_by(3, _ => rectangle(2 + rng.below(6), 4))
  seams = List.filled_by(1 + rng.below(2), i => seam_of((i, rng.below(3), 0), (i + 1, 0, 0)))
  cloth = Cloth { width: 4, repeat: Point(2 + rng.below(5), 1), has_nap: true }
  with_random_flaws(job_of(pieces, seams, cloth, gap: rng.below(2)), seed)
}

// Tries every position within that length, for each piece that has no `xs` yet.
fn fits_within(job: Job, length: Int, xs: [Int]) -> Bool {
  size = (job.pieces.get(xs.size) else return true).size.x
  for x in 0..=length - size {
    all_xs = xs + [x]
    if job.flaws.any(flaw => x + size > flaw.from and x < flaw.to) { continue }
    is_apart = every i, other in xs {
      x + size + job.gap <= other or other + job.pieces[i].size.x + job.gap <= x
    }

    is_matched = job.seams.filter(seam => seam.second.piece == xs.size).all(seam => {
      (xs[seam.first.piece] + seam.first.at.x - x) % job.cloth.repeat.x == 0
    })

    if is_apart and is_matched and fits_within(job, length, all_xs) { return true }
  }

  false
}

test "three pieces in single file get the shortest layout that their flaws allow" {
  job = single_file_job(each(0..200))
  length = plan(job, none, 1).length
  expect fits_within(job, length, []) and not fits_within(job, length - 1, [])
}

test "flaws may be anywhere in the job, and are kept in its order" {
  expect parse(sample).flaws.is_empty()
  job = parse(
    "flaw 84 86.5\n{sample.replace("outline 0,50", "flaw 0 3\noutline 0,50")}\nflaw 2 10000"
  )
  expect job.flaws.map(flaw => (flaw.from, flaw.to))
    == [(840_000, 865_000), (0, 30_000), (20_000, 100_000_000)]
  expect job.pieces == parse(sample).pieces
}

fn mistake_in_flaw(words: Str) -> Text { mistake_with("nap yes", "nap yes\nflaw {words}") }

test "a mistake in a flaw is named" {
  expect mistake_in_flaw(each("", "40", "1 2 3", "1,2")) == "5: expected `flaw FROM TO`"
  expect mistake_in_flaw("-0.0001 3") == "5: the start of a flaw can't be negative"
  expect mistake_in_flaw(each("15 15", "15 14", "0 -1"))
    == "5: a flaw has to end further along than it starts"
  expect mistake_in_flaw("1 end") == "5: `end` isn't a number from -10000 to 10000"
  expect mistake_in_flaw("1 10001") == "5: `10001` isn't a number from -10000 to 10000"
}

test "a flaw is judged by its numbers as they're rounded" {
  expect parse("flaw -0.00004 0.00006\n{sample}").flaws == [Flaw { from: 0, to: 1 }]
  expect mistake_in_flaw("1 1.00004") == "5: a flaw has to end further along than it starts"
}

test "a mistake in a flaw is refused, with its line" with scenarios {
  (flaws, message) = each(
    ("flaw 0 3\nflaw 15 15", "a flaw has to end further along than it starts"),
    ("flaw 30 31\nflaw -1 3", "the start of a flaw can't be negative"),
    ("flaw 0 3\nflaw 40", "expected `flaw FROM TO`"),
  )
  expect_mistake(flawed_job(flaws, [("panel", 20)]), "8: {message}")
}

test "a flaw isn't lost in the comment above it" with scenarios {
  job = flawed_job("# ragged end\rflaw 0 3\n# crease\u{2028}flaw 20 22", [("panel", 20)])
  expect_layout(job, "42", "52.4% (220.0 sq cm)", ["panel  22     0       forward"])
}
