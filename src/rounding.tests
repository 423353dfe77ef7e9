// A job that rounding would spoil is refused. That goes for a repeat, and for an exact match on a
// slanted piece or a rounded number.
import random
import server/scenarios { run_command }
import ./geometry { Point }
import ./job_file { Mistake, mistake_with, parse, sample, with_place }
import ./lengths { max_units }
import ./main { expect_mistake, expect_no_layout, expect_report, with_job }
import ./matching { match_all }
import ./samples { panel, settings }

fn expect_refused_until_loosened(job: Str, message: Str) {
  expect_mistake(job, message)
  with_job(job.replace("tolerance 0", "tolerance 0.0001"), () => {
    expect run_command("job out.svg").exit_code == 0
  })
}

// With a repeat of 0.3333 these pieces are 902 repeats apart, and on this cloth that's 0.03 cm off.
test "a fine check's repeat isn't rounded until a match is out of tolerance" with scenarios {
  job = settings(width: "100", repeat: "0.33333333 4", tolerance: "0.01") + """
    piece a
      outline 0,0 300,0 300,90 0,90
      grain 0,0 1,0
      point top 0,0
    piece b copies a
    seam side a.top b.top
    """
  message = "3: a repeat can have up to four decimal places, since rounding it would add up from"
    + " check to check"
  expect_mistake(job, message)
}

type Places = Int where 1 <= it <= 9

test "a repeat is read exactly if it can be, and otherwise refused" (digits: u32, places: Places) {
  scale = Int(10).pow(places)
  number = 1 + Int(digits) % (max_units * scale)
  written = "{number / scale}.{(number % scale).zero_pad(places)}"
  is_along = each(true, false)
  job = sample.replace("6 4.5", if is_along { "{written} 4.5" } else { "6 {written}" })
  if number * 10_000 % scale == 0 {
    repeat = parse(job).cloth.repeat
    expect (if is_along { repeat.x } else { repeat.y }) * scale == number * 10_000
  } else {
    expect parse(job) fails Mistake { line: some(3), .. }
  }
}

test "bias squares that match exactly aren't called contradictory" with scenarios {
  job = settings(tolerance: "0") + """
    piece a
    outline 0,0 20,0 20,20 0,20
    grain 0,0 10,10
    point top 19,1
    point low 19,11
    piece b
    outline 0,0 20,0 20,20 0,20
    grain 0,0 10,10
    point top 1,1
    point low 1,11
    seam top a.top b.top
    seam low a.low b.low
    """
  message = "17: seam top needs a tolerance of at least 0.0001, since piece a has a slanted grain"
    + " line and its points are rounded"
  expect_refused_until_loosened(job, message)
}

test "a place on a slanted piece needs a tolerance" with scenarios {
  job = settings() + """
    check 3 2
    piece pocket
    outline 0,0 16,0 16,16 0,16
    grain 2,2 12,12
    point middle 8,8
    place middle pocket.middle along 0 across 0 tolerance 0
    """
  message = "12: place middle needs a tolerance of at least 0.0001, since piece pocket has a"
    + " slanted grain line and its points are rounded"
  expect_mistake(job, message)
}

test "a slanted piece that's in no seam needs no tolerance" with scenarios {
  job = settings(width: "25", tolerance: "0") + """
    piece undercollar
    outline 20,0 26,8 6,23 0,15
    grain 10,10 13,14
    """
  expect_report(job, """
    Length used: 10 cm of cloth 25 cm wide
    Waste: 0.0% (0.0 sq cm)

    Piece        Along  Across  Facing
    undercollar  0      0       forward

    """)
}

// The second square's points are the first's, all moved by the same step, so they match exactly.
fn like_squares(edit rng: random.Rng, grain: Point, tolerance: Str) -> Text {
  square = "outline 0,0 20,0 20,20 0,20\ngrain 0,0 {grain.x},{grain.y}\n"
  var first = "piece a\n{square}", second = "piece b\n{square}", seams = ""
  step = Point(rng.below(10), rng.below(10))
  for n in 0..4 {
    at = Point(rng.below(10), rng.below(10))
    first.add("point p{n} {at.x},{at.y}\n")
    second.add("point p{n} {at.x + step.x},{at.y + step.y}\n")
    seams.add("seam s{n} a.p{n} b.p{n}\n")
  }

  settings(nap: "no", gap: "0", tolerance: tolerance) + first + second + seams
}

test "exact matches are kept at any grain, or refused if it's slanted with no tolerance" (
  seed: u32,
) {
  var rng = random.new(seed)
  grain = Point(rng.below(7) - 3, rng.below(7) - 3)
  if grain == Point(0, 0) { return }

  for tolerance in ["0", "0.00004", "0.0001"] {
    job = like_squares(edit rng, grain, tolerance)
    if tolerance != "0.0001" and grain.x != 0 and grain.y != 0 {
      expect parse(job) fails Mistake { line: some(21), .. }
    } else {
      expect match_all(parse(job)) succeeds
    }
  }
}

test "the first seam on a slanted piece is named, even on a copy or a mirror" {
  slanted = each("left", "right", "lining")
  ends = each("band.a {slanted}.notch", "{slanted}.notch band.a")
  seams = """
    piece band
      outline 0,0 9,0 0,9
      grain 0,0 1,0
      point a 0,0
      point b 6,0
    seam straight band.a band.b
    seam bias {ends}
    seam middle
    """
  job = sample.replace("tolerance 0.1", "tolerance 0").replace("5,30", "5.0001,30")
  expect parse(job.replace("seam middle", seams)) fails Mistake { line: some(21), .. }
  _ = parse(job.replace("seam middle", seams)) catch e {
    expect e.message.starts_with("seam bias ") and e.message.contains(" piece {slanted} ")
  }
}

test "a slanted piece goes by the tolerance that applies to its seam" {
  slanted = sample.replace("5,30", "6,30")
  expect parse("{slanted} along tolerance 0") fails Mistake { line: some(15), .. }
  expect parse(slanted.replace("tolerance 0.1", "tolerance 0") + " tolerance 0.0001") succeeds
}

test "a slanted piece goes by the tolerance that applies to its place, and the first line is named" {
  slanted = with_place("hem right.notch across 0").replace("5,30", "6,30")
  expect parse(slanted) succeeds
  expect parse("{slanted} tolerance 0") fails Mistake { line: some(17), .. }

  exact = slanted.replace("tolerance 0.1", "tolerance 0")
  expect parse("place top left.notch along 0\n{exact}") fails Mistake { line: some(1), .. }
  expect parse(exact.replace("seam", "#")) fails Mistake { line: some(17), .. }
  expect parse(exact.replace("seam", "#") + " tolerance 0.0001") succeeds
}

// README.md gives this as a limit.
test "a true match that's rounded twice can need a tolerance of 0.0002" with scenarios {
  job = settings(repeat: "2 1.875", tolerance: "0.0001") + """
    piece bias
    outline -5,0 5,0 5,10 -5,10
    grain 0,0 3,4
    point a -0.16465,4.85965
    point b 2.83535,2.60965
    seam dart bias.a bias.b
    """
  expect_no_layout(job, """
    These matches are contradictory, with a tolerance of 0.0001 cm:
      line 12: seam dart (bias.a with bias.b)
    """)
  expect match_all(parse(job.replace("0.0001", "0.0002"))) succeeds
}

// `rest` begins on line 12.
fn inch_sleeve(half: Str, rest: Str) -> Text {
  settings(units: "inch", width: "12", repeat: "2 2.0625", gap: "0.25", tolerance: "0") + """
    piece sleeve
      outline -6,0 6,0 6,24 -6,24
      grain 0,1 0,9
      point a -{half},10
      point b {half},10
    {rest}

    """
}

test "a true match in thirty-seconds of an inch isn't called contradictory" with scenarios {
  message = "12: seam under needs a tolerance of at least 0.0001, since point sleeve.a is rounded"
    + " to four decimal places"
  expect_refused_until_loosened(inch_sleeve("5.15625", "seam under sleeve.a sleeve.b"), message)
}

test "a place with a rounded distance needs a tolerance" with scenarios {
  job = inch_sleeve("4.125", "check 0 0\nplace hem sleeve.a along 0.03125")
  message = "13: place hem needs a tolerance of at least 0.0001, since its distance along is"
    + " rounded to four decimal places"
  expect_mistake(job.replace("\n", each("\n", "\r")), message)
}

test "a place needs a tolerance if either number of the check is rounded" with scenarios {
  job = settings(width: "40", gap: "1", tolerance: "0") + """
    check 0.03125 0
    {panel("left", 20, 60)}
    point centre 1,10
    place stripe left.centre across 3
    """
  message = "12: place stripe needs a tolerance of at least 0.0001, since a number of `check` is"
    + " rounded to four decimal places"
  expect_mistake(job, message)
}

test "trailing zeros and an unused point's rounding refuse nothing" with scenarios {
  job = inch_sleeve("4.125000", "point notch 0.03125,5\nseam under sleeve.a sleeve.b")
  expect_report(job, """
    Length used: 24 inch of cloth 12 inch wide
    Waste: 0.0% (0.0 sq inch)

    Piece   Along  Across  Facing
    sleeve  0      0       forward

    Mark  Seam   Off along  Off across
    1     under  0          0

    """)
}

// Writes a number of sixty-fourths exactly.
fn sixty_fourths(count: Int) -> Text { (F64(count) / 64.0).to_fixed(6) }

// Every match is exact as it's written, if the piece lies with its page's corner at the cloth's.
fn truly_matched(edit rng: random.Rng, tolerance: Str) -> Text {
  step = [1, 2, 4][rng.below(3)]
  [x, y, bar, stripe] = List.filled_by(4, _ => step * rng.between(-200, 200)) else panic("four")
  other = Point(x + 128 * rng.between(-3, 3), y + 132 * rng.between(-3, 3))
  matches: List<Text> = [
    "seam s a.p a.q",
    "place p a.p along {sixty_fourths(x - bar)} across {sixty_fourths(y - stripe)}",
    "place q a.q along {sixty_fourths(other.x - bar)} across {sixty_fourths(other.y - stripe)}",
  ]
  settings(units: "inch", width: "60", repeat: "2 2.0625", gap: "0", tolerance: tolerance) + """
    check {sixty_fourths(bar)} {sixty_fourths(stripe)}
    piece a
    outline -20,-20 20,-20 20,20 -20,20
    grain 0,0 1,0
    point p {sixty_fourths(x)},{sixty_fourths(y)}
    point q {sixty_fourths(other.x)},{sixty_fourths(other.y)}
    {matches.filter(_ => rng.chance(0.7)).join("\n")}
    """
}

test "matches that are exact as they're written are never called contradictory" {
  var rng = random.new(each(0..200))
  tolerance = each("0", "0.0001")
  job = parse(truly_matched(edit rng, tolerance)) catch e {
    expect tolerance == "0" and e.message.contains("needs a tolerance of at least 0.0001")
    return
  }

  expect match_all(job) succeeds
}

// Each capital stands for a number, and the first line is left for a match.
const lettered = "\n" + settings(width: "9W", nap: "no", gap: "G", tolerance: "0") + """
  check B S
  flaw F 9
  piece first
  outline 0,0 9,0 9,9 O,9
  grain 0,0 0,N
  point p X,Y
  point unused U,U
  piece copy copies first
  piece mirror mirrors copy
  piece other
  outline 0,0 9,0 9,9 0,9
  grain 0,0 0,1
  point p P,Q
  point unused 1,1
  """

// Gives one letter that number, and the others 2.
fn with_number(text: Str, letter: Str, number: Str) -> Text {
  var job = text.replace(letter, number)
  for other in "ABCFGNOPQSUWXY".chars { job = job.replace("{other}", "2") }
  job
}

test "an exact match is refused just if it relies on a number that rounding changes" {
  piece = each("first", "copy", "mirror")
  (line, relied_on) = each<(Text, Str)>(
    ("seam s {piece}.p other.p", "XYPQ"),
    ("seam s other.unused {piece}.p along", "XY"),
    ("place p {piece}.p along A across C", "XYACBS"),
    ("place p {piece}.p across C", "XYCBS"),
  )
  for letter in "ABCFGNOPQSUWXY".char_list().map(capital => "{capital}") {
    for exact in ["1.0625", "1.062500000000000000000000", "106.25e-2"] {
      expect parse(with_number(line + lettered, letter, exact)) succeeds
    }

    for rounded in ["1.03125", "1.00000000000000000001", "103125e-5"] {
      expect parse(with_number("{line} tolerance 0.0001{lettered}", letter, rounded)) succeeds
      job = with_number(line + lettered, letter, rounded)
      if relied_on.contains(letter) {
        expect parse(job) fails Mistake { line: some(1), .. }
      } else {
        expect parse(job) succeeds
      }
    }
  }
}

test "a refusal names the first rounded number of those that the match relies on" {
  (seam, place) = ("seam s mirror.p other.p", "place p copy.p along A across C")
  (line, letters, cause) = each<(Str, Str, Str)>(
    (seam, "YP", "point mirror.p"),
    (seam, "P", "point other.p"),
    (place, "XACB", "point copy.p"),
    (place, "ACB", "its distance along"),
    (place, "CB", "its distance across"),
    (place, "S", "a number of `check`"),
  )
  var job = line + lettered
  for letter in letters.chars { job = job.replace("{letter}", "1.03125") }
  expect mistake_with(sample, with_number(job, "N", "2"))
    .ends_with(", since {cause} is rounded to four decimal places")

  // A slanted piece comes before them all.
  expect mistake_with(sample, with_number(job.replace("0,N", "1,1"), "N", "2"))
    .ends_with(" has a slanted grain line and its points are rounded")
}
