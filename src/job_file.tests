import random

pub const sample = """
  units cm  # a comment
  width 150
  repeat 6 4.5
  nap yes
  gap 0.5
  tolerance 0.1

  piece left
    outline 0,0 20,0
    outline 0,50
    grain 5,5 5,30
    point notch 6.67,33.34
  piece right mirrors left
  piece lining copies left
  seam middle left.notch right.notch
  """

test "a job is read in ticks, with its pieces squared up" {
  job = parse(sample)
  expect job.unit == :cm and job.gap == 5_000 and job.tolerance == 1_000
  expect job.cloth == Cloth { width: 1_500_000, repeat: Point(60_000, 45_000), has_nap: true }
  expect job.pieces.map(piece => piece.name).join(" ") == "left right lining"
  expect job.pieces[0].outline == [Point(0, 200_000), Point(0, 0), Point(500_000, 200_000)]
  expect job.pieces[1].outline == [Point(0, 0), Point(0, 200_000), Point(500_000, 0)]
  expect job.pieces[2].outline == job.pieces[0].outline
  expect job.seams == [
    Seam {
      name: "middle",
      line: 15,
      first: PiecePoint { piece: 0, name: "left.notch", at: Point(333_400, 133_300) },
      second: PiecePoint { piece: 1, name: "right.notch", at: Point(333_400, 66_700) },
    },
  ]
}

test "a file saved on Windows reads the same" {
  expect parse("\u{feff}" + sample.replace("\n", "\r\n")) == parse(sample)
}

const line_endings: List<Text> = [
  "\n",
  "\r\n",
  "\r",
  "\u{b}",
  "\u{c}",
  "\u{85}",
  "\u{2028}",
  "\u{2029}",
]

// A job holds its seams' line numbers, so those are compared too.
test "a job reads the same however each of its lines is ended" (seed: u32) {
  var rng = random.new(seed), text = ""
  for line in sample.lines() {
    // The space keeps a CR and a blank line's LF from being one ending.
    text.add(line + if rng.chance(0.5) { " # … ‧ Å" } else if line.is_empty() { " " } else { "" })
    text.add(line_endings[rng.below(line_endings.size)])
  }

  expect parse(text) == parse(sample)
}

test "any two line endings count as two, except for CRLF" {
  endings = each(line_endings) + each(line_endings)
  expect mistake_with(sample, "#{endings}oops")
    == "{if endings == "\r\n" { 2 } else { 3 }}: `oops` isn't a word that can begin a line"
}

// Returns the mistake in the sample once `right` has been replaced by `wrong`.
pub fn mistake_with(right: Str, wrong: Str) -> Text {
  _ = parse(sample.replace(right, wrong)) catch e {
    return if e.line is some(line) { "{line}: {e.message}" } else { e.message }
  }

  "no mistake"
}

test "a mistake in a setting is named" {
  expect mistake_with("nap yes", "") == "there's no `nap` line"
  expect mistake_with("nap yes", "nap maybe") == "4: expected `nap yes|no`"
  expect mistake_with("nap yes", "knap yes") == "4: `knap` isn't a word that can begin a line"
  expect mistake_with("nap yes", "width 90") == "4: `width` is given twice"
  expect mistake_with("cm", "ells") == "1: expected `units mm|cm|inch`"
  expect mistake_with("150", "0") == "2: the width has to be more than 0"
  expect mistake_with("150", "1e9") == "2: `1e9` isn't a number from -10000 to 10000"
  expect mistake_with("6 4.5", "6") == "3: expected `repeat ALONG ACROSS`"
  expect mistake_with("6 4.5", each("6 0", "0 4.5", "-6 4.5"))
    == "3: a repeat has to be more than 0"
  expect mistake_with("gap 0.5", "gap -1") == "5: the gap can't be negative"
}

test "a check is optional, and may be negative or exceed a repeat" {
  expect parse(sample).cloth.check is none
  expect parse("check 13 -2.5\n{sample}").cloth.check == Point(130_000, -25_000)
  expect mistake_with("nap yes", "check 1 1\ncheck 1 1") == "5: `check` is given twice"
  expect mistake_with("nap yes", "nap yes\ncheck {each("", "1", "1 2 3")}")
    == "5: expected `check ALONG ACROSS`"
}

test "a mistake in a piece is named" {
  expect parse(sample.cut_text("piece").0) fails Mistake { message: "there are no pieces", .. }
  expect mistake_with("piece left", "") == "9: `outline` belongs below a `piece` line"
  expect mistake_with("outline 0,50", "")
    == "8: this piece needs an outline of three or more corners"
  expect mistake_with("0,50", "0,50 30,20").starts_with("8: piece left: its outline has to")
  expect mistake_with("0,50", "0 50") == "10: `0` isn't a point, such as 12,3.5"
  expect mistake_with("0,50", "0, 50") == "10: a point has no spaces in it, as in 12,3.5"
  expect mistake_with("grain 5,5 5,30", "") == "8: this piece needs one `grain` line"
  expect mistake_with("5,30", "5,5") == "8: piece left: its grain line needs two different ends"
  expect mistake_with("6.67,", "7,") == "12: point notch is outside its piece"
  expect mistake_with("33.34", "33.34\npoint notch 1,1")
    == "13: this piece already has a point named notch"
  expect mistake_with("lining", "right") == "14: there's already a piece named right"
  expect mistake_with("lining", "no.2") == "14: a piece's name can't have a dot in it"
  expect mistake_with("copies left", "copies lining") == "14: no piece above is named lining"
  expect mistake_with("copies left", "copies left\npoint a 1,1")
    == "15: this piece takes its outline, grain and points from left"
}

test "a point may be less than a millimeter outside its piece, in any unit" {
  (unit, allowed, refused) =
    each(("mm", "0.99", "1"), ("cm", "0.099", "0.1"), ("inch", "0.039", "0.04"))
  job = sample.replace("units cm", "units {unit}")
  expect parse(job.replace("6.67,33.34", "-{allowed},9")) succeeds
  expect parse(job.replace("6.67,33.34", "-{refused},9")) fails Mistake {
    message: "point notch is outside its piece",
    ..,
  }
}

const seam_form = "seam NAME PIECE.POINT PIECE.POINT [along|across] [tolerance T]"

test "a seam may give one way, and then its own tolerance" {
  (way_words, way) = each<(Str, Axis?)>(("", none), ("along", :along), ("across", :across))
  (words, tolerance) = each<(Str, Size?)>(("", none), ("tolerance 0", 0), ("tolerance 0.3", 3_000))
  seam = parse("{sample} {way_words} {words}").seams[0]
  expect seam.only_way == way and seam.tolerance == tolerance
}

test "extra or misordered words on a seam are refused" {
  words = each(
    "along across",
    "along along",
    "along 1",
    "sideways",
    "tolerance",
    "tolerance 1 along",
    "along tolerance 1 2",
  )
  expect mistake_with("right.notch", "right.notch {words}") == "15: expected `{seam_form}`"
}

test "a mistake in a seam is named" {
  expect mistake_with("middle", "") == "15: expected `{seam_form}`"
  expect mistake_with("right.notch", "right") == "15: `right` isn't of the form PIECE.POINT"
  expect mistake_with("right.notch", "back.notch") == "15: no piece is named back"
  expect mistake_with("right.notch", "right.hem") == "15: right has no point named hem"
  expect mistake_with("right.notch", "left.notch") == "15: left.notch is paired with itself"
  expect mistake_with("right.notch", "right.notch tolerance -1")
    == "15: the tolerance can't be negative"
}

// The place is on line 17.
pub fn with_place(words: Str) -> Text { "{sample}\ncheck 3 2\nplace {words}" }

test "a place gives one way or both, and isn't inherited by a copy or a mirror" {
  (ways, along, across) = each<(Str, Int?, Int?)>(
    ("along -1", -10_000, none),
    ("across 9.5", none, 95_000),
    ("along 0 across 2", 0, 20_000),
  )
  (words, tolerance) = each<(Str, Size?)>(("", none), ("tolerance 0.05", 500))
  point = PiecePoint { piece: 0, name: "left.notch", at: Point(333_400, 133_300) }
  expect parse(with_place("hem left.notch {ways} {words}")).places
    == [Place { name: "hem", line: 17, point, along, across, tolerance }]
}

fn mistake_in_place(words: Str) -> Text { mistake_with(sample, with_place(words)) }

test "a mistake in a place is named" {
  expect mistake_in_place("hem left.notch {each("", "tolerance 1")}")
    == "17: a place needs `along D`, `across D` or both"
  expect mistake_in_place("hem left.hem along 0") == "17: left has no point named hem"
  expect mistake_in_place("hem left.notch along 0 tolerance -1")
    == "17: the tolerance can't be negative"
  expect mistake_in_place("hem left.notch along across 0")
    == "17: `across` isn't a number from -10000 to 10000"
}

test "missing, extra or misordered words on a place are refused" {
  ends: List<Text> = [
    "along",
    "across 0 along 0",
    "along 0 along 1",
    "tolerance 1 along 0",
    "along 0 1",
    "across 0 tolerance",
  ]
  for words in ends.map(end => "hem left.notch {end}") + ["", "hem", "left.notch along 0"] {
    expect mistake_in_place(words)
      == "17: expected `place NAME PIECE.POINT [along D] [across D] [tolerance T]`"
  }
}

test "damaged text is read or refused, without a panic" (position: u16, inserted: Text?) {
  job = each(
    copy sample,
    with_place("hem left.notch along 1 across 2 tolerance 1"),
    "flaw 0 3\n{sample}",
  )
  at = Int(position) % job.size
  damaged = if inserted is some(text) { "{job[..at]}{text}{job[at + 1..]}" } else { copy job[..at] }

  _ = parse(damaged) catch e { expect not e.message.is_empty() }
}
