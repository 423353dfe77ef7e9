// Reads the text of a job. README.md describes the format.
import ./geometry { Axis, Edge, Point }
import ./job { Cloth, Flaw, Job, PiecePoint, Place, Seam }
import ./lengths { Unit, is_rounded, length_text, max_units, parse_length }
import ./pieces { Drawing, Piece }
import ./polygons
import ./rounding { Roundings }

pub data Mistake { line: Int?, message: Text }

// A line that isn't blank: its first word, and the rest.
data Line { number: Int, keyword: Text, values: List<Text> }

fn Line.mistake(self, message: Str) -> Mistake { Mistake { line: @number, message } }

fn Line.expected(self, form: Str) -> Mistake { @mistake("expected `{@keyword} {form}`") }

// A `piece` line, and the lines below it that describe the piece.
data PieceLines { heading: Line, body: List<Line> = [] }

data Sections {
  settings: Map<Text, Line> = Map(),
  pieces: List<PieceLines> = [],
  seams: List<Line> = [],
  places: List<Line> = [],
  flaws: List<Line> = [],
}

pub fn parse(text: Str) -> Job {
  sections = split_sections(text)
  var roundings = Roundings()
  unit = read_unit(sections.setting("units"))
  cloth = Cloth {
    width: read_width(sections.setting("width")),
    repeat: read_repeat(sections.setting("repeat")),
    has_nap: read_nap(sections.setting("nap")),
    check: if sections.settings.get("check") is some(line) {
      read_check(line, edit roundings)
    } else {
      none
    },
  }

  gap = read_distance(sections.setting("gap"))
  tolerance = read_distance(sections.setting("tolerance"))
  flaws = sections.flaws.map(read_flaw)

  pieces = read_pieces(sections.pieces, unit, edit roundings)
  if pieces.is_empty() { fail Mistake { line: none, message: "there are no pieces" } }
  seams = sections.seams.map(line => read_seam(line, pieces))
  if cloth.check is none and sections.places.first() is some(line) {
    fail line.mistake("a place needs a `check` line, to say where the main bars and stripes lie")
  }

  places = sections.places.map(line => read_place(line, pieces, edit roundings))
  parsed = Job { unit, cloth, gap, tolerance, pieces, seams, places, flaws }
  refuse_exact_if_rounded(parsed, roundings)
  parsed
}

// An editor may show any of these as a new line. CRLF comes first, so that it counts once.
fn with_plain_line_endings(text: Str) -> Text {
  var plain = copy text
  for ending in ["\r\n", "\r", "\u{b}", "\u{c}", "\u{85}", "\u{2028}", "\u{2029}"] {
    plain = plain.replace(ending, "\n")
  }

  plain
}

fn split_sections(text: Str) -> Sections {
  var sections = Sections {}
  for index, content in with_plain_line_endings(text.trim_prefix("\u{feff}")).lines() {
    words = content.cut('#').0.words().list()
    keyword = words.first() else continue
    line = Line { number: index + 1, keyword, values: words[1..].map(word => copy word) }
    match keyword {
      "units" | "width" | "repeat" | "nap" | "gap" | "tolerance" | "check" => {
        if sections.settings.has(keyword) { fail line.mistake("`{keyword}` is given twice") }
        sections.settings[keyword] = line
      }
      "piece" => sections.pieces.push(PieceLines { heading: line })
      "outline" | "grain" | "point" => {
        edit piece =
          sections.pieces.last() else fail line.mistake("`{keyword}` belongs below a `piece` line")
        piece.body.push(line)
      }
      "seam" => sections.seams.push(line)
      "place" => sections.places.push(line)
      "flaw" => sections.flaws.push(line)
      else => fail line.mistake("`{keyword}` isn't a word that can begin a line")
    }
  }

  sections
}

// No setting has a default, since a wrong guess at one would spoil the cloth.
fn Sections.setting(self, keyword: Str) -> Line {
  @settings.get(keyword) else fail Mistake { line: none, message: "there's no `{keyword}` line" }
}

fn Line.length(self, word: Str) -> Int {
  parse_length(word) else fail @mistake("`{word}` isn't a number from -{max_units} to {max_units}")
}

fn Line.distance(self, word: Str, name: Str) -> Size {
  Size.of(@length(word)) else fail @mistake("the {name} can't be negative")
}

fn Line.point(self, word: Str) -> Point {
  (x, some(y)) = word.cut(',') else fail @mistake("`{word}` isn't a point, such as 12,3.5")
  if x.is_empty() or y.is_empty() { fail @mistake("a point has no spaces in it, as in 12,3.5") }
  Point(@length(x), @length(y))
}

fn read_unit(line: Line) -> Unit {
  Unit.from_name(line.values.join(" ")) else fail line.expected("mm|cm|inch")
}

fn read_nap(line: Line) -> Bool {
  match line.values.join(" ") {
    "yes" => true
    "no" => false
    else => fail line.expected("yes|no")
  }
}

fn read_distance(line: Line) -> Size {
  [word] = line.values else fail line.expected("NUMBER")
  line.distance(word, line.keyword)
}

fn read_width(line: Line) -> Int {
  width = read_distance(line)
  if width == 0 { fail line.mistake("the width has to be more than 0") }
  width
}

fn read_repeat(line: Line) -> Point {
  [along, across] = line.values else fail line.expected("ALONG ACROSS")
  repeat = Point(line.length(along), line.length(across))
  if repeat.x <= 0 or repeat.y <= 0 { fail line.mistake("a repeat has to be more than 0") }
  if is_rounded(along) or is_rounded(across) {
    fail line.mistake(
      "a repeat can have up to four decimal places, since rounding it would add up from check to check"
    )
  }

  repeat
}

fn read_check(line: Line, edit roundings: Roundings) -> Point {
  [along, across] = line.values else fail line.expected("ALONG ACROSS")
  if line.values.any(is_rounded) { roundings.add(:check) }
  Point(line.length(along), line.length(across))
}

fn read_flaw(line: Line) -> Flaw {
  [first, second] = line.values else fail line.expected("FROM TO")
  (from, to) = (line.distance(first, "start of a flaw"), line.length(second))
  if to <= from {
    fail line.mistake("a flaw has to end further along than it starts")
  }

  Flaw { from, to }
}

fn read_pieces(sections: [PieceLines], unit: Unit, edit roundings: Roundings) -> List<Piece> {
  var drawings = Map<Text, Drawing>(), pieces = List<Piece>()
  for section in sections {
    heading = section.heading
    (name, drawing) = match heading.values {
      [name] => (name, read_drawing(name, section, unit, edit roundings))
      [name, "copies", original] => (name, earlier_drawing(section, drawings, original))
      [name, "mirrors", original] => (name, earlier_drawing(section, drawings, original).mirrored())
      else => fail heading.expected("NAME [copies|mirrors OTHER]")
    }

    if name.contains(".") {
      fail heading.mistake("a piece's name can't have a dot in it")
    }

    if drawings.has(name) { fail heading.mistake("there's already a piece named {name}") }
    pieces.push(Piece(name, drawing) catch e { fail heading.mistake("piece {name}: {e.message}") })
    if heading.values is [_, _, original] { roundings.add_copy(name, original) }
    if drawing.is_slanted() { roundings.add(:slanted_piece(name)) }
    drawings[name] = drawing
  }

  pieces
}

fn earlier_drawing(section: PieceLines, drawings: Map<Text, Drawing>, name: Str) -> Drawing {
  if section.body.first() is some(line) {
    fail line.mistake("this piece takes its outline, grain and points from {name}")
  }

  drawings.get(name) else fail section.heading.mistake("no piece above is named {name}")
}

fn read_drawing(name: Str, section: PieceLines, unit: Unit, edit roundings: Roundings) -> Drawing {
  outline =
    section.lines_with("outline").flat_map(line => line.values.map(word => line.point(word)))
  if outline.size < 3 {
    fail section.heading.mistake("this piece needs an outline of three or more corners")
  }

  var drawing = Drawing { outline, grain: read_grain(section) }
  for line in section.lines_with("point") {
    add_point(edit drawing, name, line, unit, edit roundings)
  }

  drawing
}

fn PieceLines.lines_with(self, keyword: Str) -> List<Line> {
  @body.filter(line => line.keyword == keyword)
}

fn read_grain(section: PieceLines) -> Edge {
  [line] = section.lines_with("grain")
    else fail section.heading.mistake("this piece needs one `grain` line")
  [from, to] = line.values else fail line.expected("X,Y X,Y")
  Edge { from: line.point(from), to: line.point(to) }
}

fn add_point(edit drawing: Drawing, piece: Str, line: Line, unit: Unit, edit roundings: Roundings) {
  [name, position] = line.values else fail line.expected("NAME X,Y")
  if drawing.points.has(name) {
    fail line.mistake("this piece already has a point named {name}")
  }

  // A point that's measured on a slanted edge may fall just outside it.
  point = line.point(position)
  is_on_piece = polygons.contains(drawing.outline, point)
    or polygons.outline_is_near(drawing.outline, [point], unit.ticks_per_millimeter)
  if not is_on_piece { fail line.mistake("point {name} is outside its piece") }
  drawing.points[name] = point
  if position.split(',').any(is_rounded) { roundings.add(:point(piece, name)) }
}

fn read_seam(line: Line, pieces: [Piece]) -> Seam {
  form = "NAME PIECE.POINT PIECE.POINT [along|across] [tolerance T]"
  [name, first, second, ..] = line.values else fail line.expected(form)
  only_way = if line.values.get(3) is some(word) { Axis.from_name(word) } else { none }
  tolerance = read_own_tolerance(line, if only_way is none { 3 } else { 4 }, form)
  if first == second { fail line.mistake("{first} is paired with itself") }
  Seam {
    name,
    line: line.number,
    first: read_piece_point(line, first, pieces),
    second: read_piece_point(line, second, pieces),
    only_way,
    tolerance,
  }
}

fn read_place(line: Line, pieces: [Piece], edit roundings: Roundings) -> Place {
  form = "NAME PIECE.POINT [along D] [across D] [tolerance T]"
  [name, point, ..] = line.values else fail line.expected(form)
  var next: Size = 2
  along = read_way(line, :along, edit next, edit roundings)
  across = read_way(line, :across, edit next, edit roundings)
  tolerance = read_own_tolerance(line, next, form)
  if along is none and across is none {
    fail line.mistake("a place needs `along D`, `across D` or both")
  }

  Place {
    name,
    line: line.number,
    point: read_piece_point(line, point, pieces),
    along,
    across,
    tolerance,
  }
}

// If this way and a distance come next, reads the distance and moves past them.
fn read_way(line: Line, way: Axis, edit next: Size, edit roundings: Roundings) -> Int? {
  [word, distance, ..] = line.values[next..] else return none
  if word != way.name { return none }
  next += 2
  if is_rounded(distance) { roundings.add(:distance(line.number, way)) }
  line.length(distance)
}

// Reads the rest of a line, from the value at `start`. Only a tolerance may be left.
fn read_own_tolerance(line: Line, start: Size, form: Str) -> Size? {
  match line.values[start..] {
    [] => none
    ["tolerance", word] => line.distance(word, "tolerance")
    else => fail line.expected(form)
  }
}

fn read_piece_point(line: Line, name: Str, pieces: [Piece]) -> PiecePoint {
  (piece_name, some(point_name)) =
    name.cut('.') else fail line.mistake("`{name}` isn't of the form PIECE.POINT")
  piece = pieces.find_where(each => each.name == piece_name)
    else fail line.mistake("no piece is named {piece_name}")
  at = pieces[piece].points.get(point_name)
    else fail line.mistake("{piece_name} has no point named {point_name}")
  PiecePoint { piece, name, at }
}

// Rounding moves each number by up to half a tick, so an exact match may need a tolerance of one.
fn refuse_exact_if_rounded(job: Job, roundings: Roundings) {
  for index in job.in_file_order(job.match_indexes()) {
    wanted = job.match_at(index)
    if job.tolerance_for(wanted.own_tolerance()) > 0 { continue }
    cause = roundings.behind(job, wanted) else continue
    message = "{wanted.keyword()} {wanted.name()} needs a tolerance of at least {length_text(1)},"
      + " since {cause.explanation()}"
    fail Mistake { line: wanted.line(), message }
  }
}
