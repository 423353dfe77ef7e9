// Keeps track of what was rounded as a job was read, since no exact match can rely on that.
import ./geometry { Axis }
import ./job { Job, Match, PiecePoint }

// A place's distance goes by the number of its line.
pub type Rounded =
  | slanted_piece(Text)
  | point(piece: Text, name: Text)
  | distance(line: Int, way: Axis)
  | check

pub fn Rounded.explanation(self) -> Text {
  number = match self {
    :slanted_piece(name) =>
      return "piece {name} has a slanted grain line and its points are rounded"
    :point(piece, name) => "point {piece}.{name}"
    :distance(_, way) => "its distance {way.name}"
    :check => "a number of `check`"
  }

  "{number} is rounded to four decimal places"
}

// For each copy or mirror, `originals` has the piece under which its points were read.
pub type Roundings { rounded: Set<Rounded> = Set(), originals: Map<Text, Text> = Map() }

pub fn Roundings.new() -> Roundings { Roundings {} }

pub fn Roundings.add(edit self, take what: Rounded) { @rounded.add(what) }

pub fn Roundings.add_copy(edit self, piece: Str, original: Str) {
  @originals[piece] = @original_of(original)
}

fn Roundings.original_of(self, piece: Str) -> Text { @originals.get(piece) else piece }

fn Roundings.has(self, what: Rounded) -> Bool {
  :point(piece, name) = what else return @rounded.has(what)
  @rounded.has(:point(@original_of(piece), name))
}

// Returns the first thing that was rounded, of all that a match relies on.
pub fn Roundings.behind(self, job: Job, wanted: Match) -> Rounded? {
  if @rounded.is_empty() { return none }

  pieces = wanted.pieces().map(piece => Rounded.slanted_piece(job.pieces[piece].name))
  numbers: List<Rounded> = match wanted {
    :seam(seam) => [as_rounded(seam.first), as_rounded(seam.second)]
    :place(place) => [
      as_rounded(place.point),
      :distance(place.line, :along),
      :distance(place.line, :across),
      :check,
    ]
  }

  (pieces + numbers).first_where(what => @has(what))
}

fn as_rounded(point: PiecePoint) -> Rounded {
  (piece, some(name)) = point.name.cut('.') else panic("a point is named PIECE.POINT")
  :point(piece, name)
}
