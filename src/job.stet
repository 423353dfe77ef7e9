// What the tailor asks for. All lengths are in ticks.
import ./geometry { Axis, Point }
import ./lengths { Unit }
import ./pieces { Piece }

// `check` is where a main bar crosses a main stripe, if the tailor has said.
pub data Cloth { width: Int, repeat: Point, has_nap: Bool, check: Point? = none }
  where width > 0 and repeat.x > 0 and repeat.y > 0

// A named point on the piece with that index in the job.
pub data PiecePoint { piece: Size, name: Text, at: Point }

// Two points that have to land on the same part of the check. `line` is where the job's file says
// so.
pub data Seam {
  name: Text,
  line: Int,
  first: PiecePoint,
  second: PiecePoint,
  only_way: Axis? = none,   // If there's one, the other way is free.
  tolerance: Size? = none,  // This replaces the job's.
}

pub fn Seam.is_free(self, axis: Axis) -> Bool { @only_way is some(way) and way != axis }

// A point that has to land `along` beyond a main bar, and `across` beyond a main stripe. A way
// that's none is free.
pub data Place {
  name: Text,
  line: Int,
  point: PiecePoint,
  along: Int?,
  across: Int?,
  tolerance: Size? = none,  // This replaces the job's.
}

fn Place.beyond(self, axis: Axis) -> Int? {
  if axis is :along { @along } else { @across }
}

// A stretch of cloth that's unusable from selvage to selvage. Both ends are measured from the cut
// end.
pub data Flaw { from: Int, to: Int } where 0 <= from < to

pub data Job {
  unit: Unit,
  cloth: Cloth,
  gap: Size,
  tolerance: Size,
  pieces: List<Piece>,
  seams: List<Seam>,
  places: List<Place> = [],
  flaws: List<Flaw> = [],  // These are in file order, and may touch or overlap.
}
  where pieces.size > 0,
    every seam in seams {
      seam.first.piece < pieces.size and seam.second.piece < pieces.size
    },
    every place in places { place.point.piece < pieces.size },
    places.is_empty() or cloth.check is not none

// Returns the tolerance that applies to a line, given the line's own.
pub fn Job.tolerance_for(self, own: Size?) -> Size { own else @tolerance }

// Returns one of the positions on the cloth that a place asks for, or none if that way is free.
pub fn Job.target(self, place: Place, axis: Axis) -> Int? {
  check = @cloth.check else panic("a job with places has a check")
  check.on(axis) + (try place.beyond(axis))
}

// A line that asks for a match: of two points with each other, or of one with the cloth.
pub type Match = seam(read Seam) | place(read Place)

// Matches are numbered as their marks are, so the places follow the seams.
pub fn Job.match_indexes(self) -> List<Size> {
  List.filled_by(@seams.size + @places.size, index => Size(index))
}

pub fn Job.match_at(self, index: Size) -> Match {
  if index < @seams.size { :seam(@seams[index]) } else { :place(@places[index - @seams.size]) }
}

pub fn Job.in_file_order(self, matches: [Size]) -> List<Size> {
  matches.sorted_by(index => @match_at(index).line())
}

// A match that's on one piece gives it twice.
pub fn Match.pieces(self) -> [Size; 2] {
  match self {
    :seam(seam) => [seam.first.piece, seam.second.piece]
    :place(place) => [place.point.piece, place.point.piece]
  }
}

pub fn Match.line(self) -> Int {
  match self {
    :seam(seam) => seam.line
    :place(place) => place.line
  }
}

pub fn Match.keyword(self) -> Str {
  match self {
    :seam(_) => "seam"
    :place(_) => "place"
  }
}

pub fn Match.name(self) -> Str {
  match self {
    :seam(seam) => seam.name
    :place(place) => place.name
  }
}

pub fn Match.is_free(self, axis: Axis) -> Bool {
  match self {
    :seam(seam) => seam.is_free(axis)
    :place(place) => place.beyond(axis) is none
  }
}

pub fn Match.own_tolerance(self) -> Size? {
  match self {
    :seam(seam) => seam.tolerance
    :place(place) => place.tolerance
  }
}
