// Builds small jobs for the tests, with their lengths in ticks, or as the text of a job file.
import math { tau }
import random
import ./geometry { Edge, Point }
import ./job { Cloth, Flaw, Job, PiecePoint, Place, Seam }
import ./pieces { Drawing, Facing, Piece, Placement }

pub fn piece_of(corners: [(Int, Int)], name: Str = "piece") -> Piece {
  grain = Edge { from: Point(0, 0), to: Point(1, 0) }
  Piece(name, Drawing { outline: corners.map(((x, y)) => Point(x, y)), grain })
}

pub fn rectangle(length: Int, width: Int) -> Piece {
  piece_of([(0, 0), (length, 0), (length, width), (0, width)])
}

// A spiky piece with hollows, less than `2 * radius` across. The radius should be at least 50.
pub fn random_star(edit rng: random.Rng, radius: Int) -> Piece {
  count = 4 + rng.below(8)
  piece_of(List.filled_by(count, i => {
    angle = tau * (F64(i) + rng.float() / 2.0) / F64(count)
    reach = F64(radius) * (0.2 + 0.8 * rng.float())
    (
      (reach * angle.cos()).to_int_clamped(-radius, radius),
      (reach * angle.sin()).to_int_clamped(-radius, radius),
    )
  }))
}

pub fn at(x: Int, y: Int, facing: Facing = :forward) -> Placement {
  Placement { corner: Point(x, y), facing }
}

// Each point is a piece's index, and an x and a y on that piece.
pub fn seam_of(first: (Int, Int, Int), second: (Int, Int, Int)) -> Seam {
  Seam {
    name: "seam",
    line: 1,
    first: PiecePoint { piece: first.0, name: "first", at: Point(first.1, first.2) },
    second: PiecePoint { piece: second.0, name: "second", at: Point(second.1, second.2) },
  }
}

pub fn place_of(point: (Int, Int, Int), along: Int? = none, across: Int? = none) -> Place {
  Place {
    name: "place",
    line: 1,
    point: PiecePoint { piece: point.0, name: "point", at: Point(point.1, point.2) },
    along,
    across,
  }
}

pub fn with_places(job: Job, places: [Place], check: Point = Point(0, 0)) -> Job {
  Job { ..job, cloth: Cloth { ..job.cloth, check }, places }
}

pub fn with_flaws(job: Job, stretches: [(Int, Int)]) -> Job {
  Job { ..job, flaws: stretches.map(((from, to)) => Flaw { from, to }) }
}

pub const plain_cloth = Cloth { width: 100, repeat: Point(10, 8), has_nap: false }
pub const napped_cloth = Cloth { ..plain_cloth, has_nap: true }

pub fn job_of(
  pieces: [Piece],
  seams: [Seam] = [],
  cloth: Cloth = napped_cloth,
  gap: Size = 0,
  tolerance: Size = 0,
) -> Job {
  Job { unit: :cm, cloth, gap, tolerance, pieces, seams }
}

// Returns a job file's first six lines. A test only gives the settings that are special to it.
pub fn settings(
  units: Str = "cm",
  width: Str = "140",
  repeat: Str = "5 4",
  nap: Str = "yes",
  gap: Str = "0.5",
  tolerance: Str = "0.1",
) -> Text {
  "units {units}\nwidth {width}\nrepeat {repeat}\nnap {nap}\ngap {gap}\ntolerance {tolerance}\n"
}

// Returns the three lines of a rectangular piece, whose grain runs down the page.
pub fn panel(name: Str, width: Int, length: Int) -> Text {
  "piece {name}\noutline 0,0 {width},0 {width},{length} 0,{length}\ngrain 5,1 5,9"
}
