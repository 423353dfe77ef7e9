// What the tailor asks for. All lengths are in ticks.
import ./geometry { Axis, Point }
import ./lengths { Unit }
import ./pieces { Piece }

// `check` is where a main bar crosses a main stripe, if the tailor has said.
pub data Cloth { width: Int, repeat: Point, has_nap: Bool, check: Point? = none }
  where width > 0 and repeat.x > 0 and repeat.y > 0

// A named point on the piece with that index in the job.
pub data SeamPoint { piece: Size, name: Text, at: Point }

// Two points that have to land on the same part of the check. `line` is where the job's file says
// so.
pub data Seam {
  name: Text,
  line: Int,
  first: SeamPoint,
  second: SeamPoint,
  only_way: Axis? = none,   // If there's one, the other way is free.
  tolerance: Size? = none,  // This replaces the job's.
}

pub fn Seam.is_free(self, axis: Axis) -> Bool { @only_way is some(way) and way != axis }

pub data Job {
  unit: Unit,
  cloth: Cloth,
  gap: Size,
  tolerance: Size,
  pieces: List<Piece>,
  seams: List<Seam>,
}
  where pieces.size > 0,
    every seam in seams {
      seam.first.piece < pieces.size and seam.second.piece < pieces.size
    }

// Returns the tolerance that applies to a line, given the line's own.
pub fn Job.tolerance_for(self, own: Size?) -> Size { own else @tolerance }

pub fn Job.seam_indexes(self) -> List<Size> { List.filled_by(@seams.size, index => Size(index)) }
