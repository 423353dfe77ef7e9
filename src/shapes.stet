// Gets the pieces' outlines ready for a board, by covering them with strips as wide as its lanes.
import ./geometry { Bounds, Point }
import ./job { Flaw }
import ./lengths { round_number_up_to }
import ./polygons
import ./spans { Window }
import ./strips { Run, Strip, cover, widened }

// On cloth 150 cm wide, this makes a lane 2 mm wide.
const min_lanes = 700

// Divides the cloth's width into lanes that run along it, each `pitch` wide.
pub type Grid { pub readonly width: Int, pub readonly gap: Int, pub readonly pitch: Int }

pub fn Grid.new(width: Int, gap: Int) -> Grid {
  // With a round pitch, a tailor's measurements tend to fall between lanes, where nothing is lost.
  Grid { width, gap, pitch: round_number_up_to(width / min_lanes) }
}

pub fn Grid.lane_count(self) -> Int { @width.ceil_div(@pitch) }

// How many lanes a gap can reach on each side of a piece.
pub fn Grid.margin(self) -> Int { min(@gap, @width).ceil_div(@pitch) }

// Returns the first and last lanes under a strip that begins at y. It may straddle two.
pub fn Grid.lanes_under(self, y: Int) -> (Int, Int) { (y / @pitch, y.ceil_div(@pitch)) }

// A shape for each different outline in a job.
pub type Shapes { pub readonly grid: Grid, pub readonly by_kind: List<Shape> }
  claim every kind, shape in @by_kind { shape.kind == kind }

// The rectangle around each outline has to begin at 0,0.
pub fn Shapes.new(grid: Grid, outlines: [List<Point>], flaws: [Flaw] = []) -> Shapes {
  by_kind = List.filled_by(outlines.size, kind => Shape(kind, outlines[kind], grid, flaws))
  Shapes { grid, by_kind }
}

pub data Probe { strip: Int, run: Run }

// `strips` cover the piece, `probes` are their runs, and `halo` covers its gap too. `barred` has
// each x that would put the piece on a flaw, so that all the stretches that are too short for it
// are passed at once. A run's `to` isn't barred.
pub type Shape {
  pub readonly kind: Size,
  pub readonly size: Point,
  pub readonly strips: List<Strip>,
  pub readonly probes: List<Probe>,
  pub readonly halo: List<Strip>,
  barred: Strip,
}

fn Shape.new(kind: Size, outline: [Point], grid: Grid, flaws: [Flaw]) -> Shape {
  claim result.kind == kind

  strips = cover(outline, grid.pitch)
  var probes = List<Probe>()
  for index, strip in strips {
    for run in strip.runs { probes.push(Probe { strip: index, run }) }
  }

  // A collision shows soonest if the outer strips come first, and the rest from coarse to fine.
  probes.sort_by(probe => (0 < probe.strip < strips.size - 1, -(probe.strip & -probe.strip)))

  size = polygons.bounds(outline).high
  var barred = Strip()
  for flaw in flaws {
    barred.add(Run { from: flaw.from - size.x + 1, to: flaw.to })
  }

  halo = widened(strips, grid.pitch, grid.gap, grid.margin())
  Shape { kind, size, strips, probes, halo, barred }
}

// Returns the first position from `start` on that's in the window, with the piece on no flaw.
pub fn Shape.first_from(self, start: Int, along: Window) -> Int {
  var x = along.first_from(start)
  if @barred.runs.is_empty() { return x }  // This is in the search's innermost loop.
  while @barred.end_of_overlap(Run { from: x, to: x + 1 }) is some(end) {
    x = along.first_from(end)
  }

  x
}

// A piece that's down: the rectangle around it, its shape's kind, and the lanes where it begins.
pub data Laid { box: Bounds, kind: Size, first_lane: Int, last_lane: Int }
