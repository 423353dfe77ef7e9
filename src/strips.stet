// Covers an outline with thin strips that run along the cloth, which are far quicker to fit
// together than polygons. They may cover a little more than the outline, but never less.
import ./geometry { Edge, Point }
import ./polygons

// A stretch along the cloth. Two runs that only touch don't overlap.
pub data Run { from: Int, to: Int }

pub fn Run.shifted(self, distance: Int) -> Run {
  Run { from: @from + distance, to: @to + distance }
}

// Runs in order, with space between them.
pub type Strip { pub readonly runs: List<Run> = [] }

pub fn Strip.new() -> Strip { Strip {} }

pub fn Strip.clear(edit self) { @runs.clear() }

pub fn Strip.add(edit self, run: Run) {
  at = @runs.partition_point(other => other.to < run.from)
  var merged = run
  while at < @runs.size and @runs[at].from <= run.to {
    other = @runs.remove(at)
    merged = Run { from: min(merged.from, other.from), to: max(merged.to, other.to) }
  }

  @runs.insert(at, merged)
}

// Returns where the first run that overlaps this one ends.
pub fn Strip.end_of_overlap(self, run: Run) -> Int? {
  other = try @runs.get(@runs.partition_point(each => each.to <= run.from))
  if other.from < run.to { other.to } else { none }
}

// Strip i covers the outline from y = i * pitch to the next. No corner may have a negative y.
pub fn cover(outline: [Point], pitch: Int) -> List<Strip> {
  count = polygons.bounds(outline).high.y.ceil_div(pitch)
  var strips = List.filled(count, Strip()), crossings = List.filled(count, List<Int>())

  // From any point of the piece, a line straight to its strip's near side meets an edge on the way,
  // or arrives between two crossings. So it's enough to cover the edges and those stretches.
  for side in polygons.edges(outline) {
    around = side.bounds()
    for index in around.low.y / pitch..around.high.y.ceil_div(pitch) {
      near = max(index * pitch, around.low.y)
      strips[index].add(run_under(side, near, min((index + 1) * pitch, around.high.y)))
      if near == index * pitch { crossings[index].push(run_under(side, near, near).from) }
    }
  }

  for index, edit xs in crossings {
    xs.sort()
    for pair in xs.chunks(2) { strips[index].add(Run { from: pair[0], to: pair[1] }) }
  }

  strips
}

// Returns a run that covers the part of the edge between two values of y.
fn run_under(edge: Edge, near: Int, far: Int) -> Run {
  direction = edge.direction()
  if direction.y == 0 {
    return Run { from: edge.bounds().low.x, to: edge.bounds().high.x }
  }

  rise = direction.y.abs()
  first = (near - edge.from.y).abs() * direction.x
  second = (far - edge.from.y).abs() * direction.x
  Run {
    from: edge.from.x + min(first, second).floor_div(rise),
    to: edge.from.x + max(first, second).ceil_div(rise),
  }
}

// Returns strips that also cover all that's less than `gap` away, as far as `margin` more strips on
// each side.
pub fn widened(strips: [Strip], pitch: Int, gap: Int, margin: Int) -> List<Strip> {
  require pitch > 0, margin <= gap.ceil_div(pitch)

  var wider = List.filled(strips.size + 2 * margin, Strip())
  for offset in -margin..=margin {
    across = max(offset.abs() - 1, 0) * pitch
    along = ceil_sqrt(gap * gap - across * across)
    for index, strip in strips {
      for run in strip.runs {
        wider[index + margin + offset].add(Run { from: run.from - along, to: run.to + along })
      }
    }
  }

  wider
}

fn ceil_sqrt(square: Int) -> Int {
  root = square.isqrt()
  if root * root == square { root } else { root + 1 }
}
