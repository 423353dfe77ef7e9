// Finds room for the disc that holds each marked point's number. Positions are in whole pixels from
// the cloth's corner, since a disc is the same size at any scale.
import ./geometry { Bounds, Point }

pub const disc_radius = 8

// Discs whose middles are this far apart don't touch, even after rounding to whole pixels.
const spacing = 2 * disc_radius + 2

// Returns the middle of each point's disc. That's the point itself, unless the disc would hide a
// label or come too near another point. Then it's moved aside, between the selvages.
pub fn disc_middles(points: [Point], labels: [Bounds], cloth_width: Int) -> List<Point> {
  var grid = Grid { last_row: cloth_width / spacing }
  for point in points { grid.fill_around(Bounds.at(point), spacing - 1) }
  for label in labels { grid.fill_around(label, disc_radius) }

  var middles = List<Point>()
  for point in points {
    spot = Bounds.at(point)
    is_alone = points.count(other => not spot.is_far_from(Bounds.at(other), spacing - 1)) == 1
      and labels.all(label => spot.is_far_from(label, disc_radius))
    middles.push(if is_alone { point } else { grid.take_near(point) })
  }

  middles
}

// The places that a disc can be moved to. The columns have no end, so there's always one left.
type Grid { last_row: Int, filled: Set<Point> = Set() }

fn Grid.fill_around(edit self, box: Bounds, margin: Int) {
  for row in (box.low.y - margin).ceil_div(spacing)..=(box.high.y + margin).floor_div(spacing) {
    for column in (box.low.x - margin).ceil_div(spacing)..=(box.high.x + margin).floor_div(
      spacing
    ) {
      @filled.add(Point(column * spacing, row * spacing))
    }
  }
}

fn Grid.take_near(edit self, point: Point) -> Point {
  (column, row) = (max(point.x / spacing, 0), (point.y / spacing).clamp(0, @last_row))
  var reach = 1
  loop {
    free = @ring(column, row, reach).filter(place => not @filled.has(place))
    if free.min_by(place => place.minus(point).dot(place.minus(point))) is some(nearest) {
      @filled.add(nearest)
      return nearest
    }

    reach += 1
  }
}

// Returns the places on the sides of a square that's `reach` places from its middle each way.
fn Grid.ring(self, middle_column: Int, middle_row: Int, reach: Int) -> List<Point> {
  var places = List<Point>()
  for row in max(middle_row - reach, 0)..=min(middle_row + reach, @last_row) {
    step = if (row - middle_row).abs() == reach { 1 } else { 2 * reach }
    for column in middle_column - reach..=middle_column + reach by step {
      if column >= 0 { places.push(Point(column * spacing, row * spacing)) }
    }
  }

  places
}
