// Finds room inside a piece for its name, with a grain arrow below it.
import ./geometry { Bounds, Point }
import ./polygons

// `box` holds the name and the arrow. A sideways name reads upward, to fit a narrow piece.
pub data Label { box: Bounds, font_size: Int, is_sideways: Bool }

pub fn Label.name_middle(self) -> Point {
  Point((@box.low.x + @box.high.x) / 2, (@box.low.y + @box.high.y - @font_size) / 2)
}

pub fn Label.arrow_middle(self) -> Point { Point(@name_middle().x, @box.high.y - @font_size / 3) }

const grid_steps = 20

// Shrinks the label until it fits, clear of the marks. If it never does, it overhangs.
pub fn fit_label(outline: [Point], marks: [Point], letters: Int, full_size: Int) -> Label {
  spots = grid_spots(outline)
  for percent in [100, 85, 70, 55, 40] {
    for is_sideways in [false, true] {
      for spot in spots {
        label = label_at(spot, letters, full_size * percent / 100, is_sideways)
        is_clear = marks.all(mark => label.box.is_far_from(Bounds.at(mark), full_size * 2 / 3))
        if is_clear and not meets_outline(label.box, outline) { return label }
      }
    }
  }

  overhanging_label(outline, letters, full_size * 55 / 100)
}

// The middles of the name and the arrow stay on the piece, however small that makes them, so that
// they can't be taken for a neighbor's.
fn overhanging_label(outline: [Point], letters: Int, largest: Int) -> Label {
  spots = row_middles(outline)
  var font_size = largest
  while font_size > 0 {
    margin = Point(font_size.ceil_div(8), font_size.ceil_div(8))
    for spot in spots {
      label = label_at(spot, letters, font_size, false)
      core = Bounds {
        low: label.name_middle().minus(margin),
        high: label.arrow_middle().plus(margin),
      }

      if not meets_outline(core, outline) { return label }
    }

    font_size = font_size * 3 / 4
  }

  label_at(outline[0], letters, largest, false)  // The piece is only a few ticks wide.
}

fn grid_spots(outline: [Point]) -> List<Point> {
  around = polygons.bounds(outline)
  size = around.high.minus(around.low)
  var spots = List<Point>()
  for column in 1..grid_steps {
    for row in 1..grid_steps {
      spot = around.low.plus(Point(size.x * column / grid_steps, size.y * row / grid_steps))
      if polygons.contains(outline, spot) { spots.push(spot) }
    }
  }

  from_middle(spots, around)
}

// A thin piece may slip between all the spots of the grid, but not between its rows.
fn row_middles(outline: [Point]) -> List<Point> {
  around = polygons.bounds(outline)
  var spots = List<Point>()
  for row in 1..grid_steps {
    y = around.low.y + (around.high.y - around.low.y) * row / grid_steps
    spots.append(polygons.middles_inside(outline, y))
  }

  from_middle(spots, around)
}

fn from_middle(spots: [Point], around: Bounds) -> List<Point> {
  size = around.high.minus(around.low)
  middle = around.low.plus(Point(size.x / 2, size.y / 2))
  spots.sorted_by(spot => spot.minus(middle).dot(spot.minus(middle)))
}

fn label_at(middle: Point, letters: Int, font_size: Int, is_sideways: Bool) -> Label {
  half_name = max(letters, 4) * font_size * 3 / 10  // A letter is about 0.6 of the font's size.
  half = if is_sideways {
    Point(font_size, half_name + font_size / 2)
  } else {
    Point(half_name, font_size)
  }

  Label { box: Bounds { low: middle.minus(half), high: middle.plus(half) }, font_size, is_sideways }
}

fn meets_outline(box: Bounds, outline: [Point]) -> Bool {
  frame =
    polygons.edges([box.low, Point(box.high.x, box.low.y), box.high, Point(box.low.x, box.high.y)])
  polygons.edges(outline).any(side => {
    starts_inside = not box.is_far_from(Bounds.at(side.from), 0)
    starts_inside or (not box.is_far_from(side.bounds(), 0) and frame.any(edge => edge.meets(side)))
  })
}
