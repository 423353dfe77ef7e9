import random
import ./job { Flaw }
import ./lanes { Lanes }
import ./pieces { Piece }
import ./polygons
import ./samples { piece_of, random_star, rectangle }
import ./shapes { Shapes }
import ./spans { Span, Window }

const any_position = Window { span: Span(0, 0), repeat: 1 }
const anywhere = Windows { along: any_position, across: any_position }

pub fn board_with_lanes(width: Int, gap: Int) -> Board {
  grid = Grid(width, gap)
  Board(grid, :by_lanes(Lanes(grid)))
}

fn Board.shape_of(self, outline: [Point], flaws: [Flaw] = []) -> Shape {
  Shapes(@grid, [copy outline], flaws).by_kind[0]
}

fn Board.add(edit self, piece: Piece, windows: Windows = anywhere, side: Side = :near) -> Point {
  shape = @shape_of(piece.outline)
  corner = @find_room(shape, windows, side)
  @put(shape, corner)
  corner
}

test "rectangles fit exactly, even between lanes" {
  var board = board_with_lanes(100_013, 7)
  corners = List.filled_by(4, _ => board.add(rectangle(500, 33_333)))
  expect corners == [Point(0, 0), Point(0, 33_340), Point(0, 66_680), Point(507, 0)]
}

test "a small piece goes into a large one's hollow" {
  var board = board_with_lanes(30, 2)
  _ = board.add(piece_of([
    (0, 0),
    (10, 0),
    (10, 20),
    (20, 20),
    (20, 0),
    (30, 0),
    (30, 30),
    (0, 30),
  ]))
  expect board.add(rectangle(7, 18)) == Point(32, 0)
  expect board.add(rectangle(6, 18)) == Point(12, 0)
}

test "a piece keeps to its windows, and to the side that it's asked to" {
  var board = board_with_lanes(100, 0)
  windows = Windows {
    along: Window { span: Span(-3, -2), repeat: 10 },
    across: Window { span: Span(4, 5), repeat: 9 },
  }

  expect board.add(rectangle(20, 20), windows) == Point(7, 4)
  expect board.add(rectangle(20, 20), windows, side: :far) == Point(7, 77)
}

test "a gap may be far wider than the cloth" {
  var board = board_with_lanes(10, 100_000_000)
  expect List.filled_by(2, _ => board.add(rectangle(3, 3))) == [Point(0, 0), Point(100_000_003, 0)]
}

test "pieces stay on the cloth and a gap apart, by exact geometry" (seed: u32) {
  var rng = random.new(seed)
  (width, gap) = (rng.between(200, 6000), rng.below(3) * rng.below(30))
  var board = board_with_lanes(width, gap), placed = List<List<Point>>()
  for _ in 0..6 {
    piece = random_star(edit rng, width / 3)
    corner = board.add(piece, side: Side.all[rng.below(2)])
    outline = piece.outline.map(point => point.plus(corner))
    expect outline.all(point => point.x >= 0 and 0 <= point.y <= width)
    expect placed.all(other => polygons.are_apart(outline, other, gap))
    placed.push(outline)
  }
}

test "a piece takes the first good stretch that's long enough, and keeps no gap from a flaw" {
  var board = board_with_lanes(10, 2)
  flaws = [(40, 45), (0, 3), (22, 26), (12, 20), (24, 30)].map(((from, to)) => Flaw { from, to })
  corners = [10, 10, 9, 1].map(length => {
    shape = board.shape_of(rectangle(length, 10).outline, flaws)
    corner = board.find_room(shape, anywhere, :near)
    board.put(shape, corner)
    corner.x
  })

  expect corners == [30, 45, 3, 20]
}

test "a stretch is passed over if the piece only fits it outside its window" {
  var board = board_with_lanes(10, 0)
  shape = board.shape_of(
    rectangle(8, 10).outline,
    [(0, 1), (12, 13), (29, 30)].map(((from, to)) => { Flaw { from, to } }),
  )

  (phase, x) = each((4, 4), (5, 15), (0, 20), (1, 1))
  windows = Windows { ..anywhere, along: Window { span: Span(phase, phase), repeat: 10 } }
  expect board.find_room(shape, windows, :near) == Point(x, 0)
}

test "a board finds just the same room by its clashes as by its lanes" (seed: u32) {
  var rng = random.new(seed)
  (width, gap) =
    (each(rng.between(200, 300), rng.between(1400, 4000)), rng.below(3) * rng.below(30))
  flaws = List.filled_by(rng.below(3), i => Flaw { from: width * i / 2, to: width * i / 2 + 9 })
  outlines = List.filled_by(2, _ => random_star(edit rng, width / (3 + rng.below(2))).outline)
    + [rectangle(rng.between(1, 100), rng.between(1, width)).outline]
  shapes = Shapes(Grid(width, gap), outlines, flaws)
  var by_lanes = board_with_lanes(width, gap)
  var by_clashes = Board(shapes.grid, Finder.cheaper(shapes, 10, 1000))
  expect by_clashes.finder is :by_clashes(_)

  for _ in 0..10 {
    (shape, side) = (shapes.by_kind[rng.below(3)], Side.all[rng.below(2)])
    along = Window { span: Span(0, rng.below(20)), repeat: 1 + rng.below(60) }
    windows = Windows { ..anywhere, along }
    corner = by_lanes.find_room(shape, windows, side)
    expect by_clashes.find_room(shape, windows, side) == corner
    by_lanes.put(shape, corner)
    by_clashes.put(shape, corner)
  }
}
