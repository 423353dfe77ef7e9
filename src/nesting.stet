// Lays out all of a job's pieces, one after another in a given order.
import ./board { Board, Side }
import ./finders { Finder }
import ./groups { Group, Pin }
import ./job { Job }
import ./matching { Matched }
import ./geometry { Point }
import ./pieces { Placement }
import ./shapes { Grid, Shapes }

// Something as it is when its group lies as it was matched, and when that's turned end for end.
data BothWays<T> { straight: T, turned: T }

fn BothWays.get(self, is_turned: Bool) -> read T {
  if is_turned { @turned } else { @straight }
}

// The piece to lay next, as a group and one of its nodes.
pub data Step { group: Size, node: Size, side: Side = :near }

// All that decides a layout. `is_turned` and `starts` have an entry for each group. A group's first
// piece goes no nearer the cut end than its start.
pub data Recipe { steps: List<Step>, is_turned: List<Bool>, starts: List<Int> }

// A recipe, and the corner that each of its steps led to.
pub data Nest { recipe: Recipe, corners: List<Point> = [], length: Int = 0 }

pub type Nester {
  pub readonly job: Job,
  pub readonly may_turn: List<Bool>,  // This has an entry for each group.
  groups: List<BothWays<Group>>,
  flaw_ends: List<Int>,               // These are in order along the cloth.
  kinds: List<BothWays<List<Size>>>,  // These have the kind of each node's shape.
  shapes: Shapes,
}

pub fn Nester.new(job: Job, matches: [Matched]) -> Nester {
  may_turn = matches.map(matched => {
    not job.cloth.has_nap
      and not matched.cluster.matches.any(index => job.match_at(index) is :place(_))
  })

  groups = List.filled_by(matches.size, index => {
    straight = Group(job, matches[index])
    BothWays { straight, turned: if may_turn[index] { straight.turned(job) } else { straight } }
  })

  var outlines = Map<List<Point>, Size>()
  kinds = groups.map(group => BothWays {
    straight: kinds_of(job, group.straight, edit outlines),
    turned: kinds_of(job, group.turned, edit outlines),
  })

  shapes = Shapes(Grid(job.cloth.width, job.gap), outlines.keys(), job.flaws)
  Nester {
    job,
    may_turn,
    groups,
    flaw_ends: job.flaws.map(flaw => flaw.to).sorted(),
    kinds,
    shapes,
  }
}

// Pieces that lie with the same outline are of one kind. This adds any outline that's new.
fn kinds_of(job: Job, group: Group, edit outlines: Map<List<Point>, Size>) -> List<Size> {
  placement = Placement { corner: Point(0, 0), facing: group.facing }
  group.pieces.map(piece => {
    outlines.get_or_insert(job.pieces[piece].outline_at(placement), outlines.size)
  })
}

pub fn Nester.board_for(self, tries: Size) -> Board {
  Board(@shapes.grid, Finder.cheaper(@shapes, @job.pieces.size, tries))
}

fn Nester.piece_index(self, step: Step) -> Size { @groups[step.group].straight.pieces[step.node] }

pub fn Nester.size_of(self, step: Step) -> Point { @job.pieces[@piece_index(step)].size }

// Returns the far edges of the flaws that come before the layout's end.
pub fn Nester.flaws_passed(self, nest: Nest) -> [Int] {
  @flaw_ends[..@flaw_ends.partition_point(end => end < nest.length)]
}

pub fn Nester.largest_first(self) -> Recipe {
  var steps = List<Step>()
  for group, ways in @groups {
    for node in 0..ways.straight.pieces.size { steps.push(Step { group, node }) }
  }

  steps.sort_by(step => -@size_of(step).x * @size_of(step).y)
  Recipe {
    steps,
    is_turned: List.filled(@groups.size, false),
    starts: List.filled(@groups.size, 0),
  }
}

// Returns none as soon as the layout is longer than `max_length`. `known` has the corners of the
// first steps, if they've been found before. The board is only scratch space.
pub fn Nester.lay_out(
  self,
  edit board: Board,
  recipe: Recipe,
  known: [Point] = [],
  max_length: Int = Int.max_value(),
) -> Nest? {
  board.clear()
  var nest = Nest { recipe }, pins = List.filled(@groups.size, List<Pin>())
  for at, step in recipe.steps {
    is_turned = recipe.is_turned[step.group]
    shape = @shapes.by_kind[@kinds[step.group].get(is_turned)[step.node]]
    windows = @groups[step.group].get(is_turned).windows(step.node, pins[step.group])
    start = if pins[step.group].is_empty() { recipe.starts[step.group] } else { 0 }
    corner = known.get(at) else board.find_room(shape, windows, step.side, start)
    nest.length = max(nest.length, corner.x + @size_of(step).x)
    if nest.length > max_length { return none }

    board.put(shape, corner)
    pins[step.group].push(windows.pin(step.node, corner))
    nest.corners.push(corner)
  }

  nest
}

// Returns the corners of the first steps that another recipe takes in just the same way.
pub fn Nest.corners_shared_with(self, other: Recipe) -> [Point] {
  for at, step in @recipe.steps {
    if step != other.steps[at]
        or @recipe.is_turned[step.group] != other.is_turned[step.group]
        or @recipe.starts[step.group] != other.starts[step.group] {
      return @corners[..at]
    }
  }

  @corners
}

// These are in the order of the job's pieces.
pub fn Nester.placements(self, nest: Nest) -> List<Placement> {
  var indexed = List<(Size, Placement)>()
  for at, step in nest.recipe.steps {
    facing = @groups[step.group].get(nest.recipe.is_turned[step.group]).facing
    indexed.push((@piece_index(step), Placement { corner: nest.corners[at], facing }))
  }

  indexed.sorted_by(entry => entry.0).map(entry => entry.1)
}
