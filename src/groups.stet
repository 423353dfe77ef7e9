// Says where each piece of a matched cluster may go, given those that are already down. Wherever in
// its windows a piece is put, the rest can still be matched, so laying out never has to go back.
import ./geometry { Axis, Point }
import ./job { Job }
import ./matching { Matched }
import ./pieces { Facing }
import ./spans { Span, Window }

// Row a and column b say how much further on node b may be than node a, if there's a limit.
type Limits = List<List<Int?>>

// Its nodes are positions in `pieces`, and then one more for the cloth's corner.
pub type Group {
  pub readonly pieces: List<Size>,
  pub readonly facing: Facing,
  repeat: Point,
  along: Limits,
  across: Limits,
}

pub fn Group.new(job: Job, matched: Matched) -> Group {
  node_count = matched.cluster.members.size + 1
  Group {
    pieces: matched.cluster.members,
    facing: :forward,
    repeat: job.cloth.repeat,
    along: List.filled_by(node_count, node => matched.solution.along.furthest_from(node)),
    across: List.filled_by(node_count, node => matched.solution.across.furthest_from(node)),
  }
}

// Returns the group as it looks when the whole cloth is turned end for end.
pub fn Group.turned(self, job: Job) -> Group {
  sizes = @pieces.map(piece => job.pieces[piece].size) + [Point(0, job.cloth.width)]
  Group {
    ..self,
    facing: @facing.opposite(),
    along: turned_limits(@along, sizes.map(size => size.x)),
    across: turned_limits(@across, sizes.map(size => size.y)),
  }
}

// Turning reverses each distance, and makes a node's far side its near one.
fn turned_limits(limits: Limits, sizes: [Int]) -> Limits {
  List.filled_by(sizes.size, from => {
    List.filled_by(sizes.size, to => limits[to][from].map(most => most + sizes[from] - sizes[to]))
  })
}

// A piece that's down, and where it is once whole repeats are taken away.
pub data Pin { node: Size, phase: Point }

// Where a piece's corner may go.
pub data Windows { along: Window, across: Window }

pub fn Windows.pin(self, node: Size, corner: Point) -> Pin {
  Pin { node, phase: Point(@along.phase_of(corner.x), @across.phase_of(corner.y)) }
}

pub fn Group.windows(self, node: Size, pins: [Pin]) -> Windows {
  all_pins = pins + [Pin { node: @pieces.size, phase: Point(0, 0) }]
  Windows { along: @window(node, all_pins, :along), across: @window(node, all_pins, :across) }
}

fn Group.window(self, node: Size, pins: [Pin], axis: Axis) -> Window {
  limits = if axis is :along { @along } else { @across }
  var allowed: Span? = none
  for pin in pins {
    behind = limits[node][pin.node] else continue
    ahead = limits[pin.node][node] else panic("links come in pairs")
    span = Span(-behind, ahead).shifted(pin.phase.on(axis))
    so_far = allowed else span
    allowed = Span(max(so_far.low, span.low), min(so_far.high, span.high))
  }

  repeat = @repeat.on(axis)
  Window { span: allowed else Span(0, repeat - 1), repeat }
}
