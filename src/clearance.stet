// What it means for two outlines to keep clear of each other. This is said of all their points, and
// calls none of the code that measures it, so that a slip there can't hide from the claims.
part proofs/clearance

import ./geometry { Bounds, Edge, Point }

pub spec fn outlines_are_clear(first: [Point], second: [Point], gap: Int) -> Bool {
  every i in 0..first.size {
    every j in 0..second.size { edges_are_clear(side(first, i), side(second, j), gap) }
  }
}

pub spec fn outlines_never_cross(first: [Point], second: [Point]) -> Bool {
  every i in 0..first.size {
    every j in 0..second.size { never_cross(side(first, i), side(second, j)) }
  }
}

pub spec fn points_are_clear(outline: [Point], points: [Point], gap: Int) -> Bool {
  every i in 0..outline.size {
    every point in points { point_is_clear(side(outline, i), point, gap) }
  }
}

pub spec fn side(outline: [Point], index: Int) -> Edge {
  require 0 <= index < outline.size

  Edge { from: outline[index], to: outline[if index == outline.size - 1 { 0 } else { index + 1 }] }
}

// Even with no gap, one edge may not pass through the other.
pub spec fn edges_are_clear(a: Edge, b: Edge, gap: Int) -> Bool {
  stay_apart(a, b, gap) and never_cross(a, b)
}

pub spec fn point_is_clear(edge: Edge, point: Point, gap: Int) -> Bool {
  stay_apart(edge, Edge { from: point, to: point }, gap)
}

// A point on each of two edges. They're `first / whole` and `second / whole` of the way along them.
spec data Spots { first: Int, second: Int, whole: Int }

spec fn are_on_edges(at: Spots) -> Bool {
  at.whole > 0 and 0 <= at.first <= at.whole and 0 <= at.second <= at.whole
}

spec fn are_between_ends(at: Spots) -> Bool { 0 < at.first < at.whole and 0 < at.second < at.whole }

spec fn stay_apart(a: Edge, b: Edge, gap: Int) -> Bool {
  every at: Spots {
    if are_on_edges(at) { is_gap_between(a, b, at, gap) }
  }
}

pub spec fn never_cross(a: Edge, b: Edge) -> Bool {
  are_parallel(a, b) or every at: Spots {
    if are_between_ends(at) { not coincide(a, b, at) }
  }
}

spec fn is_gap_between(a: Edge, b: Edge, at: Spots, gap: Int) -> Bool {
  square(apart_along(a, b, at)) + square(apart_across(a, b, at)) >= square(gap * at.whole)
}

spec fn coincide(a: Edge, b: Edge, at: Spots) -> Bool {
  apart_along(a, b, at) == 0 and apart_across(a, b, at) == 0
}

spec fn are_parallel(a: Edge, b: Edge) -> Bool { run(a) * rise(b) == rise(a) * run(b) }

// These two distances are multiplied by `at.whole`, to keep them whole numbers.
spec fn apart_along(a: Edge, b: Edge, at: Spots) -> Int {
  at.whole * (a.from.x - b.from.x) + at.first * run(a) - at.second * run(b)
}

spec fn apart_across(a: Edge, b: Edge, at: Spots) -> Int {
  at.whole * (a.from.y - b.from.y) + at.first * rise(a) - at.second * rise(b)
}

spec fn run(edge: Edge) -> Int { edge.to.x - edge.from.x }

spec fn rise(edge: Edge) -> Int { edge.to.y - edge.from.y }

spec fn square(n: Int) -> Int { n * n }
