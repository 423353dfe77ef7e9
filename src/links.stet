// Limits on how far apart things may be along one axis, and what follows from chains of them.
import ./spans { Span }

// Node `to` is at most `most` further on than node `from`. `source` says who asked for that.
data Link { from: Size, to: Size, most: Int, source: Size }

pub type Links { node_count: Size, links: List<Link> = [] }

pub fn Links.new(node_count: Size) -> Links { Links { node_count } }

// Keeps the distance from one node to another within a span. The span has to meet `between`'s, or
// no positions would satisfy the links. Sources have to be added in rising order.
pub fn Links.add(edit self, from: Size, to: Size, span: Span, source: Size) {
  @links.push(Link { from, to, most: span.high, source })
  @links.push(Link { from: to, to: from, most: -span.low, source })
}

// Takes back the links from this source and all later ones.
pub fn Links.undo_from(edit self, source: Size) {
  while @links.last() is some(link) and link.source >= source { _ = @links.pop() }
}

// How far on a node can be, and the last link in the chain that stops it there.
data Reach { most: Int, by: Link? }

// This is Bellman-Ford. Sweeping both ways settles a long chain in a pass or two.
fn Links.reaches(self, start: Size) -> List<Reach?> {
  var reaches = List<Reach?>.filled(@node_count, none)
  reaches[start] = Reach { most: 0, by: none }
  for _ in 0..@node_count {
    var has_changed = false
    for link in reverse @links { has_changed = tighten(edit reaches, link) or has_changed }
    for link in @links { has_changed = tighten(edit reaches, link) or has_changed }
    if not has_changed { return reaches }
  }

  panic("the links contradict each other")
}

fn tighten(edit reaches: [Reach?], link: Link) -> Bool {
  before = reaches[link.from] else return false
  most = before.most + link.most
  if reaches[link.to] is some(known) and known.most <= most { return false }
  reaches[link.to] = Reach { most, by: link }
  true
}

// Returns how much further on than `start` each node can be, or none where nothing limits it.
pub fn Links.furthest_from(self, start: Size) -> List<Int?> {
  @reaches(start).map(reach => reach?.most)
}

// Every distance in `span` is possible. The links from `sources` are enough to rule out the others.
pub data Leeway { span: Span, sources: List<Size> }

// Returns none if no chain of links joins the two nodes.
pub fn Links.between(self, from: Size, to: Size) -> Leeway? {
  var sources = List<Size>()
  high = try @follow_chain(from, to, edit sources)
  low = -(try @follow_chain(to, from, edit sources))
  Leeway { span: Span(low, high), sources }
}

fn Links.follow_chain(self, from: Size, to: Size, edit sources: List<Size>) -> Int? {
  reaches = @reaches(from)
  var node = to
  while reaches[node]?.by is some(link) {
    sources.push(link.source)
    node = link.from
  }

  reaches[to]?.most
}

test "leeway adds up along a chain, and the tightest chain counts" {
  var links = Links(4)
  links.add(0, 1, Span(9, 11), 0)
  links.add(1, 2, Span(4, 6), 1)
  links.add(2, 0, Span(-20, -16), 2)
  expect links.between(0, 2) == Leeway { span: Span(16, 17), sources: [1, 0, 2] }
  expect links.between(1, 1) == Leeway { span: Span(0, 0), sources: [] }
  expect links.between(0, 3) is none
  expect links.furthest_from(1) == [-10, 0, 6, none]

  links.undo_from(2)
  expect links.between(0, 2)?.span == Span(13, 17)
}
