import random
import ./layout { Layout }
import ./pieces { Placement }
import ./samples { at }
import ./small_worlds { small_job }

test "pieces that go anywhere in their windows, in any order, all match" (seed: u32) {
  job = small_job(seed)
  all_matched = matching.match_all(job) catch _ { return }
  var rng = random.new(seed)
  var placements = List.filled(job.pieces.size, at(0, 0))
  for matched in all_matched {
    is_placed = job.places.any(place => matched.cluster.members.has(place.point.piece))
    is_turned = not job.cloth.has_nap and not is_placed and rng.chance(0.5)
    group = if is_turned { Group(job, matched).turned(job) } else { Group(job, matched) }
    var order = List.filled_by(group.pieces.size, node => Size(node)), pins = List<Pin>()
    rng.shuffle(edit order)
    for node in order {
      piece = group.pieces[node]
      windows = group.windows(node, pins)
      room = job.cloth.width - job.pieces[piece].size.y
      ys = List.filled_by(room + 1, y => y).filter(y => windows.across.first_from(y) == y)
      corner = Point(
        windows.along.first_from(100 * piece + rng.below(10)),
        rng.choice(ys) else panic("the window misses the cloth"),
      )
      pins.push(windows.pin(node, corner))
      placements[piece] = Placement { corner, facing: group.facing }
    }
  }

  expect Layout.checked(job, placements).placements == placements
}
