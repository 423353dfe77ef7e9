import random { Rng }

// The runs are short and close, so they often fork, join or only touch from one strip to the next.
fn random_strips(edit rng: Rng) -> List<Strip> {
  List.filled_by(1 + rng.below(5), _ => {
    var strip = Strip()
    for _ in 0..rng.below(4) {
      from = rng.below(12)
      strip.add(Run { from, to: from + 1 + rng.below(4) })
    }

    strip
  })
}

fn overlap(moving: [Strip], fixed: [Strip], offset: Int, distance: Int) -> Bool {
  any index, strip in moving {
    fixed.get(index + offset) is some(under) and strip.runs.any(run => {
      under.runs.any(other => run.from + distance < other.to and other.from < run.to + distance)
    })
  }
}

test "clashes agree with comparing every two runs" {
  var rng = random.new(each(0..200))
  (moving, fixed) = (random_strips(edit rng), random_strips(edit rng))
  clashes = Clashes(bands(moving), bands(fixed, -1), Span(-5, 3))
  for offset in -7..7 {
    for distance in -17..17 {
      var clear = distance
      while overlap(moving, fixed, offset + 1, clear) { clear += 1 }
      expect clashes.next_clear(offset, distance) == if clear > distance { clear } else { none }
    }
  }
}
