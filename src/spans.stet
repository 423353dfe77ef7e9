// Ranges of positions, on cloth where moving by a whole repeat changes nothing.

// Both ends are included.
pub data Span { low: Int, high: Int } where low <= high

pub fn Span.new(low: Int, high: Int) -> Span { Span { low, high } }

pub fn Span.shifted(self, distance: Int) -> Span { Span(@low + distance, @high + distance) }

// Returns true if the span reaches every part of the check, and so rules nothing out.
pub fn Span.covers(self, repeat: Int) -> Bool { @high - @low + 1 >= repeat }

// Returns the first and last numbers of repeats by which this span can be shifted to meet the
// other. If there are none, the last is below the first.
pub fn Span.shifts_to_meet(self, other: Span, repeat: Int) -> (Int, Int) {
  require repeat > 0
  claim every count: Int {
    (result.0 <= count <= result.1)
      == (@low + count * repeat <= other.high and other.low <= @high + count * repeat)
  }

  (-(@high - other.low).floor_div(repeat), (other.high - @low).floor_div(repeat))
}

// A span, and its copies in every other repeat.
pub data Window { span: Span, repeat: Int } where repeat > 0

// Returns the first position from the span's start that's on the same part of the check.
pub fn Window.phase_of(self, position: Int) -> Int {
  @span.low + (position - @span.low).floor_mod(@repeat)
}

pub fn Window.first_from(self, position: Int) -> Int {
  phase = @phase_of(position)
  if phase <= @span.high { position } else { position + @span.low + @repeat - phase }
}

pub fn Window.last_up_to(self, position: Int) -> Int {
  position - max(@phase_of(position) - @span.high, 0)
}

test "a window finds the nearest position on each side" {
  (low, spread, position) = (each(-7, 0, 3), each(0..6), each(-6..7))
  window = Window { span: Span(low, low + spread), repeat: 5 }
  var allowed = List<Int>()
  for count in -5..5 {
    for phase in low..=low + spread { allowed.push(phase + 5 * count) }
  }

  expect window.first_from(position) == allowed.filter(other => other >= position).min()
  expect window.last_up_to(position) == allowed.filter(other => other <= position).max()
}
