// Draws a layout as an SVG image. The cloth is seen from its face, with its cut end on the left.
import markup
import ./geometry { Bounds, Point }
import ./job { Flaw, Job, PiecePoint }
import ./labels { Label, fit_label }
import ./layout { Layout, landing }
import ./lengths { length_text, round_number_up_to, ticks_per_unit }
import ./marks { disc_middles, disc_radius }
import ./report { length_line, match_text, waste_line, with_unit }

// These are in pixels.
const left = 60.0
const top = 130.0
const cloth_height = 800.0
const max_cloth_length = 20_000.0
const min_page_width = 960.0  // This leaves room for the title.
const line_height = 20.0
const text_size = 14.0
const label_size = 15.0
const main_line_width = 2.0
const hatch_spacing = 6.0

const colors: [Str] = ["#9cc3e6", "#f2b8a0", "#a9d6a5", "#e3cf7f", "#c9b3e0", "#8fd3cd", "#f0b3c9"]

// `scale` is in pixels for each tick.
type Page { layout: read Layout, scale: F64 }

fn Page.x(self, ticks: Int) -> F64 { left + F64(ticks) * @scale }

fn Page.y(self, ticks: Int) -> F64 { top + F64(ticks) * @scale }

fn px(pixels: F64) -> Text { pixels.to_fixed(2) }

pub fn draw(layout: Layout) -> Text {
  width = layout.job.cloth.width
  page = Page {
    layout,
    scale: min(cloth_height / F64(width), max_cloth_length / F64(layout.length)),
  }

  points = numbered_points(layout.job)
  labels = List.filled_by(layout.placements.size, index => page.fitted_label(index, points))
  names = List.filled_by(labels.size, index => page.name_and_arrow(index, labels[index]))
  all_marks = page.marks(points, labels)
  right = all_marks.map(mark => mark.disc.x).max() else 0.0

  heading = summary(layout)
  notes = footnotes(layout)
  notes_top = page.y(width) + 2.0 * line_height
  drawing_width = max(page.x(layout.length), right) + left
  page_width = px(max(max(drawing_width, paragraph_end(heading + notes)), min_page_width))
  page_height = px(notes_top + F64(notes.size) * line_height)

  image: Html = """
    <svg xmlns="http://www.w3.org/2000/svg" width="{page_width}" height="{page_height}"
      viewBox="0 0 {page_width} {page_height}" font-family="sans-serif" font-size="{text_size}">
    <rect width="100%" height="100%" fill="white"/>
    <text x="{left}" y="36" font-size="22" font-weight="bold">Cutting diagram</text>
    {paragraph(heading, 62.0)}{page.cloth()}{page.rulers()}{names}
    {all_marks.filter_map(pointer)}{all_marks.map(disc)}
    {paragraph(notes, notes_top)}</svg>

    """
  image.xml()
}

fn summary(layout: Layout) -> List<Text> {
  job = layout.job
  repeat =
    "{with_unit(job, job.cloth.repeat.x)} along by {with_unit(job, job.cloth.repeat.y)} across"
  nap = if job.cloth.has_nap { "The nap runs with the arrows" } else { "No nap" }
  limits = "Gap: {with_unit(job, job.gap)}. Tolerance: {with_unit(job, job.tolerance)}"
  var lines: List<Text> = [
    "{length_line(layout)}. {waste_line(layout)}.",
    "Check: {repeat}. {limits}. {nap}.",
  ]
  if job.cloth.check is some(check) {
    lines.push(
      "Blue lines: a main bar lies {with_unit(job, check.x)} from the cut end, and a main stripe"
        + " {with_unit(job, check.y)} from the top selvage."
    )
  }

  lines
}

fn footnotes(layout: Layout) -> List<Text> {
  job = layout.job
  marked = if job.places.is_empty() { "paired" } else { "paired and placed" }
  var lines: List<Text> = [
    "Cut in one layer, face up. Arrows show the grain, and numbers show the {marked} points.",
  ]
  for index in job.match_indexes() { lines.push("{index + 1}. {match_text(job.match_at(index))}") }
  for flaw in shown_flaws(layout) {
    lines.push("Flaw from {length_text(flaw.from)} to {with_unit(job, flaw.to)}")
  }

  lines
}

// No flaw reaches past the end of the last piece, unless it's wholly beyond it.
fn shown_flaws(layout: Layout) -> List<Flaw> {
  layout.job.flaws.filter(flaw => flaw.from < layout.length)
}

fn paragraph(lines: [Text], first_y: F64) -> List<Html> {
  var texts = List<Html>()
  for index, line in lines {
    texts.push("<text x='{left}' y='{px(first_y + F64(index) * line_height)}'>{line}</text>\n")
  }

  texts
}

// Estimates where the longest line ends, taking a character as 0.6 of the font's size.
fn paragraph_end(lines: [Text]) -> F64 {
  longest = lines.map(line => line.char_count()).max() else 0
  (left + 0.6 * text_size * F64(longest)).ceil()
}

// This part is in the job's own units, so that the outlines are exact.
fn Page.cloth(self) -> Html {
  unit = @scale * F64(ticks_per_unit)
  outlines = List.filled_by(@layout.placements.size, index => @outline(index))
  """
    <g transform="translate({left} {top}) scale({unit})" stroke-width="{1.0 / unit}">
    {@check_pattern()}
    <rect width="{length_text(@layout.length)}" height="{length_text(@layout.job.cloth.width)}"
      fill="url(#check)" stroke="#654"/>
    {@hatching(hatch_spacing / unit)}{outlines}</g>

    """
}

fn Page.check_pattern(self) -> Html {
  repeat = @layout.job.cloth.repeat
  (along, across) = (length_text(repeat.x), length_text(repeat.y))
  bands: Html = """
    <rect width="{length_text(repeat.x / 2)}" height="{across}" fill="#654" opacity="0.12"/>
    <rect width="{along}" height="{length_text(repeat.y / 2)}" fill="#654" opacity="0.12"/>
    """
  check = @layout.job.cloth.check else {
    return """
      <pattern id="check" patternUnits="userSpaceOnUse" width="{along}" height="{across}">
      {bands}
      </pattern>
      """
  }

  // The pattern is moved so that the main bar and stripe run down the middles of its bands.
  middle = Point(repeat.x / 4, repeat.y / 4)
  corner = check.minus(middle)
  (bar, stripe) = (length_text(middle.x), length_text(middle.y))
  """
    <pattern id="check" patternUnits="userSpaceOnUse" width="{along}" height="{across}"
      x="{length_text(corner.x.floor_mod(repeat.x))}"
      y="{length_text(corner.y.floor_mod(repeat.y))}">
    {bands}
    <line x1="{bar}" y1="0" x2="{bar}" y2="{across}" stroke="#14b"
      stroke-width="{@main_stroke(repeat.x)}"/>
    <line x1="0" y1="{stripe}" x2="{along}" y2="{stripe}" stroke="#14b"
      stroke-width="{@main_stroke(repeat.y)}"/>
    </pattern>
    """
}

// On a fine check the lines are thinner, so that they don't run together.
fn Page.main_stroke(self, repeat: Int) -> Text {
  length_text(min(@ticks(main_line_width), repeat.ceil_div(8)))
}

// The lines are slanted and red, unlike the check's, and the border keeps a thin flaw in sight.
// `spacing` is in the job's units.
fn Page.hatching(self, spacing: F64) -> List<Html> {
  flaws = shown_flaws(@layout)
  if flaws.is_empty() { return [] }

  var parts = List<Html>()
  parts.push("""
    <pattern id="flaw" patternUnits="userSpaceOnUse" width="{spacing}" height="{spacing}"
      patternTransform="rotate(45)">
    <line x1="{spacing / 2.0}" y1="0" x2="{spacing / 2.0}" y2="{spacing}" stroke="#d21"
      stroke-width="{spacing / 3.0}"/>
    </pattern>

    """)
  for flaw in flaws {
    parts.push("""
      <rect x="{length_text(flaw.from)}" width="{length_text(flaw.to - flaw.from)}"
        height="{length_text(@layout.job.cloth.width)}" fill="url(#flaw)" stroke="#d21"/>

      """)
  }

  parts
}

fn Page.corners(self, index: Size) -> List<Point> {
  @layout.job.pieces[index].outline_at(@layout.placements[index])
}

fn Page.outline(self, index: Size) -> Html {
  points = @corners(index).map(corner => "{length_text(corner.x)},{length_text(corner.y)}")
  """
    <polygon points="{points.join(" ")}" fill="{colors[index % colors.size]}" fill-opacity="0.65"
      stroke="black"><title>{@layout.job.pieces[index].name}</title></polygon>

    """
}

fn Page.rulers(self) -> List<Html> {
  step = round_number_up_to(@ticks(120.0))
  var marks = List<Html>()
  for at in 0..=@layout.length by step {
    x = px(@x(at))
    marks.push("""
      <line x1="{x}" y1="{top - 6.0}" x2="{x}" y2="{top}" stroke="#654"/>
      <text x="{x}" y="{top - 10.0}" font-size="11" text-anchor="middle">{length_text(at)}</text>

      """)
  }

  for at in 0..=@layout.job.cloth.width by step {
    y = px(@y(at))
    marks.push("""
      <line x1="{left - 6.0}" y1="{y}" x2="{left}" y2="{y}" stroke="#654"/>
      <text x="{left - 10.0}" y="{y}" dy="4" font-size="11"
        text-anchor="end">{length_text(at)}</text>

      """)
  }

  marks
}

fn Page.ticks(self, pixels: F64) -> Int {
  (pixels / @scale).ceil().to_int() else panic("the scale is positive")
}

// A paired or placed point, and the number of its seam or place.
data Numbered { number: Int, point: PiecePoint }

fn numbered_points(job: Job) -> List<Numbered> {
  job.match_indexes().flat_map(index => {
    points: List<PiecePoint> = match job.match_at(index) {
      :seam(seam) => [seam.first, seam.second]
      :place(place) => [place.point]
    }

    points.map(point => Numbered { number: index + 1, point })
  })
}

fn Page.fitted_label(self, index: Size, points: [Numbered]) -> Label {
  job = @layout.job
  piece = job.pieces[index]
  on_piece = points.filter(each => each.point.piece == index)
  landings = on_piece.map(each => landing(job, @layout.placements, each.point))
  fit_label(@corners(index), landings, piece.name.char_count(), @ticks(label_size))
}

fn Page.name_and_arrow(self, index: Size, label: Label) -> Html {
  piece = @layout.job.pieces[index]
  box = label.box
  (x, y) = (px(@x(label.name_middle().x)), px(@y(label.name_middle().y)))
  font_size = F64(label.font_size) * @scale
  is_forward = piece.grain_at(@layout.placements[index]).direction().x > 0
  (tail, tip) = if is_forward { (box.low.x, box.high.x) } else { (box.high.x, box.low.x) }
  """
    <text transform="translate({x} {y}) rotate({if label.is_sideways { -90 } else { 0 }})"
      dy="0.35em" font-size="{px(font_size)}" text-anchor="middle">{piece.name}</text>
    {arrow(@x(tail), @x(tip), @y(label.arrow_middle().y), font_size / 4.0)}
    """
}

fn arrow(tail: F64, tip: F64, y: F64, spread: F64) -> Html {
  barb = if tail < tip { tip - 2.0 * spread } else { tip + 2.0 * spread }
  path = [(tail, y), (tip, y), (barb, y - spread), (barb, y + spread), (tip, y)]
  points = path.map(point => "{px(point.0)},{px(point.1)}").join(" ")
  "<polyline points='{points}' stroke='black'/>\n"
}

// A place on the page, in pixels.
data Spot { x: F64, y: F64 }

// A numbered point, and the middle of the disc that holds its number.
data Mark { number: Int, name: Text, point: Spot, disc: Spot }

fn Page.marks(self, points: [Numbered], labels: [Label]) -> List<Mark> {
  job = @layout.job
  landings = points.map(each => landing(job, @layout.placements, each.point))
  pixels = landings.map(at => @pixel_at(at))
  boxes =
    labels.map(label => Bounds { low: @pixel_at(label.box.low), high: @pixel_at(label.box.high) })
  middles = disc_middles(pixels, boxes, @whole_pixels(job.cloth.width))
  List.filled_by(points.size, i => {
    point = Spot { x: @x(landings[i].x), y: @y(landings[i].y) }
    aside = Spot { x: left + F64(middles[i].x), y: top + F64(middles[i].y) }
    Mark {
      number: points[i].number,
      name: points[i].point.name,
      point,
      disc: if middles[i] == pixels[i] { point } else { aside },
    }
  })
}

fn Page.pixel_at(self, point: Point) -> Point {
  Point(@whole_pixels(point.x), @whole_pixels(point.y))
}

fn Page.whole_pixels(self, ticks: Int) -> Int {
  (F64(ticks) * @scale).round().to_int() else panic("the scale is finite")
}

// If a number isn't on its point, a line leads from it to a dot there.
fn pointer(mark: Mark) -> Html? {
  if mark.disc == mark.point { return none }
  (x, y) = (px(mark.point.x), px(mark.point.y))
  line: Html = """
    <path d="M {px(mark.disc.x)},{px(mark.disc.y)} L {x},{y}" stroke="#a12"/>
    <circle cx="{x}" cy="{y}" r="1.5" fill="#a12"/>

    """
  line
}

fn disc(mark: Mark) -> Html {
  (x, y) = (px(mark.disc.x), px(mark.disc.y))
  """
    <circle cx="{x}" cy="{y}" r="{disc_radius}" fill="#a12"><title>{mark.name}</title></circle>
    <text x="{x}" y="{y}" dy="0.35em" font-size="10" text-anchor="middle"
      fill="white">{mark.number}</text>

    """
}
