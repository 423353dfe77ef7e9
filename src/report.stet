// Puts a layout, or the reasons why there's none, into the tailor's words.
import printf
import unicode
import ./job { Job, Match }
import ./layout { Layout, match_miss }
import ./lengths { length_text, ticks_per_unit }
import ./matching { Obstacle }

pub fn with_unit(job: Job, ticks: Int) -> Text { "{length_text(ticks)} {job.unit.name}" }

// The length is rounded up to a hundredth of a unit, so that it's always enough.
fn length_to_cut(layout: Layout) -> Int {
  claim result >= layout.length and 100 * (result - layout.length) < ticks_per_unit

  layout.length.round_up(ticks_per_unit / 100)
}

pub fn length_line(layout: Layout) -> Text {
  length = with_unit(layout.job, length_to_cut(layout))
  "Length used: {length} of cloth {with_unit(layout.job, layout.job.cloth.width)} wide"
}

pub fn waste_line(layout: Layout) -> Text {
  percent = 100.0 * layout.waste_share()
  area = layout.waste_area() / F64(ticks_per_unit * ticks_per_unit)
  "Waste: {percent.to_fixed(1)}% ({area.to_fixed(1)} sq {layout.job.unit.name})"
}

pub fn layout_report(layout: Layout) -> Text {
  var report = lines_text([length_line(layout), waste_line(layout)])
  report += "\n{piece_table(layout)}"
  matches = layout.job.match_indexes()
  (seams, places) = (matches[..layout.job.seams.size], matches[layout.job.seams.size..])
  if not seams.is_empty() { report += "\n{match_table(layout, "Seam", seams)}" }
  if not places.is_empty() { report += "\n{match_table(layout, "Place", places)}" }
  report
}

fn lines_text(lines: [Text]) -> Text {
  lines.map(line => "{printf.replace_control_chars(line)}\n").join("")
}

fn piece_table(layout: Layout) -> Text {
  var rows: List<List<Text>> = [["Piece", "Along", "Across", "Facing"]]
  for index, placement in layout.placements {
    corner = placement.corner
    name = layout.job.pieces[index].name
    rows.push([name, length_text(corner.x), length_text(corner.y), placement.facing.name])
  }

  unicode.format_table(rows, [])
}

fn match_table(layout: Layout, heading: Str, matches: [Size]) -> Text {
  var rows: List<List<Text>> = [["Mark", heading, "Off along", "Off across"]]
  for index in matches {
    wanted = layout.job.match_at(index)
    off_by = match_miss(layout.job, layout.placements, wanted)
    rows.push(["{index + 1}", wanted.name(), miss_text(off_by.along), miss_text(off_by.across)])
  }

  unicode.format_table(rows, [])
}

fn miss_text(distance: Int?) -> Text { distance.map(length_text) else "-" }

pub fn obstacle_report(job: Job, obstacle: Obstacle) -> Text {
  width = with_unit(job, job.cloth.width)
  match obstacle {
    :too_wide(index) => {
      piece = job.pieces[index]
      needed = with_unit(job, piece.size.y)
      lines_text([
        "Piece {piece.name} is {needed} across its grain, but the cloth is {width} wide.",
      ])
    }
    :contradiction(named) => {
      tolerance = with_unit(job, job.tolerance)
      "These matches are contradictory, with a tolerance of {tolerance}:\n{match_list(job, named)}"
    }
    :narrow_cloth(named) => "These matches need cloth wider than {width}:\n{match_list(job, named)}"
    :unnarrowed(named) => {
      "These seams can't all be matched on this cloth, though some of them may not be to blame:\n"
        + match_list(job, named)
    }
    :undecided(named) => {
      "No way was found to match these seams, though there were too many ways to try them all:\n"
        + match_list(job, named)
    }
  }
}

fn match_list(job: Job, matches: [Size]) -> Text {
  lines_text(job.in_file_order(matches).map(index => {
    wanted = job.match_at(index)
    "  line {wanted.line()}: {wanted.keyword()} {match_text(wanted)}"
  }))
}

pub fn match_text(wanted: Match) -> Text {
  points_and_ways = match wanted {
    :seam(seam) => {
      way = if seam.only_way is some(axis) { " {axis.name}" } else { "" }
      "({seam.first.name} with {seam.second.name}){way}"
    }
    :place(place) => {
      "({place.point.name}){clause("along", place.along)}{clause("across", place.across)}"
    }
  }

  "{wanted.name()} {points_and_ways}{clause("tolerance", wanted.own_tolerance())}"
}

// A part of a line that the tailor may have left out.
fn clause(word: Str, length: Int?) -> Text {
  if length is some(ticks) { " {word} {length_text(ticks)}" } else { "" }
}
