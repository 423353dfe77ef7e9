// Puts a layout, or the reasons why there's none, into the tailor's words.
import printf
import unicode
import ./job { Job, Seam }
import ./layout { Layout, Miss, mismatch }
import ./lengths { length_text, ticks_per_unit }
import ./matching { Obstacle }

pub fn with_unit(job: Job, ticks: Int) -> Text { "{length_text(ticks)} {job.unit.name}" }

// The length is rounded up to a hundredth of a unit, so that it's always enough.
fn length_to_cut(layout: Layout) -> Int {
  claim result >= layout.length and 100 * (result - layout.length) < ticks_per_unit

  layout.length.round_up(ticks_per_unit / 100)
}

pub fn length_line(layout: Layout) -> Text {
  length = with_unit(layout.job, length_to_cut(layout))
  "Length used: {length} of cloth {with_unit(layout.job, layout.job.cloth.width)} wide"
}

pub fn waste_line(layout: Layout) -> Text {
  percent = 100.0 * layout.waste_share()
  area = layout.waste_area() / F64(ticks_per_unit * ticks_per_unit)
  "Waste: {percent.to_fixed(1)}% ({area.to_fixed(1)} sq {layout.job.unit.name})"
}

pub fn layout_report(layout: Layout) -> Text {
  var report = lines_text([length_line(layout), waste_line(layout)])
  report += "\n{piece_table(layout)}"
  if not layout.job.seams.is_empty() { report += "\n{seam_table(layout)}" }
  report
}

fn lines_text(lines: [Text]) -> Text {
  lines.map(line => "{printf.replace_control_chars(line)}\n").join("")
}

fn piece_table(layout: Layout) -> Text {
  var rows: List<List<Text>> = [["Piece", "Along", "Across", "Facing"]]
  for index, placement in layout.placements {
    corner = placement.corner
    name = layout.job.pieces[index].name
    rows.push([name, length_text(corner.x), length_text(corner.y), placement.facing.name])
  }

  unicode.format_table(rows, [])
}

fn seam_table(layout: Layout) -> Text {
  var rows: List<List<Text>> = [["Mark", "Seam", "Off along", "Off across"]]
  for index, seam in layout.job.seams {
    rows.push(match_row(index, seam.name, mismatch(layout.job, layout.placements, seam)))
  }

  unicode.format_table(rows, [])
}

fn match_row(index: Size, name: Str, off_by: Miss) -> List<Text> {
  ["{index + 1}", name, miss_text(off_by.along), miss_text(off_by.across)]
}

fn miss_text(distance: Int?) -> Text { distance.map(length_text) else "-" }

pub fn obstacle_report(job: Job, obstacle: Obstacle) -> Text {
  width = with_unit(job, job.cloth.width)
  match obstacle {
    :too_wide(index) => {
      piece = job.pieces[index]
      needed = with_unit(job, piece.size.y)
      lines_text([
        "Piece {piece.name} is {needed} across its grain, but the cloth is {width} wide.",
      ])
    }
    :contradiction(seams) => {
      tolerance = with_unit(job, job.tolerance)
      "These matches are contradictory, with a tolerance of {tolerance}:\n{seam_list(job, seams)}"
    }
    :narrow_cloth(seams) => "These matches need cloth wider than {width}:\n{seam_list(job, seams)}"
    :unnarrowed(seams) => {
      "These seams can't all be matched on this cloth, though some of them may not be to blame:\n"
        + seam_list(job, seams)
    }
    :undecided(seams) => {
      "No way was found to match these seams, though there were too many ways to try them all:\n"
        + seam_list(job, seams)
    }
  }
}

fn seam_list(job: Job, seams: [Size]) -> Text {
  lines_text(seams.map(index => {
    seam = job.seams[index]
    "  line {seam.line}: seam {seam_text(seam)}"
  }))
}

pub fn seam_text(seam: Seam) -> Text {
  way = if seam.only_way is some(axis) { " {axis.name}" } else { "" }
  "{seam.name} ({seam.first.name} with {seam.second.name}){way}"
    + clause("tolerance", seam.tolerance)
}

// A part of a line that the tailor may have left out.
fn clause(word: Str, length: Int?) -> Text {
  if length is some(ticks) { " {word} {length_text(ticks)}" } else { "" }
}
