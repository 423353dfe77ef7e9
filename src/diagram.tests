import server/scenarios { CommandResult, read_file, run_command }
import ./job { Cloth, Job, Seam }
import ./main { skirt, with_job }
import ./samples { at, job_of, panel, piece_of, rectangle, seam_of, settings, with_flaws }

// The cloth is 100 cm wide, so a cm is 8 pixels, from a corner at 60,130. A triangle is at 0,0 and
// a turned one at 30,50, both 40 cm by 30 cm. Each has a dart that pairs 5,3 with 11,5.
fn two_triangles() -> Text {
  cm = ticks_per_unit
  corners = [(0, 0), (40 * cm, 0), (0, 30 * cm)]
  job = job_of(
    [piece_of(corners, "front"), piece_of(corners, "back")],
    [0, 1].map(piece => seam_of((piece, 5 * cm, 3 * cm), (piece, 11 * cm, 5 * cm))),
    Cloth { width: 100 * cm, repeat: Point(6 * cm, 2 * cm), has_nap: false },
  )

  draw(Layout.checked(job, [at(0, 0), at(30 * cm, 50 * cm, :turned)]))
}

// Returns each element with this tag, as far as the next tag, with single spaces in it.
fn elements(image: Str, tag: Str) -> List<Text> {
  parts = image.split('<').filter(part => part.starts_with("{tag} "))
  parts.map(part => part.words().list().join(" "))
}

fn attribute(element: Str, name: Str) -> Text {
  rest = element.replace("'", "\"").cut_text(" {name}=\"").1 else panic("there's no {name}")
  rest.cut('"').0
}

// Returns where each text with this content is.
fn places_of(image: Str, content: Str) -> List<Text> {
  texts = elements(image, "text").filter(text => text.ends_with(">{content}"))
  texts.map(text => "{attribute(text, "x")},{attribute(text, "y")}")
}

test "the diagram has the outlines, their names and the totals" with scenarios {
  with_job(skirt.replace("back", "<dos&é>"), () => {
    expect run_command("job out.svg --tries 0").exit_code == 0
    image = read_file("out.svg") else panic("no diagram")
    expect image.contains(`points="0,44 0,6 20,0 60,0 60,50 20,50"`)
    expect image.contains(">&lt;dos&amp;é&gt;</text>") and image.count("<circle") == 6
    expect image.contains("Length used: 60 cm of cloth 140 cm wide. Waste: 29.0%")
    expect image.contains(">3. patch (front.pocket with pocket.corner)</text>")
  })
}

test "a mark turns with its piece, and has its seam's number in the key" {
  image = two_triangles()
  expect elements(image, "circle").map(dot => "{attribute(dot, "cx")},{attribute(dot, "cy")}")
    == ["100.00,154.00", "148.00,170.00", "580.00,746.00", "532.00,730.00"]
  expect places_of(image, "1") == ["100.00,154.00", "148.00,170.00"]
  expect places_of(image, "2") == ["580.00,746.00", "532.00,730.00"]
  expect image.contains(">1. seam (first with second)<")
}

test "each name is inside its own piece, whose arrow shows how it faces" {
  image = two_triangles()
  (index, name, is_turned) = each((0, "front", false), (1, "back", true))
  [tail, height, tip, ..] = numbers(attribute(elements(image, "polyline")[index], "points"))
    else panic("an arrow has two ends")

  expect (tip < tail) == is_turned
  for (across_page, down_page) in [name_place(image, name), (tail, height), (tip, height)] {
    along = if is_turned { 620.0 - across_page } else { across_page - 60.0 }
    across = if is_turned { 770.0 - down_page } else { down_page - 130.0 }
    expect along > 0.0 and across > 0.0 and along / 320.0 + across / 240.0 < 1.0
  }
}

test "a name moves out from under a mark in the middle of its piece" {
  cm = ticks_per_unit
  job = job_of([rectangle(40 * cm, 30 * cm)], [seam_of((0, 20 * cm, 15 * cm), (0, 0, 0))], Cloth {
    width: 100 * cm,
    repeat: Point(cm, cm),
    has_nap: true,
  })

  image = draw(Layout.checked(job, [at(0, 0)]))
  expect places_of(image, "1")[0] == "220.00,250.00"
  expect (name_place(image, "piece").1 - 250.0).abs() > 8.0 + 15.0 / 2.0
}

fn name_place(image: Str, name: Str) -> (F64, F64) {
  [label] = elements(image, "text").filter(text => text.ends_with(">{name}")) else panic("one name")
  [x, y, ..] = numbers(attribute(label, "transform")) else panic("a name is moved into place")
  (x, y)
}

fn numbers(text: Str) -> List<F64> {
  text.split_in(ascii_set("(), ")).filter_map(word => word.to_float())
}

test "the check and the rulers are to scale" {
  image = two_triangles()
  expect image.contains(`translate(60 130) scale(8)`)
  expect elements(image, "pattern")[0].contains(`width="6" height="2"`)
  expect places_of(image, "70") == ["620.00,120", "50,690.00"]
  expect places_of(image, "100") == ["50,930.00"]
}

test "a point that's in two seams shows both their numbers" {
  cm = ticks_per_unit
  job = job_of(
    List.filled(3, rectangle(20 * cm, 20 * cm)),
    [seam_of((0, cm, cm), (1, cm, cm)), seam_of((0, cm, cm), (2, cm, cm))],
    Cloth { width: 100 * cm, repeat: Point(cm, cm), has_nap: true },
  )

  placements = List.filled_by(3, i => at(0, i * 30 * cm))
  image = draw(Layout.checked(job, placements))
  expect places_of(image, "1")[0] != places_of(image, "2")[0]
}

test "the page is as wide as its longest line needs, in the heading or the key" (
  name_sizes: [u8; 3],
  has_long_heading: Bool,
) {
  cm = ticks_per_unit
  number = if has_long_heading { 99_999_999 } else { cm }
  seams = name_sizes.map(size => {
    Seam { ..seam_of((0, 0, 0), (0, cm, cm)), name: "é&".repeat(size / 2) }
  })

  cloth = Cloth { width: 100 * cm, repeat: Point(number, number), has_nap: true }
  job = job_of([rectangle(9 * cm, 9 * cm)], seams, cloth, gap: number, tolerance: number)
  image = draw(Layout.checked(job, [at(0, 0)]))

  page = elements(image, "svg")[0]
  var needed = 960.0
  for text in elements(image, "text").filter(each => not each.contains("text-anchor")) {
    font_size =
      numbers(attribute(if text.contains("font-size") { text } else { page }, "font-size"))
    letters = (text.cut('>').1 else panic("a tag ends")).replace("&amp;", "&").char_count()
    needed = max(needed, numbers(attribute(text, "x"))[0] + 0.6 * font_size[0] * F64(letters))
  }

  expect needed <= numbers(attribute(page, "width"))[0] <= needed + 1.0
}

test "a long line of the key doesn't run off the page" with scenarios {
  sleeve = "left-one-piece-overcoat-sleeve"
  job = settings(width: "40")
    + panel(sleeve, 40, 40)
    + "\npoint forearm-elbow-notch 2,30\npoint hindarm-upper-elbow-notch 38,30\n"
    + "seam left-overcoat-sleeve-underarm-at-elbow"
    + " {sleeve}.forearm-elbow-notch {sleeve}.hindarm-upper-elbow-notch\n"
  with_job(job, () => {
    expect run_command("job plan.svg") == CommandResult {
      stdout: """
        Length used: 40 cm of cloth 40 cm wide
        Waste: 0.0% (0.0 sq cm)

        Piece                           Along  Across  Facing
        left-one-piece-overcoat-sleeve  0      0       forward

        Mark  Seam                                    Off along  Off across
        1     left-overcoat-sleeve-underarm-at-elbow  0          0

        """,
    }

    image = read_file("plan.svg") else panic("no diagram")
    expect image.lines()[0].contains(` width="1371.00"`)
  })
}

// One piece lies from 90 to 110 cm, on cloth 100 cm wide. The flaws are in mm.
fn drawn_with_flaws(stretches: [(Int, Int)]) -> Text {
  (cm, mm) = (ticks_per_unit, ticks_per_unit / 10)
  cloth = Cloth { width: 100 * cm, repeat: Point(cm, cm), has_nap: true }
  sound = job_of([rectangle(20 * cm, 20 * cm)], [seam_of((0, 0, 0), (0, cm, cm))], cloth)
  job = with_flaws(sound, stretches.map(((from, to)) => (from * mm, to * mm)))
  draw(Layout.checked(job, [at(90 * cm, 0)]))
}

test "flaws are hatched from selvage to selvage, and end the key in file order" {
  image = drawn_with_flaws([(840, 865), (1100, 1200), (0, 30), (850, 900)])
  hatched = elements(image, "rect").filter(rect => rect.contains("url(#flaw)"))
  expect hatched.map(rect => ["x", "width", "height"].map(name => attribute(rect, name)).join(" "))
    == ["84 2.5 100", "0 3 100", "85 5 100"]
  expect elements(image, "pattern").map(pattern => attribute(pattern, "id")) == ["check", "flaw"]
  expect elements(image, "text").last_items(4).filter_map(text => text.cut('>').1) == [
    "1. seam (first with second)",
    "Flaw from 84 to 86.5 cm",
    "Flaw from 0 to 3 cm",
    "Flaw from 85 to 90 cm",
  ]
}

test "a flaw beyond the last piece leaves no trace" {
  image = drawn_with_flaws([each((1100, 1101), (5000, 6000))])
  expect image == drawn_with_flaws([]) and not image.lower_ascii().contains("flaw")
}
