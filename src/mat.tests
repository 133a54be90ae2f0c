import random
import vectors { vec2, vec3 }
import ./drawing { Sample, Stroke }
import ./lettering
import ./marks { Mark }
import ./outlines { Box }
import /test/generate { between }
import /test/images { file_of }
import /test/model
import /test/tabletop { Table, whole }
import ./png_reader

fn picture_of(source: Str) -> Picture { Picture(drawing.parse(source)) }

// Makes a mat, and reads its PNG back.
fn image_of(source: Str, design: Design) -> png_reader.Image {
  png_reader.read(file_of(make(picture_of(source), design).image))
}

test "a picture keeps off a cone's tip if the tip's ring runs over the paper's edge" {
  (source, base_radius, height, distance, eye_height, width) = each(
    (Sample.cat.source, 30.785, 69.77, 50.0, 339.91, 200.09),
    ("dot 0 0 1"[..], 28.37, 41.45, 0.0, 600.97, 234.07),
    ("pen 0.001\nline 0 -9 0 9"[..], 25.675, 56.38, 0.0, 158.6, 149.68),
  )
  made = make(picture_of(source), Design {
    mirror: Mirror { base_radius, top_radius: 0.0, height },
    eye: Eye { distance, height: eye_height },
    paper: Paper { width, height: 330.0 },
    dpi: 150,
    size: none,
  })

  expect made.tally.lost_share() is none
}

// Mirror card that's rolled into a tube, on A4.
fn tube(height: F64, eye: Eye) -> Design {
  mirror = Mirror { base_radius: 33.0, top_radius: 33.0, height }
  Design { mirror, eye, paper: paper.a4, dpi: 150, size: none }
}

// Whether the model sees ink when it looks down, and then to the right, by angles in milliradians.
fn sees_ink(image: png_reader.Image, design: Design, down: Int, right: Int) -> Bool {
  (dip, turn) = (F64(down) / 1000.0, F64(right) / 1000.0)
  direction = vec3(turn.sin(), turn.cos() * dip.cos(), -turn.cos() * dip.sin())
  place = model.seen_along(design.mirror, design.eye, direction) else return false
  if place.x.abs() > 136.0 or place.y.abs() > 93.0 or place.length() < 33.2 { return false }
  pixel = tabletop.in_pixels(place, image.columns, image.rows.size, image.dots_per_metre)
  image.is_black(whole(pixel.x), whole(pixel.y))
}

test "a round spot looks round in a tall tube" {
  set_time_limit(120s)
  (distance, height) = each((150.0, 150.0), (200.0, 250.0), (300.0, 350.0))
  design = tube(297.0, Eye { distance, height })
  image = image_of("dot 0 0 1", design)

  dips = List.filled_by(1500, down => down).filter(down => sees_ink(image, design, down, 0))
  middle = dips[dips.size / 2]
  width = List.filled_by(400, i => i - 200).count(right => sees_ink(image, design, middle, right))
  expect width > 70 and (dips.size - width).abs() <= 2
}

test "a tube that rises above the eye gets a mat" {
  (tube_height, distance, height) = each((297.0, 150.0, 100.0), (800.0, 300.0, 350.0))
  made = make(Picture(Sample.cat.drawing()), tube(tube_height, Eye { distance, height }))
  expect made.width > 20.0 and made.tally.lost_share() is none
}

// The angle that a picture's longer side takes up at the eye, or 0 if it's refused.
fn angle_of(picture: Picture, mirror: Mirror, eye: Eye) -> F32 {
  design = Design { mirror, eye, paper: paper.a4, dpi: 150, size: none }
  view = design.view(picture) catch _ { return 0.0 }
  view.placement.size / view.scene.range()
}

test "a taller mirror shows all that a short one does, so it isn't refused or given a tiny picture" {
  set_time_limit(120s)
  var rng = random.new(each(0..40))
  picture = picture_of(generate.drawing(edit rng))
  (base_radius, height) = (between(edit rng, 25.0, 45.0), between(edit rng, 200.0, 5000.0))
  flare =
    [0.0, between(edit rng, -base_radius / height, 0.0), between(edit rng, 0.0, 0.1)][rng.below(3)]
  eye = Eye { distance: between(edit rng, 150.0, 500.0), height: between(edit rng, 150.0, 600.0) }
  short = Mirror { base_radius, top_radius: base_radius + flare * 100.0, height: 100.0 }
  tall = Mirror { base_radius, top_radius: base_radius + flare * height, height }
  expect angle_of(picture, tall, eye) > 0.8 * angle_of(picture, short, eye) > 0.0
}

// Checks each pixel in one place of a title against the letter that belongs there. The places are
// 5.6 of the font's units apart, from a first letter that fills its own. A unit is `unit` mm.
fn expect_letter(image: png_reader.Image, letter: Char, place: Int, unit: F64) {
  marks = lettering.write("{letter}", vec2(0.0, 0.0), 6.0).map(stroke => Mark.of(stroke))
  per_mm = F64(image.dots_per_metre) / 1000.0
  middle = vec2(15.0 + (F64(place) * 5.6 + 2.33) * unit, 15.0 + 3.33 * unit).scale(per_mm)
  pixels = unit * per_mm
  for row in whole(middle.y - 5.5 * pixels)..whole(middle.y + 4.0 * pixels) {
    for column in whole(middle.x - 2.8 * pixels)..whole(middle.x + 2.8 * pixels) {
      (x, y) = ((F64(column) + 0.5 - middle.x) / pixels, (middle.y - F64(row) - 0.5) / pixels)
      nearest = marks.map(mark => mark.distance_squared(F32(x), F32(y))).min() else 99.0
      beyond = (F64(nearest).sqrt() - 0.33) * pixels

      // The paper is rounded to whole pixels, which moves its middle by up to a quarter of one.
      if beyond.abs() > 0.36 { expect image.is_black(column, row) == (beyond < 0.0) }
    }
  }
}

test "a mat has every character of its title, whole and in its place" {
  set_time_limit(120s)
  (typed, width, unit, expected) = each(
    ("Café Rosa", 297.0, 8.0 / 6.66, "CAFÉ ROSA"),
    ("Tom & Jo's Tea-Room!", 420.0, 8.0 / 6.66, "TOM & JO'S TEA-ROOM!"),
    ("  Le Petit Café du MarchÉ, 10:30 ", 210.0, 180.0 / 167.06, "LE PETIT CAFÉ DU MARCHÉ, 10:30"),
    ("bgknqvwxyz 2456789%. BGKNQVWXZ", 148.0, 118.0 / 167.06, "BGKNQVWXYZ 2456789%. BGKNQVWXZ"),
  )
  design = Design {
    ..tube(100.0, Eye { distance: 300.0, height: 350.0 }),
    paper: Paper { width, height: 210.0 },
    dpi: each(150, 300),  // At 300, the title is split between two bands.
    title: title.parse(typed),
  }

  image = image_of("line 0 0 1 9", design)
  for place, letter in expected.char_list() { expect_letter(image, letter, place, unit) }
}

// Its ink comes to 82 mm from the middle of an A4 mat.
const long_title = "LLLLLLLLLLLLLLLLLLLLLLLLLLLLLL"

fn refusal_of(source: Str, design: Design) -> Refusal? {
  _ = make(picture_of(source), design) catch Refusal(refusal) { return refusal }
  none
}

test "a title is refused just when a cone's tip reflects it, even in a blank part of the picture" {
  set_time_limit(120s)
  (reach, expected) = each((81.7, none), (82.3, some(Refusal.title_in_picture)))

  // From straight above, the tip turns a line by twice the side's lean.
  base_radius = 70.0 * ((reach / 70.0).atan() / 2.0).tan()
  design = Design {
    ..tube(70.0, Eye { distance: 0.0, height: 350.0 }),
    mirror: Mirror { base_radius, top_radius: 0.0, height: 70.0 },
    title: title.parse(long_title),
  }

  expect refusal_of(each("dot 0 0 1", "circle 0 0 50"), design) == expected
}

test "a title is refused just when it reaches the circle" {
  (base_radius, expected) = each((81.9, none), (82.1, some(Refusal.title_under_mirror)))
  design = Design {
    ..tube(30.0, Eye { distance: 300.0, height: 350.0 }),
    mirror: Mirror { base_radius, top_radius: base_radius, height: 30.0 },
    size: 10.0,
    title: title.parse(long_title),
  }

  expect refusal_of("line 0 0 9 1", design) == expected
}

// Whether the model sees a title at any of a lattice of points across the picture's box.
fn sees_title(table: Table, strokes: [Stroke]) -> Bool {
  marks = strokes.map(stroke => Mark.of(stroke))
  for i in 0..41 * 41 {
    point = vec2(F64(i % 41) / 20.0 - 1.0, F64(i / 41) / 20.0 - 1.0).times(table.half)
    place = table.place_seen_at(point) else continue
    if marks.any(mark => mark.covers(F32(place.x), F32(place.y))) { return true }
  }

  false
}

test "a title may be reflected above the picture, but not in it" {
  set_time_limit(120s)
  (source, expected) =
    each(("line 0 0 99 0", none), ("line 0 0 99 99", some(Refusal.title_in_picture)))
  name = title.parse(long_title)
  design = Design {
    ..tube(100.0, Eye { distance: 300.0, height: 350.0 }),
    size: 120.0,
    title: name,
  }

  expect refusal_of(source, design) == expected
}

test "a title that's printed has none of the mat's other ink on it, and isn't seen in the picture" {
  set_time_limit(120s)
  var rng = random.new(each(0..100))
  (design, source) = (generate.design(edit rng, 150, 250.0), generate.drawing(edit rng))
  name = title.parse(long_title[..1 + rng.below(30)])
  if refusal_of(source, Design { ..design, title: name }) is not none { return }
  strokes = name.strokes(design.paper)
  var table = Table.lay(picture_of(source), design)
  expect not sees_title(table, strokes)

  Writing(strokes, table.view.grid).draw(edit table.sheet)
  for row, bytes in image_of(source, design).rows {
    for i, byte in table.sheet.row(row) { expect (byte & bytes[i]) == 0 }
  }
}

fn is_cluttered(picture: Picture, design: Design) -> Bool {
  made = make(picture, design)
  expect not made.tally.is_clipped and made.clutter is not :not_searched
  made.clutter is :found(_)
}

test "a ring is cluttered just when a cone's tip reflects the caption or the table" {
  set_time_limit(120s)

  // The caption starts 95.2 mm out on A4. The other paper's sides have blank margins, 100 mm out.
  (width, height, reach, expected) = each(
    (297.0, 210.0, 95.0, false),
    (297.0, 210.0, 95.7, true),
    (200.0, 297.0, 99.8, false),
    (200.0, 297.0, 100.2, true),
  )
  base_radius = 70.0 * ((reach / 70.0).atan() / 2.0).tan()
  design = Design {
    mirror: Mirror { base_radius, top_radius: 0.0, height: 70.0 },
    eye: Eye { distance: 0.0, height: 350.0 },
    paper: Paper { width, height },
    dpi: each(150, 600),
    size: 60.0,
  }

  expect is_cluttered(picture_of("circle 0 0 50"), design) == expected
}

test "the room is clutter, but what's seen beside the mirror or in its mouth isn't" {
  set_time_limit(120s)

  // This is a spot, in a box that's far larger than the mirror.
  box = Box { low: vec2(-50.0, -50.0), high: vec2(50.0, 50.0) }
  spot = Picture.in_box(drawing.parse("dot 0 0 1"), box)
  (height, expected) = each((30.0, false), (400.0, true))
  design = Design { ..tube(height, Eye { distance: 300.0, height: 350.0 }), size: 600.0 }
  expect is_cluttered(spot, design) == expected
}
