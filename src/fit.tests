import ./drawing
import /test/model { Example }
import ./optics { Eye }
import ./paper { Paper }
import ./plain_fit

const cross = "pen 4\nline 0 0 100 100\nline 0 100 100 0"

fn fit_cross(mirror: Mirror, eye: Eye, size: Paper = paper.a4) -> Placement? {
  largest(Picture(drawing.parse(cross)), mirror, Scene(mirror, eye), Grid(size, 150))
}

// Whether the model sees A4 paper, inside its margins, all along the cross.
fn shows_whole_cross(example: Example, placement: Placement) -> Bool {
  every step in -10..=10 {
    every side in [-1.0, 1.0] {
      along = (F64(step) + 0.1) / 20.4 * F64(placement.size)
      model.seen_at(example.mirror, example.eye, along * side, along + F64(placement.lift))
          is some(place)
        and place.x.abs() < 136.5
        and place.y.abs() < 93.0
    }
  }
}

test "the whole picture is in view, and half as large again wouldn't be" {
  example = each(Example.all)
  placement = fit_cross(example.mirror, example.eye) else panic("it should fit")
  expect shows_whole_cross(example, placement)
  expect not shows_whole_cross(example, Placement { ..placement, size: placement.size * 1.5 })
}

test "a picture is centred on a cone that's seen from above" {
  cone = Example.cone_from_above
  expect fit_cross(cone.mirror, cone.eye) is some(placement) and placement.lift.abs() < 0.5
}

test "larger paper takes a larger picture" {
  mug = Example.mug
  small = fit_cross(mug.mirror, mug.eye) else panic("it should fit")
  large = fit_cross(mug.mirror, mug.eye, Paper { width: 420.0, height: 297.0 })
  expect large is some(placement) and placement.size > small.size * 1.2
}

test "nothing fits a mirror that doesn't show the table" {
  above = Eye { distance: 0.0, height: 350.0 }
  expect fit_cross(Example.mug.mirror, above) is none
  expect fit_cross(Mirror { base_radius: 50.0, top_radius: 0.0, height: 30.0 }, above) is none
}

test "a picture of a given size is put where it's all in view" {
  example = each(Example.all)
  scene = Scene(example.mirror, example.eye)
  picture = Picture(drawing.parse(cross))
  placement = at_size(10.0, picture, example.mirror, scene, Grid(paper.a4, 150))
  expect placement.size == 10.0 and shows_whole_cross(example, placement)
}

test "a picture keeps clear of a flared cup's edges" {
  cup = Mirror { base_radius: 20.0, top_radius: 35.0, height: 120.0 }
  expect fit_cross(cup, Example.flared_cup.eye) is some(placement) and placement.size < 34.2
}

fn expect_same_as_plain(source: Str, example: Example, size: Paper) {
  (picture, mirror, grid) = (Picture(drawing.parse(source)), example.mirror, Grid(size, 150))
  scene = Scene(mirror, example.eye)
  expect largest(picture, mirror, scene, grid) == plain_fit.largest(picture, mirror, scene, grid)
  expect at_size(45.0, picture, mirror, scene, grid)
    == plain_fit.at_size(45.0, picture, mirror, scene, grid)
}

test "a sample is placed where the plain version places it" {
  set_time_limit(120s)
  expect_same_as_plain(drawing.Sample.fish.source, each(Example.all), Paper {
    width: 297.0,
    height: 150.0,
  })
}

test "any stroke is placed where the plain version places it" (
  example: Example,
  ends: [i8; 6],
  height: u8,
) {
  set_time_limit(120s)
  source = "curve {ends[..].map(number => "{number}").join(" ")}"
  expect_same_as_plain(source, example, Paper { width: 297.0, height: 148.0 + F64(height) })
}
