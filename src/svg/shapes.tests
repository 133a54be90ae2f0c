import ./refusal { Refusal }

fn outlines_of(source: Str) -> List<Outline> {
  element = xml.parse(source)[0]
  (Shape.from_name(element.name) else panic("it's a shape")).outlines(element)
}

fn path_of(data: Str) -> List<Outline> { outlines_of("<path d='{data}'/>") }

// Where each curve that goes anywhere is half way along, and where it ends.
fn route(found: [Outline]) -> Text {
  found
    .map(outline => {
      curves = outline.filter(curve => curve.from != curve.to)
      points = [outline[0].from] + curves.flat_map(curve => [curve.point(0.5), curve.to])
      points.map(p => "{p.x.round_to(2) + 0.0},{p.y.round_to(2) + 0.0}").join(" ")
    })
    .join(" | ")
}

test "each command goes where it should, absolute or relative" {
  (absolute, relative, expected) = each(
    ("M2 2L4 6H8V0Z", "m2 2l2 4h4v-6z", "2,2 3,4 4,6 6,6 8,6 8,3 8,0 5,1 2,2"),
    ("M2 2 4 2 4 4M0 0 2 0", "m2 2 2 0 0 2m-4-4 2 0", "2,2 3,2 4,2 4,3 4,4 | 0,0 1,0 2,0"),
    ("M2 2H4ZV4", "m2 2h2zv2", "2,2 3,2 4,2 3,2 2,2 | 2,2 2,3 2,4"),
    ("M2 0C2 8 10 8 10 0S18-8 18 0", "m2 0c0 8 8 8 8 0s8-8 8 0", "2,0 6,6 10,0 14,-6 18,0"),
    ("M2 0Q6 8 10 0T18 0 26 0", "m2 0q4 8 8 0t8 0 8 0", "2,0 6,4 10,0 14,-4 18,0 22,4 26,0"),
    (
      "M2 0Q6 8 10 0S18 8 18 0T26 0",
      "m2 0q4 8 8 0s8 8 8 0t8 0",
      "2,0 6,4 10,0 14,3 18,0 20,0 26,0",
    ),
    ("M2 0A5,5,0,0,1,12,0", "m2 0a-5 5 0 0110 0", "2,0 7,-5 12,0"),
    ("M2 0A0 5 0 0 1 12 0A5 5 0 1 1 12 0", "m2 0a5 0 0 0 1 10 0", "2,0 7,0 12,0"),
    ("M9 9M2 2Z M5 5", "m2 2,l0 0", "2,2"),
    ("", "none", ""),
  )
  expect route(path_of(absolute)) == expected and route(path_of(relative)) == expected
}

test "each other shape has the outline of its path" {
  (source, data) = each(
    ("<line x2='4px' y1='3'/>", "M0 3L4 0"),
    ("<polyline points='1,2 3,4 5-6'/>", "M1 2 3 4 5-6"),
    ("<polygon points='1,2 3,4 5-6'/>", "M1 2 3 4 5-6z"),
    ("<rect x='1' y='2' width='4' height='6' rx='1' ry='0'/>", "M1 2h4v6h-4z"),
    (
      "<rect width='4' height='8' ry='3'/>",
      "M2 0A2 3 0 0 1 4 3V5A2 3 0 0 1 2 8 2 3 0 0 1 0 5V3A2 3 0 0 1 2 0",
    ),
    ("<circle cx='5' r='2'/>", "M5-2a2 2 0 012 2 2 2 0 01-2 2 2 2 0 01-2-2 2 2 0 012-2"),
    ("<ellipse cy='5' rx='2' ry='1'/>", "M0 4a2 1 0 012 1 2 1 0 01-2 1 2 1 0 01-2-1 2 1 0 012-1"),
    ("<rect width='4'/>", ""),
    ("<circle/>", ""),
    ("<polygon points=''/>", ""),
  )
  expect route(outlines_of(source)) == route(path_of(data))
}

test "broken path data is refused" {
  expect path_of("M0 0C50 60 20") fails Refusal { reason: "broken path data, at its end", .. }
  expect path_of("M0 0 X1 1") fails Refusal { reason: "broken path data, at 'X1 1'", .. }
  expect path_of(
    each("L1 1", "0 0", "M", "M0,,0", "M,0 0", "M0 0z1", "M0 0a1 1 0 2 0 1 1", "M0 0h1e", "M0 0,")
  ) fails Refusal { .. }
  expect outlines_of(
    each("<polygon points='0 0 1'/>", "<circle r='-1'/>", "<rect width='9%'/>")
  ) fails Refusal { .. }
}
