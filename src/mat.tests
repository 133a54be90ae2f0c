import ./drawing { Sample }

test "a picture keeps off a cone's tip if the tip's ring runs over the paper's edge" {
  (source, base_radius, height, distance, eye_height, width) = each(
    (Sample.cat.source, 30.785, 69.77, 50.0, 339.91, 200.09),
    ("dot 0 0 1"[..], 28.37, 41.45, 0.0, 600.97, 234.07),
    ("pen 0.001\nline 0 -9 0 9"[..], 25.675, 56.38, 0.0, 158.6, 149.68),
  )
  made = make(drawing.parse(source), Design {
    mirror: Mirror { base_radius, top_radius: 0.0, height },
    eye: Eye { distance, height: eye_height },
    paper: Paper { width, height: 330.0 },
    dpi: 150,
    size: none,
  })

  expect made.tally.lost_share() is none
}
