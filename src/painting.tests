import random
import /test/generate { between }
import /test/plain_painting

test "a row or a column is dark just where the topmost paint is" {
  var rng = random.new(each(0..60))
  coats = generate.coats(edit rng)
  plain = plain_painting.Painting(coats)
  painting = Painting.of(coats) else panic("the first coat is dark")
  expect (painting.box.high - painting.box.low - plain.size).length() < 2e-4

  at = between(edit rng, -0.5, 0.5)
  (row, column) = (painting.rows([at - 0.1, at])[1], painting.transposed().rows([at, at + 0.1])[0])
  for step in -20..=20 {
    along = F64(step) / 40.0
    for (runs, point) in [(row, vec2(along, at)), (column, vec2(at, along))] {
      depth = plain.depth(point)
      if depth.abs() > 2e-4 {
        expect (runs.around(place_of(along)) is not none) == (depth > 0.0)
      }
    }
  }
}

test "light paint alone makes no painting" {
  var rng = random.new(1)
  expect Painting.of(generate.coats(edit rng).map(coat => Coat { ..coat, is_dark: false })) is none
}

test "a coat is covered by a light one of the same shape" {
  var rng = random.new(each(0..30))
  coat = generate.coats(edit rng)[0]
  painting = Painting.of([coat, Coat { ..coat, is_dark: false }]) else panic("it has dark paint")
  expect painting.rows(List.filled_by(50, i => F64(i) / 50.0 - 0.5)).all(row => row.dark.is_empty())
}
