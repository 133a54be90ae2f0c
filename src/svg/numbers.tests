fn written(value: Str) -> Attribute { Attribute { name: "a", value, line: 7 } }

test "numbers need nothing between them where they can't run together" {
  attribute = written(" 1.5.5-2e1+.1E+1 , 3.\n1e-400")
  var numbers = Numbers(attribute), found = List<F64>()
  while not numbers.is_at_end() { found.push(numbers.number()) }
  expect found == [1.5, 0.5, -20.0, 1.0, 3.0, 0.0]
}

test "a length is a plain number or px, within a billion" {
  expect length(written(each("1e9", " 1000000000px ", "1e9PX"))) == 1e9
  expect length(
    written(each("", ".", "1em", "5%", "2mm", "1 2", "1,", "nan", "inf", "0x1", "1 px"))
  ) fails Refusal { line: 7, .. }
  expect length(written("-1.1e9")) fails Refusal { line: 7, reason: "-1.1e9 is beyond a billion" }
  expect length(written("1e999")) fails Refusal { line: 7, .. }
  expect size(written("-1")) fails Refusal { line: 7, reason: "a '-1' is negative" }
}

test "each kind of transform moves a point, and the last in a list goes first" {
  (source, x, y) = each(
    ("", 1.0, 2.0),
    ("none", 1.0, 2.0),
    ("matrix(1 2 3 4 5 6)", 12.0, 16.0),
    ("translate(5)", 6.0, 2.0),
    ("translate ( 5 , -6 )", 6.0, -4.0),
    ("scale(3)", 3.0, 6.0),
    ("scale(3-1)", 3.0, -2.0),
    ("rotate(90)", -2.0, 1.0),
    ("rotate(450 1 0)", -1.0, 0.0),
    ("skewX(45)", 3.0, 2.0),
    ("skewY(-45)", 1.0, 1.0),
    ("translate(10),scale(2)rotate(180)", 8.0, -4.0),
  )
  expect (transform(written(source)).apply(vec2(1.0, 2.0)) - vec2(x, y)).length() < 1e-12
}

test "a broken transform is refused" {
  source = each(
    "scale",
    "scale(",
    "scale()",
    "scale(1,)",
    "rotate(1 2)",
    "spin(1)",
    "rotate(9deg)",
    "scale(1),",
  )
  expect transform(written(source)) fails Refusal { line: 7, .. }
}
