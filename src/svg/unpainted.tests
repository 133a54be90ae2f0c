// What's skipped or refused as an SVG is read is tested in document.tests. These tests go on to
// hatch it.
import random
import /src/hatching { Hatched }
import /test/logos
import ./document

fn hatched(body: Str) -> Hatched { document.parse("<svg>{body}</svg>").hatch() }

// A failed `expect` prints both sides of an ==, which here would be thousands of strokes.
fn hatch_alike(body: Str, other: Str) -> Bool { hatched(body) == hatched(other) }

test "a fill that paints nothing changes no stroke of the picture, wherever it is" {
  set_time_limit(120s)
  var rng = random.new(each(0..8))
  logos.Trail { start, out, end, back } = logos.trail(edit rng, [0, 30, -400][rng.below(3)])
  disc = "M-40 0a40 40 0 0 0 80 0a40 40 0 0 0-80 0"
  (body, seen) = each(
    ("<path d='M{start}{out}{back}'/><path d='{disc}'/>", ""),
    ("<path d='{disc}M{start}{out}{back}z'/>", ""),
    ("<path d='{disc}'/><path d='M{start}{out}zM{end}{back}z'/>", ""),
    ("<path d='{disc}'/><path d='M{start}{out}zM{start}{out}z' fill-rule='evenodd'/>", ""),
    (
      "<path d='{disc}'/><path d='M{start}{out}{back}' stroke='red'/>",
      "<path d='M{start}{out}{back}' stroke='red' fill='none'/>",
    ),
  )
  group = "g transform='rotate({rng.below(360)}) translate(7.3) scale(1.1 .7)'"
  expect hatch_alike("<{group}>{body}</g>", "<{group}><path d='{disc}'/>{seen}</g>")
}

test "any paint at all counts toward the picture's size, covered or not" {
  set_time_limit(120s)
  far = each(
    "<path d='M400 0h60v60v-60z' stroke='#000' stroke-width='.001'/>",
    "<path d='M400 0h60v60v-60zM460 0h.001v.001z'/>",
    "<path d='M460 0h-60v.0001z'/>",
    "<path d='M400 0l60 9v-9l-60 9z' fill-rule='evenodd'/>",
    "<path d='M400 0h60v9zM400 0h60v9z'/>",
    "<path d='M400 0h60v9z'/><path d='M400 0h60v9z' fill='#fff'/>",
  )
  box = hatched("<circle r='60'/>{far}").box
  expect (box.high.y - box.low.y).is_near(120.0 / 520.0, 1e-5)
}

test "outlines that cancel out leave no ink, even if only some of them stick out" {
  set_time_limit(120s)
  ring = "<circle r='40'/><circle r='30' fill='#fff'/>"
  expect hatch_alike("{ring}<path d='M0 0h90v9H0zM0 0v9h9V0zM9 0v9h81V0z'/>", ring)
}

test "rounding doesn't make paint of a path that goes back over itself" {
  set_time_limit(120s)
  path = each(
    "M339.3 856.7h-.0465l-.0047.0405l.00235-.02025l.00235-.02025h.011625h.034875z",
    "M247.5-765.1l7.93-.79a1.74 1.74 0 0 1 3.48 0h7.03a8.32 8.32 0 0 1 16.64 0a8.32 8.32 0 0 0-16.64 0h-1.7575h-5.2725a1.74 1.74 0 0 0-3.48 0z",
  )
  expect hatch_alike("<circle r='40'/><path d='{path}'/>", "<circle r='40'/>")
}
