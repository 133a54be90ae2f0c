import /src/outlines { Box }

fn in_svg(body: Str) -> Text {
  "<svg xmlns='{svg_namespace}' xmlns:e='editor' width='210mm' viewBox='0 0 1 1'>\n{body}\n</svg>"
}

// Each coat's tone, brush and box, or why it's refused.
fn coats_of(body: Str) -> Text {
  artwork = parse(in_svg(body)) catch refusal { return "{refusal}" }
  artwork.coats
    .map(coat => {
      Box { low, high } =
        Box.around(coat.outlines.flat_map(outline => outlines.samples(outline)), 0.0)
      corners = [low.x, low.y, high.x, high.y].map(number => "{number.round_to(6) + 0.0}")
      "{if coat.is_dark { "dark" } else { "light" }} {coat.brush} {corners.join(" ")}"
    })
    .join(", ")
}

const square = "<rect width='1' height='1'/>"

test "a drawing is SVG if its first mark is a <" {
  expect is_svg(each("<", "\u{feff} \r\n\t<svg")) and not is_svg(each("", "# <svg>", "dot 0 0 1"))
}

test "coats come in order, with a stroke over its fill, and y running up" {
  body = "<rect y='1' width='4' height='2' fill='#fff' stroke='red'/><a fill-rule='evenodd'>{square}</a>{square}"
  expect coats_of(body)
    == "light fill(nonzero) 0 -3 4 -1, dark pen(0.5) 0 -3 4 -1, dark fill(evenodd) 0 -1 1 0, dark fill(nonzero) 0 -1 1 0"
}

test "transforms nest, and scale a pen by the square root of how they scale area" {
  body = "<g transform='translate(5) scale(-2 8)' stroke='red'><g transform='rotate(90)'><line x2='1' stroke-width='3px'/></g></g>"
  expect coats_of(body) == "dark pen(6) 5 -8 5 0"
}

test "a style applies wherever it is, and SVG's own elements may have a prefix" {
  body = "<s:rect xmlns:s='{svg_namespace}' class='a' width='1' height='1'/><g display='none'><style>.a\{fill:#fff}</style></g>"
  expect coats_of(body) == "light fill(nonzero) 0 -1 1 0"
  expect parse("<svg>{square}</svg>").coats.size == 1
}

test "only a light colour that's painted, and isn't white, is noted" {
  (body, is_noted) = each(
    ("<circle r='1' fill='#fffffe'/>", true),
    ("<line stroke='yellow'/>", true),
    ("<circle r='1' fill='#FFF' stroke='yellow' stroke-width='0'/>", false),
    ("<line x2='1' fill='yellow'/><circle r='1' fill='yellow' opacity='0'/>", false),
  )
  expect parse(in_svg(body)).has_light_colours() == is_noted
}

test "what can't be seen is skipped in silence" {
  body = each(
    "<!-- {square} --><title>a</title><desc/><metadata><text>a</text></metadata>",
    "<e:view><text/>{square}</e:view><sodipodi:namedview/><rect xmlns='editor' width='1' height='1'/>",
    "<defs><text/>{square}</defs><clipPath>{square}</clipPath><symbol>{square}</symbol><filter/>",
    "<g display='none' filter='url(#a)'><image/><path d='broken'/></g><use opacity='0'/>",
    "<g visibility='hidden'><text><tspan>a</tspan></text><image/><use href='#a'/><svg id='a'>{square}</svg></g>",
    "<text fill-opacity='0'>a</text><g opacity='.5' mask='url(#a)'/>",
    "<path d='M0 0 9 9 3 3' fill='url(#a)'/><path d='M1 1' stroke='red'/>",
    "<rect width='1' height='1' stroke='red' transform='scale(1 0)'/>",
  )
  expect coats_of(body) == ""
}

test "anything else that would change what's seen is refused, by its line and its name" {
  (body, thing) = each(
    ("<text>a</text>", "text isn't supported: convert it to paths"),
    ("<text visibility='hidden'><a visibility='visible'>a</a></text>", "convert it to paths"),
    ("<flowRoot/>", "convert it to paths"),
    ("<image href='cat.png'/>", "<image>"),
    ("<use href='#a'/>", "<use>"),
    (
      "<use visibility='hidden' href='#a'/><defs><g id='a'><rect visibility='visible'/></g></defs>",
      "<use>",
    ),
    ("<svg/>", "a nested <svg>"),
    ("<switch/>", "<switch>"),
    ("<foreignObject/>", "<foreignObject>"),
    ("<circle r='1'>{square}</circle>", "<rect>"),
    ("<g display='none'><set attributeName='display' to='inline'/></g>", "<set>"),
    ("<defs><script/></defs>", "<script>"),
    ("<link xmlns='{html_namespace}'/>", "<link>"),
    ("<g onload='a()'/>", "onload"),
    ("<g filter='url(#a)'/>", "filter"),
    ("<line style='marker:url(#a)'/>", "marker"),
    ("<line marker-end='url(#a)'/>", "marker-end"),
    ("<circle r='1' fill='url(#a)'/>", "gradient"),
    ("<circle r='1' fill-rule='odd'/>", "fill-rule"),
    ("<circle r='1' stroke='#fff' paint-order='markers stroke'/>", "paint-order"),
    ("<circle r='1mm'/>", "r '1mm'"),
    ("<line stroke='red' stroke-width='1%'/>", "stroke-width '1%'"),
    ("<circle r='2e9'/>", "billion"),
    ("<circle r='1e9' cx='1' fill='#fff'/>", "billion"),
    ("<path d='M0 0Q0 2 1 0' transform='scale(1e9)'/>", "billion"),
    ("<line stroke='red' stroke-width='2' transform='scale(1e9)'/>", "billion"),
    ("<line transform='{"scale(1e9)".repeat(40)}'/>", "billion"),
  )
  refusal = coats_of(body)
  expect refusal.starts_with("line 2: ") and refusal.contains(thing)
  expect parse(each("<html/>", "<svg xmlns='other'/>")) fails Refusal { line: 1, .. }
}

test "a billion itself is allowed, and so is an order of paint that changes nothing" {
  expect coats_of("<circle r='1e9' stroke='red' paint-order='stroke'/>").count("dark") == 2
}
