import /src/outlines { Box }

fn in_svg(body: Str) -> Text {
  "<svg xmlns='{svg_namespace}' xmlns:e='editor' width='210mm' viewBox='0 0 1 1'>\n{body}\n</svg>"
}

// Each coat's tone, brush and box, or why it's refused.
fn coats_of(body: Str) -> Text {
  artwork = parse(in_svg(body)) catch refusal { return "{refusal}" }
  artwork.coats
    .map(coat => {
      Box { low, high } =
        Box.around(coat.outlines.flat_map(outline => outlines.samples(outline)), 0.0)
      corners = [low.x, low.y, high.x, high.y].map(number => "{number.round_to(6) + 0.0}")
      "{if coat.is_dark { "dark" } else { "light" }} {coat.brush} {corners.join(" ")}"
    })
    .join(", ")
}

const square = "<rect width='1' height='1'/>"

test "a drawing is SVG if its first mark is a <" {
  expect is_svg(each("<", "\u{feff} \r\n\t<svg")) and not is_svg(each("", "# <svg>", "dot 0 0 1"))
}

test "coats come in order, with a stroke over its fill, and y running up" {
  body = "<rect y='1' width='4' height='2' fill='#fff' stroke='red'/><a fill-rule='evenodd'>{square}</a>{square}"
  expect coats_of(body)
    == "light fill(nonzero) 0 -3 4 -1, dark pen(0.5) 0 -3 4 -1, dark fill(evenodd) 0 -1 1 0, dark fill(nonzero) 0 -1 1 0"
}

test "transforms nest, and scale a pen by the square root of how they scale area" {
  body = "<g transform='translate(5) scale(-2 8)' stroke='red'><g transform='rotate(90)'><line x2='1' stroke-width='3px'/></g></g>"
  expect coats_of(body) == "dark pen(6) 5 -8 5 0"
}

test "a style applies wherever it is, and SVG's own elements may have a prefix" {
  body = "<s:rect xmlns:s='{svg_namespace}' class='a' width='1' height='1'/><g display='none'><style>.a\{fill:#fff}</style></g>"
  expect coats_of(body) == "light fill(nonzero) 0 -1 1 0"
  expect parse("<svg>{square}</svg>").coats.size == 1
}

test "only a light colour that's painted, and isn't white, is noted" {
  (body, is_noted) = each(
    ("<circle r='1' fill='#fffffe'/>", true),
    ("<line stroke='yellow'/>", true),
    ("<circle r='1' fill='#FFF' stroke='yellow' stroke-width='0'/>", false),
    ("<line x2='1' fill='yellow'/><circle r='1' fill='yellow' opacity='0'/>", false),
  )
  expect parse(in_svg(body)).has_light_colours() == is_noted
}

test "what can't be seen is skipped in silence" {
  body = each(
    "<!-- {square} --><title>a</title><desc/><metadata><text>a</text></metadata>",
    "<e:view><text/>{square}</e:view><sodipodi:namedview/><rect xmlns='editor' width='1' height='1'/>",
    "<defs><text/>{square}</defs><clipPath>{square}</clipPath><symbol>{square}</symbol><filter/>",
    "<g display='none' filter='url(#a)'><image/><path d='broken'/></g><use opacity='0'/>",
    "<g visibility='hidden'><text><tspan>a</tspan></text><image/><use href='#a'/><svg id='a'>{square}</svg></g>",
    "<text fill-opacity='0'>a</text><g opacity='.5' mask='url(#a)'/>",
    "<path d='M0 0 9 9 3 3' fill='url(#a)'/><path d='M1 1' stroke='red'/>",
    "<rect width='1' height='1' stroke='red' transform='scale(1 0)'/>",
  )
  expect coats_of(body) == ""
}

test "anything else that would change what's seen is refused, by its line and its name" {
  (body, thing) = each(
    ("<text>a</text>", "text isn't supported: convert it to paths"),
    ("<text visibility='hidden'><a visibility='visible'>a</a></text>", "convert it to paths"),
    ("<flowRoot><flowPara>a</flowPara></flowRoot>", "convert it to paths"),
    ("<image href='cat.png'/>", "<image>"),
    ("<use href='#a'/>", "<use>"),
    (
      "<use visibility='hidden' href='#a'/><defs><g id='a'><rect visibility='visible'/></g></defs>",
      "<use>",
    ),
    ("<svg/>", "a nested <svg>"),
    ("<switch/>", "<switch>"),
    ("<foreignObject/>", "<foreignObject>"),
    ("<circle r='1'>{square}</circle>", "<rect>"),
    ("<g display='none'><set attributeName='display' to='inline'/></g>", "<set>"),
    ("<defs><script/></defs>", "<script>"),
    ("<link xmlns='{html_namespace}'/>", "<link>"),
    ("<g onload='a()'/>", "onload"),
    ("<g filter='url(#a)'/>", "filter"),
    ("<line style='marker:url(#a)'/>", "marker"),
    ("<line marker-end='url(#a)'/>", "marker-end"),
    ("<circle r='1' fill='url(#a)'/>", "gradient"),
    ("<circle r='1' fill-rule='odd'/>", "fill-rule"),
    ("<circle r='1' stroke='#fff' paint-order='markers stroke'/>", "paint-order"),
    ("<circle r='1mm'/>", "r '1mm'"),
    ("<line stroke='red' stroke-width='1%'/>", "stroke-width '1%'"),
    ("<circle r='2e9'/>", "billion"),
    ("<circle r='1e9' cx='1' fill='#fff'/>", "billion"),
    ("<path d='M0 0Q0 2 1 0' transform='scale(1e9)'/>", "billion"),
    ("<line stroke='red' stroke-width='2' transform='scale(1e9)'/>", "billion"),
    ("<line stroke='red' transform='{"scale(1e9)".repeat(40)}'/>", "billion"),
  )
  refusal = coats_of(body)
  expect refusal.starts_with("line 2: ") and refusal.contains(thing)
  expect parse(each("<html/>", "<svg xmlns='other'/>")) fails Refusal { line: 1, .. }
}

test "a billion itself is allowed, and so is an order of paint that changes nothing" {
  expect coats_of("<circle r='1e9' stroke='red' paint-order='stroke'/>").count("dark") == 2
}

const units = ["%", "mm", "em", "PT"]

test "a shape that paints nothing is skipped whatever its units, and one that paints isn't" {
  unit = each(units)
  shape = each(
    "rect width='9{unit}' height='9'",
    "rect y='9{unit}' width='9' height='9' rx='1{unit}'",
    "circle r='9{unit}'",
    "ellipse cx='9{unit}' rx='9'",
    "line x2='9{unit}'",
    "path d='M0 0H9V9' transform='translate(9{unit})'",
  )
  (paint, is_seen) = each(
    ("fill='none'", false),
    ("fill-opacity='0' stroke='red' stroke-opacity='0'", false),
    ("fill='none' stroke='red' stroke-width='0{unit}'", false),
    ("fill='Transparent' stroke='rgba(9, 9, 9, 0.0)'", false),
    ("fill='#1230' stroke='rgb(9 9 9 / 0%)'", false),
    ("fill='currentColor' color='#12345600'", false),
    ("stroke='red' transform='scale(0)'", false),
    ("", not shape.starts_with("line")),
    ("fill='#fff'", not shape.starts_with("line")),
    ("fill='none' stroke='red'", true),
    ("fill='none' stroke='red' stroke-width='.1{unit}'", true),
    ("fill='none' stroke='rgba(0,0,0,.1)'", true),
    ("fill='none' stroke='rgb(9,9,0)'", true),
    ("fill='none' stroke='#100'", true),
    ("fill='none' filter='url(#a)'", true),
    ("fill='none' marker-end='url(#a)'", shape.starts_with("line") or shape.starts_with("path")),
  )
  body = if paint.contains("filter") { "<{shape} {paint}/>" } else { "<g {paint}><{shape}/></g>" }
  expect if is_seen { coats_of(body).starts_with("line 2: ") } else { coats_of(body) == "" }
}

test "a shape with no size is skipped whatever its units, unless a style may give it one" {
  unit = each(units)
  (shape, size) = each(
    ("rect width='9{unit}'", "height"),
    ("rect width='0{unit}' height='9{unit}'", "width"),
    ("circle cx='9{unit}'", "r"),
    ("circle r='0.0{unit}'", "r"),
    ("ellipse rx='9{unit}' ry='0'", "ry"),
    ("ellipse cx='9{unit}' rx='auto'", "rx"),
  )
  expect coats_of("<{shape} stroke='red'/>") == ""
  expect coats_of("<{shape} style='{size}:9px'/>").starts_with("line 2: ")
}

test "a flat shape paints nothing, but its lengths are read if a style may change its geometry" {
  flat = "circle transform='scale(1 0)' stroke='red' style='{each("r:9px", "transform:none")}'"
  expect coats_of("<{flat} r='9'/>") == ""
  expect coats_of("<{flat} r='9%'/>").contains("r '9%'")
  expect coats_of("<{flat} r='1e9' cx='1'/>").contains("billion")
}

test "a group's broken transform is always refused, and a shape's only if it paints" {
  (start, is_refused) =
    each(("g", true), ("circle r='9'", true), ("circle r='9' fill='none'", false))
  expect coats_of("<{start} transform='rotate(9deg)'/>")
    == if is_refused { "line 2: broken transform, at 'deg)'" } else { "" }
}

test "a fill that only retraces itself is skipped, whatever it's filled with" {
  paint = each("fill='url(#a)'", "fill='orange'", "opacity='.5'")
  expect coats_of("<path d='M0 0h9v9v-9z' {paint}/>") == ""
  expect coats_of("<path d='M0 0h9v9z' {paint}/>").starts_with("line 2: ")
}

test "text is refused just if it has something to read, however it's nested" {
  pieces = [
    "",
    " \t",
    "&#160;&#x2003;",
    "<!-- a --><title>a</title>",
    ".",
    "&amp;",
    "<![CDATA[a]]>",
  ]
  (outer, inner, after) = (each(0..pieces.size), each(0..pieces.size), each(0..pieces.size))
  (start, end) = each(
    ("<text x='1%' transform='rotate(9deg)'>", "</text>"),
    ("<flowRoot><flowRegion>{square}</flowRegion>", "</flowRoot>"),
  )
  body = "{start}{pieces[outer]}\n<a><tspan>{pieces[inner]}</tspan></a>{pieces[after]}{end}"
  has_words = max(outer, max(inner, after)) >= 4
  expect coats_of(body)
    == if has_words { "line 2: text isn't supported: convert it to paths" } else { "" }
}

test "text with no words of its own is refused if it can still be seen" {
  (body, line) = each(
    ("<text><tref href='#a'/></text>", 2),
    ("<text text-decoration='underline'>&#160;</text>", 2),
    ("<g style='text-decoration:Line-Through'><text><tspan>&#160;</tspan></text></g>", 2),
    ("<style>text\{text-decoration:overline}</style><text xml:space='preserve'> </text>", 2),
    ("<text> </text><e:style>underline</e:style>", 2),
    ("<text fill='none'>\n<tspan fill='red'>\n<tspan>a</tspan></tspan></text>", 3),
  )
  expect coats_of(body) == "line {line}: text isn't supported: convert it to paths"
  expect coats_of("<text text-decoration='underline'/><text text-decoration='none'> </text>") == ""
}
