// The style of the last of some elements, each inside the one before.
fn style_of(nested: [Str]) -> Style? {
  var rules = Rules(), style = Style {}
  rules.add(xml.parse(`<style>.white { fill: #fff } .bare { fill: none }</style>`)[0])
  for i, attributes in nested {
    style = try style.inside(xml.parse("\n".repeat(i) + "<g {attributes}/>")[0], rules, i == 0)
  }

  style
}

// What a shape that's in a group is painted with, or why it's refused.
fn paint_of(outer: Str, inner: Str) -> Text {
  {
    style = style_of([outer, inner]) else return "hidden"
    if not style.is_visible() { return "hidden" }
    Paint.all
      .map(paint => if style.has(paint) { style.colour(paint).tone().name } else { "none" })
      .join(" ")
  } catch refusal {
    "{refusal}"
  }
}

test "paint has SVG's defaults, inheritance and precedence" {
  (outer, inner, expected) = each(
    ("", "", "dark none"),
    ("fill='lime' stroke='currentColor'", "", "light dark"),
    ("style='fill:lime!important'", "fill='black'", "dark none"),
    ("", "class='white' fill='lime'", "white none"),
    ("", "class='bare white'", "none none"),
    ("", "style='FILL: Lime' class='white'", "light none"),
    ("class='white'", "fill='red' style='fill:inherit'", "white none"),
    ("class='white'", "fill='' data-fill='red' fill_opacity='0'", "white none"),
    ("fill-opacity='0' stroke='red'", "", "none dark"),
    ("fill-opacity='.5' opacity='2'", "fill-opacity='100%'", "dark none"),
    ("display='none'", "display='inline'", "hidden"),
    ("display='none' style='display:block'", "", "dark none"),
    ("opacity='0.0'", "opacity='1'", "hidden"),
    ("visibility='collapse'", "", "hidden"),
    ("visibility='hidden'", "visibility='visible'", "dark none"),
  )
  expect paint_of(outer, inner) == expected
}

test "what isn't supported is refused where it's written, if it reaches any paint" {
  attributes = each(
    "fill='url(#a)'",
    "fill='orange'",
    "opacity='.5'",
    "fill-opacity='half'",
    "clip-path='url(#a)'",
    "mask='url(#a)'",
    "style='filter:blur(1px)'",
    "style='mix-blend-mode:multiply'",
    "style='transform:scale(2)'",
    "transform='scale(2)' transform-origin='center'",
    "style='background:black'",
    "systemLanguage='fr'",
    "color='white' fill='currentColor'",
    "stroke='red' stroke-dasharray='0 2'",
    "stroke='red' stroke-opacity='.9'",
    "style='oops'",
  )
  expect paint_of(attributes, "").starts_with("line 1: ")
  expect paint_of(attributes, "fill='none' stroke='none'") == "none none"
}

test "what changes nothing isn't refused" {
  outer = each(
    "style='width:1em;background:#fff;enable-background:new'",
    "stroke-dasharray='4' stroke-width='1em' stroke-opacity='.5' transform-origin='center'",
    "clip-path='none' color='#222' fill='currentColor'",
  )
  expect paint_of(outer, "") == "dark none"
  expect paint_of("", "style='width:5px'") == "line 2: width '5px' isn't supported"
  expect paint_of("vector-effect='a'", "stroke='red' stroke-dasharray='0, 0'") == "dark dark"
}

test "currentColor is refused inside a light color, even where color is currentColor" {
  expect paint_of("color='white'", "color='currentColor' fill='currentColor'")
    == "line 1: color 'white' isn't supported with currentColor, which is black"
}

test "currentColor is the nearest color that names one, and is refused if that's light" {
  values = ["", "inherit", "CurrentColor", "black", "red", "white"]
  written = [each(values), each(values), each(values)]
  is_in_style = each(false, true)
  nested = written.map(value => {
    if is_in_style { "color='teal' style='color:{value}'" } else { "color='{value}'" }
  })

  // An empty declaration leaves the attribute in force.
  seen = written.map(value => if is_in_style and value == "" { "teal" } else { value })
  nearest = seen.last_where(value => value is "black" | "red" | "white" | "teal") else "black"
  style = style_of(nested.map(text => text[..]) + ["fill='currentColor'"]) else panic("it's shown")
  if nearest == "white" {
    expect style.colour(:fill) fails Refusal { .. }
  } else {
    expect style.colour(:fill) == colours.parse(nearest)
  }
}
