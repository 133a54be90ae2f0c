// Writes SVG logos at random, and keeps what a person would see in each. It shares no code with
// the program.
import random { Rng }

// Some differ by one step in just one channel, or are either side of the line between ink and
// paper.
pub table Colour | hex: Str  | spelling: Str         | is_dark: Bool {
  black          | "#000000" | "black"               | true
  reddish        | "#010000" | "rgb(1,0,0)"          | true
  greenish       | "#000100" | "rgb(0 1 0)"          | true
  bluish         | "#000001" | "RGB(0, 0, 1)"        | true
  navy           | "#000080" | "Navy"                | true
  red            | "#FF0000" | "#f00"                | true
  dark_grey      | "#7f7f7f" | "rgb(127,127,127)"    | true
  light_grey     | "#808080" | "gray"                | false
  gold           | "#d4af37" | "rgb(212,175,55)"     | false
  white          | "#ffffff" | "rgb(100%,100%,100%)" | false
}

// `painted` has every colour that was put down, covered or not.
pub data Logo { body: Text, painted: Set<Colour>, shows_dark: Bool }

data Disc { x: Int, radius: Int, colour: Colour }

// Discs that are apart, inside each other or covered, among things that paint nothing.
pub fn logo(edit rng: Rng) -> Logo {
  palette = [Colour.black, one_of(edit rng, Colour.all), one_of(edit rng, Colour.all)]
  var body = "", discs = List<Disc>(), radii: List<Int> = [5, 10, 15, 20]
  rng.shuffle(edit radii)
  for radius in radii {
    if rng.chance(0.5) { body.add(unseen(edit rng, one_of(edit rng, Colour.all))) }
    if rng.chance(0.4) { continue }
    disc = Disc { x: 100 * rng.below(2), radius, colour: one_of(edit rng, palette) }
    body.add(disc.written(edit rng))
    discs.push(disc)
  }

  var shows_dark = false
  for i, disc in discs {
    is_covered = discs[i + 1..].any(later => later.x == disc.x and later.radius > disc.radius)
    if disc.colour.is_dark and not is_covered { shows_dark = true }
  }

  Logo { body, painted: Set.of(discs.map(disc => disc.colour)), shows_dark }
}

// It's a fill, or a dot of a broad pen.
fn Disc.written(self, edit rng: Rng) -> Text {
  if rng.chance(0.5) {
    return painted(edit rng, "circle cx='{@x}' r='{@radius}'", "fill", @colour)
  }

  painted(edit rng, "path d='M{@x} 0h0' stroke-width='{2 * @radius}'", "stroke", @colour)
}

fn unseen(edit rng: Rng, colour: Colour) -> Text {
  (shape, paint) = one_of(edit rng, [
    ("circle r='30' display='none'", "fill"),
    ("circle r='30' visibility='hidden'", "fill"),
    ("circle r='30' opacity='0'", "fill"),
    ("circle r='30' fill-opacity='0'", "fill"),
    ("circle r='30' transform='scale(1 0)'", "fill"),
    ("circle r='0'", "fill"),
    ("path d='M0 0L9 9 30 30'", "fill"),
    ("path d='M0 0H30V30V10V0Z'", "fill"),
    ("path d='M0 0C3 9 5-4 9 9C5-4 3 9 0 0'", "fill"),
    ("path d='M0 0H9V9ZM0 0H9V9Z' fill-rule='evenodd'", "fill"),
    ("path d='M0 0H30' stroke-width='0'", "stroke"),
    ("path d='M0 0H30' stroke-opacity='0'", "stroke"),
    ("path d='M0 0'", "stroke"),
  ])

  painted(edit rng, shape, paint, colour)
}

// Path data that wanders from about `x` in lines and curves, and the data that goes back over it.
pub data Trail { start: Text, out: Text, end: Text, back: Text }

pub fn trail(edit rng: Rng, x: Int) -> Trail {
  start = place(edit rng, x)
  var at = copy start, out = "", back = ""
  for _ in 0..2 + rng.below(3) {
    (to, first, second) = (place(edit rng, x), place(edit rng, x), place(edit rng, x))
    (onward, backward) = one_of(edit rng, [
      ("L", "L"),
      ("Q{first} ", "Q{first} "),
      ("C{first} {second} ", "C{second} {first} "),
      ("A70 50 20 0 1 ", "A70 50 20 0 0 "),
    ])

    (out, back) = ("{out}{onward}{to}", "{backward}{at}{back}")
    at = to
  }

  Trail { start, out, end: at, back }
}

fn place(edit rng: Rng, x: Int) -> Text { "{x + rng.between(-30, 30)} {rng.between(-30, 30)}" }

// Gives a shape's fill or its stroke a colour, in any of the ways that an SVG can.
fn painted(edit rng: Rng, shape: Str, paint: Str, colour: Colour) -> Text {
  value = one_of(edit rng, [colour.hex, colour.spelling])
  var ways: List<Text> = [
    "<{shape} {paint}='{value}'/>",
    "<{shape} {paint}='teal' style='{paint}:{value}'/>",
    "<g {paint}='{value}'><{shape}/></g>",
    "<style>.{paint}-{colour.name}\{{paint}:{value}}</style><{shape} class='{paint}-{colour.name}'/>",
  ]

  if colour.is_dark {
    ways.push("<g color='{value}'><{shape} {paint}='currentColor'/></g>")
  }

  if colour == :black { ways.push("<{shape} {paint}='currentColor'/>") }
  if colour == :black and paint == "fill" { ways.push("<{shape}/>") }
  one_of(edit rng, ways) + "\n"
}

fn one_of<T: Copy>(edit rng: Rng, choices: [T]) -> T { choices[rng.below(choices.size)] }
