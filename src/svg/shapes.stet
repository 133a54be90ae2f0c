// The outlines of SVG's shapes.
import vectors { vec2 }
import /src/outlines { Course, Curve, Outline, Point, Transform, arc_between }
import ./numbers { Numbers }
import ./range
import ./xml { Attribute, Element }

pub table Shape | can_have_markers: Bool {
  path          | true
  line          | true
  polyline      | true
  polygon       | true
  rect          | false
  circle        | false
  ellipse       | false
}

// Whether a size that's 0 or left out leaves it with no outline, whatever its other lengths are.
pub fn Shape.has_no_size(self, element: Element) -> Bool {
  match self {
    :path | :line | :polyline | :polygon => false
    :rect => ["width", "height"].any(name => is_zero(element, name) != false)
    :circle => is_zero(element, "r") != false
    :ellipse => (is_zero(element, "rx"), is_zero(element, "ry")) is (some(true), _)
      | (_, some(true))
      | (none, none)
  }
}

// Its outlines in the page's units.
pub fn Shape.placed(self, element: Element, transform: Transform) -> List<Outline> {
  placed = @outlines(element).map(outline => outlines.moved(outline, transform))
  range.check_outlines(placed, element)
  placed
}

// Its outlines in its own units.
fn Shape.outlines(self, element: Element) -> List<Outline> {
  var path = Path {}
  match self {
    :path => if element.attribute("d") is some(data) { path.read_data(data) }
    :line => {
      path.move_to(point(element, "x1", "y1"))
      path.line_to(point(element, "x2", "y2"))
    }
    :polyline | :polygon => if element.attribute("points") is some(points) {
      path.read_points(points, is_closed: self == :polygon)
    }
    :rect => {
      extent = vec2(size(element, "width") else 0.0, size(element, "height") else 0.0)
      path.add_rectangle(point(element, "x", "y"), extent, radii(element).min(extent.scale(0.5)))
    }
    :circle => {
      radius = size(element, "r") else 0.0
      path.add_ellipse(point(element, "cx", "cy"), vec2(radius, radius))
    }
    :ellipse => path.add_ellipse(point(element, "cx", "cy"), radii(element))
  }

  path.end_outline()
  take path.outlines
}

fn point(element: Element, x: Str, y: Str) -> Point {
  vec2(coordinate(element, x), coordinate(element, y))
}

fn coordinate(element: Element, name: Str) -> F64 {
  numbers.length(element.attribute(name) else return 0.0)
}

fn given(element: Element, name: Str) -> read Attribute? {
  attribute = try element.attribute(name)
  if attribute.value.trim() == "auto" { none } else { attribute }
}

fn size(element: Element, name: Str) -> F64? { numbers.size(try given(element, name)) }
fn is_zero(element: Element, name: Str) -> Bool? { numbers.is_zero(try given(element, name)) }

// One that's left out is the same as the other.
fn radii(element: Element) -> Point {
  (x, y) = (size(element, "rx"), size(element, "ry"))
  vec2(x else y else 0.0, y else x else 0.0)
}

// `curves` is the outline in hand, which runs from `start` to `at`.
type Path {
  outlines: List<Outline> = [],
  curves: List<Curve> = [],
  start: Point = vec2(0.0, 0.0),
  at: Point = vec2(0.0, 0.0),
}

fn Path.end_outline(edit self) {
  if not @curves.is_empty() { @outlines.push(replace(edit @curves, [])) }
}

fn Path.move_to(edit self, to: Point) {
  @end_outline()
  (@start, @at) = (to, to)
}

fn Path.go_to(edit self, to: Point, course: Course) {
  @curves.push(Curve { from: @at, to, course })
  @at = to
}

fn Path.line_to(edit self, to: Point) { @go_to(to, :straight) }

fn Path.close(edit self) {
  @line_to(@start)
  @end_outline()
}

fn Path.arc_to(edit self, to: Point, radii: Point, degrees: F64, is_long: Bool, is_positive: Bool) {
  if to == @at { return }
  if radii.x == 0.0 or radii.y == 0.0 { return @line_to(to) }
  @go_to(to, arc_between(@at, to, radii.abs(), degrees, is_long, is_positive))
}

fn Path.add_ellipse(edit self, centre: Point, radii: Point) {
  @add_rectangle(centre - radii, radii.scale(2.0), radii)
}

fn Path.add_rectangle(edit self, corner: Point, extent: Point, radii: Point) {
  if extent.x == 0.0 or extent.y == 0.0 { return }
  round = if radii.x == 0.0 or radii.y == 0.0 { vec2(0.0, 0.0) } else { radii }
  @move_to(corner + vec2(round.x, 0.0))
  var way = vec2(1.0, 0.0)
  for share in [vec2(1.0, 0.0), vec2(1.0, 1.0), vec2(0.0, 1.0), vec2(0.0, 0.0)] {
    next = corner + extent.times(share)
    @line_to(next - way.times(round))
    way = way.perpendicular()
    @arc_to(next + way.times(round), round, 0.0, is_long: false, is_positive: true)
  }
}

fn Path.read_points(edit self, attribute: Attribute, is_closed: Bool) {
  var input = Numbers(attribute)
  if input.is_at_end() { return }
  @move_to(input.point())
  while not input.is_at_end() { @line_to(input.point()) }
  if is_closed { @close() }
}

const commands = ascii_set("MmLlHhVvCcSsQqTtAaZz")

// The last curve's last control point, which a smooth one of the same kind mirrors.
type Control = missing | cubic(Point) | quadratic(Point)

fn Path.read_data(edit self, attribute: Attribute) {
  var input = Numbers(attribute), control = Control.missing
  if input.is_at_end() or attribute.value.trim() == "none" { return }
  var command = input.one_of(ascii_set("Mm")) else fail input.broken()
  loop {
    origin = if command is 'a'..='z' { @at } else { vec2(0.0, 0.0) }
    control = @obey(command.lower_ascii(), origin, control, edit input)
    if input.is_at_end() { return }

    // More numbers repeat a command, except that lines follow a move.
    command = match command {
      _ if command.lower_ascii() == 'z' or not input.has_number() => {
        input.one_of(commands) else fail input.broken()
      }
      'M' => 'L'
      'm' => 'l'
      else => command
    }
  }
}

fn Path.obey(edit self, command: u8, origin: Point, last: Control, edit input: Numbers) -> Control {
  match command {
    'm' => @move_to(origin + input.point())
    'l' => @line_to(origin + input.point())
    'h' => @line_to(vec2(origin.x + input.number(), @at.y))
    'v' => @line_to(vec2(@at.x, origin.y + input.number()))
    'c' | 's' => {
      mirrored = if last is :cubic(control) { @at + (@at - control) } else { @at }
      first = if command == 'c' { origin + input.point() } else { mirrored }
      second = origin + input.point()
      @go_to(origin + input.point(), :cubic(first, second))
      return :cubic(second)
    }
    'q' | 't' => {
      mirrored = if last is :quadratic(control) { @at + (@at - control) } else { @at }
      control = if command == 'q' { origin + input.point() } else { mirrored }
      to = origin + input.point()
      @go_to(to, :cubic(@at.mix(control, 2.0 / 3.0), to.mix(control, 2.0 / 3.0)))
      return :quadratic(control)
    }
    'a' => {
      (radii, degrees) = (input.point(), input.number())
      (is_long, is_positive) = (input.flag(), input.flag())
      @arc_to(origin + input.point(), radii, degrees, is_long, is_positive)
    }
    else => @close()
  }

  :missing
}
