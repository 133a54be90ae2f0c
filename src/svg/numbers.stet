// Reads SVG's numbers, lengths and transforms.
import scan { Scanner }
import vectors { vec2 }
import /src/drawing { max_number }
import /src/outlines { Point, Transform }
import ./refusal { Refusal, excerpt }
import ./xml { Attribute }

// Reads along an attribute's value. It's always past any blanks.
pub type Numbers { input: Scanner, attribute: read Attribute }

const blank = ascii_set(" \t\n\r")
const digits = ascii_set("0123456789")

pub fn Numbers.new(attribute: Attribute) -> Numbers {
  Numbers { input: scan.new(attribute.value.trim()), attribute }
}

pub fn Numbers.is_at_end(self) -> Bool { @input.is_at_end() }

pub fn Numbers.has_number(self) -> Bool { @input.peek_byte() is some('0'..='9' | '.' | '+' | '-') }

pub fn Numbers.broken(self) -> Refusal {
  thing = if @attribute.name == "d" { "path data"[..] } else { @attribute.name[..] }
  place = if @is_at_end() { "its end" } else { "'{excerpt(@input.rest)}'" }
  Refusal { line: @attribute.line, reason: "broken {thing}, at {place}" }
}

// Moves past the first of some characters that comes next, and returns it.
pub fn Numbers.one_of(edit self, set: AsciiSet) -> u8? {
  byte = try @input.peek_byte()
  if not set.has(byte) { return none }
  _ = @input.next()
  @input.skip_while(blank)
  byte
}

fn Numbers.skip_comma(edit self) {
  @input.skip_while(blank)
  if @one_of(",") is not none and @input.peek_byte() is none | some(')') { fail @broken() }
}

// Takes as much as makes a number, so that `1.5.5-2` is three of them.
fn Numbers.bare_number(edit self) -> F64? {
  rest = @input.rest
  var end = rest.skip(after_sign(rest, 0), digits)
  if rest.get(end) == '.' { end = rest.skip(end + 1, digits) }
  if rest.get(end) is some('e' | 'E') {
    start = after_sign(rest, end + 1)
    if rest.skip(start, digits) > start { end = rest.skip(start, digits) }
  }

  number = try rest[..end].to_float()
  if not (number.abs() <= F64(max_number)) {
    fail Refusal { line: @attribute.line, reason: "{excerpt(rest[..end])} is beyond a billion" }
  }

  _ = @input.eat(rest[..end])
  number
}

fn after_sign(text: Str, at: Int) -> Int {
  if text.get(at) is some('+' | '-') { at + 1 } else { at }
}

pub fn Numbers.number(edit self) -> F64 {
  number = @bare_number() else fail @broken()
  @skip_comma()
  number
}

pub fn Numbers.point(edit self) -> Point {
  x = @number()
  vec2(x, @number())
}

// A flag needs nothing after it, so `011` may be two flags and a number.
pub fn Numbers.flag(edit self) -> Bool {
  digit = @one_of(ascii_set("01")) else fail @broken()
  @skip_comma()
  digit == '1'
}

// Returns none unless it's one number, followed by just this unit.
pub fn in_unit(attribute: Attribute, unit: Str) -> F64? {
  var numbers = Numbers(attribute)
  number = try numbers.bare_number()
  if numbers.input.rest.equals_no_case_ascii(unit) { number } else { none }
}

const units = "px pt pc mm cm in q em rem ex ch vw vh vmin vmax %"

// Whether it's 0 in any unit, supported or not.
pub fn is_zero(attribute: Attribute) -> Bool {
  var numbers = Numbers(attribute)
  (numbers.bare_number() catch _ { none }) == 0.0
    and (numbers.is_at_end() or units.words().has(numbers.input.rest.lower_ascii()))
}

pub fn length(attribute: Attribute) -> F64 {
  in_unit(attribute, "")
    else in_unit(attribute, "px")
    else fail attribute.refused("isn't a plain number or px")
}

// A length that can't be negative.
pub fn size(attribute: Attribute) -> F64 {
  number = length(attribute)
  if number < 0.0 { fail attribute.refused("is negative") }
  number
}

pub fn transform(attribute: Attribute) -> Transform {
  var numbers = Numbers(attribute), whole = Transform {}
  if attribute.value.trim() == "none" { return whole }
  while not numbers.is_at_end() {
    start = numbers
    name = numbers.input.eat_chars_while(c => c is 'a'..='z' | 'A'..='Z')
    numbers.input.skip_while(blank)
    if numbers.one_of("(") is none { fail start.broken() }
    var arguments = List<F64>()
    while numbers.one_of(")") is none { arguments.push(numbers.number()) }
    whole = whole.after(one_transform(name, arguments) else fail start.broken())
    numbers.skip_comma()
  }

  whole
}

fn one_transform(name: Str, arguments: [F64]) -> Transform? {
  match (name, arguments) {
    ("matrix", [a, b, c, d, e, f]) => Transform { x: vec2(a, b), y: vec2(c, d), shift: vec2(e, f) }
    ("translate", [x]) => Transform { shift: vec2(x, 0.0) }
    ("translate", [x, y]) => Transform { shift: vec2(x, y) }
    ("scale", [both]) => Transform { x: vec2(both, 0.0), y: vec2(0.0, both) }
    ("scale", [x, y]) => Transform { x: vec2(x, 0.0), y: vec2(0.0, y) }
    ("rotate", [degrees]) => Transform.turn(degrees)
    ("rotate", [degrees, x, y]) => {
      turn = Transform { ..Transform.turn(degrees), shift: vec2(x, y) }
      turn.after(Transform { shift: vec2(-x, -y) })
    }
    ("skewX", [degrees]) => Transform { y: vec2(slope(degrees), 1.0) }
    ("skewY", [degrees]) => Transform { x: vec2(1.0, slope(degrees)) }
    else => none
  }
}

fn slope(degrees: F64) -> F64 { (degrees % 180.0).to_radians().tan() }
