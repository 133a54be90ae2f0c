// A small font of capitals and digits, made of pen strokes.
import vectors { Vec2, vec2 }
import ./drawing { Stroke }

// A glyph is drawn on a grid that's 4 wide and 6 high. Each word is a line, and each pair of digits
// in it is a point's x and y. Only an accent goes above the grid.
table glyph(letter: Char) -> Str? {
  'A'  => "002640 1232"
  'B'  => "00063645443303 3342413000"
  'C'  => "4536160501103041"
  'D'  => "00062644422000"
  'E'  => "46060040 0333"
  'É'  => "46060040 0333 2738"
  'F'  => "460600 0333"
  'G'  => "45361605011030414323"
  'H'  => "0006 4046 0343"
  'I'  => "1030 2026 1636"
  'J'  => "4641301001"
  'K'  => "0006 4602 1340"
  'L'  => "060040"
  'M'  => "0006224640"
  'N'  => "00064046"
  'O'  => "100105163645413010"
  'P'  => "00063645443303"
  'Q'  => "100105163645413010 2240"
  'R'  => "00063645443303 2340"
  'S'  => "453616050413334241301001"
  'T'  => "0646 2620"
  'U'  => "060110304146"
  'V'  => "062046"
  'W'  => "0610243046"
  'X'  => "0046 0640"
  'Y'  => "062346 2320"
  'Z'  => "06460040"
  '0'  => "100105163645413010"
  '1'  => "152620 1030"
  '2'  => "05163645440040"
  '3'  => "05163645443323 334241301001"
  '4'  => "30360242"
  '5'  => "460604344341301001"
  '6'  => "3626040110304143341403"
  '7'  => "064610"
  '8'  => "13040516364544331302011030414233"
  '9'  => "1020424536160503123243"
  '.'  => "2020"
  ','  => "2110"
  ':'  => "2121 2424"
  '%'  => "0046 0516 3041"
  '\'' => "2624"
  '&'  => "4014152635340201102042"
  '-'  => "1333"
  '!'  => "2622 2020"
  ' '  => ""
  else => none
}

const glyph_height = 6.0
const glyph_width = 4.0
const advance = 5.6
const pen_radius = 0.33

// Unicode's own rule would also make an I of a dotless ı, and an S of a long ſ.
fn capital(letter: Char) -> Char {
  if letter == 'é' { 'É' } else { letter.upper_ascii() }
}

pub fn can_write(letter: Char) -> Bool { glyph(capital(letter)) is not none }

pub fn width(text: Str, height: F64) -> F64 {
  (F64(text.char_count() - 1) * advance + glyph_width) * height / glyph_height
}

// Returns the strokes of `text`, in capitals, centred on `middle`.
pub fn write(text: Str, middle: Vec2<F64>, height: F64) -> List<Stroke> {
  unit = height / glyph_height
  start = middle - vec2(width(text, height), height).scale(0.5)
  var strokes = List<Stroke>()
  for index, letter in text.char_list() {
    corner = start + vec2(F64(index) * advance * unit, 0.0)
    lines = glyph(capital(letter)) else panic("the font has every letter that's written")
    for line in lines.words() {
      points = line.bytes.chunks(2).map(pair => {
        corner + vec2(F64(pair[0] - '0'), F64(pair[1] - '0')).scale(unit)
      })

      for i in 1..points.size {
        strokes.push(Stroke { from: points[i - 1], to: points[i], radius: pen_radius * unit })
      }
    }
  }

  strokes
}

// Returns the strokes of `text`, as large as fits in `room`, whose top left is `corner`. It's the
// ink that's measured, since a narrow glyph doesn't fill its place. An accent goes above the room.
pub fn write_within(text: Str, corner: Vec2<F64>, room: Vec2<F64>) -> List<Stroke> {
  strokes = write(text, vec2(0.0, 0.0), glyph_height)
  xs = strokes.flat_map(stroke => [stroke.from.x, stroke.to.x])
  (some(left), some(right)) = (xs.min(), xs.max()) else panic("the text isn't blank")
  start = vec2(left - pen_radius, glyph_height / 2.0 + pen_radius)
  unit = min(room.x / (right - left + 2.0 * pen_radius), room.y / (glyph_height + 2.0 * pen_radius))
  strokes.map(stroke => Stroke {
    from: corner + (stroke.from - start).scale(unit),
    to: corner + (stroke.to - start).scale(unit),
    radius: stroke.radius * unit,
  })
}

test "every glyph stays within the room that's given to it" {
  text = "The quick brown fox jumps over the lazy dog: 0123456789%,.'&-!"
  for letter in text.chars {
    strokes = write("{letter}", vec2(0.0, 0.0), 6.0)
    expect strokes.is_empty() == (letter == ' ')
    for stroke in strokes {
      expect [stroke.from, stroke.to].all(end => end.x.abs() <= 2.0 and end.y.abs() <= 3.0)
    }
  }
}

test "an É is an E with an accent clear above it, and takes one place" {
  (plain, accented) =
    (write("HE", vec2(0.0, 0.0), 6.0), write(each("hé", "HÉ"), vec2(0.0, 0.0), 6.0))
  expect accented.size == plain.size + 1 and accented[..plain.size] == plain
  accent = accented[plain.size]
  expect 3.0 + 2.0 * accent.radius < accent.from.y < accent.to.y and accent.from.x < accent.to.x
}

test "a line of text is centred" {
  strokes = write("HHH", vec2(10.0, 0.0), 3.0)
  expect strokes[0].from.x.is_near(10.0 - width("HHH", 3.0) / 2.0, 1e-9)
  expect strokes[strokes.size - 1].to.x.is_near(10.0 + width("HHH", 3.0) / 2.0, 1e-9)
}
