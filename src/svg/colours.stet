// Reads colours, and tells ink from paper by them.

// White is light too, but it's no surprise that it's left as paper.
pub type Tone = dark | light | white

pub data Rgb { red: u8, green: u8, blue: u8 }

table Basic | rgb: u32 {
  black     | 0x000000
  silver    | 0xc0c0c0
  gray      | 0x808080
  white     | 0xffffff
  maroon    | 0x800000
  red       | 0xff0000
  purple    | 0x800080
  fuchsia   | 0xff00ff
  green     | 0x008000
  lime      | 0x00ff00
  olive     | 0x808000
  yellow    | 0xffff00
  navy      | 0x000080
  blue      | 0x0000ff
  teal      | 0x008080
  aqua      | 0x00ffff
}

// Returns none for a colour that's written in any other way.
pub fn parse(written: Str) -> Rgb? {
  text = written.trim().lower_ascii()
  if text.strip_prefix("#") is some(digits) {
    from_hex(digits)
  } else if text.strip_prefix("rgb(") is some(rest) {
    from_channels(try rest.strip_suffix(")"))
  } else {
    Basic.from_name(text).map(basic => unpack(basic.rgb))
  }
}

// Whether it's wholly see-through, and so paints nothing.
pub fn is_clear(written: Str) -> Bool {
  text = written.trim().lower_ascii()
  if text.strip_prefix("#") is some(digits) {
    return digits.parse_digits(16) is not none
      and (digits.size == 4 and digits.ends_with("0")
        or digits.size == 8 and digits.ends_with("00"))
  }

  ("rgb" | "rgba", some(rest)) = text.cut('(') else return text == "transparent"
  (channels, alpha) = rest.cut_last(if rest.has('/') { '/' } else { ',' })
  from_channels(channels) is not none
    and alpha?.strip_suffix(")")?.trim().trim_suffix("%").to_float() == 0.0
}

pub fn tone_of(written: Str) -> Tone? { parse(written)?.tone() }

// It's worked out in thousandths, since in floats the grey 128 comes to a little under 128.
pub fn Rgb.tone(self) -> Tone {
  claim (result == :dark) == (299 * @red + 587 * @green + 114 * @blue < 128 * 1000)
  claim (result == :white) == (@red + @green + @blue == 3 * 255)

  if 299 * Int(@red) + 587 * Int(@green) + 114 * Int(@blue) < 128_000 { return :dark }
  if @red == 255 and @green == 255 and @blue == 255 { :white } else { :light }
}

fn unpack(rgb: u32) -> Rgb {
  Rgb { red: u8.wrap(rgb >> 16), green: u8.wrap(rgb >> 8), blue: u8.wrap(rgb) }
}

fn from_hex(digits: Str) -> Rgb? {
  number = try digits.parse_digits(16)
  match digits.size {
    3 => unpack(u32(17 * (number / 256 * 65_536 + number / 16 % 16 * 256 + number % 16)))
    6 => unpack(u32(number))
    else => none
  }
}

fn from_channels(text: Str) -> Rgb? {
  parts = if text.has(',') { text.split(',').list() } else { text.words().list() }
  [red, green, blue] = parts else return none
  Rgb {
    red: try channel(red.trim()),
    green: try channel(green.trim()),
    blue: try channel(blue.trim()),
  }
}

// A browser rounds and clamps it in the same way.
fn channel(text: Str) -> u8? {
  number = try text.trim_suffix("%").to_float()
  if not (number.abs() <= 1e9) { return none }
  level = if text.ends_with("%") { number * 255.0 / 100.0 } else { number }
  u8(level.round().to_int_clamped(0, 255))
}
