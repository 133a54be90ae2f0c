const allowed = "ABCDEFGHIJKLMNOPQRSTUVWXYZabcdefghijklmnopqrstuvwxyzéÉ0123456789 .,:%'&-!"

test "spaces are dropped from a title's ends, and nowhere else" {
  expect parse("  Café  Rosa ").text == "Café  Rosa"
  expect parse("\tRosa") fails :cannot_print('\t')
  expect parse("Rosa\u{a0}") fails :cannot_print('\u{a0}')
}

test "a title has from 1 to 30 characters, however many bytes they take" {
  letter = each("a", "é", "É", "e\u{301}")
  expect parse(letter).text.char_count() == 1
  expect parse("  {letter.repeat(30)} ").text.char_count() == 30
  expect parse(letter.repeat(31)) fails :wrong_length
  expect parse(each("", "   ")) fails :wrong_length
}

test "the length is judged first, and then the first character that can't be printed is named" {
  expect parse("ñ".repeat(31)) fails :wrong_length
  expect parse(each("Café Niño?", "Nin\u{303}o?")) fails :cannot_print('ñ')
  expect parse("¿Niño?") fails :cannot_print('¿')
  expect parse("Jo’s") fails :cannot_print('’')
}

test "just the listed characters are accepted, among the Latin ones" {
  for code in 0..0x250 {
    letter = Char.of(u32(code)) else panic("it's a character")
    if allowed.char_list().has(letter) {
      expect parse("1{letter}1").text == "1{letter}1"
    } else {
      expect parse("1{letter}1") fails :cannot_print(_)
    }
  }
}

// How far a title's ink is from three of the paper's edges, and its foot from the far one.
data Gaps { left: F64, right: F64, top: F64, foot: F64 }

fn gaps(text: Str, size: Paper) -> Gaps {
  var least = Gaps { left: 9999.0, right: 9999.0, top: 9999.0, foot: 0.0 }
  for stroke in parse(text).strokes(size) {
    for end in [stroke.from, stroke.to] {
      least.left = min(least.left, size.width / 2.0 + end.x - stroke.radius)
      least.right = min(least.right, size.width / 2.0 - end.x - stroke.radius)
      least.top = min(least.top, size.height / 2.0 - end.y - stroke.radius)
      least.foot = max(least.foot, size.height / 2.0 - end.y + stroke.radius)
    }
  }

  least
}

test "any title starts at 15 mm, and is 8 mm high or ends at 15 mm" (
  picks: [u8; 30],
  count: u8,
  size: Paper,
) {
  letters = allowed.char_list()
  text = picks[..=count % 30].map(pick => "{letters[pick % letters.size]}").join("")
  if text.is_blank() { return }
  Gaps { left, right, top, foot } = gaps(text, size)
  expect left.is_near(15.0, 1e-6) and right > 14.999 and top > 12.0 and foot < 23.001
  expect foot > 22.999
    or right < 15.001
    or text.char_list().all(letter => letter is '\'' | '-' | ' ' | ':')
}

test "a narrow letter at either end is still 15 mm from the edge" {
  letter = each("I", "1", ".", "'", "!", "W")
  Gaps { left, right, top, foot } =
    gaps("{letter}{"H".repeat(28)}{letter}", Paper { width: 148.0, height: 210.0 })
  expect [left, right, top].all(gap => gap.is_near(15.0, 1e-6)) and 19.0 < foot < 20.0
}

test "an accent doesn't move the letters" {
  (plain, accented) = (gaps("Cafe", paper.a4), gaps("Café", paper.a4))
  expect plain.top.is_near(15.0, 1e-6) and plain.foot.is_near(23.0, 1e-6)
  expect accented == Gaps { ..plain, top: accented.top } and 12.0 < accented.top < 14.0
}
