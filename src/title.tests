const allowed = "ABCDEFGHIJKLMNOPQRSTUVWXYZabcdefghijklmnopqrstuvwxyzéÉ0123456789 .,:%'&-!"

test "spaces are dropped from a title's ends, and nowhere else" {
  expect parse("  Café  Rosa ").text == "Café  Rosa"
  expect parse("\tRosa") fails :cannot_print('\t')
  expect parse("Rosa\u{a0}") fails :cannot_print('\u{a0}')
}

test "a title has from 1 to 30 characters, however many bytes they take" {
  letter = each("a", "é", "É", "e\u{301}")
  expect parse(letter).text.char_count() == 1
  expect parse("  {letter.repeat(30)} ").text.char_count() == 30
  expect parse(letter.repeat(31)) fails :wrong_length
  expect parse(each("", "   ")) fails :wrong_length
}

test "the length is judged first, and then the first character that can't be printed is named" {
  expect parse("ñ".repeat(31)) fails :wrong_length
  expect parse(each("Café Niño?", "Nin\u{303}o?")) fails :cannot_print('ñ')
  expect parse("¿Niño?") fails :cannot_print('¿')
  expect parse("Jo’s") fails :cannot_print('’')
}

test "just the listed characters are accepted, among the Latin ones" {
  for code in 0..0x250 {
    letter = Char.of(u32(code)) else panic("it's a character")
    if allowed.char_list().has(letter) {
      expect parse("1{letter}1").text == "1{letter}1"
    } else {
      expect parse("1{letter}1") fails :cannot_print(_)
    }
  }
}
