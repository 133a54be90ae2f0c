// The name that's printed on a mat.
import unicode
import ./lettering

const most_characters = 30

// Its text is as it was typed, without the spaces at its ends.
pub type Title { text: Text }

pub type Mistake = wrong_length | cannot_print(Char)

pub Mistake is Shown {
  fn text(self) -> Text {
    match self {
      :wrong_length => "has to be from 1 to {most_characters} characters"
      :cannot_print(letter) => "can't print \"{letter}\""
    }
  }
}

pub fn parse(typed: Str) -> Title {
  // Text that's pasted may have an é as an e and then an accent.
  text = unicode.nfc(typed.trim_chars(" "))
  letters = text.char_list()
  if not (1 <= letters.size <= most_characters) { fail Mistake.wrong_length }
  if letters.first_where(letter => not lettering.can_write(letter)) is some(letter) {
    fail Mistake.cannot_print(letter)
  }

  Title { text }
}
