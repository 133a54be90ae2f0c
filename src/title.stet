// The name that's printed on a mat.
import unicode
import vectors { vec2 }
import ./drawing { Stroke }
import ./lettering
import ./paper { Paper }

const most_characters = 30

// In millimetres. The inset is from the left, right and far edges.
const inset = 15.0
const letter_height = 8.0

// Its text is as it was typed, without the spaces at its ends.
pub type Title { text: Text }

pub Title is Shown {
  fn text(self) -> Text { @text }
}

pub type Mistake = wrong_length | cannot_print(Char)

pub Mistake is Shown {
  fn text(self) -> Text {
    match self {
      :wrong_length => "has to be from 1 to {most_characters} characters"
      :cannot_print(letter) => "can't print \"{letter}\""
    }
  }
}

// This is the owner's list, and not the font's.
spec fn is_allowed(letter: Char) -> Bool {
  letter is 'A'..='Z' | 'a'..='z' | 'é' | 'É' | '0'..='9' | ' '
    or letter is '.' | ',' | ':' | '%' | '\'' | '&' | '-' | '!'
}

pub fn parse(typed: Str) -> Title {
  // A title is accepted just when the rules allow it, and then it's kept whole.
  spec wanted = unicode.nfc(typed.trim_chars(" ")).char_list()
  claim succeeds == (1 <= wanted.size <= 30 and every letter in wanted { is_allowed(letter) })
  claim if succeeds { result.text.char_list() == wanted }

  // Its length is judged first, and then the first character that isn't allowed is named.
  claim (fails :wrong_length) == not (1 <= wanted.size <= 30)
  claim if fails :cannot_print(named) {
    wanted.first_where(letter => not is_allowed(letter)) == named
  }

  // Text that's pasted may have an é as an e and then an accent.
  text = unicode.nfc(typed.trim_chars(" "))
  letters = text.char_list()
  if not (1 <= letters.size <= most_characters) { fail Mistake.wrong_length }
  if letters.first_where(letter => not lettering.can_write(letter)) is some(letter) {
    fail Mistake.cannot_print(letter)
  }

  Title { text }
}

// Where its ink goes on the table.
pub fn Title.strokes(self, paper: Paper) -> List<Stroke> {
  corner = vec2(inset - paper.width / 2.0, paper.height / 2.0 - inset)
  lettering.write_within(@text, corner, vec2(paper.width - 2.0 * inset, letter_height))
}
