// Why an SVG can't be made into a mat.

pub data Refusal { line: Int, reason: Text }

pub Refusal is Shown {
  fn text(self) -> Text { "line {@line}: {@reason}" }
}

pub fn unsupported(line: Int, thing: Str) -> Refusal {
  Refusal { line, reason: "{thing} isn't supported" }
}

// The start of something from the file, on one line and short enough for a message.
pub fn excerpt(text: Str) -> Text {
  start = text.trim().first_chars(40)
  start.words().list().join(" ") + if start.size < text.trim().size { "..." } else { "" }
}
