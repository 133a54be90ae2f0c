// Why the command stops without saving a mat.

// Each case holds the message for the user.
pub type Failure = bad_input(Text) | not_saved(Text)
