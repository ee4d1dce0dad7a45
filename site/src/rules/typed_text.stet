// Tidying what the auditor typed.
import unicode

// The text with each run of white space made one space, as a browser would show it.
pub fn single_line(text: Str) -> Text { unicode.words(text).join(" ") }
