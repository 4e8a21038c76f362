// Compares a copy's text with what was sent. Trackers commonly trim what they store, or change its
// line endings, and that isn't an edit.

// The characters other than ASCII's spaces, tabs and line breaks.
spec fn visible(text: [u8]) -> [Int] { utf8_chars(text).filter(char => is_visible(char)) }
spec fn is_visible(char: Int) -> Bool { char != 32 and not 9 <= char <= 13 }

pub fn is_same_text(a: Str, b: Str) -> Bool {
  claim if a == b { result }

  // An edit to anything that can be seen is never overlooked.
  claim if result { visible(a) == visible(b) }

  tidied(a) == tidied(b)
}

pub fn tidied(text: Str) -> Text {
  claim visible(result) == visible(text)

  proof utf8_chars_trimmed(text, char => is_visible(char))
  proof utf8_chars_replaced(text.trim(), "\r\n", "\n", char => is_visible(char))
  text.trim().replace("\r\n", "\n")
}
