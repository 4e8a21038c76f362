// Finds the mentions of tickets, such as #12, in a text.

// The bytes from `start` up to `end`.
pub data Span { start: Size, end: Size }

// Returns where the digits of each mention are, in order.
pub fn find(text: Str) -> List<Span> {
  var found = List<Span>()
  for at, byte in text.bytes {
    if byte == '#' and mention_at(text, at) is some(digits) { found.push(digits) }
  }

  found
}

const digit_set = ascii_set("0123456789")

fn is_alphanumeric(byte: u8) -> Bool { byte.is_letter() or byte.is_digit() }

// Returns the digits after the # at `hash`, if they make a mention. Those in `repo#12`, `&#12;`,
// `#12ab` and `#012` don't. Underscores are looked past, since `_#12_` is a mention in italics.
fn mention_at(text: [u8], hash: Size) -> Span? {
  start = hash + 1
  end = text.skip(start, digit_set)
  if end == start or text[start] == '0' { return none }
  if text[..hash].ends_with("&") { return none }
  if text[..hash].last_where(byte => byte != '_') is some(before) and is_alphanumeric(before) {
    return none
  }

  if text[end..].first_where(byte => byte != '_') is some(after) and is_alphanumeric(after) {
    return none
  }

  Span { start, end }
}
