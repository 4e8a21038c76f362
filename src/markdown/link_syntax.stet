// Reads Markdown's forms of link, to find where each address ends. A # in one names a part of a
// page. Which addresses are the old tracker's is up to ../sites.stet.
//
// Each function's text ends where its block does.
import unicode
import ./scanning { Span, spaces }

// Returns where a web address in plain prose ends, given a place inside it.
pub fn bare_address_end(text: [u8], start: Size) -> Size {
  var depth = 0
  for at in start..text.size {
    match text[at] {
      '(' | '[' => depth += 1
      ')' | ']' if depth > 0 => depth -= 1
      ')' | ']' | '<' | '>' | '"' | '`' | '|' => return at
      else => if text.decode_char(at) is some((char, _)) and ends_address(char) { return at }
    }
  }

  text.size
}

// Punctuation outside ASCII often has no space after it, as in Chinese or at a dash.
fn ends_address(char: Char) -> Bool {
  char.is_space() or Int(char) >= 0x80 and unicode.category(char).label.starts_with("P")
}

const scheme_set = ascii_set_where(c => c is 'a'..='z' | 'A'..='Z' | '0'..='9' | '+' | '.' | '-')
const autolink_stops = ascii_set("<> \t\r\n")

// Returns where an address such as <mailto:ann> ends, if the < at `start` opens one.
pub fn autolink_end(text: [u8], start: Size) -> Size? {
  colon = text.skip(start + 1, scheme_set)
  scheme = text[start + 1..colon]
  if not (2 <= scheme.size <= 32 and scheme[0].is_letter() and text.get(colon) == ':') {
    return none
  }

  end = colon + try text[colon..].find_in(autolink_stops)
  if text[end] == '>' { end + 1 } else { none }
}

// The title starts where the destination ends, and is empty if there's none.
pub data Inline { destination: Span, title: Span }

// Returns the rest of a link, if what follows its `](` is a destination, any title and a `)`.
pub fn inline_at(text: [u8], from: Size) -> Inline? {
  start = text.skip(from, spaces)
  destination = Span { start, end: try destination_end(text, start) }
  title = Span {
    start: destination.end,
    end: title_end(text, destination.end) else destination.end,
  }

  if text.get(text.skip(title.end, spaces)) == ')' { Inline { destination, title } } else { none }
}

// A line such as `[label]: /page "Title"`, which gives a link's destination.
pub data Definition { label_end: Size, destination: Span, end: Size }

const blanks = ascii_set(" \t")

// A label that starts with ^ is a footnote's, and what follows it is prose.
pub fn definition_at(text: [u8], start: Size) -> Definition? {
  if not text[start..].starts_with("[") or text[start..].starts_with("[^") { return none }
  label_end = try closing(text, start + 1, ']', unless: "[")
  if text.skip(start + 1, spaces) == label_end or text.get(label_end + 1) != ':' { return none }

  from = text.skip(label_end + 2, spaces)
  to = try destination_end(text, from)
  if to == from { return none }
  destination = Span { start: from, end: to }
  if title_end(text, to) is some(end) and ends_line(text, end) {
    return Definition { label_end, destination, end }
  }

  if ends_line(text, to) { Definition { label_end, destination, end: to } } else { none }
}

fn ends_line(text: [u8], at: Size) -> Bool {
  text[text.skip(at, blanks)..] is [] | ['\r' | '\n', ..]
}

// CommonMark allows a limit, and without one a text of many links could take quadratic time.
const max_nesting = 32

fn destination_end(text: [u8], start: Size) -> Size? {
  if text.get(start) == '<' {
    end = try closing(text, start + 1, '>', unless: "<\r\n")
    return end + 1
  }

  var at = start, depth = 0
  while text.get(at) is some(byte) and byte > ' ' and not (byte == ')' and depth == 0) {
    if byte == '(' { depth += 1 }
    if byte == ')' { depth -= 1 }
    if depth > max_nesting { return none }
    at += if text[at..] is ['\\', '\\' | '(' | ')', ..] { 2 } else { 1 }
  }

  if depth == 0 { at } else { none }
}

// Returns where the title ends, if there's one after the destination that ends at `from`.
fn title_end(text: [u8], from: Size) -> Size? {
  start = text.skip(from, spaces)
  if start == from { return none }
  end = match try text.get(start) {
    '"' => closing(text, start + 1, '"')
    '\'' => closing(text, start + 1, '\'')
    '(' => closing(text, start + 1, ')', unless: "(")
    else => none
  }

  (try end) + 1
}

// Returns where the next `wanted` is, unless a byte of `unless` comes first. Escaped ones don't
// count.
fn closing(text: [u8], start: Size, wanted: u8, unless: [u8] = "") -> Size? {
  var at = start
  while text.get(at) is some(byte) and not unless.has(byte) {
    if byte == wanted { return at }
    at += if byte == '\\' and text.get(at + 1) is some(next) and next > ' ' { 2 } else { 1 }
  }

  none
}
