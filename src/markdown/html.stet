// Finds the HTML in a Markdown text, which has to be in lower case.
import ./scanning { Span, spaces }

// ## Tags

pub data Tag { end: Size, values: List<Value> }

// The quoted value of an attribute.
pub type Value =
  | caption(Span)  // `alt` or `title`, which are the only prose in a tag
  | address(Span)  // `href` or `src`

const name_set = ascii_set_where(c => c is 'a'..='z' | '0'..='9' | '-')
const attribute_set = ascii_set_where(c => c is 'a'..='z' | '0'..='9' | '-' | '_' | '.' | ':')
const value_stops = ascii_set("\"'=<>` \t\r\n")

// Returns the opening tag at `start`, if it's one by CommonMark's grammar.
pub fn tag_at(text: [u8], start: Size) -> Tag? {
  if text[start..] is not ['<', 'a'..='z', ..] { return none }
  var at = text.skip(start + 1, name_set), values = List<Value>()
  loop {
    next = text.skip(at, spaces)
    match text[next..] {
      ['>', ..] => return Tag { end: next + 1, values }
      ['/', '>', ..] => return Tag { end: next + 2, values }
      ['a'..='z' | '_' | ':', ..] if next > at => at = text.skip(next, attribute_set)
      else => return none
    }

    name = text[next..at]
    equals = text.skip(at, spaces)
    if text.get(equals) != '=' { continue }

    value = text.skip(equals + 1, spaces)
    if text.get(value) is some(quote) and quote is '"' | '\'' {
      end = value + 1 + try text[value + 1..].find(quote)
      quoted = Span { start: value + 1, end }
      if name == "alt" or name == "title" { values.push(:caption(quoted)) }
      if name == "href" or name == "src" { values.push(:address(quoted)) }
      at = end + 1
    } else {
      at = value + try text[value..].find_in(value_stops)
      if at == value { return none }
    }
  }
}

const block_names = """
  address article aside base basefont blockquote body caption center col colgroup dd details dialog
  dir div dl dt fieldset figcaption figure footer form frame frameset h1 h2 h3 h4 h5 h6 head header
  hr html iframe legend li link main menu menuitem nav noframes ol optgroup option p param search
  section summary table tbody td tfoot th thead title tr track ul
  """

// Whether a line starts a block of HTML, as `<table>` does, and a sentence in `<b>` doesn't.
pub fn starts_block(line: [u8]) -> Bool {
  if line is not ['<', 'a'..='z' | '/', ..] { return false }
  start = if line[1] == '/' { 2 } else { 1 }
  name = line[start..line.skip(start, name_set)]
  block_names.words().any(each => each.bytes == name)
    or tag_at(line, 0)?.end == line.trim_end().size
}

// ## Elements that quote code

const code_names: [Str] = ["pre", "code", "script", "style", "kbd", "samp", "tt"]

// Where a text's elements that quote code open and close, for each of those names that it has.
pub type CodeElements { kinds: List<Element> }

type Element { openings: List<Size> = [], closings: List<Span> = [] }

pub fn CodeElements.of(text: [u8]) -> CodeElements {
  var kinds = code_names.map(_ => Element {})
  for at, byte in text {
    if byte != '<' { continue }
    start = if text.get(at + 1) == '/' { at + 2 } else { at + 1 }
    end = text.skip(start, name_set)
    kind = code_names.find_where(name => name.bytes == text[start..end]) else continue
    if opens(text[at..], code_names[kind]) { kinds[kind].openings.push(at) }
    last = text.skip(end, spaces)
    if start == at + 2 and text.get(last) == '>' {
      kinds[kind].closings.push(Span { start: at, end: last + 1 })
    }
  }

  kinds.retain(element => not element.openings.is_empty())
  CodeElements { kinds }
}

// Whether the text starts with an opening tag of this name.
pub fn opens(text: [u8], name: Str) -> Bool {
  text.starts_with("<")
    and text[1..].starts_with(name)
    and (text.get(1 + name.size) is none
      or text[1 + name.size] == '>'
      or text[1 + name.size].is_space())
}

const punctuation = ascii_set(",.:;!?)")

// Whether the tag at `start` is bare and has a space after it, as in `<code>, which`. A <pre> right
// after another tag, as in `<details><pre> 1 + 2`, is markup whose code starts with a space.
fn stands_as_word(text: [u8], start: Size) -> Bool {
  if text[..start].ends_with(">") and opens(text[start..], "pre") { return false }
  name_end = text.skip(start + 1, name_set)
  text.get(name_end) == '>' and text.get(text.skip(name_end + 1, punctuation)) == ' '
}

// If the element `reopens` first, this opening may be just the tag's name in a sentence, and the
// closing may be the later one's.
pub data Closing { start: Size, end: Size, reopens: Bool }

// Whether the tag at `opening` is more than talked about, as a <pre> that starts a block always is.
// If the reader of blocks and the reader of prose differed on that, every later fence could be read
// inside out.
pub fn Closing.is_sure(self, text: [u8], opening: Size, is_block_start: Bool) -> Bool {
  if is_block_start and opens(text[opening..], "pre") { return true }
  not @reopens and not stands_as_word(text, opening)
}

// Returns an element's closing tag, if one opens at `start` and is closed.
pub fn CodeElements.closing(self, start: Size) -> Closing? {
  element = try @kinds.first_where(kind => first_from(kind.openings, start) == start)
  tag = try element.closings.get(element.closings.partition_point(each => each.start < start))
  reopens = first_from(element.openings, start + 1) is some(next) and next < tag.start
  Closing { start: tag.start, end: tag.end, reopens }
}

fn first_from(places: [Size], start: Size) -> Size? {
  places.get(places.partition_point(at => at < start))
}
