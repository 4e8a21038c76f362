// Finds the HTML in a Markdown text, which has to be in lower case.

// Where a text's <pre> and <code> elements, which quote code, open and close.
pub type CodeElements { kinds: [Element; 2] }

type Element { openings: List<Size>, closings: List<Size>, closing_size: Size }

pub fn CodeElements.of(text: [u8]) -> CodeElements {
  CodeElements { kinds: [Element.named("pre", text), Element.named("code", text)] }
}

fn Element.named(name: Str, text: [u8]) -> Element {
  closing = "</{name}>"
  var openings = List<Size>(), closings = List<Size>()
  for at, byte in text {
    if byte != '<' { continue }
    if opens(text[at..], name) { openings.push(at) }
    if text[at..].starts_with(closing) { closings.push(at) }
  }

  Element { openings, closings, closing_size: closing.size }
}

// Whether the text starts with an opening tag of this name.
pub fn opens(text: [u8], name: Str) -> Bool {
  text.starts_with("<")
    and text[1..].starts_with(name)
    and (text.get(1 + name.size) is none
      or text[1 + name.size] == '>'
      or text[1 + name.size].is_space())
}

// `is_sure` is false if the element opens again first. Then this opening may be just the tag's name
// in a sentence, and the closing may be the later one's.
pub data Closing { end: Size, is_sure: Bool }

// Returns where an element ends, if one opens at `start` and is closed.
pub fn CodeElements.closing(self, start: Size) -> Closing? {
  element = try @kinds.first_where(kind => first_from(kind.openings, start) == start)
  at = try first_from(element.closings, start)
  reopens = first_from(element.openings, start + 1) is some(next) and next < at
  Closing { end: at + element.closing_size, is_sure: not reopens }
}

fn first_from(places: [Size], start: Size) -> Size? {
  places.get(places.partition_point(at => at < start))
}
